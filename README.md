# bufferplan

Simulates breakdowns along a production line, and decides where a few extra storage spaces between
machines would add the most output.
