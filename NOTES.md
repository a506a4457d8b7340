# Notes

## Open questions about the spec
- **What makes scrap?** The spec counts scrapped parts, but lists no scrap rate. Here a breakdown
  ruins the part that's being worked on, and nothing else does. An optional column says what share
  of a machine's breakdowns do so.
- **Does a shift start with an empty line?** Here it does, which makes the count of parts exact for
  each shift. A line that keeps its parts overnight would make a few more than is reported.
- **Can an idle machine fail?** Here it can't. A failure rate is per hour of work.
- **How is floor space measured?** Here it's the number of storage spaces that fit after a machine,
  counting those already there. A space holds one part.

## Rules that must always hold
1. No part appears or vanishes: parts started equal parts finished, scrapped or still on the line.
2. Each machine's working, starved, blocked and broken seconds add up to the shift.
3. A shift in a SIMD lane comes out exactly as it does in a plain run.
4. I'm never told to add a space that doesn't fit on my floor, or more spaces than I asked for.
5. Each space goes where it adds the most output, and I'm never told to add one that adds nothing.
6. The same line, options and seed give me the same report, on any number of cores.
