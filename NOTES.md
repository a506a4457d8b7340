# Notes

## Open questions about the spec
- **What makes scrap?** The spec counts scrapped parts, but lists no scrap rate. Here a breakdown
  ruins the part that's being worked on, and nothing else does. An optional column says what share
  of a machine's breakdowns do so.
- **Does a shift start with an empty line?** Here it does, which makes the count of parts exact for
  each shift. A line that keeps its parts overnight makes more than is reported: 0.6% more for
  examples/brackets.csv, but 8% for examples/machining.csv (230 parts a shift, not 212), where 20
  spaces would gain 31 parts and not 23. The alternative is to warm the line up before each shift.
- **Should spaces ever be tried in pairs?** The spec says one at a time, and so they are. That
  misses a machine that needs a space on both sides before either helps much. Of 210 made-up lines,
  206 got the best set of spaces and three nearly did, but one gained 20 parts a shift where 32 were
  possible. Trying pairs would be much slower on a long line.
- **Can an idle machine fail?** Here it can't. A failure rate is per hour of work.
- **How is floor space measured?** Here it's the number of storage spaces that fit after a machine,
  counting those already there. A space holds one part.
- **Must the lanes go second by second?** The spec says so, and here they do. Working out each
  part's start and finish times directly would give the same reports, and would probably be several
  times faster on a line with long cycles.

## Rules that must always hold
1. No part appears or vanishes: parts started equal parts finished, scrapped or still on the line.
2. Each machine's working, starved, blocked and broken seconds add up to the shift.
3. A shift in a SIMD lane comes out exactly as it does in a plain run.
4. I'm never told to add a space that doesn't fit on my floor, or more spaces than I asked for.
5. Each space goes where it adds the most output, and I'm never told to add one that adds nothing.
6. Another space never lowers a shift's output. The planner relies on this to rule out gaps.
7. The same line, options and seed give me the same report, on any number of cores.

## Other rules that a user would notice
- The first machine never runs out of material, and the last one is never blocked.
- Moving a part takes no time: the next machine can start on it in the second after it's finished.
- A machine that has nowhere to put a finished part holds it, and is blocked until there's room.
- A breakdown in a part's last second can still ruin it. A part that survives keeps the work done on
  it, and if it's finished, it can move on while the machine is being repaired.
- If a check on the lanes fails, the program stops with exit code 101, and gives no advice.
- If two places for a space tie, the one nearer the start of the line gets it.
- An average shift's seconds are each within a second of the exact figure.
- With fewer than 30 shifts, no margin of error is shown.
- Columns may come in any order and any case. An unknown or repeated column is refused.
- A repeated machine name is refused. Case counts, but how an accent was typed doesn't.
- A blank row is skipped, wherever it is, and so is any kind of space around a cell's text.
- Cells may be separated by commas, semicolons, tabs or bars. Decimals are written with a point.
