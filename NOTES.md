# Notes

## Open questions about the spec
None.

## Rules that must always hold
1. No part appears or vanishes: in every counted shift, parts carried in and started equal parts
   finished, scrapped or still on the line.
2. In every counted shift, each machine's working, starved, blocked and broken seconds add up to it.
3. A change of shift changes nothing. Each shift takes over exactly what the last one left, and a
   run finishes the same parts as one shift of its whole length.
4. A run in a SIMD lane comes out exactly as it does in a plain run.
5. I'm never told to add or order a space that doesn't fit on my floor, not even a rack's spare one.
   A plan never has more spaces than I asked for, though a rack's spare spaces don't count.
6. With or without a warm-up, each planned space goes where it adds the most counted parts, and none
   adds nothing to them, or loses some. A rack's spare spaces aren't simulated.
7. Another space never lowers a run's total since it was empty. The planner relies on this to rule
   out gaps. The counted shifts alone may finish fewer, as a part can move into the warm-up.
8. The same line, options and seed give me the same report, on any number of cores.
9. The order covers every planned space, in that space's own gap.
10. `--rack` only adds the order list. The rest of the report is the same with it as without it.
11. I'm warned in exactly the situations that README.md gives, and a warning never changes the report
    or the exit code.
12. Empty columns and `.0` never change the report, and nothing that I filled in is dropped unread.

## Other rules that a user would notice
- A run has the breakdowns that one shift with its number would, if it lasted the whole run.
- Stored, held and half-made parts stay from one shift to the next, and a repair resumes.
- A part is started, finished or scrapped in the shift that has that second.
- Only a breakdown makes scrap, by ruining the part that's being worked on.
- Only a working machine fails.
- The first machine never runs out of material, and the last one is never blocked.
- Moving a part takes no time: the next machine can start on it in the second after it's finished.
- A machine that has nowhere to put a finished part holds it, and is blocked until there's room.
- A breakdown in a part's last second can still ruin it. A part that survives keeps the work done on
  it, and if it's finished, it can move on while the machine is being repaired.
- If a check on the lanes fails, the program stops with exit code 101, and gives no advice.
- If two places for a space tie, the one nearer the start of the line gets it.
- The order list doesn't mark stands that replace a rack that wouldn't fit.
- There's no warning if the report couldn't be written.
- An average shift's seconds are each within a second of the exact figure.
- Each run's average is one observation for a margin of error. With fewer than 30, none is shown.
- Columns may come in any order and any case. An unknown or repeated column is refused.
- If several rows have mistakes, of whatever kinds, the first row's is reported.
- A repeated machine name is refused. Case counts, but how an accent was typed doesn't.
- A blank row is skipped, wherever it is, and so is any kind of space around a cell's text.
- Cells may be separated by commas, semicolons, tabs or bars. Decimals are written with a point.
