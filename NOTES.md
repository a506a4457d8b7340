# Notes

## Rules that must always hold
1. No part appears or vanishes: in every counted shift, parts carried in and started equal parts
   finished, scrapped or still on the line.
2. In every counted shift, each machine's working, starved, blocked and broken seconds add up to it.
3. A change of shift changes nothing. Stored, held and half-made parts stay and a repair resumes, so
   a run has the same breakdowns and finishes the same parts however it's divided into shifts. A part
   is started, finished or scrapped in the shift that has that second.
4. A run in a SIMD lane comes out exactly as it does in a plain run.
5. A plan never has more spaces than were asked for, or a space that doesn't fit on the floor.
6. Each planned space goes where it adds the most counted parts, and adds at least one.
7. Another space never lowers a run's total since it was empty. The planner relies on this to rule
   out gaps. The counted shifts alone may finish fewer, as a part can move into the warm-up.
8. An order covers every planned space in that space's own gap, and all of it fits on the floor, even
   a rack's spare spaces. Those aren't simulated and don't count against `--add`, so ordering never
   changes the rest of the report.
9. The same line, options and seed give the same report, on any number of cores.
10. A warning is given in exactly the situations that README.md lists, and never changes the report
    or the exit code.
11. Nothing that's filled in in the file is dropped unread, and empty columns and `.0` never change
    the report.

## Other rules that a user would notice
- Only a working machine fails, and only a breakdown makes scrap, by ruining the part in hand.
- A breakdown in a part's last second can still ruin it. A part that survives keeps the work done on
  it, and if it's finished, it can move on while the machine is being repaired.
- The first machine never runs out of material, and the last one is never blocked.
- Moving a part takes no time: the next machine can start on it in the second after it's finished.
- A blocked machine holds its finished part until there's room.
- An average shift's seconds are each within a second of the exact figure.
- Each run's average is one observation for a margin of error.
- If a check on the lanes fails, the exit code is 101, and there's no advice.
- There's no warning if the report couldn't be written.
- Columns may come in any order and any case. An unknown or repeated column is refused.
- Cells may be separated by commas, semicolons, tabs or bars. Decimals are written with a point.
- A blank row is skipped, wherever it is, and so is any kind of space around a cell's text.
- A repeated machine name is refused. Case counts, but how an accent was typed doesn't.
- If several rows have mistakes, of whatever kinds, the first row's is reported.
