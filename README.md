# bufferplan

Simulates breakdowns along a production line, and decides where a few extra storage spaces between
machines would add the most output.

## Running it

Build it with `stet release -o out/bufferplan`, and give it a CSV file, or `-` for standard input:

    out/bufferplan examples/brackets.csv

It reports the line as it is today, then where to add spaces, and then the line with them added:

    Add storage in this order:

    Space  Between         Extra parts a shift
        1  Weld and Paint          7.71 ± 0.24
        2  Press and Weld          6.88 ± 0.22
        3  Press and Weld          5.22 ± 0.19
        4  Weld and Paint          5.04 ± 0.19
        5  Press and Weld          4.15 ± 0.16

    With 5 more spaces: 788.29 ± 2.42 parts a shift

    Machine   Spaces  Working  Starved  Blocked  Broken  Time lost  Scrapped
    Saw       2 of 6  21,403s       0s   6,662s    735s      25.7%      3.00
    Press     4 of 8  22,756s     615s   3,937s  1,492s      21.0%     12.41
    Weld      2 of 3  23,996s   1,240s   1,782s  1,782s      16.7%      4.97
    Paint    1 of 10  22,990s   3,386s     462s  1,962s      20.2%      6.48
    Pack           -  17,349s  10,571s       0s    880s      39.8%      0.00

    Parts in all shifts: 825,006 started = 788,293 finished + 26,858 scrapped + 9,855 on the line

    Gain: 29.01 ± 0.57 parts a shift (+3.8%)

The table is for an average shift. A machine is *starved* when it has no part to work on, and
*blocked* when it has nowhere to put a finished one. Each ± is a 95% margin for the simulation's
randomness.

| Option | Default | Meaning |
|-|-|-|
| `--add N` | 5 | The most spaces to add. It stops early if the floor is full, or no space helps. |
| `--rack N` | | The spaces in one rack, from 2 to 100. It adds a list of what to order. |
| `--shift-length TIME` | 8h | Such as `7.5h` or `450m`, in whole seconds up to 8760h. |
| `--shifts N` | 1,000 runs | The counted shifts in all, up to 1000000. It has to be a multiple of `--in-a-row`. |
| `--in-a-row N` | 1 | The counted shifts in a run, up to 1000. |
| `--warm-up N` | 0 | The uncounted shifts before them, up to 1000. |
| `--seed N` | 1 | Chooses the random breakdowns. |
| `--plain` | | Tries each gap and each run by itself, without SIMD. It's slower, with the same report. |

It exits with 1 for a mistake in the file, 2 for a wrong option or a file that can't be read, and 3
if its output couldn't be written. If the reader of a pipe goes away, it ends quietly with 141.

## Ordering racks and stands

A *rack* has several spaces and is bolted down whole. A *stand* has one, and costs twice as much per
space. With `--rack 4`, the report above ends with what to order for each gap that the plan adds to:

    To order, in racks of 4:

    Between         Planned  Racks  Stands  Spaces then
    Press and Weld        3      1       0            5
    Weld and Paint        2      0       2            2

    In all: 1 rack and 2 stands

Whole racks are filled first. If the spaces left over would fill at least half a rack, they get one
more rack, as it costs no more, **provided that all of it fits in the gap's floor space.** Otherwise
each gets a stand. Here, Weld and Paint only has room for 3 spaces, so it gets two stands.

*Spaces then* is the gap's spaces today, plus all that are ordered. A rack's spare spaces aren't
simulated, needn't add any output, and don't count against `--add`. The rest of the report is the
same as without `--rack`, and if the plan adds no space, there's no list.

## Keeping parts from one shift to the next

A *run* starts with an empty line and no machine broken, works its warm-up shifts, and then its
counted shifts. Nothing happens in between, so parts and repairs stay as they are. A whole run can
last up to 8760h.

| If your line is | Use |
|-|-|
| cleared after every shift | neither option |
| cleared now and then | `--in-a-row` with the shifts between clearings, such as 15 for a week |
| never cleared | `--warm-up` with enough shifts for it to fill |

It matters most where parts spend a long time on the line. examples/machining.csv makes 212 parts a
shift from empty, and 231 after `--warm-up 1`, and 20 spaces gain 31 parts instead of 23.

Every figure covers the counted shifts only, and so does the advice. A margin needs 30 runs. The
report then says how many parts were carried in as counting began, and with `--in-a-row` it totals
each shift over the runs. Here's that line with `--in-a-row 3`:

    Parts in all shifts: 0 carried in + 822,386 started = 673,033 finished + 115,203 scrapped + 34,150 on the line

    Shift  Carried in  Started  Finished  Scrapped  On the line  Parts a shift
        1           0  283,637   211,978    37,482       34,177  211.98 ± 1.20
        2      34,177  269,846   230,748    38,919       34,356  230.75 ± 1.27
        3      34,356  268,903   230,307    38,802       34,150  230.31 ± 1.35

This is also how to choose a warm-up: take the shifts that pass before the last two columns level
off, which is one here. Look at the table for the new line too, as more storage fills more slowly.

## Warnings

A warning is one line on standard error, after the report, and changes neither the report nor the
exit code. If machines tie, it names the one nearest the start.

**Too few cycles.** There's a warm-up, and a run's counted shifts together last less than 50 times
the longest cycle:

    bufferplan: warning: a run counts fewer than 50 cycles of B, so other shifts may differ. Raise --in-a-row.

Every run starts in step, so most of them can catch the same extra or missing part, and the margin
doesn't show that. Raise `--in-a-row` until the counted shifts hold 50 cycles. For a cycle of two
hours and shifts of eight, that's 13. More `--shifts` alone won't help.

**Long repairs.** There's no warm-up, and a machine that fails has an average repair of more than a
tenth of a run, which is 48 minutes by default. It names the failing machine with the longest:

    bufferplan: warning: each run starts with A repaired. If its long repairs carry over, use --warm-up.

A run starts with no machine broken, so a repair that outlasts it is cut short. If you do finish
repairs between runs, such as overnight, the report stands. If not, its output is too high, so use a
`--warm-up` that lasts several of those repairs. That carries parts over too.

## Describing a line

The file has a row for each machine, in the order that parts visit them:

    machine,cycle_seconds,failures_per_hour,repair_minutes,spaces,floor_space,scrap_percent
    Saw,26,0.5,4,2,6,100
    Press,28,2,2,1,8,100
    Weld,30,1.5,3,0,3,50
    Paint,29,1,5,1,10,100
    Pack,22,3,1,,,0

| Column | Meaning |
|-|-|
| `machine` | Its name. |
| `cycle_seconds` | The time for one part, in whole seconds from 1 to 60000. |
| `failures_per_hour` | Its average breakdowns per hour of work, from 0 to 3600. |
| `repair_minutes` | Its average repair time. It may be blank if the machine never fails. |
| `spaces` | The storage spaces after it today, each for one part. Blank means 0. |
| `floor_space` | The most spaces that fit after it, counting today's, up to 60000. Blank means 0. |
| `scrap_percent` | The share of its breakdowns that ruin the part. If it's blank or left out, it's 100. |

Leave `spaces` and `floor_space` blank for the last machine. They and `cycle_seconds` may end in
`.0` or `.00`. `1.000` is refused, as it may mean a thousand.

A column whose heading and cells are all blank is skipped. One with a blank heading and something in
it is refused. Every row that isn't blank needs as many cells as the header.

## How it works

A run is simulated as one long shift, and read as each of its own shifts ends. In every second, a
working machine has the same chance of breaking, and a broken one has the same chance of being
repaired. NOTES.md has the finer rules.

For each space, the planner tries every gap that has room, on the same runs with the same
breakdowns, and keeps the best. Gaps that seem weak are tried together: if a space in each of them
adds less, even with the warm-up included, than the best single space adds to the counted shifts,
none of them can be the best. It never takes a space back, so some other set of spaces could
occasionally do much better, as where a machine needs a space on both sides before either helps.

src/plain.stet defines a run, and src/model.stet restates it for the proofs. src/bit_lanes.stet
does 512 at once, second by second, with one bit of a vector for each, and src/quick_lanes.stet does
the same for lines with short cycles. Breakdowns are drawn once, and reused for every layout, as far
as they fit in about 64 MB, or twice that if machines break every few seconds.

The time grows with the square of the number of machines. On four cores, with 1,000 shifts of 8h:

| Plan | AVX-512 | AVX2 | Memory |
|-|-|-|-|
| examples/brackets.csv, 5 spaces | 0.03 s | 0.04 s | 3.4 MB |
| examples/machining.csv, 20 spaces | 1.2 s | 1.6 s | 7.0 MB |
| examples/bottling.csv, 200 spaces | 1.3 s | 2.1 s | 5.5 MB |

Checking the layouts that are tried came later than these timings, and adds about 4% to the second
and 8% to the third. With `--plain`, the first takes about 3 s. In the lanes, one run takes a good
part of the time that 512 do, so many short runs are much quicker than a few very long ones.
Memory grows with the runs times the gaps: a million runs of the second line take about 600 MB.

The time also grows with the shifts in a run, and a warm-up lets fewer gaps be ruled out together.
The second plan takes about 2.5 times as long with `--warm-up 1`, and 17 times with
`--in-a-row 15`. `--plain` holds every shift of up to 512 runs at once, which is 1 GB for that line
with `--in-a-row 1000`.

A job of more than 256 s is timed by an alarm in its lane (src/alarms.stet). A line of such machines
takes up to about 1.5 times as long as it does with cycles of 256 s.

## What's proved, checked and tested

There are two ways to simulate. `--plain` does one *plain run* at a time. By default, up to 512 runs
are done at once, each in a SIMD *lane*. **That a lane comes out exactly as a plain run does isn't
proved.** Its building blocks are, but the loops that put them together are only tested, and checked
as they run.

The proofs are about the simulated line, and hold whenever the program gets as far as a report. They
don't cover reading your file or printing the figures, which are only tested.

**Proved of the plan and the order:**
- A plan never exceeds the floor space, or the number of spaces that you asked for.
- If it stops early, it gives a full floor as the reason when every gap is full, and only then.
- An order has one row for each gap that the plan adds to, in the line's order. Each row covers the
  spaces planned for that gap, and fits in its floor space, spare spaces and all.
- Each row follows the rule for racks and stands above. No other mix that covers its spaces and fits
  costs less.

**Proved of the warnings:**
- Each is chosen in just the situation that's given above, and for the right machine. Repair times
  are compared in floating point, so that exactly a tenth of a run gets no warning is only tested.
  So is printing them.

**Proved of a plain run:**
- At the end of every shift, the parts started since the line was empty equal those finished,
  scrapped or still on the line.
- Each machine's working, starved, blocked and broken seconds add up to the time so far. That each
  second is counted under the right one of the four is only tested.
- Several shifts in a row finish as many parts as one shift of their whole length.
- With the same breakdowns, more spaces never lower the parts finished since the line was empty.

**Proved of the totals over all runs.** These rest on each run's own parts and seconds adding up,
which is checked every time, with `--plain` or without.
- In each counted shift, parts carried in and started equal parts finished, scrapped or still on the
  line, and each machine's seconds add up to the shift.
- Each shift carries in as many parts as the last one left, and the shifts' parts add up to the
  total.
- A machine's four times still add up once they're rounded to an average shift.

**Proved of the advice,** with or without a warm-up. Without `--plain`, this assumes that the lanes
finish the parts that plain runs do. It's about the runs that were simulated, so another seed may
give other advice.
- Each planned space goes where it adds the most parts to the counted shifts, given the spaces
  before it. A tie goes to the gap nearest the start. The plan as a whole may not be the best one.
- Each planned space adds at least one part in all the counted shifts together, which may be far
  less than one a shift.
- The plan only says that one more space would add no output if that's so in every gap with room.
- The finished parts, for today's line and the new one, come from every run that you asked for, each
  taken once. A part counts in the shift in which it was finished.

**Proved of the lanes' building blocks,** in every lane:
- The counters of output and of waiting count exactly, and the countdown to a machine's next stop
  expires at the right job. That's provided that they're settled every eight steps, that a counter
  is told how high it may have got, and that a countdown is only restarted once it has expired.
- A stock holds the parts that were added and not removed, and knows when it's empty or full,
  provided that it's never overdrawn or overfilled.
- A machine's jobs have the times that its breakdowns give them in a plain run. A lane's packed
  stops are those of its own run, reach the end of it, and read back unchanged.
- The calendar gives back each entry that's booked for a later turn, once and in that turn, provided
  that the turns are taken in order.
- A long job's alarm rings in the turn that it was set for, and not before, provided that it was off
  and is set no further ahead than the longest cycle. The second within that turn is only tested.

That the loops meet these provisos is only tested.

**Checked as the lanes run.** The program stops if any of these is wrong. For every *layout*, or
choice of spaces, that's tried:
- Each machine's finished parts all reached the next machine or the output. That's checked on the
  sum of up to 512 runs, so two opposite errors could cancel out.
- In every run, each machine ends up either idle or due to be free.
- One run, picked for each layout, is worked out again from a timetable of each part. It has to
  finish the same parts, both in its warm-up and in all. The other runs' seconds aren't checked, so
  a rare error in timing could get past.

For every run of today's line and the new one, as the warm-up and each counted shift ends:
- The parts add up, on the whole line and in each gap.
- Each machine's seconds add up. The lanes count its starved and blocked seconds, and its working
  and broken ones come from the jobs that it started, so one miscounted second shows. Taking a
  starved second for a blocked one wouldn't.

The new line also has to finish the same parts as it did when it was tried.

**Only tested:**
- Each SIMD lane gives exactly a plain run's results, and so does the timetable for its output.
- A change of shift leaves the started and scrapped parts, and each machine's times, as they are in
  one long shift.
- The report is the same on one core.
- Long cycles take at most twice as long to plan as those of 256 s.
- Empty columns and `.0` leave the line that's read as it is.
- `--rack` leaves the rest of the report as it is.
- A plain run moves parts as a real line would. It's compared with cases worked by hand, and with a
  model that follows each part.
- Breakdowns come at the listed rates. The proofs take them as they're drawn.
- Reading the file and the options, working out each space's gain and the margins, and printing the
  report, including the order list and its totals.
