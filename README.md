# bufferplan

On a production line, one jammed machine soon starves those after it and blocks those before it.
Storage between the machines softens that, but floor space is scarce. You give bufferplan each
machine's cycle time, failure rate and repair time, and the floor space after it. It simulates the
line's breakdowns over many shifts, and tells you where a few extra storage spaces would add the
most output, and how much.

## Running it

Describe your line in a CSV file, with a row for each machine. This is examples/brackets.csv:

    machine,cycle_seconds,failures_per_hour,repair_minutes,spaces,floor_space,scrap_percent
    Saw,26,0.5,4,2,6,100
    Press,28,2,2,1,8,100
    Weld,30,1.5,3,0,3,50
    Paint,29,1,5,1,10,100
    Pack,22,3,1,,,0

Build the program, and give it the file, or `-` for standard input:

    stet release -o out/bufferplan
    out/bufferplan examples/brackets.csv

It reports the line as it is today, then where to add spaces, and then the line with them added:

    Simulated 1,000 shifts of 28,800s, with seed 1.

    Today: 759.28 ± 2.50 parts a shift

    Machine   Spaces  Working  Starved  Blocked  Broken  Time lost  Scrapped
    Saw       2 of 6  20,550s       0s   7,543s    707s      28.6%      2.89
    Press     1 of 8  21,846s     583s   4,933s  1,438s      24.1%     11.91
    Weld      0 of 3  23,098s   1,786s   2,202s  1,714s      19.8%      4.78
    Paint    1 of 10  22,143s   4,331s     435s  1,891s      23.1%      6.25
    Pack           -  16,711s  11,242s       0s    847s      42.0%      0.00

    Parts in all shifts: 792,128 started = 759,285 finished + 25,824 scrapped + 7,019 on the line

    Add storage in this order:

    Space  Between         Extra parts a shift
        1  Weld and Paint          7.71 ± 0.24
        2  Press and Weld          6.88 ± 0.22
        3  Press and Weld          5.22 ± 0.19
        4  Weld and Paint          5.04 ± 0.19
        5  Press and Weld          4.15 ± 0.16

    With 5 more spaces: 788.29 ± 2.42 parts a shift

    Machine   Spaces  Working  Starved  Blocked  Broken  Time lost  Scrapped
    Saw       2 of 6  21,403s       0s   6,662s    735s      25.7%      3.00
    Press     4 of 8  22,756s     615s   3,937s  1,492s      21.0%     12.41
    Weld      2 of 3  23,996s   1,240s   1,782s  1,782s      16.7%      4.97
    Paint    1 of 10  22,990s   3,386s     462s  1,962s      20.2%      6.48
    Pack           -  17,349s  10,571s       0s    880s      39.8%      0.00

    Parts in all shifts: 825,006 started = 788,293 finished + 26,858 scrapped + 9,855 on the line

    Gain: 29.01 ± 0.57 parts a shift (+3.8%)

Each table of machines is for an average shift. A machine is *starved* when it has no part to work
on, and *blocked* when it has nowhere to put a finished one. The storage between two machines is a
*gap*. The figures come from many *runs*, which each start with an empty line and have their own
random breakdowns. By default, a run is one shift. Each ± is a 95% margin for that randomness.

| Option | Default | Meaning |
|-|-|-|
| `--add N` | 5 | The most spaces to add. It stops early if the floor is full, or no space helps. |
| `--rack N` | | The spaces in one rack, from 2 to 100. It adds a list of what to order. |
| `--shift-length TIME` | 8h | Such as `7.5h` or `450m`, in whole seconds up to 8760h. |
| `--shifts N` | 1,000 runs | The counted shifts in all, up to 1000000. It has to be a multiple of `--in-a-row`. |
| `--in-a-row N` | 1 | The counted shifts in a run, up to 1000. |
| `--warm-up N` | 0 | The uncounted shifts before them, up to 1000. |
| `--seed N` | 1 | Chooses the random breakdowns. |
| `--plain` | | Tries each gap and each run by itself, without SIMD. It's slower, with the same report. |

It exits with 1 for a mistake in the file, 2 for a wrong option or a file that can't be read, and 3
if its output couldn't be written. If the reader of a pipe goes away, it ends quietly with 141.

## Describing a line

The file has a row for each machine, in the order that parts visit them, and these columns:

| Column | Meaning |
|-|-|
| `machine` | Its name. |
| `cycle_seconds` | The time for one part, in whole seconds from 1 to 60000. |
| `failures_per_hour` | Its average breakdowns per hour of work, from 0 to 3600. |
| `repair_minutes` | Its average repair time. It may be blank if the machine never fails. |
| `spaces` | The storage spaces after it today, each for one part. Blank means 0. |
| `floor_space` | The most spaces that fit after it, counting today's, up to 60000. Blank means 0. |
| `scrap_percent` | The share of its breakdowns that ruin the part. If it's blank or left out, it's 100. |

Leave `spaces` and `floor_space` blank for the last machine. They and `cycle_seconds` may end in
`.0` or `.00`. `1.000` is refused, as it may mean a thousand.

A column whose heading and cells are all blank is skipped. One with a blank heading and something in
it is refused. Every row that isn't blank needs as many cells as the header.

## Ordering racks and stands

A *rack* has several spaces and is bolted down whole. A *stand* has one, and costs twice as much per
space. With `--rack 4`, the report above ends with what to order for each gap that the plan adds to:

    To order, in racks of 4:

    Between         Planned  Racks  Stands  Spaces then
    Press and Weld        3      1       0            5
    Weld and Paint        2      0       2            2

    In all: 1 rack and 2 stands

Whole racks are filled first. If the spaces left over would fill at least half a rack, they get one
more rack, as it costs no more, **provided that all of it fits in the gap's floor space.** Otherwise
each gets a stand. Here, Weld and Paint only has room for 3 spaces, so it gets two stands.

*Spaces then* is the gap's spaces today, plus all that are ordered. A rack's spare spaces don't
count against `--add`. The rest of the report is the same as without `--rack`, and if the plan adds
no space, there's no list.

## Keeping parts from one shift to the next

A run starts with an empty line and no machine broken, works its warm-up shifts, and then its
counted shifts. Nothing happens in between, so parts and repairs stay as they are.

| If your line is | Use |
|-|-|
| cleared after every shift | neither option |
| cleared now and then | `--in-a-row` with the shifts between clearings, such as 15 for a week |
| never cleared | `--warm-up` with enough shifts for it to fill |

It matters most where parts spend a long time on the line. examples/machining.csv makes 212 parts a
shift from empty, and 231 after `--warm-up 1`, and 20 spaces gain 31 parts instead of 23.

Every figure covers the counted shifts only, and so does the advice. The report then says how many
parts were carried in as counting began, and with `--in-a-row` it totals each shift over the runs.
Here's part of that line's report with `--in-a-row 3`:

    Parts in all shifts: 0 carried in + 822,386 started = 673,033 finished + 115,203 scrapped + 34,150 on the line

    Shift  Carried in  Started  Finished  Scrapped  On the line  Parts a shift
        1           0  283,637   211,978    37,482       34,177  211.98 ± 1.20
        2      34,177  269,846   230,748    38,919       34,356  230.75 ± 1.27
        3      34,356  268,903   230,307    38,802       34,150  230.31 ± 1.35

This is also how to choose a warm-up: take the shifts that pass before the last two columns level
off, which is one here. Look at the table for the new line too, as more storage fills more slowly.

## Warnings

A warning is one line on standard error, after the report, and changes neither the report nor the
exit code. If machines tie, it names the one nearest the start.

**Too few cycles.** There's a warm-up, and a run's counted shifts together last less than 50 times
the longest cycle:

    bufferplan: warning: a run counts fewer than 50 cycles of B, so other shifts may differ. Raise --in-a-row.

Every run starts in step, so most of them can catch the same extra or missing part, and the margin
doesn't show that. Raise `--in-a-row` until the counted shifts hold 50 cycles. For a cycle of two
hours and shifts of eight, that's 13. More `--shifts` alone won't help.

**Long repairs.** There's no warm-up, and a machine that fails has an average repair of more than a
tenth of a run, which is 48 minutes by default. It names the failing machine with the longest:

    bufferplan: warning: each run starts with A repaired. If its long repairs carry over, use --warm-up.

A run starts with no machine broken, so a repair that outlasts it is cut short. If you do finish
repairs between runs, such as overnight, the report stands. If not, its output is too high, so use a
`--warm-up` that lasts several of those repairs. That carries parts over too.

## Limits

- **The plan as a whole may not be the best one.** Spaces are added one at a time, and none is taken
  back. So some other set of spaces could occasionally do much better, as where a machine needs a
  space on both sides before either helps. The report doesn't say when that's so.
- **With few runs, the gain is a little too hopeful,** as it's measured on the runs that chose the
  spaces. For examples/machining.csv with `--add 20 --warm-up 1`, it's about 31 parts a shift. With
  `--shifts 30`, that came out 1.9 parts too high on average, and with the default 1,000 runs, 0.1.
- With fewer than 30 runs, the report has no margins.
- Runs can give a false picture of a line with very long cycles or repairs, as the two warnings
  above explain.
- A rack's spare spaces aren't simulated, and needn't add any output.
- The order list doesn't mark the stands that replace a rack that wouldn't fit, though they can cost
  nearly twice as much.
- Time passes in whole seconds. A cycle can last up to 60000 of them, and a gap can have up to 60000
  spaces.
- A run can last up to 8760h, with up to 1000 warm-up shifts and 1000 counted ones. All the runs
  together can count up to 1000000 shifts.
- The time to plan grows with the square of the number of machines, and with the shifts in a run.
  Memory grows with the runs times the gaps. The last section has some figures.

## What's proved, and what's only tested

The compiler checks the proofs. They're about the simulated line, and hold whenever the program gets
as far as a report. They don't cover reading your file or printing the figures, which are only
tested.

There are two ways to simulate. `--plain` does one *plain run* at a time. By default, up to 512 runs
are done at once, each in a SIMD *lane*, which is much faster. **That a lane comes out exactly as a
plain run does isn't proved.** It's tested, and partly checked as the lanes run, as "How the lanes
are checked" explains.

**Proved of the plan and the order:**
- A plan never exceeds the floor space, or the number of spaces that you asked for.
- If it stops early, it gives a full floor as the reason when every gap is full, and only then.
- An order has one row for each gap that the plan adds to, in the line's order. Each row covers the
  spaces planned for that gap, and fits in its floor space, spare spaces and all.
- Each row follows the rule for racks and stands above. No other mix that covers its spaces and fits
  costs less.

**Proved of the warnings:**
- Each is chosen in just the situation that's given above, and for the right machine. Repair times
  are compared in floating point, so that exactly a tenth of a run gets no warning is only tested.
  So is printing them.

**Proved of a plain run:**
- At the end of every shift, the parts started since the line was empty equal those finished,
  scrapped or still on the line.
- Each machine's working, starved, blocked and broken seconds add up to the time so far. That each
  second is counted under the right one of the four is only tested.
- Several shifts in a row finish as many parts as one shift of their whole length.
- With the same breakdowns, more spaces never lower the parts finished since the line was empty.

**Proved of the totals over all runs.** These rest on each run's own parts and seconds adding up,
which is checked every time, with `--plain` or without.
- In each counted shift, parts carried in and started equal parts finished, scrapped or still on the
  line, and each machine's seconds add up to the shift.
- Each shift carries in as many parts as the last one left, and the shifts' parts add up to the
  total.
- A machine's four times still add up once they're rounded to an average shift.

**Proved of the advice,** with or without a warm-up. Without `--plain`, this assumes that the lanes
finish the parts that plain runs do. It's about the runs that were simulated, so another seed may
give other advice.
- Each planned space goes where it adds the most parts to the counted shifts, given the spaces
  before it. A tie goes to the gap nearest the start. The plan as a whole may not be the best one.
- Each planned space adds at least one part in all the counted shifts together, which may be far
  less than one a shift.
- The plan only says that one more space would add no output if that's so in every gap with room.
- The finished parts, for today's line and the new one, come from every run that you asked for, each
  taken once. A part counts in the shift in which it was finished.

**These are only tested:**
- The file and the options are read correctly, and empty columns and `.0` don't change the line.
- Breakdowns come at the listed rates. The proofs take them as they're drawn.
- A plain run moves parts as a real line would. It's compared with cases worked by hand, and with a
  model that follows each part.
- Each lane gives exactly a plain run's results, and the timetable that checks the lanes gives a
  plain run's output.
- A change of shift leaves the started and scrapped parts, and each machine's times, as they would
  be without it.
- Each space's gain and the margins are worked out correctly.
- The report is printed correctly, including the order list and its totals, and `--rack` leaves the
  rest of it as it is.
- The report is the same on one core.
- Long cycles take at most twice as long to plan as those of 256 s.

`stet prove` checks the proofs, and `stet test --thorough --scripts` runs all the tests.

## How it works

A run is simulated from start to end without a break, and read as each of its shifts ends. In every
second, a working machine has the same chance of breaking, and a broken one has the same chance of
being repaired. NOTES.md has the finer rules.

For each space, the planner tries every gap that has room, on the same runs with the same
breakdowns, and keeps the best. Each choice of spaces that it tries is a *layout*. Gaps that seem
weak are tried together: if a space in each of them adds less, even with the warm-up included, than
the best single space adds to the counted shifts, none of them can be the best. Breakdowns are drawn
once, and reused for every layout, as far as they fit in about 64 MB, or twice that if machines
break every few seconds.

The lanes take a *batch* of up to 512 runs second by second, with one bit of a vector for each run.
They time routine jobs by themselves. A job in which the machine breaks is a *stop*, and scalar code
books its end. A job of more than 256 s is timed by an alarm in its lane.

| In src/ | What it does |
|-|-|
| planner.stet, search.stet | They choose the spaces. |
| trial.stet, workload.stet | They say which runs to simulate, and share their batches among the cores. |
| plain.stet, model.stet | The first defines a run, and the second restates it for the proofs. |
| simd_lanes.stet | It chooses one of the next two loops for a batch. |
| bit_lanes.stet, bit_lanes/ | This loop takes any line, and can account for every part and second. |
| quick_lanes.stet | This one only counts the output, and is faster for short cycles. |
| audit.stet, spot_check.stet | They check the lanes as they run. |
| proofs/ | It has the spec functions and lemmas of the modules with the same names. |
| command/ | It has the tests of the whole command, by subject. |

## How the lanes are checked

The lanes' building blocks are proved, but the loops that put them together are only tested, and
checked as they run.

**Proved of the lanes' building blocks,** in every lane:
- The counters of output and of waiting count exactly, and the countdown to a machine's next stop
  expires at the right job. That's provided that they're settled every eight steps, that a counter
  is told how high it may have got, and that a countdown is only restarted once it has expired.
- A stock holds the parts that were added and not removed, and knows when it's empty or full,
  provided that it's never overdrawn or overfilled.
- A machine's jobs have the times that its breakdowns give them in a plain run. A lane's packed
  stops are those of its own run, reach the end of it, and read back unchanged.
- The calendar gives back each entry that's booked for a later turn, once and in that turn, provided
  that the turns are taken in order.
- A long job's alarm rings in the turn that it was set for, and not before, provided that it was off
  and is set no further ahead than the longest cycle. The second within that turn is only tested.

That the loops meet these provisos is only tested.

**Checked as the lanes run.** The program stops if any of these is wrong. For every layout that's
tried:
- Each machine's finished parts all reached the next machine or the output. That's checked on the
  sum of up to 512 runs, so two opposite errors could cancel out.
- In every run, each machine ends up either idle or due to be free.
- One run, picked for each layout, is worked out again from a timetable of each part. It has to
  finish the same parts, both in its warm-up and in all. The other runs' seconds aren't checked, so
  a rare error in timing could get past.

For every run of today's line and the new one, as the warm-up and each counted shift ends:
- The parts add up, on the whole line and in each gap.
- Each machine's seconds add up. The lanes count its starved and blocked seconds, and its working
  and broken ones come from the jobs that it started, so one miscounted second shows. Taking a
  starved second for a blocked one wouldn't.

The new line also has to finish the same parts as it did when it was tried.

## Speed and memory

These were measured on four cores, with 1,000 runs and shifts of 8h. The AVX2 times are from a build
with `--no-avx512`.

| Plan | AVX-512 | AVX2 | Memory |
|-|-|-|-|
| examples/brackets.csv (5 machines) | 0.02 s | 0.03 s | 4 MB |
| The same with `--plain` | 1.7 s | 1.7 s | 4 MB |
| examples/bottling.csv (6 machines) with `--add 200` | 1.1 s | 1.6 s | 6 MB |
| examples/machining.csv (30 machines) with `--add 20` | 0.8 s | 1.0 s | 8 MB |
| The same with `--warm-up 1` | 1.8 s | 2.1 s | 14 MB |
| The same with `--in-a-row 15` instead | 11 s | 13 s | 27 MB |

A warm-up lets fewer gaps be ruled out together. In the lanes, one run takes nearly half the time
that 512 do, so many short runs are much quicker than a few very long ones. A line of machines with
cycles over 256 s takes up to about 1.2 times as long as it does with cycles of 256 s.

A million runs of examples/machining.csv take about 600 MB, and nearly two minutes with `--add 1`.
`--plain` holds every shift of up to 512 runs at once, which is 1.2 GB for that line with
`--in-a-row 1000`.
