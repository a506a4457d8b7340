# Reviews

## 2027-01-07, at 879d4d0: no bug found

What I tried, in the built program:
- About 24,000 random lines of 1 to 33 machines, with the lanes and with `--plain`, at the edges of
  cycle times, storage, repairs, batches and warm-ups. The reports were always the same, and `--rack`
  only added its list. All 3,700 lists matched a separate tally of the plan.
- 40 lines against a simulator of my own, with its own random numbers. Outputs agreed within chance.
- 120 plans for examples/machining.csv, each measured again on 50,000 other runs. The gain fell
  outside its 95% margin in 6, as it should.
- Odd files: cut short, repeated, linked, piped, with a byte-order mark, other separators, quotes,
  control characters or wide letters, and the program's own report. Also wrong options and a full
  disk. Each was read correctly, or refused with a message.
- A million shifts (34 s), a shift of 8760h (20 s), 1,000 runs of that length (50 s), 100 machines
  (4 s) and an order for about 1,000 spaces (10 s). One core, and AVX2, gave the same reports.

### Known gaps that could hurt a user, for the owner to decide
1. **Adding one space at a time can miss most of the gain.** With `--add 2`, this line is told to
   add after B and after A, for 2.57 more parts a shift. One space each after C and D gives 6.27,
   which beats even its plan for four spaces (3.93). README.md warns of this, but the report doesn't.
   It's rare: of 1,340 small random lines, 3 lost more than 0.1% of their output to it.

       machine,cycle_seconds,failures_per_hour,repair_minutes,spaces,floor_space,scrap_percent
       A,58,0,,2,8,
       B,30,30,1,4,10,0
       C,60,0,,0,6,
       D,58,2,3,0,6,0
       E,60,0,,,,

2. **The order list doesn't mark stands that replace a rack that wouldn't fit.** A gap with room for
   99 spaces, all planned, gets 99 stands with `--rack 100`. That's nearly twice a rack's price, to
   save one space of floor. It keeps to SPEC.md rather than the ticket, and is the open question in
   NOTES.md.
3. **With few runs, the gain is a little too hopeful,** as it's measured on the runs that chose the
   spaces. For examples/machining.csv with `--add 20 --warm-up 1`, it was 1.9 parts too high on
   average with `--shifts 30`, out of 31. With the default 1,000 runs, it was 0.1.

A rack's spare spaces aren't simulated. When I added them by hand after a warm-up, they lowered the
counted parts only by chance, in trials of 4 runs, and never in those of 1,000.

## 2027-01-07, at ec0bf96: one bug, of speed

I looked where the review above didn't, in the built program, and saw no wrong figure:
- 2,772 random lines with the lanes and with `--plain`, at larger sizes: up to 130 machines, 70,000
  runs, runs of a year or of 2,000 shifts, repairs of weeks, stocks of 60,000, and more breakdowns
  than can be stored. The reports were always the same.
- 60 small lines against their exact expected values, from the chance of every state in each second.
  Output agreed within chance, each machine's four times within a second, and scrap within 0.01.
- 1,000 seeds for examples/brackets.csv. Today's 95% margin held for 945, and for 939 with 30 runs.
- Eight seeds for 20 spaces on examples/machining.csv. They ordered 5 to 8 racks, but the plans were
  equally good on other runs. With no practical limit on `--add`, 10 of 204 spaces gained under 0.01.
- About 50 more files, such as spreadsheet exports, inch marks and two lines in one file, and about
  50 spellings of options. Each was read as it was written, or refused with a message.
- The time taken, as cycles, machines, warm-ups and shifts in a row grow.

### Bug: cycles of more than 256 seconds turn seconds of planning into minutes
This plans ten spaces for 30 machines that are cleared once a week:

    line() {
      echo machine,cycle_seconds,failures_per_hour,repair_minutes,spaces,floor_space,scrap_percent
      for n in $(seq 29); do echo "M$n,$1,0.5,10,1,10,10"; done
      echo "M30,$1,0.5,10,,,10"
    }
    line 257 | tmp/main - --in-a-row 15 --add 10

| Cycle | 240 s | 256 s | 257 s | 300 s | 600 s |
|-|-|-|-|-|-|
| Parts a shift | 68.43 | 64.62 | 64.39 | 55.94 | 27.71 |
| Time on four cores | 9 s | 7 to 8 s | **102 to 120 s** | **85 s** | 32 s |

It should take about as long at 257 s as at 256 s, since it has the same machines and seconds to
simulate, and no more parts or breakdowns. It took about 15 times as long, and prints nothing
meanwhile. A five-minute cycle is ordinary, and README.md doesn't list cycle time among the things
that make a plan slow. Uneven lines have it too: with `--add 20 --in-a-row 15`, examples/machining.csv
takes 15 s with 190 s added to each cycle, and 110 s with 240 s added. With no options, the line
above only goes from 0.3 s to 1.8 s.

### More known gaps that could hurt a user, for the owner to decide
4. **With long cycles, `--warm-up` by itself can mislead about a line that's never cleared.** Every
   run starts in step, so the one counted shift catches the same extra or missing part in most of
   them. With `--warm-up 2`, this line reports 4.20 ± 0.05 parts a shift, and that one more space
   "would add no output". That's true of its third shift. But over many (`--in-a-row 100`), it makes
   3.78, and a space after A adds 3.2%. The table of shifts does show the bump. Of 25 random lines
   with cycles of up to half an hour, the worst was 2% out, and with up to ten minutes, 0.5%.

       machine,cycle_seconds,failures_per_hour,repair_minutes,spaces,floor_space,scrap_percent
       A,6300,0.02,30,0,3,100
       B,6940,0.05,10,0,3,50
       C,6940,0,,0,3,
       D,3500,0.05,10,,,50

5. **Clearing the line also mends its machines.** Each run starts with none broken, so a repair that
   outlasts the run is cut short. Take two machines with cycles of 30 s and 32 s and no storage, that
   each fail 0.02 times an hour, for 720 minutes. With neither option, as README.md advises for a
   line that's cleared after every shift, they make 804 ± 13 parts a shift. If their repairs carry
   over (`--warm-up 10`), it's 596 ± 23. That suits a plant that repairs overnight, but not one that
   works around the clock. README.md only says that a run starts empty.

### Since then
The bug is mended, and the program warns of gaps 4 and 5. The owner decided to leave gap 2 as it is.
