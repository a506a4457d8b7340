# Reviews

## 2027-01-07, at 879d4d0: no bug found

What I tried, in the built program:
- About 24,000 random lines of 1 to 33 machines, with the lanes and with `--plain`, at the edges of
  cycle times, storage, repairs, batches and warm-ups. The reports were always the same, and `--rack`
  only added its list. All 3,700 lists matched a separate tally of the plan.
- 40 lines against a simulator of my own, with its own random numbers. Outputs agreed within chance.
- 120 plans for examples/machining.csv, each measured again on 50,000 other runs. The gain fell
  outside its 95% margin in 6, as it should.
- Odd files: cut short, repeated, linked, piped, with a byte-order mark, other separators, quotes,
  control characters or wide letters, and the program's own report. Also wrong options and a full
  disk. Each was read correctly, or refused with a message.
- A million shifts (34 s), a shift of 8760h (20 s), 1,000 runs of that length (50 s), 100 machines
  (4 s) and an order for about 1,000 spaces (10 s). One core, and AVX2, gave the same reports.

### Known gaps that could hurt a user, for the owner to decide
1. **Adding one space at a time can miss most of the gain.** With `--add 2`, this line is told to
   add after B and after A, for 2.57 more parts a shift. One space each after C and D gives 6.27,
   which beats even its plan for four spaces (3.93). README.md warns of this, but the report doesn't.
   It's rare: of 1,340 small random lines, 3 lost more than 0.1% of their output to it.

       machine,cycle_seconds,failures_per_hour,repair_minutes,spaces,floor_space,scrap_percent
       A,58,0,,2,8,
       B,30,30,1,4,10,0
       C,60,0,,0,6,
       D,58,2,3,0,6,0
       E,60,0,,,,

2. **The order list doesn't mark stands that replace a rack that wouldn't fit.** A gap with room for
   99 spaces, all planned, gets 99 stands with `--rack 100`. That's nearly twice a rack's price, to
   save one space of floor. It keeps to SPEC.md rather than the ticket, and is the open question in
   NOTES.md.
3. **With few runs, the gain is a little too hopeful,** as it's measured on the runs that chose the
   spaces. For examples/machining.csv with `--add 20 --warm-up 1`, it was 1.9 parts too high on
   average with `--shifts 30`, out of 31. With the default 1,000 runs, it was 0.1.

A rack's spare spaces aren't simulated. When I added them by hand after a warm-up, they lowered the
counted parts only by chance, in trials of 4 runs, and never in those of 1,000.
