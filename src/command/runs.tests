// Runs of several shifts: `--in-a-row` and `--warm-up`.
import server/scenarios
import ../main {
  expect_report, few_cycles_of, header, long_repairs_of, paint_line, saw_line, weld_line,
}

test "a run of one shift is reported as a shift" with scenarios {
  expected = """
    Simulated 37 shifts of 300s, with seed 1.

    Today: 24.22 ± 1.82 parts a shift

    Machine  Spaces  Working  Starved  Blocked  Broken  Time lost  Scrapped
    Saw      0 of 3     218s       0s      58s     24s      27.5%      0.89
    Weld     1 of 2     230s      32s       7s     31s      23.4%      0.32
    Pack          -     197s      89s       0s     14s      34.5%      0.00

    Parts in all shifts: 1,033 started = 896 finished + 45 scrapped + 92 on the line

    Add storage in this order:

    Space  Between       Extra parts a shift
        1  Saw and Weld          0.62 ± 0.22

    With 1 more space: 24.84 ± 1.74 parts a shift

    Machine  Spaces  Working  Starved  Blocked  Broken  Time lost  Scrapped
    Saw      1 of 3     228s       0s      48s     24s      23.9%      0.95
    Weld     1 of 2     235s      26s       8s     31s      21.7%      0.32
    Pack          -     201s      85s       0s     14s      33.0%      0.00

    Parts in all shifts: 1,083 started = 919 finished + 47 scrapped + 117 on the line

    Gain: 0.62 ± 0.22 parts a shift (+2.6%)

    """
  expect_report(
    weld_line,
    "--add 1 --shift-length 300s --shifts 37 --in-a-row 1 --warm-up 0",
    expected,
    warning: long_repairs_of("Weld"),
  )
}

test "reports each shift of a run" with scenarios {
  expected = """
    Simulated 3 shifts of 12s, with seed 1.
    Each run has 0 warm-up shifts and 3 counted shifts.

    Today: 2.00 parts a shift

    Machine  Spaces  Working  Starved  Blocked  Broken  Time lost  Scrapped
    Saw      1 of 2       9s       0s       3s      0s      25.0%      0.00
    Pack          -      11s       1s       0s      0s       8.3%      0.00

    Parts in all shifts: 0 carried in + 9 started = 6 finished + 0 scrapped + 3 on the line

    Shift  Carried in  Started  Finished  Scrapped  On the line  Parts a shift
        1           0        4         1         0            3           1.00
        2           3        3         3         0            3           3.00
        3           3        2         2         0            3           2.00

    One more storage space would add no output, wherever it fits.

    """
  expect_report(saw_line, "--add 1 --shift-length 12s --shifts 3 --in-a-row 3", expected)
}

test "plans for 1,000 runs, with one observation from each" with scenarios {
  expected = """
    Simulated 3,000 shifts of 300s, with seed 1.
    Each run has 0 warm-up shifts and 3 counted shifts.

    Today: 24.27 ± 0.24 parts a shift

    Machine  Spaces  Working  Starved  Blocked  Broken  Time lost  Scrapped
    Saw      0 of 3     206s       0s      73s     21s      31.4%      0.68
    Weld     1 of 2     224s      25s      16s     35s      25.4%      0.32
    Pack          -     195s      82s       0s     23s      35.0%      0.00

    Parts in all shifts: 0 carried in + 78,394 started = 72,809 finished + 2,999 scrapped + 2,586 on the line

    Shift  Carried in  Started  Finished  Scrapped  On the line  Parts a shift
        1           0   27,345    23,682     1,048        2,615   23.68 ± 0.35
        2       2,615   25,597    24,709       952        2,551   24.71 ± 0.39
        3       2,551   25,452    24,418       999        2,586   24.42 ± 0.40

    Add storage in this order:

    Space  Between        Extra parts a shift
        1  Saw and Weld           0.42 ± 0.03
        2  Weld and Pack          0.28 ± 0.02

    With 2 more spaces: 24.97 ± 0.24 parts a shift

    Machine  Spaces  Working  Starved  Blocked  Broken  Time lost  Scrapped
    Saw      1 of 3     214s       0s      65s     21s      28.5%      0.71
    Weld     2 of 2     231s      20s      13s     36s      23.1%      0.33
    Pack          -     201s      75s       0s     24s      33.1%      0.00

    Parts in all shifts: 0 carried in + 81,652 started = 74,900 finished + 3,134 scrapped + 3,618 on the line

    Shift  Carried in  Started  Finished  Scrapped  On the line  Parts a shift
        1           0   28,974    24,163     1,097        3,714   24.16 ± 0.35
        2       3,714   26,293    25,421       996        3,590   25.42 ± 0.39
        3       3,590   26,385    25,316     1,041        3,618   25.32 ± 0.40

    Gain: 0.70 ± 0.04 parts a shift (+2.9%)

    """
  expect_report(weld_line, "--add 2 --shift-length 300s --in-a-row 3", expected)
}

test "short cycles in two batches of runs, with a warm-up and a negative seed" with scenarios {
  line = header + "Fill,2,120,0.1,0,4,20\nCap,1,200,0.1,1,4,100\nLabel,2,90,0.2,0,0,0\n"
  expected = """
    Simulated 1,030 shifts of 51s, with seed -5.
    Each run has 1 warm-up shift and 2 counted shifts.

    Today: 15.38 ± 0.30 parts a shift

    Machine  Spaces  Working  Starved  Blocked  Broken  Time lost  Scrapped
    Fill     0 of 4      33s       0s      11s      7s      35.4%      0.21
    Cap      1 of 4      16s      18s      12s      5s      68.0%      0.90
    Label         -      31s      11s       0s      9s      39.7%      0.00

    Parts in all shifts: 1,114 carried in + 17,006 started = 15,840 finished + 1,141 scrapped + 1,139 on the line

    Shift  Carried in  Started  Finished  Scrapped  On the line  Parts a shift
        1       1,114    8,469     7,837       589        1,157   15.22 ± 0.43
        2       1,157    8,537     8,003       552        1,139   15.54 ± 0.44

    Add storage in this order:

    Space  Between       Extra parts a shift
        1  Fill and Cap          0.42 ± 0.05
        2  Fill and Cap          0.31 ± 0.04

    With 2 more spaces: 16.11 ± 0.31 parts a shift

    Machine  Spaces  Working  Starved  Blocked  Broken  Time lost  Scrapped
    Fill     2 of 4      35s       0s       9s      7s      32.2%      0.22
    Cap      1 of 4      17s      12s      16s      6s      66.5%      0.93
    Label         -      32s       9s       0s     10s      36.8%      0.00

    Parts in all shifts: 1,680 carried in + 17,865 started = 16,596 finished + 1,189 scrapped + 1,760 on the line

    Shift  Carried in  Started  Finished  Scrapped  On the line  Parts a shift
        1       1,680    8,997     8,231       613        1,833   15.98 ± 0.44
        2       1,833    8,868     8,365       576        1,760   16.24 ± 0.45

    Gain: 0.73 ± 0.08 parts a shift (+4.8%)

    """
  expect_report(
    line,
    "--add 2 --shift-length 51s --shifts 1030 --in-a-row 2 --warm-up 1 --seed -5",
    expected,
  )
}

test "a line that mixes long and short cycles" with scenarios {
  line = header
    + "Turn,256,0.5,10,1,10,10\nMill,257,0.5,10,0,10,10\n"
    + "Wash,40,1,5,0,10,100\nGrind,300,0.5,10,0,0,10\n"
  expected = """
    Simulated 60 shifts of 7,200s, with seed 1.
    Each run has 0 warm-up shifts and 2 counted shifts.

    Today: 19.00 ± 0.96 parts a shift

    Machine   Spaces  Working  Starved  Blocked  Broken  Time lost  Scrapped
    Turn     1 of 10   5,556s       0s   1,145s    499s      22.8%      0.07
    Mill     0 of 10   5,304s     460s   1,001s    435s      26.3%      0.10
    Wash     0 of 10     806s   1,863s   4,482s     49s      88.8%      0.22
    Grind          -   5,793s     822s       0s    585s      19.5%      0.13

    Parts in all shifts: 0 carried in + 1,313 started = 1,140 finished + 31 scrapped + 142 on the line

    Shift  Carried in  Started  Finished  Scrapped  On the line  Parts a shift
        1           0      685       534        22          129   17.80 ± 1.22
        2         129      628       606         9          142   20.20 ± 1.20

    Add storage in this order:

    Space  Between         Extra parts a shift
        1  Wash and Grind          0.33 ± 0.12
        2  Mill and Wash           0.20 ± 0.11

    With 2 more spaces: 19.53 ± 0.85 parts a shift

    Machine   Spaces  Working  Starved  Blocked  Broken  Time lost  Scrapped
    Turn     1 of 10   5,866s       0s     817s    517s      18.5%      0.07
    Mill     1 of 10   5,640s     536s     550s    474s      21.7%      0.10
    Wash     1 of 10     845s   2,849s   3,450s     56s      88.3%      0.23
    Grind          -   5,956s     658s       0s    586s      17.3%      0.13

    Parts in all shifts: 0 carried in + 1,389 started = 1,172 finished + 32 scrapped + 185 on the line

    Shift  Carried in  Started  Finished  Scrapped  On the line  Parts a shift
        1           0      724       542        23          159   18.07 ± 1.19
        2         159      665       630         9          185   21.00 ± 1.03

    Gain: 0.53 ± 0.20 parts a shift (+2.8%)

    """
  expect_report(line, "--add 2 --shift-length 7200s --shifts 60 --in-a-row 2", expected)
}

test "slow machines beside a one-second one, after a warm-up" with scenarios {
  line = header
    + "Turn,300,2,10,0,3,50\nMark,1,60,5,0,3,0\nMill,1025,1,15,0,3,10\nGrind,990,1,15,0,0,0\n"
  expected = """
    Simulated 12 shifts of 5,400s, with seed 1.
    Each run has 1 warm-up shift and 2 counted shifts.

    Today: 3.25 parts a shift

    Machine  Spaces  Working  Starved  Blocked  Broken  Time lost  Scrapped
    Turn     0 of 3   1,056s       0s   4,201s    143s      80.4%      0.08
    Mark     0 of 3       3s     103s   5,294s      0s      99.9%      0.00
    Mill     0 of 3   3,317s      48s   1,192s    843s      38.6%      0.08
    Grind         -   3,205s     821s       0s  1,374s      40.6%      0.00

    Parts in all shifts: 19 carried in + 43 started = 39 finished + 2 scrapped + 21 on the line

    Shift  Carried in  Started  Finished  Scrapped  On the line  Parts a shift
        1          19       21        17         1           22           2.83
        2          22       22        22         1           21           3.67

    Add storage in this order:

    Space  Between         Extra parts a shift
        1  Mill and Grind                 0.25

    One more storage space would add no output, wherever it fits.

    With 1 more space: 3.50 parts a shift

    Machine  Spaces  Working  Starved  Blocked  Broken  Time lost  Scrapped
    Turn     0 of 3   1,165s       0s   4,092s    143s      78.4%      0.08
    Mark     0 of 3       4s     102s   5,294s      0s      99.9%      0.00
    Mill     1 of 3   3,576s      48s     794s    982s      33.8%      0.08
    Grind         -   3,392s     634s       0s  1,374s      37.2%      0.00

    Parts in all shifts: 19 carried in + 48 started = 42 finished + 2 scrapped + 23 on the line

    Shift  Carried in  Started  Finished  Scrapped  On the line  Parts a shift
        1          19       27        18         1           27           3.00
        2          27       21        24         1           23           4.00

    Gain: 0.25 parts a shift (+7.7%)

    """
  expect_report(
    line,
    "--add 2 --shift-length 1.5h --shifts 12 --in-a-row 2 --warm-up 1",
    expected,
    warning: few_cycles_of("Mill"),
  )
}

test "a warm-up isn't counted, but its parts are carried in" with scenarios {
  expected = """
    Simulated 2 shifts of 12s, with seed 1.
    Each run has 1 warm-up shift and 1 counted shift.

    Today: 3.00 parts a shift

    Machine  Spaces  Working  Starved  Blocked  Broken  Time lost  Scrapped
    Saw      1 of 2       7s       0s       5s      0s      41.7%      0.00
    Pack          -      12s       0s       0s      0s       0.0%      0.00

    Parts in all shifts: 6 carried in + 6 started = 6 finished + 0 scrapped + 6 on the line

    One more storage space would add no output, wherever it fits.

    """
  expect_report(
    saw_line,
    "--add 1 --shift-length 12s --shifts 2 --warm-up 1",
    expected,
    warning: few_cycles_of("Pack"),
  )
}

test "plans by the counted shifts alone" with scenarios {
  expected = """
    Simulated 4 shifts of 120s, with seed 1.
    Each run has 1 warm-up shift and 1 counted shift.

    Today: 6.75 parts a shift

    Machine  Spaces  Working  Starved  Blocked  Broken  Time lost  Scrapped
    Saw      0 of 2      40s       0s      48s     32s      67.1%      0.00
    Press    0 of 2      38s      29s      36s     17s      68.5%      0.50
    Weld     0 of 2      35s      34s       0s     51s      71.3%      1.00
    Paint         -      27s      92s       0s      1s      77.9%      0.00

    Parts in all shifts: 10 carried in + 32 started = 27 finished + 6 scrapped + 9 on the line

    Add storage in this order:

    Space  Between        Extra parts a shift
        1  Saw and Press                 0.25
        2  Saw and Press                 0.25

    One more storage space would add no output, wherever it fits.

    With 2 more spaces: 7.25 parts a shift

    Machine  Spaces  Working  Starved  Blocked  Broken  Time lost  Scrapped
    Saw      2 of 2      42s       0s      48s     30s      65.4%      0.00
    Press    0 of 2      40s      16s      45s     19s      66.9%      0.75
    Weld     0 of 2      37s      23s       9s     51s      69.6%      1.00
    Paint         -      28s      71s       0s     21s      76.7%      0.00

    Parts in all shifts: 15 carried in + 33 started = 29 finished + 7 scrapped + 12 on the line

    Gain: 0.50 parts a shift (+7.4%)

    """
  expect_report(
    paint_line,
    "--add 3 --shift-length 120s --shifts 4 --warm-up 1",
    expected,
    warning: few_cycles_of("Saw"),
  )
}

test "58 shifts in 29 runs have no margins" with scenarios {
  expected = """
    Simulated 58 shifts of 200s, with seed 7.
    Each run has 2 warm-up shifts and 2 counted shifts.

    Today: 15.60 parts a shift

    Machine  Spaces  Working  Starved  Blocked  Broken  Time lost  Scrapped
    Saw      0 of 3     130s       0s      52s     18s      34.9%      0.59
    Weld     1 of 2     143s      18s      12s     27s      28.7%      0.29
    Pack          -     125s      57s       0s     18s      37.6%      0.00

    Parts in all shifts: 80 carried in + 956 started = 905 finished + 51 scrapped + 80 on the line

    Shift  Carried in  Started  Finished  Scrapped  On the line  Parts a shift
        1          80      467       442        25           80          15.24
        2          80      489       463        26           80          15.97

    Add storage in this order:

    Space  Between       Extra parts a shift
        1  Saw and Weld                 0.38
        2  Saw and Weld                 0.22
        3  Saw and Weld                 0.22

    With 3 more spaces: 16.43 parts a shift

    Machine  Spaces  Working  Starved  Blocked  Broken  Time lost  Scrapped
    Saw      3 of 3     136s       0s      45s     19s      31.8%      0.62
    Weld     1 of 2     150s      10s      13s     27s      24.8%      0.24
    Pack          -     131s      49s       0s     20s      34.4%      0.00

    Parts in all shifts: 155 carried in + 1,004 started = 953 finished + 50 scrapped + 156 on the line

    Shift  Carried in  Started  Finished  Scrapped  On the line  Parts a shift
        1         155      485       476        26          138          16.41
        2         138      519       477        24          156          16.45

    Gain: 0.83 parts a shift (+5.3%)

    """
  expect_report(
    weld_line,
    "--add 3 --shift-length 200s --shifts 58 --seed 7 --in-a-row 2 --warm-up 2",
    expected,
    warning: few_cycles_of("Weld"),
  )
}
