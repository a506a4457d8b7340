Simulated 1,000 shifts of 28,800s, with seed 1.

Today: 211.98 ± 1.20 parts a shift

Machine   Spaces  Working  Starved  Blocked  Broken  Time lost  Scrapped
Op10      0 of 5  13,869s       0s  14,330s    601s      51.8%      0.80
Op20     2 of 10  16,012s     623s  11,449s    716s      44.4%      1.39
Op30      1 of 4  15,526s     971s  10,758s  1,545s      46.1%      0.45
Op40      2 of 5  13,734s   2,466s  12,516s     84s      52.3%      1.13
Op50     0 of 10  14,927s   1,535s  11,722s    616s      48.2%      0.00
Op60      2 of 7  15,401s   2,041s  10,230s  1,128s      46.5%      0.43
Op70      1 of 7  14,691s   2,291s  11,203s    615s      49.0%      0.59
Op80     0 of 10  15,367s   2,264s   7,727s  3,442s      46.6%      0.00
Op90      0 of 8  12,037s   7,020s   7,659s  2,084s      58.2%      5.00
Op100    1 of 12  14,933s   7,424s   5,395s  1,048s      48.2%      1.84
Op110    2 of 11  14,808s   7,529s   4,681s  1,782s      48.6%      0.00
Op120     1 of 7  14,193s   7,992s   5,156s  1,459s      50.7%      0.57
Op130    1 of 12  14,108s   8,500s   3,905s  2,287s      51.0%      0.00
Op140    1 of 12  11,488s  11,654s   4,304s  1,354s      60.1%      2.54
Op150    1 of 11  13,827s  10,509s   4,373s     91s      52.0%      1.14
Op160    2 of 10  13,493s   9,927s   4,876s    504s      53.1%      0.00
Op170    0 of 12  14,102s   8,482s   5,151s  1,065s      51.0%      1.19
Op180     2 of 9  12,417s  10,626s   3,742s  2,015s      56.9%      6.17
Op190     2 of 4  11,826s  11,183s   3,708s  2,083s      58.9%      5.25
Op200    0 of 12  12,992s  10,973s   3,821s  1,014s      54.9%      0.00
Op210     1 of 9  12,220s  12,376s   2,426s  1,778s      57.6%      1.98
Op220     1 of 9  11,389s  14,022s   2,698s    691s      60.5%      2.51
Op230     2 of 9  11,494s  13,824s   1,859s  1,623s      60.1%      0.43
Op240     2 of 6  12,738s  13,407s   2,235s    420s      55.8%      0.34
Op250     0 of 5  10,023s  14,410s   3,105s  1,262s      65.2%      1.24
Op260     0 of 8   9,944s  15,334s   2,899s    623s      65.5%      1.12
Op270     0 of 6  10,099s  15,519s   2,317s    865s      64.9%      0.49
Op280     2 of 8  11,134s  15,543s     866s  1,257s      61.3%      0.00
Op290     0 of 8  10,871s  16,411s     566s    952s      62.3%      0.68
Op300          -   9,765s  18,386s       0s    649s      66.1%      0.20

Parts in all shifts: 283,637 started = 211,978 finished + 37,482 scrapped + 34,177 on the line

Add storage in this order:

Space  Between          Extra parts a shift
    1  Op90 and Op100           2.36 ± 0.18
    2  Op80 and Op90            1.92 ± 0.15
    3  Op90 and Op100           1.63 ± 0.15
    4  Op80 and Op90            1.43 ± 0.13
    5  Op170 and Op180          1.44 ± 0.13
    6  Op100 and Op110          1.29 ± 0.13
    7  Op200 and Op210          1.21 ± 0.13
    8  Op120 and Op130          1.18 ± 0.11
    9  Op80 and Op90            1.04 ± 0.10
   10  Op170 and Op180          0.99 ± 0.10
   11  Op80 and Op90            1.01 ± 0.12
   12  Op200 and Op210          0.96 ± 0.11
   13  Op130 and Op140          0.97 ± 0.10
   14  Op90 and Op100           0.88 ± 0.09
   15  Op110 and Op120          0.87 ± 0.09
   16  Op180 and Op190          0.85 ± 0.10
   17  Op70 and Op80            0.80 ± 0.09
   18  Op130 and Op140          0.77 ± 0.09
   19  Op210 and Op220          0.72 ± 0.09
   20  Op120 and Op130          0.74 ± 0.08

With 20 more spaces: 235.04 ± 1.28 parts a shift

Machine   Spaces  Working  Starved  Blocked  Broken  Time lost  Scrapped
Op10      0 of 5  15,823s       0s  12,288s    689s      45.1%      0.91
Op20     2 of 10  18,278s     719s   9,001s    802s      36.5%      1.54
Op30      1 of 4  17,750s   1,198s   8,075s  1,777s      38.4%      0.52
Op40      2 of 5  15,720s   3,182s   9,803s     95s      45.4%      1.29
Op50     0 of 10  17,116s   2,006s   8,980s    698s      40.6%      0.00
Op60      2 of 7  17,670s   2,582s   7,263s  1,285s      38.6%      0.48
Op70      2 of 7  16,894s   3,192s   8,018s    696s      41.3%      0.67
Op80     4 of 10  17,650s   2,814s   4,371s  3,965s      38.7%      0.00
Op90      3 of 8  13,743s   6,808s   5,870s  2,379s      52.3%      5.69
Op100    2 of 12  16,953s   5,933s   4,723s  1,191s      41.1%      2.11
Op110    3 of 11  16,782s   6,019s   4,002s  1,997s      41.7%      0.00
Op120     3 of 7  16,062s   6,767s   4,311s  1,660s      44.2%      0.66
Op130    3 of 12  15,915s   6,809s   3,497s  2,579s      44.7%      0.00
Op140    1 of 12  12,919s   9,443s   4,909s  1,529s      55.1%      2.84
Op150    1 of 11  15,541s   8,760s   4,397s    102s      46.0%      1.30
Op160    2 of 10  15,160s   8,429s   4,644s    567s      47.4%      0.00
Op170    2 of 12  15,841s   7,459s   4,315s  1,185s      45.0%      1.33
Op180     3 of 9  13,908s   8,616s   4,015s  2,261s      51.7%      6.91
Op190     2 of 4  13,210s   9,325s   3,949s  2,316s      54.1%      5.86
Op200    2 of 12  14,501s   9,680s   3,472s  1,147s      49.6%      0.00
Op210     2 of 9  13,603s  10,265s   2,947s  1,985s      52.8%      2.23
Op220     1 of 9  12,653s  11,694s   3,673s    780s      56.1%      2.80
Op230     2 of 9  12,762s  11,617s   2,622s  1,799s      55.7%      0.48
Op240     2 of 6  14,133s  11,419s   2,787s    461s      50.9%      0.38
Op250     0 of 5  11,116s  12,564s   3,729s  1,391s      61.4%      1.37
Op260     0 of 8  11,029s  13,643s   3,438s    690s      61.7%      1.23
Op270     0 of 6  11,200s  13,917s   2,730s    953s      61.1%      0.55
Op280     2 of 8  12,346s  14,047s   1,014s  1,393s      57.1%      0.00
Op290     0 of 8  12,053s  15,073s     632s  1,042s      58.1%      0.74
Op300          -  10,827s  17,260s       0s    713s      62.4%      0.22

Parts in all shifts: 323,630 started = 235,043 finished + 42,086 scrapped + 46,501 on the line

Gain: 23.07 ± 0.62 parts a shift (+10.9%)
