Simulated 1,000 shifts of 28,800s, with seed 1.

Today: 10047.30 ± 26.18 parts a shift

Machine         Spaces  Working  Starved  Blocked  Broken  Time lost  Scrapped
Unscrambler  18 of 105  20,239s       0s   7,647s    914s      29.7%      0.00
Rinser       10 of 214  20,195s     592s   5,864s  2,149s      29.9%     21.04
Filler       12 of 261  20,146s   2,360s   4,194s  2,100s      30.0%      2.38
Capper        5 of 201  20,125s   3,888s   2,539s  2,248s      30.1%     10.36
Labeler       6 of 288  20,105s   5,956s   1,250s  1,489s      30.2%      0.00
Packer               -  20,099s   7,303s       0s  1,398s      30.2%      3.03

Parts in all shifts: 10,119,781 started = 10,047,295 finished + 36,822 scrapped + 35,664 on the line

Add storage in this order:

Space  Between             Extra parts a shift
    1  Filler and Capper          12.88 ± 0.75
    2  Filler and Capper          12.92 ± 0.82
    3  Filler and Capper          12.24 ± 0.75
    4  Filler and Capper          12.66 ± 0.81
    5  Filler and Capper          12.40 ± 0.76
    6  Filler and Capper          11.12 ± 0.58
    7  Filler and Capper          12.42 ± 0.82
    8  Filler and Capper          12.14 ± 0.79
    9  Filler and Capper          11.85 ± 0.78
   10  Filler and Capper          10.76 ± 0.65
   11  Filler and Capper          10.84 ± 0.71
   12  Filler and Capper          10.48 ± 0.68
   13  Rinser and Filler          10.24 ± 0.67
   14  Filler and Capper          10.76 ± 0.69
   15  Filler and Capper          10.89 ± 0.72
   16  Filler and Capper          10.30 ± 0.69
   17  Filler and Capper           9.93 ± 0.64
   18  Filler and Capper          10.18 ± 0.70
   19  Filler and Capper           9.22 ± 0.61
   20  Filler and Capper          10.15 ± 0.82
   21  Filler and Capper           9.56 ± 0.68
   22  Filler and Capper           9.45 ± 0.63
   23  Rinser and Filler           9.10 ± 0.53
   24  Capper and Labeler          9.36 ± 0.65
   25  Capper and Labeler          9.51 ± 0.69
   26  Capper and Labeler          9.39 ± 0.72
   27  Rinser and Filler           9.03 ± 0.50
   28  Rinser and Filler           9.85 ± 0.75
   29  Filler and Capper           8.91 ± 0.59
   30  Filler and Capper           8.80 ± 0.65
   31  Rinser and Filler           8.42 ± 0.54
   32  Filler and Capper           8.28 ± 0.60
   33  Capper and Labeler          8.08 ± 0.55
   34  Rinser and Filler           8.29 ± 0.55
   35  Rinser and Filler           8.24 ± 0.64
   36  Rinser and Filler           8.55 ± 0.58
   37  Filler and Capper           8.37 ± 0.58
   38  Filler and Capper           8.83 ± 0.72
   39  Capper and Labeler          8.24 ± 0.49
   40  Capper and Labeler          8.57 ± 0.59
   41  Capper and Labeler          8.40 ± 0.61
   42  Capper and Labeler          8.20 ± 0.58
   43  Capper and Labeler          7.84 ± 0.51
   44  Rinser and Filler           7.86 ± 0.55
   45  Rinser and Filler           7.50 ± 0.54
   46  Rinser and Filler           8.20 ± 0.69
   47  Rinser and Filler           7.29 ± 0.49
   48  Capper and Labeler          7.52 ± 0.53
   49  Capper and Labeler          7.96 ± 0.59
   50  Capper and Labeler          7.97 ± 0.69
   51  Capper and Labeler          7.50 ± 0.57
   52  Rinser and Filler           7.10 ± 0.47
   53  Rinser and Filler           7.15 ± 0.54
   54  Rinser and Filler           7.34 ± 0.59
   55  Rinser and Filler           7.05 ± 0.53
   56  Filler and Capper           6.83 ± 0.42
   57  Filler and Capper           7.69 ± 0.70
   58  Filler and Capper           7.22 ± 0.58
   59  Capper and Labeler          6.98 ± 0.46
   60  Capper and Labeler          7.12 ± 0.50
   61  Capper and Labeler          7.92 ± 0.76
   62  Capper and Labeler          6.95 ± 0.52
   63  Capper and Labeler          6.86 ± 0.56
   64  Capper and Labeler          6.86 ± 0.54
   65  Filler and Capper           6.68 ± 0.42
   66  Filler and Capper           6.73 ± 0.49
   67  Filler and Capper           6.81 ± 0.48
   68  Filler and Capper           6.80 ± 0.46
   69  Filler and Capper           6.62 ± 0.45
   70  Rinser and Filler           6.44 ± 0.39
   71  Rinser and Filler           6.49 ± 0.49
   72  Rinser and Filler           6.35 ± 0.44
   73  Rinser and Filler           6.97 ± 0.65
   74  Rinser and Filler           6.31 ± 0.46
   75  Rinser and Filler           6.41 ± 0.52
   76  Rinser and Filler           6.57 ± 0.68
   77  Filler and Capper           6.33 ± 0.47
   78  Filler and Capper           6.17 ± 0.46
   79  Capper and Labeler          6.37 ± 0.53
   80  Capper and Labeler          6.32 ± 0.51
   81  Capper and Labeler          6.18 ± 0.51
   82  Capper and Labeler          6.52 ± 0.51
   83  Filler and Capper           6.27 ± 0.45
   84  Capper and Labeler          5.70 ± 0.36
   85  Capper and Labeler          6.31 ± 0.58
   86  Filler and Capper           5.86 ± 0.45
   87  Filler and Capper           5.75 ± 0.41
   88  Filler and Capper           6.24 ± 0.71
   89  Filler and Capper           5.72 ± 0.47
   90  Capper and Labeler          5.48 ± 0.43
   91  Capper and Labeler          5.41 ± 0.47
   92  Rinser and Filler           5.31 ± 0.37
   93  Rinser and Filler           5.28 ± 0.39
   94  Rinser and Filler           5.48 ± 0.46
   95  Rinser and Filler           5.41 ± 0.43
   96  Capper and Labeler          5.25 ± 0.42
   97  Rinser and Filler           5.26 ± 0.41
   98  Filler and Capper           5.34 ± 0.40
   99  Filler and Capper           5.25 ± 0.41
  100  Filler and Capper           5.41 ± 0.53
  101  Filler and Capper           5.10 ± 0.46
  102  Filler and Capper           5.11 ± 0.45
  103  Capper and Labeler          5.01 ± 0.34
  104  Capper and Labeler          5.14 ± 0.35
  105  Capper and Labeler          5.43 ± 0.57
  106  Capper and Labeler          5.11 ± 0.42
  107  Rinser and Filler           4.96 ± 0.34
  108  Rinser and Filler           4.99 ± 0.38
  109  Rinser and Filler           5.41 ± 0.52
  110  Rinser and Filler           4.97 ± 0.46
  111  Rinser and Filler           5.27 ± 0.51
  112  Capper and Labeler          4.88 ± 0.36
  113  Capper and Labeler          4.95 ± 0.46
  114  Capper and Labeler          4.83 ± 0.41
  115  Capper and Labeler          4.64 ± 0.37
  116  Filler and Capper           4.59 ± 0.31
  117  Rinser and Filler           4.79 ± 0.44
  118  Rinser and Filler           4.75 ± 0.43
  119  Rinser and Filler           5.03 ± 0.53
  120  Rinser and Filler           4.76 ± 0.46
  121  Filler and Capper           4.60 ± 0.35
  122  Filler and Capper           4.57 ± 0.38
  123  Filler and Capper           4.93 ± 0.51
  124  Rinser and Filler           4.60 ± 0.36
  125  Capper and Labeler          4.51 ± 0.33
  126  Capper and Labeler          4.59 ± 0.44
  127  Capper and Labeler          4.78 ± 0.43
  128  Rinser and Filler           4.37 ± 0.33
  129  Capper and Labeler          4.27 ± 0.32
  130  Capper and Labeler          4.83 ± 0.52
  131  Capper and Labeler          4.59 ± 0.55
  132  Capper and Labeler          4.27 ± 0.40
  133  Capper and Labeler          4.45 ± 0.48
  134  Filler and Capper           4.38 ± 0.33
  135  Filler and Capper           4.22 ± 0.30
  136  Capper and Labeler          4.32 ± 0.40
  137  Capper and Labeler          4.17 ± 0.39
  138  Rinser and Filler           4.12 ± 0.30
  139  Rinser and Filler           4.15 ± 0.36
  140  Rinser and Filler           4.61 ± 0.50
  141  Rinser and Filler           4.24 ± 0.38
  142  Rinser and Filler           4.05 ± 0.29
  143  Rinser and Filler           4.34 ± 0.52
  144  Filler and Capper           4.06 ± 0.31
  145  Filler and Capper           4.51 ± 0.45
  146  Filler and Capper           4.24 ± 0.42
  147  Filler and Capper           4.06 ± 0.36
  148  Filler and Capper           4.22 ± 0.40
  149  Filler and Capper           4.00 ± 0.35
  150  Filler and Capper           4.03 ± 0.40
  151  Capper and Labeler          3.86 ± 0.29
  152  Labeler and Packer          3.92 ± 0.36
  153  Capper and Labeler          3.85 ± 0.33
  154  Capper and Labeler          4.01 ± 0.37
  155  Capper and Labeler          4.19 ± 0.45
  156  Capper and Labeler          3.90 ± 0.47
  157  Rinser and Filler           3.81 ± 0.32
  158  Rinser and Filler           3.88 ± 0.35
  159  Rinser and Filler           3.60 ± 0.26
  160  Rinser and Filler           4.02 ± 0.37
  161  Filler and Capper           3.68 ± 0.25
  162  Filler and Capper           3.70 ± 0.32
  163  Filler and Capper           4.01 ± 0.50
  164  Capper and Labeler          3.62 ± 0.32
  165  Capper and Labeler          3.75 ± 0.36
  166  Capper and Labeler          3.90 ± 0.44
  167  Capper and Labeler          3.70 ± 0.46
  168  Capper and Labeler          3.56 ± 0.34
  169  Filler and Capper           3.60 ± 0.34
  170  Filler and Capper           3.71 ± 0.44
  171  Rinser and Filler           3.53 ± 0.27
  172  Rinser and Filler           3.83 ± 0.36
  173  Rinser and Filler           3.87 ± 0.44
  174  Rinser and Filler           3.61 ± 0.34
  175  Filler and Capper           3.46 ± 0.29
  176  Filler and Capper           3.63 ± 0.38
  177  Filler and Capper           3.57 ± 0.34
  178  Filler and Capper           3.54 ± 0.41
  179  Labeler and Packer          3.19 ± 0.16
  180  Labeler and Packer          3.43 ± 0.38
  181  Capper and Labeler          3.31 ± 0.37
  182  Capper and Labeler          3.33 ± 0.29
  183  Labeler and Packer          3.37 ± 0.38
  184  Labeler and Packer          3.44 ± 0.36
  185  Rinser and Filler           3.11 ± 0.23
  186  Rinser and Filler           3.21 ± 0.29
  187  Rinser and Filler           3.19 ± 0.28
  188  Labeler and Packer          3.08 ± 0.26
  189  Capper and Labeler          3.06 ± 0.32
  190  Capper and Labeler          3.23 ± 0.39
  191  Filler and Capper           2.98 ± 0.24
  192  Capper and Labeler          3.02 ± 0.37
  193  Capper and Labeler          3.15 ± 0.38
  194  Rinser and Filler           2.86 ± 0.24
  195  Rinser and Filler           3.04 ± 0.27
  196  Rinser and Filler           3.06 ± 0.31
  197  Rinser and Filler           3.23 ± 0.36
  198  Rinser and Filler           3.19 ± 0.35
  199  Rinser and Filler           3.11 ± 0.32
  200  Labeler and Packer          2.97 ± 0.30

With 200 more spaces: 11251.28 ± 22.89 parts a shift

Machine         Spaces  Working  Starved  Blocked  Broken  Time lost  Scrapped
Unscrambler  18 of 105  22,856s       0s   4,919s  1,025s      20.6%      0.00
Rinser       72 of 214  22,812s     719s   2,831s  2,438s      20.8%     23.88
Filler       81 of 261  22,685s   1,581s   2,171s  2,363s      21.2%      2.68
Capper       67 of 201  22,592s   2,162s   1,529s  2,517s      21.6%     11.58
Labeler      13 of 288  22,519s   3,306s   1,302s  1,673s      21.8%      0.00
Packer               -  22,508s   4,721s       0s  1,571s      21.8%      3.40

Parts in all shifts: 11,428,191 started = 11,251,281 finished + 41,541 scrapped + 135,369 on the line

Gain: 1203.99 ± 12.73 parts a shift (+12.0%)
