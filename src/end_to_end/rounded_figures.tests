// How the first table's figures are rounded, with and without --decimals.
import server/scenarios
import ../main { with_tool }
import ./examples { two_busy_days }
import ./helpers { expect_line, expect_report, expect_season }

// 100,001 parties want two places. Under stop, the party of 2 may come second and waste one.
test "the report doesn't round a figure to certain or impossible" with scenarios {
  with_tool(() => {
    day = "-q 2 -o 0 1=100000 2=1"
    expect_line(day, "Party of 1 (100000 applied) <0.01% <0.01% <0.01%")
    expect_line(day, "Gap between sizes <0.01% <0.01% <0.01%")
    expect_line(day, "Expected unused places 0.00 <0.01 0.00")
    expect_line(day, "Expected usage 100.00% >99.99% 100.00%")
    expect_line("{day} -t 100", "Expected usage 100.00% <100.00% 100.00%")
    expect_line("{day} -t 100", "Meets the target yes no yes")
  })
}

test "with no decimal places, the percentages are whole and the amounts keep two" with scenarios {
  expected = """
    12 parties (55 people) applied for 9 places. The usage target is 90.00%.

    Rule                    skip  stop  overrun 2
    Cap on people              9     9         11
    Party of 2 (3 applied)   53%   18%        33%
    Party of 5 (5 applied)   11%   11%        18%
    Party of 6 (4 applied)   11%   11%        15%
    Gap between sizes        42%    8%        18%
    Expected unused places  0.45  2.59       0.00
    Expected people over    0.00  0.00       1.11
    Expected usage           95%   71%       100%
    Meets the target         yes    no        yes

    Exact values                 skip       stop  overrun 2
    Party of 2 (3 applied)      19/36      11/60      18/55
    Party of 5 (5 applied)       5/44     73/660  1211/6600
    Party of 6 (4 applied)       7/66       7/66     49/330
    Gap between sizes         167/396     17/220     59/330
    Expected unused places     59/132   1709/660          0
    Expected people over            0          0  1471/1320
    Expected usage          1129/1188  4231/5940          1

    Recommended: overrun 2. No rule that meets the target has a smaller gap.

    """
  expect_report("-q 9 --decimals 0 2=3 5=5 6=4", expected)
}

test "more decimal places show why stop won" with scenarios {
  expected = """
    170 parties (550 people) applied for 8 places. The usage target is 85.00%.

    Rule                           skip      stop  overrun 2
    Cap on people                     8         8         10
    Party of 1 (20 applied)     4.1892%   1.6358%    1.8771%
    Party of 2 (20 applied)     2.1201%   1.4707%    1.8798%
    Party of 3 (30 applied)     1.5161%   1.3508%    1.8780%
    Party of 4 (100 applied)    1.2374%   1.2374%    1.4770%
    Gap between sizes           2.9518%   0.3984%    0.4028%
    Expected unused places         0.00      0.92       0.00
    Expected people over           0.00      0.00       0.73
    Expected usage            100.0000%  88.5108%  100.0000%
    Meets the target                yes       yes        yes

    These are rounded from exact fractions, which are long. Add --exact to see them.

    Recommended: stop. No rule that meets the target has a smaller gap.

    """
  expect_report("-q 8 -t 85 --decimals 4 1=20 2=20 3=30 4=100", expected)
}

test "the target keeps two places, and a half rounds up" with scenarios {
  expected = """
    9 parties (25 people) applied for 3 places. The usage target is 62.50%.

    Rule                    skip  stop  overrun 1
    Cap on people              3     3          4
    Party of 2 (8 applied)   13%   13%        25%
    Party of 9 (1 applied)    0%    0%         0%
    Gap between sizes         0%    0%         0%
    Expected unused places  1.00  1.00       0.00
    Expected people over    0.00  0.00       1.00
    Expected usage           67%   67%       100%
    Meets the target         yes   yes        yes

    Exact values            skip  stop  overrun 1
    Party of 2 (8 applied)   1/8   1/8        1/4
    Party of 9 (1 applied)     0     0          0
    Gap between sizes          0     0          0
    Expected unused places     1     1          0
    Expected people over       0     0          1
    Expected usage           2/3   2/3          1

    Warning: a party of 9 can never fit under any rule, so it's left out of the gap.
    Recommended: skip. No rule that meets the target has a smaller gap.

    """
  expect_report("-q 3 -o 1 -t 62.5 --decimals 0 2=8 9=1", expected)
}

test "whole percentages don't look certain or impossible, or contradict the target" with scenarios {
  with_tool(() => {
    crowded = "-q 2 -o 0 --decimals 0 1=100000 2=1"
    expect_line(crowded, "Party of 1 (100000 applied) <1% <1% <1%")
    expect_line(crowded, "Expected usage 100% >99% 100%")

    // Skipping fills 11/12 of the places.
    expect_line("-q 4 -t 91.67 --decimals 0 2=2 3=1", "Expected usage <92% 75% 100%")

    // Skipping fills 1129/1188 of the places, or 95.03%.
    expect_line("-q 9 -t 95.03 --decimals 0 2=3 5=5 6=4", "Expected usage >95% 71% 100%")
    expect_line("-q 9 -t 95.03 --decimals 0 2=3 5=5 6=4", "Meets the target yes no yes")
  })
}

test "a usage that meets the target, but is rounded to below it, is marked" with scenarios {
  expected = """
    23 parties (111 people) applied for 12 places. The usage target is 91.25%.

    Rule                     skip  stop  overrun 1
    Cap on people              12    12         13
    Party of 3 (9 applied)    15%   11%        15%
    Party of 6 (14 applied)    9%    9%         9%
    Gap between sizes          6%    2%         6%
    Expected unused places   0.00  1.02       0.00
    Expected people over     0.00  0.00       0.00
    Expected usage           100%  >91%       100%
    Meets the target          yes   yes        yes

    Exact values                 skip       stop  overrun 1
    Party of 3 (9 applied)    116/759   436/3795    116/759
    Party of 6 (14 applied)  166/1771   166/1771   166/1771
    Gap between sizes        314/5313  562/26565   314/5313
    Expected unused places          0  1296/1265          0
    Expected people over            0          0          0
    Expected usage                  1  1157/1265          1

    Recommended: stop. No rule that meets the target has a smaller gap.

    """
  expect_report("-q 12 -o 1 -t 91.25 --decimals 0 3=9 6=14", expected)
}

test "--decimals sets the places of a season's percentages" with scenarios {
  expected = """
    28 parties (127 people) applied on 2 days. The usage target is 85.00%.
    The figures cover 2 busy days: 28 parties (127 people) for 18 places.

    Rule                           skip        stop   overrun 1
    Allowed over each day             0           0           1
    Party of 3 (13 applied)       22.9%       18.7%       22.9%
    Party of 4 (1 applied)        20.0%       20.0%       40.0%
    Party of 6 (14 applied)        9.4%        9.4%        9.4%
    Average daily gap              8.4%        4.4%        4.9%
    Widest daily gap              20.0%       15.0%        5.9%
    Widest on                2027-08-06  2027-08-06  2027-08-07
    Expected unused places         0.40        2.02        0.00
    Expected people over           0.00        0.00        0.40
    Expected usage                97.8%       88.8%      100.0%
    Meets the target                yes         yes         yes

    Exact values                   skip         stop   overrun 1
    Party of 3 (13 applied)  3764/16445   3079/16445  3764/16445
    Party of 4 (1 applied)          1/5          1/5         2/5
    Party of 6 (14 applied)    166/1771     166/1771    166/1771
    Average daily gap          545/6468  5713/129360    157/3234
    Widest daily gap                1/5         3/20    314/5313
    Expected unused places          2/5    2561/1265           0
    Expected people over              0            0         2/5
    Expected usage                44/45  20209/22770           1

    Recommended: stop. No rule that meets the target has a smaller gap.

    """
  expect_season(two_busy_days, "-o 1 -t 85 --decimals 1", expected)
}

test "--decimals works with --day" with scenarios {
  expected = """
    23 parties (111 people) applied for 12 places. The usage target is 90.00%.

    Rule                            skip        stop    overrun 1
    Cap on people                     12          12           13
    Party of 3 (9 applied)    15.283267%  11.488801%   15.283267%
    Party of 6 (14 applied)    9.373235%   9.373235%    9.373235%
    Gap between sizes          5.910032%   2.115566%    5.910032%
    Expected unused places          0.00        1.02         0.00
    Expected people over            0.00        0.00         0.00
    Expected usage           100.000000%  91.462451%  100.000000%
    Meets the target                 yes         yes          yes

    Exact values                 skip       stop  overrun 1
    Party of 3 (9 applied)    116/759   436/3795    116/759
    Party of 6 (14 applied)  166/1771   166/1771   166/1771
    Gap between sizes        314/5313  562/26565   314/5313
    Expected unused places          0  1296/1265          0
    Expected people over            0          0          0
    Expected usage                  1  1157/1265          1

    Recommended: stop. No rule that meets the target has a smaller gap.

    """
  expect_season(two_busy_days, "--day 2027-08-07 -o 1 --decimals 6", expected)
}
