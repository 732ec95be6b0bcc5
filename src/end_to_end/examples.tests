// A report and some seasons that tests in several files use.

pub const small_day = """
  3 parties (7 people) applied for 4 places. The usage target is 90.00%.

  Rule                      skip    stop  overrun 2
  Cap on people                4       4          6
  Party of 2 (2 applied)  66.67%  50.00%     66.67%
  Party of 3 (1 applied)  33.33%  33.33%     66.67%
  Gap between sizes       33.33%  16.67%      0.00%
  Expected unused places    0.33    1.00       0.00
  Expected people over      0.00    0.00       0.67
  Expected usage          91.67%  75.00%    100.00%
  Meets the target           yes      no        yes

  Exact values             skip  stop  overrun 2
  Party of 2 (2 applied)    2/3   1/2        2/3
  Party of 3 (1 applied)    1/3   1/3        2/3
  Gap between sizes         1/3   1/6          0
  Expected unused places    1/3     1          0
  Expected people over        0     0        2/3
  Expected usage          11/12   3/4          1

  Recommended: overrun 2. No rule that meets the target has a smaller gap.

  """

pub const export_lines: List<Text> = [
  "\u{feff}Trip, Size ,Quota,DATE,Count",
  `"Lake loop, north",2,,2027-07-10,3`,
  ",7,5,2027-07-10,",
  ",8,,2027-07-10,1",
  ",,,,",
  `"The ""high"" route", 8 ,10,2027-07-09,1`,
  ",2,10,2027-07-09,2",
  ",1,,2027-07-09,1",
  ",20,4,2027-07-08,1",
  ",4,,2027-07-08,1",
  ",3,,2027-07-11,0",
  "",
]

pub const two_busy_days = """
  date,quota,size,count
  2027-08-06,6,3,4
  2027-08-06,6,4,1
  2027-08-07,12,3,9
  2027-08-07,12,6,14

  """

// The 4th and the 6th are alike. The 4th's quota is on a row with no parties, and the 7th has
// nobody.
pub const september = """
  date,size,count,quota
  2027-09-06,2,2,4
  2027-09-06,3,1,
  2027-09-05,1,3,2
  2027-09-04,3,1,
  2027-09-04,2,2,
  2027-09-04,5,0,4
  2027-09-07,2,0,

  """
