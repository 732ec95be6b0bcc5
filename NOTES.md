# Notes

## Open questions about the spec
None.

## Rules that must always hold
1. A party is admitted whole or left out.
2. No rule lets in more people than its stated cap.
3. The chances and the unused places are exact: they're what you'd get by trying every order of the draw.
4. Parties of equal size have equal chances.
5. A day's recommended rule meets the usage target, and no rule that meets it has a smaller gap between the sizes that some rule can admit. If any rule meets the target, one is recommended.
6. Rounding never decides anything, and never makes a chance look certain or impossible when it isn't.
7. Adding parties that no rule can admit changes no other size's chance, no gap, no unused places, people over or usage, and not the recommendation. In a season, that goes for parties that no rule can admit on their own day.
8. A season with one busy day has that day's chances, gaps, usage and recommendation.
9. Days that aren't busy, and the order of the rows, change neither a season's tables nor its recommendation.
10. Among the rules that meet the target over a season, the recommended one has the smallest average daily gap.
11. The number of decimal places never changes which rules meet the target, or which is recommended.
12. A report without `--decimals` is the same as with `--decimals 2`.
13. When counts or quotas are missing from a season's header, no report ignores a named column without the ranger being told.
14. Invisible characters around a column's name never change a report.
15. A day of up to 200 applications, in parties of up to 50, that's at most 10 people over its quota, takes two seconds at most.

## Other rules
- The quota counts people, and each party is one ticket in the draw, whatever its size.
- A party that's too large for the overrun is passed over, and the draw goes on. So an overrun of 0 is the skip rule.
- No overrun begins once the quota is exactly full, so at most one party a day goes over.
- Usage is the average share of the quota that's filled. People over the quota don't count toward it.
- The default overrun is 2, and the default target is 90%. A target is always a percentage, so `-t .9` is 0.90%.
- Under the stop rule, a party of exactly the quota, or smaller, ends the draw when it doesn't fit the places left. A larger one was set aside, and doesn't.
- A size that no rule can admit keeps its row in both tables, and counts in the first line's parties and people.
- If one size or none is left to count, every gap is 0, and the tie is broken as usual.
- Between rules with equal gaps, the lower cap wins, then the higher usage, and then the first of skip, stop and overrun.
- If no rule meets the target, none is recommended, and the exit code is still 0.
- Entries for the same size are added up. A size with a count of 0 is left out of the report and the gap. A day with no parties is refused.
- A bad entry is quoted as it was typed, except that control characters and bytes that aren't UTF-8 are escaped. An argument such as `-x=3` is reported as an unknown option.
- The quota, the overrun and a day's total number of people each have to fit in a signed 64-bit number. There's no other limit, so a season's totals may be larger.
- A size, count or quota in an entry or a season's file that's plain digits, but beyond that limit, is refused as `too large`.
- Within those limits, no day is refused for its size or warned that it may run out of memory, and no chance is ever estimated. README.md gives the sizes that are practical.
- Exact fractions are printed when their table fits in 80 columns, and otherwise only with `--exact`.
- Percentages in the first table are rounded from their exact values to `--decimals` places, from 0 to 6, halves up. The target, the unused places and the people over always have two.
- A figure that would wrongly look like nothing or like certainty is shown as a bound: `<0.01`, and `<0.01%` or `>99.99%` with two places, `<1%` or `>99%` with none, and so on.
- A usage that misses the target, but is rounded up to it or past it, is marked as in `<90.00%`. One that meets the target, but is rounded to below it, is marked as in `>91%`, which takes fewer than two places.

### A season
- The header is the first row with a heading that isn't blank. Every later row that isn't empty has to have as many cells as the header, or it's refused, naming its line.
- A heading is blank if it has only spaces, control characters and default ignorable characters. One of bytes that aren't UTF-8 isn't, since it may be a name in another alphabet.
- An invisible character inside a name makes it another name, and so does a replacement character (U+FFFD) beside it, which can be seen.
- A file whose lines end in lone CRs is refused.
- Ignored columns are listed in the header's order, without the spaces around them, and escaped as bad values are. The line comes just before the report, and a refusal has none.
- A quoted cell is one cell, even if it holds what looks like a row.
- Lines are counted as a text editor counts them. A row with a line break in a quoted cell is named by its first line, but a misplaced quote by its own line.
- Bytes that aren't UTF-8 do no harm in an ignored column. The file's numbers are plain digits, as in an entry.
- A row with a count of 0 has no parties, but it still has to be valid, and its quota counts for its date.
- A bad line is reported before any date that has no quota or too many people. Of those dates, the earliest is named.
- The first line counts every date that has a party, and the second counts the busy ones. Both include parties that no rule can admit, and so does a size's row, where they count as turned away.
