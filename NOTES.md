# Notes

## Open questions about the spec
None.

## Rules that must always hold
1. A party is admitted whole or left out.
2. No rule lets in more people than its stated cap.
3. The chances and the unused places are exact: they're what you'd get by trying every order of the draw.
4. Parties of equal size have equal chances.
5. The recommended rule meets the usage target, and no rule that meets it has a smaller gap. For a day, that's the gap between the sizes that some rule can admit, and for a season it's the average daily gap. If any rule meets the target, one is recommended.
6. Rounding, to any number of places, never decides anything, such as which rules meet the target or which is recommended. It never makes a chance look certain or impossible when it isn't.
7. Adding parties that no rule can admit on their day changes no other size's chance, no gap, no unused places, people over or usage, and not the recommendation.
8. A season's tables and recommendation depend on its busy days alone, and not on the order of its rows. A season with one busy day has that day's chances, gaps, usage and recommendation.
9. When counts or quotas are missing from a season's header, no report ignores a named column without the ranger being told.
10. Invisible characters around a column's name never change a report.
11. A day of up to 200 applications, in parties of up to 50, that's at most 10 people over its quota, takes two seconds at most.

## Other rules

### The command line
- A target is always a percentage, so `-t .9` is 0.90%.
- Entries for the same size are added up. A size with a count of 0 is left out of the report and the gap. A day with no parties is refused.
- A bad entry is quoted as it was typed, except that control characters and bytes that aren't UTF-8 are escaped. An argument such as `-x=3` is reported as an unknown option.

### Limits
- The quota, the overrun and a day's total number of people each have to fit in a signed 64-bit number. There's no other limit, so a season's totals may be larger, and no day is refused for its size or warned that it may run out of memory.
- A size, count or quota in an entry or a season's file that's plain digits, but beyond that limit, is refused as `too large`. A target such as `-t 9223372036854775807` is refused in other words: it `has to be a number with at most 2 decimal places`.

### The report
- A size that no rule can admit keeps its row in both tables, and counts in the parties and people at the top. In a season's row, those parties count as turned away.
- If one size or none is left to count, every gap is 0, and the tie is broken as usual.
- If no rule meets the target, none is recommended, and the exit code is still 0.
- Exact fractions are printed when their table fits in 80 columns, and otherwise only with `--exact`.
- A season's first line counts every date that has a party, and its second counts the busy ones.

### A season's file
- The header is the first row with a heading that isn't blank. Every later row that isn't empty has to have as many cells as the header, or it's refused, naming its line.
- The invisible characters that are disregarded around a column's name, inside or outside its quotes, are spaces, control characters, those that Unicode calls default ignorable, and bytes that aren't UTF-8. Below the header, only spaces are disregarded.
- A heading is blank if it has only spaces, control characters and default ignorable characters. One of bytes that aren't UTF-8 isn't, since it may be a name in another alphabet.
- An invisible character inside a name makes it another name, and so does a replacement character (U+FFFD) beside it, which can be seen.
- A file whose lines end in lone CRs is refused.
- Ignored columns are listed in the header's order, without the spaces around them, and escaped as bad values are. The line comes just before the report, and a refusal has none.
- A quoted cell is one cell, even if it holds what looks like a row.
- Lines are counted as a text editor counts them. A row with a line break in a quoted cell is named by its first line, but a misplaced quote by its own line.
- Bytes that aren't UTF-8 do no harm in an ignored column. The file's numbers are plain digits, as in an entry.
- A row with a count of 0 has no parties, but it still has to be valid, and its quota counts for its date.
- A bad line is reported before any date that has no quota or too many people. Of those dates, the earliest is named.
