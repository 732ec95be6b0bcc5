# Notes

## Open questions about the spec
There are none.

## Rules that must always hold
1. A party is admitted whole or left out.
2. No rule lets in more people than its stated cap.
3. The chances and the unused places are exact: they're what you'd get by trying every order of the draw.
4. Parties of equal size have equal chances.
5. The recommended rule meets the usage target, and no rule that meets it has a smaller gap between the sizes that some rule can admit. If any rule meets the target, one is recommended.
6. Rounding never decides anything, and never makes a chance look certain or impossible when it isn't.
7. Adding parties that no rule can admit changes no other size's chance, no gap, no unused places, people over or usage, and not the recommendation.

## Other rules
- The quota counts people, and each party is one ticket in the draw, whatever its size.
- A party that's too large for the overrun is passed over, and the draw goes on. So an overrun of 0 is the skip rule.
- No overrun begins once the quota is exactly full, so at most one party a day goes over.
- Usage is the average share of the quota that's filled. People over the quota don't count toward it.
- The default overrun is 2, and the default target is 90%.
- Under the stop rule, a party of exactly the quota, or smaller, ends the draw when it doesn't fit the places left. A larger one was set aside, and doesn't.
- A size that no rule can admit keeps its row in both tables, and counts in the first line's parties and people.
- If one size or none is left to count, every gap is 0, and the tie is broken as usual.
- Between rules with equal gaps, the lower cap wins, then the higher usage, and then the first of skip, stop and overrun.
- If no rule meets the target, none is recommended, and the exit code is still 0.
- Entries for the same size are added up. A size with a count of 0 is left out of the report and the gap. A day with no parties is refused.
- A bad entry is quoted as it was typed, except that control characters and bytes that aren't UTF-8 are escaped. An argument such as `-x=3` is reported as an unknown option.
- If an option is given twice, the last value counts.
- The quota, the overrun and the total number of people each have to fit in a signed 64-bit number. There's no other limit.
- Within those, no day is refused for its size, and no chance is ever estimated. README.md gives the sizes that are practical.
- Exact fractions are printed when their table fits in 80 columns, and otherwise only with `--exact`.
- Figures are rounded to two decimal places, halves up. Where that would mislead, they're shown as `<0.01%`, `>99.99%` or `<0.01`, and a usage just short of a 90% target as `<90.00%`.
