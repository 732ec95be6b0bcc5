# Notes

## Open questions about the spec
- **What happens under the overrun rule when a party is too large even for the overrun?** Here it's skipped and the draw goes on, so an overrun of 0 is the skip rule.
- **May an overrun begin when the quota is exactly full?** Here it may not. The overrun only lets a party finish off the last places, so at most one party a day goes over.
- **What does the usage target measure?** Here it's the share of the quota's places that are filled, on average over all draws. People over the quota don't count toward it.
- **Does a size that can never fit count in the gap?** Here it does, with a chance of 0. The gap is then just the best chance, which favors the rule that admits the fewest, so the report warns of such a size.

## Rules that must always hold
1. A party is admitted whole or left out.
2. No rule lets in more people than its stated cap.
3. The chances and the unused places are exact: they're what you'd get by trying every order of the draw.
4. Parties of equal size have equal chances.
5. The recommended rule meets the usage target, and no rule that meets it has a smaller gap. If any rule meets the target, one is recommended.
6. Rounding never decides anything, and never makes a chance look certain or impossible when it isn't.
