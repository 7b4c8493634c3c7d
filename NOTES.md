# Notes

## Open questions
- **Should exclusions that leave no legal row at all be refused?** SPEC.md only refuses an illegal required row, so today the answer is a table with no rows, in which every group is reported as impossible.
- **May a required row leave parameters out?** SPEC.md doesn't say. Today it may, and the generator fills in the rest. It's illegal if no way of filling it in is legal.
- **Should a model that's too large or too slow be refused?** SPEC.md sets no limit. Today only more than 2^56 groups are, so a smaller model can run out of memory, and tangled exclusions can run for hours.

## Rules that must always hold
1. No row breaks an exclusion, and every row has one value for each parameter.
2. Every group of values that could appear in a legal row does appear in some row.
3. A group is reported as impossible exactly when no legal row could have it, however indirect the reason.
4. Every row that I require is in the table.
5. If a row that I require is illegal, I get a refusal and no table. A legal one is never refused.
6. The same input gives the same table.

## Other rules
- A row that's required twice is in the table twice. The generator adds no row that's already there.
- A strength that's out of range is refused before too many groups are, and those before an illegal required row.
- If several required rows are illegal, the refusal names the first. Its conflict may not be the smallest.
- The same choice may be repeated in an exclusion or a required row, and counts once.
- The choices in a row or a group are in the order that their parameters were added. Impossible groups are sorted by parameter and then value, choice by choice, in the order that those were given.
- Only groups of exactly the strength are reported, so a value that's impossible by itself shows up in every group that has it.
- Parameters with equally many values take their turns in the order that they were added. A row gets the legal value that adds the most groups, if any adds one. A tie goes to the value that's been used least, counting all the required rows, and then to the earliest.
- A group that's still missing after that goes in the first row that can legally take it, or else in a new row.
- A cell that no group needs gets the parameter's first value, unless the exclusions led the search to another.
