# Notes

## Open questions
None.

## Rules that must always hold
A row is legal if it breaks no exclusion, need or count, in whatever order those and the required rows were given. A row is spare if each of its groups, at the strength that I asked for, is also in some other row of the table.

1. Every row is legal, even in a cell that no group needs, and has one value for each parameter.
2. Every group of values that could appear in a legal row does appear in some row.
3. A group is reported as impossible exactly when no legal row could have it, however indirect the reason.
4. Every row that I require is in the table.
5. If a row that I require is illegal, I get a refusal and no table. A legal one is never refused.
6. The same input gives the same table, however fast the machine is.
7. A need or a count forbids just the rows that it says. I get the same report, and the same required row is refused, as if I'd excluded each of those rows myself.
8. A count doesn't cost time or memory by the number of exclusions that it stands for.
9. The generator adds no spare row.
10. Every row that I get is in the table as it was grown, with the same values and in the same order. That's the table that I got before spare rows were left out.
11. No answer is traded for speed. The generator never gives up on a model, or refuses one for being slow.

## Other rules
- A row meets a condition if it has one of the listed values for each parameter that the list names. A row that meets a need's first condition has to meet its second. One that meets a count's condition has to have from the least to the most of the counted choices.
- A rule is refused when it's added for the first of these that applies: a choice that the model doesn't have (looking at its lists in the order of the arguments), nothing needed or counted, a negative least, a most below the least, or a least above the number of counted parameters.
- A rule's refusal has a type of its own, so a program that matches every case of `Refusal` still builds.
- No message blames the exclusions alone for what a rule may have caused. If no row is legal, a refusal says just that, even in a model without rules.
- A required row stays even if it's spare, or if the generator filled in some or all of it. So a row that's required twice is in the table twice. A required row's groups, including those that were filled in, can make an added row spare.
- Spare rows are left out after the whole table is grown, from the last row to the first. A row goes if it's spare among the rows that are still there.
- Leaving them out may not take any model that README.md times to more than twice the time of growing its table.
- A model with one of the shapes and sizes that README.md calls quick takes under 10 seconds, with any limits and in any order, unless it needs far more rows. The other models that it times keep their speed.
- A strength that's out of range is refused before too many groups are, and those before an illegal required row.
- If several required rows are illegal, the refusal names the first. Its conflict may not be the smallest.
- The same choice may be repeated in any list, and counts once.
- The choices in a row or a group are in the order that their parameters were added. Impossible groups are sorted by parameter and then value, choice by choice, in the order that those were given.
- Only groups of exactly the strength are reported, so a value that's impossible by itself shows up in every group that has it.
- Parameters with equally many values take their turns in the order that they were added. A row gets the legal value that adds the most groups, if any adds one. A tie goes to the value that's been used least, counting all the required rows, and then to the earliest.
- A group that's still missing after that goes in the first row that can legally take it, or else in a new row.
- A cell that no group needs gets the parameter's first value, unless an exclusion or a rule led the search to another. Which legal value that is, and so which rows are spare, may change between versions of the package, as may the conflict that a refusal names.
