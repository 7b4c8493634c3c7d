# Notes

## Open questions
None.

## Rules that must always hold
A row is legal if it breaks no exclusion, need or count, in whatever order those and the required rows were given. A row is spare if each of its groups, at the strength that I asked for, is also in some other row of the table.

1. Every row is legal, even in a cell that no group needs, and has one value for each parameter.
2. A group appears in some row if a legal row could have it. It's reported as impossible exactly when none could, however indirect the reason.
3. Every row that I require is in the table, unless one is illegal. Then I get a refusal and no table, but a legal one is never refused.
4. The same input gives the same table, however fast the machine is.
5. A need or a count forbids just the rows that it says. I get the same report, and the same required row is refused, as if I'd excluded each of those rows myself.
6. A count doesn't cost time or memory by the number of exclusions that it stands for.
7. The generator adds no spare row. The rows that I get have the values and the order that they were grown with.
8. No answer is traded for speed. The generator never gives up on a model, or refuses one for being slow.

## Other rules
- A rule is refused when it's added for the first of these that applies: a choice that the model doesn't have (looking at its lists in the order of the arguments), nothing needed or counted, a negative least, a most below the least, or a least above the number of counted parameters.
- A strength that's out of range is refused before too many groups are, and those before an illegal required row.
- The conflict that a refusal names may not be the smallest.
- No message blames the exclusions alone for what a rule may have caused. If no row is legal, a refusal says just that, even in a model without rules.
- The same choice may be repeated in an exclusion or a required row, as it may in a rule, and counts once.
- A row that's required twice is in the table twice. A required row's groups, including those that were filled in, can make an added row spare.
- The choices in a row or a group are in the order that their parameters were added. Impossible groups are sorted by parameter and then value, choice by choice, in the order that those were given.
- Only groups of exactly the strength are reported, so a value that's impossible by itself shows up in every group that has it.
- Parameters with equally many values take their turns in the order that they were added. A row gets the legal value that adds the most groups, if any adds one. A tie goes to the value that's been used least, counting all the required rows, and then to the earliest.
- A group that's still missing after that goes in the first row that can legally take it, or else in a new row.
- A cell that no group needs gets the parameter's first value, unless an exclusion or a rule led the search to another. Which legal value that is, and so which rows are spare, may change between versions of the package, as may the conflict that a refusal names.
- Leaving spare rows out may not take any model that README.md or bench/main.stet times to more than twice the time of growing its table.
- A model with one of the shapes and sizes that README.md calls quick takes under 10 seconds, with any limits and in any order, unless it needs far more rows.
