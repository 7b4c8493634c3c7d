# Notes

## Open questions
- **Should exclusions that leave no legal row at all be refused?** SPEC.md only refuses an illegal required row, so today the answer is a table with no rows, in which every group is reported as impossible.
- **May a required row leave parameters out?** SPEC.md doesn't say. Today it may, and the generator fills in the rest. It's illegal if no way of filling it in is legal.

## Rules that must always hold
1. No row breaks an exclusion, and every row has one value for each parameter.
2. Every group of values that could appear in a legal row does appear in some row.
3. A group is reported as impossible exactly when no legal row could have it, however indirect the reason.
4. Every row that I require is in the table.
5. If a row that I require is illegal, I get a refusal and no table. A legal one is never refused.
6. The same input gives the same table.
