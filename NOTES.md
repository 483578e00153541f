# Notes

## Open questions about the spec
None.

## Rules that must always hold
1. A fund's total is exactly the sum of its line items, with its transfers included. Its functions and departments add up to it.
2. The consolidated total is the sum of the fund totals, minus each matched transfer once from each side.
3. A transfer is eliminated only when a transfer out and a transfer in name each other's funds with equal amounts, whatever their references. No line item is eliminated twice.
4. The town never appears to spend money twice: no two sides that match are left in the consolidated figures.
5. No transfer goes missing. One that isn't eliminated stays in the consolidated figures, and is on the exceptions list with whatever is left of its other side.
6. Consolidating and grouping never change revenue, expenses or net. The town's, and each group's, are the sums of its funds'.
7. The classifier only looks things up, so the same items give the same report as long as it gives the same answers. Keeping them steady is the caller's job.
8. References never change a fund's own figures, or the town's six totals.
9. Every eliminated pair that the references speak against is listed as doubtful, and nothing else is. They speak against it if either side was disputed, or if both sides have references and these differ.
10. A combining statement ties out in all six figures. A group's own funds plus the groups directly beneath it, less its eliminations, equal the group. The top groups, less the town's eliminations, equal the consolidated figures.
11. Every matched pair is in the eliminations of exactly one group, or the town, and nothing else is.

## Other rules
- Transfers match one to one. Two installments of $250 don't match one receipt of $500, and -$500 doesn't match $500.
- Sides that disagree about a fund are two exceptions, even if they share a reference.
- A fund's transfer to itself is paired, disputed and eliminated like any other.
- Functions, departments, and references on revenue or expenses play no part in pairing.
- A department that serves two functions appears under each, with that function's share.
- Names and account codes are compared exactly, so "Water" and "water" are two funds, or two groups. A blank name is a name, even for a parent, and a reference of one space isn't empty. A group may share its name with a fund.
- A group may list a fund that has no items. A fund that's only named by a transfer needn't be in a group.
- `BadGroups` lists each name once for each kind of mistake, in order of first appearance. Being named as a parent isn't a group's first appearance.
- A failure's message puts each code or name in double quotes, and shows a quote inside one as it is.
