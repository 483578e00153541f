# Notes

## Open questions about the spec
None.

## Rules that must always hold
1. A fund's total is exactly the sum of its line items, with its transfers included. Its functions and departments add up to it.
2. The consolidated total is the sum of the fund totals, minus each matched transfer once from each side.
3. A transfer is eliminated only when a transfer out and a transfer in name each other's funds with equal amounts, whatever their references. No line item is eliminated twice.
4. The town never appears to spend money twice: no two sides that match are left in the consolidated figures.
5. No transfer goes missing. One that isn't eliminated stays in the consolidated figures, and is on the exceptions list with whatever is left of its other side.
6. Consolidating never changes the town's revenue, its expenses or its net.
7. Rolling up the same items twice gives the same report, as long as the classifier gives the same answers. Keeping them steady is the caller's job.
8. The classifier only looks things up, and changes nothing.
9. A combining statement ties out in all six figures. A group's own funds plus the groups directly beneath it, less its eliminations, equal the group. The top groups, less the town's eliminations, equal the consolidated figures.
10. Every matched pair is in the eliminations of exactly one group, or the town, and nothing else is.
11. Grouping never changes revenue, expenses or net: a group's are the sums of its funds'.
12. If no item has a reference, items are paired by their order alone: each transfer out, in order, takes the earliest matching transfer in that's still free. No pair is doubtful then.
13. References never change a fund's own figures, or the town's six totals.
14. Every eliminated pair that the references speak against is listed as doubtful, and nothing else is. They speak against it if either side was disputed, or if both sides have references and these differ.

## Other rules
- A mismatch is between the same two funds. Sides that disagree about a fund are listed as two unmatched transfers.
- A fund's matched transfer to itself is eliminated. In a combining statement, the group that lists the fund eliminates it.
- Transfers match one to one. Two installments of $250 don't match one receipt of $500, and -$500 doesn't match $500.
- Pairing has three rounds: the matching sides that share a reference, then the sides that aren't disputed, and last all that's left. In each, each transfer out, in order, takes the earliest matching transfer in that's still free. Pairs are listed in order of their transfers out, however they were found.
- A transfer out and a transfer in that are both free after the first round, and have the same sender, receiver and reference, are each disputed, however many such sides there are. They're never eliminated against each other, but each may pair with another side that matches it.
- A reference stays with its item wherever the line is shown. An empty one counts as none, and one on revenue or an expense plays no part in pairing.
- Among equal transfers that references don't settle, it's the later ones that become exceptions. Function and department play no part in matching, so references and the order of the items can decide which department keeps an unmatched transfer in the consolidated figures.
- Names, account codes and references are compared exactly, so "Water" and "water" are two funds, or two groups, and a reference of one space isn't empty. A group may share its name with a fund.
- A function or department whose items were all eliminated isn't in the consolidated figures.
- A department that serves two functions appears under each, with that function's share.
- A group holds its own funds and those of all the groups beneath it, to any depth. A parent may come later in the list, and a listed fund needn't have items.
- A combining statement uses the report's own pairs and exceptions, in the report's order. A pair is eliminated by the lowest group that holds both of its funds, or else by the town, and is left out of the figures of every group that holds both.
- A pair that crosses a group's edge is listed as sent or received. The group's side stays in its figures, and isn't an exception.
- A group has each exception whose sender or receiver it holds, whole, even if all of the lines are outside it. A fund that's only named by a transfer, and has no items, needn't be in a group.
- There's no statement if a name is shared, a parent is missing, a group is its own ancestor, a fund is listed twice, or a fund with items is in no group. One failure lists them all by kind, each name once, in order of first appearance. Being named as a parent isn't a group's first appearance. Groups that are their own ancestors are only looked for if no name is shared.
