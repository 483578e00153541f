# Notes

## Open questions about the spec
1. **What does a "total" add up?** The spec says that a fund's total is "exactly the sum of its line items", and that a matched transfer is subtracted "once from each side". So `total` adds the amounts as given, whatever their kind, and a matched transfer of $100 lowers the consolidated total by $200. That sum mixes income with spending, so each total also comes split by kind, and as a `net`.
2. **Where do function and department come from?** A line item has only a fund, an account code and an amount. So the classifier supplies both, from the account code.
3. **What is a "mismatched" transfer?** Here, one whose sides name each other's funds and differ in amount. Sides that disagree about a fund are listed as two unmatched transfers, since linking them would be a guess.
4. **Can a fund transfer to itself?** Here, yes. Two sides in one fund that both name it do "name each other's funds", so they're eliminated if their amounts are equal.
5. **Who makes sure that the classifier gives the same answers each time?** Here, the caller. The spec's `readonly fn` may read the clock or draw a random number, and then the same items can give two reports. A `pure fn` can't do either, but it also can't consult a chart in a file or behind a `readonly` port, so callers would have to load theirs first.

## Rules that must always hold
1. A fund's total is exactly the sum of its line items, with its transfers included. Its functions and departments add up to it.
2. The consolidated total is the sum of the fund totals, minus each matched transfer once from each side.
3. A transfer is eliminated only when a transfer out and a transfer in name each other's funds with equal amounts. No line item is eliminated twice.
4. The town never appears to spend money twice: no two sides that match are left in the consolidated figures.
5. No transfer goes missing. One that isn't eliminated stays in the consolidated figures, and is on the exceptions list with whatever is left of its other side.
6. Consolidating never changes the town's revenue, its expenses or its net.
7. Rolling up the same items twice gives the same report, as long as the classifier gives the same answers.
8. The classifier only looks things up, and changes nothing.

## Other rules
- Transfers match one to one. Two installments of $250 don't match one receipt of $500, and -$500 doesn't match $500.
- Among equal transfers, it's the later ones that become exceptions. Function and department play no part in matching, so the order of the items can decide which department keeps an unmatched transfer in the consolidated figures.
- Names and account codes are compared exactly, so "Water" and "water" are two funds.
- A function or department whose items were all eliminated isn't in the consolidated figures.
- A department that serves two functions appears under each, with that function's share.
