# Reviews

## 2027-01-07, at 9fde795
**No bug found.**

### What was tried
All of it used callers that aren't committed, most of them in a program that added the package with `stet add`.
- 20,000 generated budgets with groups, compared in every figure, line, pair, exception and failure with a separate Python model. They had many ties, shared references, transfers to the same fund, the largest and smallest Int, blank, long and look-alike names, unknown codes, and cycles and other bad groups. All agreed.
- 23 large shapes, such as 200,000 items with equal, distinct or extreme amounts, with long references, or with a code, department or fund each, 100,000 bad groups, and a chain of 500,000 groups. No report took over 0.8 s, and no statement over 1.2 s. The most memory was 1.3 GB, input included, with long names and every item an exception.
- Classifiers that answer at random, or that call `roll_up` themselves. Each code kept one meaning in a report. A classifier whose port edits the chart or writes a file doesn't compile, and nor does a caller that edits or forges a `Report`.
- No items, reversals, installments, the same transfer twice, README.md's three examples and the demo.

### For the owner to decide
These follow the rules in NOTES.md, so they aren't counted as bugs, but each could mislead a finance office. "Out" is from General to Roads, "in" is its other side, amounts are in cents, and a reference is in quotes.
1. **Two wrong amounts can cancel, with no exception.** The items are out 100 "A", in 90 "A", out 90 "B" and in 100 "B". By their references, both transfers were recorded with the wrong amount. The program pairs 0–3 and 2–1, and lists nothing. Should sides that share a reference and disagree always be listed? This is the worst case of open question 2 in NOTES.md.
2. **A wrong amount can still point to the wrong month.** The items are out 100 "Jan", in 90 "Jan", out 100 "Feb" and in 100 with no reference. January's transfer out takes the last item, so the exception compares February's 100 with January's 90. With just out 100 "A", in 90 "A" and in 100 "B", it says `no_transfer_out` of in "A", although out "A" exists. The same decision would settle both.
3. **A transfer in that's posted to the wrong fund isn't shown with its other side.** Out 100 "A", and the same transfer in posted to Water, give two exceptions: `no_transfer_in` for Roads and `no_transfer_out` for Water. Should a shared reference bring them together?
4. **Transfers that agree in total are still exceptions.** Out 250 "A", out 250 "A" and in 500 "A" give `amounts_differ`, and add 1,000 to the consolidated total. Out 100 and its reversal, out -100, give `no_transfer_in`, although nothing is owed. Should sides under one reference be netted?
