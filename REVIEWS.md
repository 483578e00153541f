# Reviews

## 2027-01-07, at 9fde795
**No bug found.**

### What was tried
All of it used callers that aren't committed, most of them in a program that added the package with `stet add`.
- 20,000 generated budgets with groups, compared in every figure, line, pair, exception and failure with a separate Python model. They had many ties, shared references, transfers to the same fund, the largest and smallest Int, blank, long and look-alike names, unknown codes, and cycles and other bad groups. All agreed.
- 23 large shapes, such as 200,000 items with equal, distinct or extreme amounts, with long references, or with a code, department or fund each, 100,000 bad groups, and a chain of 500,000 groups. No report took over 0.8 s, and no statement over 1.2 s. The most memory was 1.3 GB, input included, with long names and every item an exception.
- Classifiers that answer at random, or that call `roll_up` themselves. Each code kept one meaning in a report. A classifier whose port edits the chart or writes a file doesn't compile, and nor does a caller that edits or forges a `Report`.
- No items, reversals, installments, the same transfer twice, README.md's three examples and the demo.

### For the owner to decide
These follow the rules in NOTES.md, so they aren't counted as bugs, but each could mislead a finance office. "Out" is from General to Roads, "in" is its other side, amounts are in cents, and a reference is in quotes.
1. **Two wrong amounts can cancel, with no exception.** The items are out 100 "A", in 90 "A", out 90 "B" and in 100 "B". By their references, both transfers were recorded with the wrong amount. The program pairs 0–3 and 2–1, and lists nothing. Should sides that share a reference and disagree always be listed? This is the worst case of open question 2 in NOTES.md.
2. **A wrong amount can still point to the wrong month.** The items are out 100 "Jan", in 90 "Jan", out 100 "Feb" and in 100 with no reference. January's transfer out takes the last item, so the exception compares February's 100 with January's 90. With just out 100 "A", in 90 "A" and in 100 "B", it says `no_transfer_out` of in "A", although out "A" exists. The same decision would settle both.
3. **A transfer in that's posted to the wrong fund isn't shown with its other side.** Out 100 "A", and the same transfer in posted to Water, give two exceptions: `no_transfer_in` for Roads and `no_transfer_out` for Water. Should a shared reference bring them together?
4. **Transfers that agree in total are still exceptions.** Out 250 "A", out 250 "A" and in 500 "A" give `amounts_differ`, and add 1,000 to the consolidated total. Out 100 and its reversal, out -100, give `no_transfer_in`, although nothing is owed. Should sides under one reference be netted?

## 2027-01-07, second review, at feefb64
**No bug found.**

### What was tried
This looked where the first review didn't, again through callers that aren't committed.
- 5,000 shuffled ledgers built from a known answer, with one reference for each transfer and some transfers in left out. Exactly the complete transfers were paired, and exactly the others were listed.
- Changes to those ledgers that shouldn't change the figures: reordering items or groups, removing references, and rolling up the consolidated lines again. Doubling the items doubled the total. A group above all the others equaled the town, and each group's figures equaled a report of its funds alone.
- Callers written before references, against both versions. Items saved then as JSON or Bytes still read, with no reference. One kind of caller breaks: see 6 below.
- Eight rollups at once with slow classifiers, and a deadline that passes while a classifier reads a file. The eight agreed, and the deadline gave a failure, with no partial report.
- Native, JavaScript and WebAssembly builds, with sums far beyond an Int and groups 50,000 deep. All gave the same totals, and the town's agreed with Python's.
- Ten large shapes, such as amounts that differ only in their high bits, about 100,000 routes among 316 funds, and 40 funds 10,000 groups deep. With 200,000 items, no report took over 0.6 s, and no statement over 0.8 s. Two million items took 3 s for each, and 300 runs in one process used no more memory than one. One report, with a fund for each item and every item an exception, took 575 MB with its input, a little over README.md's 500.
- A statement through JSON and back, blank group and parent names, and zero, negative, voided and miscoded transfers. `stet release` passes, and so does `stet prove deps` in a program that adds the package.

### For the owner to decide
These carry on from the list above, in its notation. None breaks a rule in SPEC.md, README.md or NOTES.md.

5. **A missed month can be hidden, with no exception.** The items are out 100 "Jan", out 100 "Feb", in 100 "Jan" and in 100 "Jan", so Roads posted January twice and missed February. The program pairs 0–2 and 1–3, and lists nothing. It does the same if the last item is "Mar", so that each fund missed a month. The ticket's case 6 asks for this. Unlike in 1 and 2, all the amounts agree, so settling open question 2 wouldn't help. Should a pair whose sides have different references be shown somewhere?
6. **One kind of older caller has to change its code,** although the ticket says that none need to. `LineItem { fund, account, cents } = line.item` compiles at 09465eb, and is now refused with `fields-left`. Any new field would do that, the compiler says what to write, and no answer is wrong. Is that acceptable?
7. **The message for unknown codes can hide what's wrong with them.** For the code "4100 ", with a space at its end, `UnknownAccounts` prints `not in the chart of accounts: 4100 `, which seems to name a good code. For a blank code, it prints nothing after the colon. Its `codes` field is right. Should it quote each code, as `BadGroups` does its names?
