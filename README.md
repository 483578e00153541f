# budget_rollup
A Stet package that rolls up a town's line items by fund, function and department. A transfer between funds shows in each fund's own figures, and is eliminated from the consolidated ones if its two sides match. Any other transfer stays in them, and is listed as an exception. A report can then be turned into a combining statement for groups of funds.

Add it to your program with `stet add DIR town/budget_rollup`, where DIR is this folder.

```stet
import town/budget_rollup { Class, Kind, LineItem, roll_up }

fn classify(code: Str) -> Class? {
  kind: Kind = match code {
    "4100" => :revenue
    "4901" => :transfer_in("General")
    "5310" => :expense
    "5903" => :transfer_out("Roads")
    else => return none
  }

  Class { kind, function: "Public works", department: "Highways" }
}

fn main() {
  items = [
    LineItem { fund: "General", account: "4100", cents: 900 },
    LineItem { fund: "General", account: "5903", cents: 150 },
    LineItem { fund: "Roads", account: "4901", cents: 150 },
    LineItem { fund: "Roads", account: "5310", cents: 140 },
  ]
  report = roll_up(items, classify)

  // Prints "General: 1050", "Roads: 290" and "Town: 1040", and no exceptions.
  for name, fund in report.funds { Console.print("{name}: {fund.totals.total}") }
  Console.print("Town: {report.consolidated.totals.total}")
  for exception in report.exceptions {
    Console.print("{exception.from} to {exception.to}: {exception.problem()}")
  }
}
```

demo/main.stet prints a fuller report, with a mismatched transfer, and a combining statement. Run it with `stet run demo/main.stet`.

## What you pass
- **Line items.** Income and spending are both positive, and so are both sides of a transfer. A negative amount is a refund or a reversal. An item may also have a journal `reference`.
- **A classifier,** which gives an account code's kind, function and department. A transfer's kind names the other fund. The classifier is a `readonly fn`, so it can consult your chart of accounts but can't change it. It's asked once about each code. If it returns none for any, `roll_up` fails with `UnknownAccounts`, which lists them all. Its message puts each in double quotes, so you can see one that's blank or ends in a space. A failure of its own passes through to you.

## What you get
| Field of `Report` | What it holds |
|-|-|
| `funds` | A `Rollup` for each fund, with all of its transfers |
| `consolidated` | A `Rollup` for the town, without the eliminated transfers |
| `eliminated` | Each matched pair: its funds, its amount and the positions of its two items |
| `doubtful` | The eliminated pairs that their references speak against, in the same order. See [Doubtful pairs](#doubtful-pairs) |
| `exceptions` | For each sender and receiver, the `transfers_out` and `transfers_in` that are left, and a `problem()`: `no_transfer_in`, `no_transfer_out` or `amounts_differ` |
| `lines` | Every item with its class, under its position in your list, from 0 |

A `Rollup` has `totals`, the `lines` behind them, and `functions`, each with its own `totals` and `departments`. `Totals` has `revenue`, `expenses`, `transfers_in`, `transfers_out`, their plain sum `total`, and `net`, which is money in less money out. All are cents in an `i128`, so they can't overflow.

The work grows in step with the budget, and 200,000 items take about a second, with references or without, even if all are disputed. They take about 200 to 350 MB with a few funds, and up to about 600 MB with a fund for each item. Longer text takes more: with a fund for each, and names, codes and references of 35 to 40 bytes, it was 850 MB.

## Journal references
Equal transfers are paired in order, unless you say which sides go together by giving them the same `reference`. With the classifier above:

```stet
months = [
  LineItem { fund: "General", account: "5903", cents: 100, reference: "Jan" },
  LineItem { fund: "General", account: "5903", cents: 100, reference: "Feb" },
  LineItem { fund: "General", account: "5903", cents: 100, reference: "Mar" },
  LineItem { fund: "Roads", account: "4901", cents: 100, reference: "Jan" },
  LineItem { fund: "Roads", account: "4901", cents: 100, reference: "Mar" },
]

// Prints "Not received: Feb".
for exception in roll_up(months, classify).exceptions {
  for _, line in exception.transfers_out { Console.print("Not received: {line.item.reference}") }
}
```

References are compared exactly. An empty one, which is the default, counts as none. Pairing has three rounds, and in each, each transfer out, in order, takes the earliest matching transfer in that's still free.
1. Matching sides that share a reference are paired. A transfer out and a transfer in that are both still free, and have the same sender, receiver and reference, are each *disputed*: they belong together, but their amounts differ.
2. The free sides that aren't disputed are paired with each other, whatever their references.
3. All that's left is paired, disputed or not.

A reference only chooses among sides that match. Two sides whose amounts or funds disagree are never eliminated against each other, even if they share one.

### Doubtful pairs
A report with no exceptions can still have mistakes in it, so read `doubtful` too. A pair is *doubtful* if either side was disputed, or if both sides have references and these differ. Here Roads posted January twice, and missed February:

```stet
posted = roll_up([
  LineItem { fund: "General", account: "5903", cents: 100, reference: "Jan" },
  LineItem { fund: "General", account: "5903", cents: 100, reference: "Feb" },
  LineItem { fund: "Roads", account: "4901", cents: 100, reference: "Jan" },
  LineItem { fund: "Roads", account: "4901", cents: 100, reference: "Jan" },
], classify)

// Prints "Check item 1 (Feb) against item 3 (Jan)".
for pair in posted.doubtful {
  sent = posted.lines[pair.out_position].item.reference
  received = posted.lines[pair.in_position].item.reference
  Console.print("Check item {pair.out_position} ({sent}) against item {pair.in_position} ({received})")
}
```

Doubtful pairs are in order of their transfers out. Their sides match, so they're still eliminated, are still in `eliminated`, and aren't exceptions. A combining statement treats them like any other pair, and has no list of its own.

A side with no reference can still hide a missed month. If the last item above had none, it would be paired with February's, and nothing would be doubtful.

## Groups of funds
`combine` turns a report and a list of groups into a combining statement. It doesn't ask the classifier again, or change the report. To carry on from the example above, import `Group` and `combine` too:

```stet
statement = combine(report, [
  Group { name: "Special revenue", funds: ["Roads"], parent: "Governmental" },
  Group { name: "Governmental", funds: ["General"] },
])

// Prints "Special revenue: 290, after eliminating 0" and
// "Governmental: 1040, after eliminating 300".
for name, group in statement.groups {
  eliminated = group.eliminations.totals.total
  Console.print("{name}: {group.figures.totals.total}, after eliminating {eliminated}")
}
```

A group holds its own funds and those of all the groups beneath it, to any depth. One with no parent is directly under the town. `statement.groups` has a `GroupStatement` for each, under its name and in your order.

| Field of `GroupStatement` | What it holds |
|-|-|
| `figures` | A `Rollup` of the funds that it holds, without the matched pairs between them |
| `eliminations` | The `pairs` for which it's the lowest group to hold both funds, and the `totals` of their items |
| `sent`, `received` | The matched pairs to and from funds outside it. Its own side of each is in its figures |
| `exceptions` | The report's exceptions whose sender or receiver it holds, each whole |

`statement.town_eliminations` has the pairs that no one group holds. Pairs and exceptions keep the report's order.

If the groups are bad, `combine` fails with `BadGroups`, which lists every mistake: `shared_names`, `missing_parents`, `own_ancestors` (looked for only if no name is shared), `repeated_funds`, and `ungrouped_funds`, which have items and are in no group.

The work grows in step with the report and the statement, in which each group has its own copy of its lines. With 200,000 items, 40 funds and three levels, a statement takes under a second. If every item is an exception, which the groups on both sides copy, it and the report take about 1 GB.

## What's proved
These hold for every report. The claims are in report.stet.
- A fund's total is exactly the sum of its line items, with its transfers included. Every figure for a fund, the town, a function or a department is worked out from exactly the lines that belong to it.
- In all six figures of `Totals`, departments add up to their function, and functions to their fund or to the town.
- A fund, a function or a department appears if it has a line, and only then. They're in order of their first lines.
- A line keeps its position and its order wherever it's shown: in a fund, the town or an exception.
- The consolidated total is the sum of the fund totals, minus each eliminated transfer once from each side.
- Two items are eliminated only if they're a transfer out and a transfer in that name each other's funds with equal amounts, whatever their references. No item is in two pairs, and every item that's in none stays in the consolidated figures.
- No two sides that match are left in the consolidated figures.
- The doubtful pairs are exactly the eliminated pairs that have a disputed side, or two references that differ, in the same order.
- Every transfer that's left is on the exceptions list, together with all that's left from the same sender to the same receiver. Nothing else is on the list, which is in order of first lines.
- An exception's `problem()` describes what's left between its two funds after pairing. `no_transfer_in` means that only transfers out are left, and `no_transfer_out` that only transfers in are. `amounts_differ` means that both are left, and that no amount out equals an amount in.
- The consolidated revenue, expenses and net each equal the sum of the funds'.

These hold for any items, if the classifier just looks each code up in a Map, your chart of accounts. The claims are in proved.stet, budget_rollup.stet and report.stet.
- `roll_up` ends without a panic, unless it runs out of memory. It gives a report if the chart has every item's code. Otherwise it lists exactly the unknown codes, each once, in order of first use.
- A report's lines are your items, references and all, under their positions, each with the class that the chart gives it.
- Pairing has three rounds: first the matching sides that share a reference, then the sides that aren't disputed, and last all that's left. In each round, each transfer out, in order, takes the earliest matching transfer in that's still free. The pairs are listed in order of their transfers out.
- If no item has a reference, order alone settles the pairs, as in the second round, and none is doubtful.
- If a transfer out and a transfer in have the same sender and receiver, different amounts, and a reference that no other item has, each is in an exception or a doubtful pair.
- Adding, removing or changing references changes no figure of a fund, or of its functions and departments. Nor does it change the six consolidated `totals`, though it can change which function or department keeps a transfer.
- The same items give the same report, down to the order of every entry, as long as the chart's answers for their codes are the same. The proof compares Maps by their entries and order, which is all that a caller can see.

If such a classifier fails for some codes, `roll_up` passes on its failure for the first item that has one, even if other codes are unknown. If no item has one, you still get a report whenever the chart has every code. That claim is in proved.stet.

With either kind of classifier, the step that classifies your items asks about no code twice, asks nothing after a failure, and gives each line the answer for its code. Those claims are in lines.stet. That `roll_up` makes no other calls to the classifier is only tested.

These hold for every combining statement. The claims are in statement.stet, groups.stet and budget_rollup.stet.
- It ties out in all six figures. A group's own funds plus the groups directly beneath it, less its eliminations, equal the group. The top groups, less the town's eliminations, equal the consolidated figures.
- Every matched pair is eliminated exactly once: by the lowest group that holds both of its funds, or else by the town. Nothing else is eliminated, and the eliminations' totals are those of the pairs' items.
- A group's revenue, expenses and net each equal the sum of those of the funds that it holds.
- Every group appears, in your order. Its lines are those of the funds that it holds, less the pairs between them, in the report's order and positions. Its totals, functions and departments are worked out from exactly those lines, and are in order of their first lines.
- What a group sends and receives, and its exceptions, are exactly those in the table above, in the report's order.
- You only get a statement if the groups share no name, have no missing parent, list no fund twice and leave out no fund that has items. That no group is its own ancestor is checked on every call.

When `combine` fails, `BadGroups` names at least one mistake, and all of its lists but `own_ancestors` are complete, correct and in order. Finding `own_ancestors` is only tested, so it's also only tested that good groups always get a statement.

## What the compiler checks
A classifier that edits a variable outside itself, changes your chart through a port or writes a file doesn't compile. test/readonly_classifier.sh tries each of those. A classifier can still log and print, draw random numbers, and read the clock, a setting, a file or a chart that someone else edits. If its answers change between two rollups, so may the reports.

## What's only tested
- That `roll_up` classifies the items just once, and that each question counted by the proof is one call to your classifier, with no others.
- Classifiers that use a port, including one whose answers change and one that fails.
- That if every transfer from one fund to another has a reference, the exceptions and doubtful pairs show exactly the references for which the two funds posted different things.
- Which groups are their own ancestors, and that `combine` ends without a panic.
- The wording of `UnknownAccounts` and `BadGroups`, the demo, and that 200,000 items give the right totals, and statements of the right size.
- That the work grows in step with the budget. In each of nine shapes of report, five of them with a reference on every item and two with every item disputed, and four of groups, up to a chain 100,000 deep, 200,000 items may take at most 8 times as long as 50 budgets of 4,000. Nothing checks the time itself, or the memory.

The tests also compare whole reports with a slow version, on generated budgets, on every list of four transfers of two amounts between two funds, on every list of five equal transfers with two references or none, and on five transfers with those references and two amounts, two or three of them out. They compare statements and their failures with one too, on generated groups and on every way to nest four.
