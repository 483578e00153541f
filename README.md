# budget_rollup
This Stet package adds up a town's budget by fund, function and department. Money that moves between funds shows in each fund's own figures, but is left out of the town's, so that the town doesn't appear to spend it twice. The package also points out transfers that the two funds recorded differently, and can show the figures by groups of funds.

## The words it uses
- A transfer moves money from one fund, its **sender**, to another, its **receiver**.
- It should be recorded as two line items, which are its **sides**: a transfer out in the sender, and a transfer in in the receiver. Two sides **match** if they name each other's funds and have equal amounts.
- A **pair** is a transfer out and a matching transfer in that the package has put together. A pair is **eliminated**, which means that it's left out of the town's **consolidated** figures.
- An **exception** lists all the sides from one sender to one receiver that are in no pair. They stay in the consolidated figures, for a person to look into.

## A first report
In an empty folder, make a program and add the package to it. Replace DIR with the path of the folder that this README is in.

```sh
stet new . tool empty
stet add DIR town/budget_rollup
```

Replace src/main.stet with this program. It passes `roll_up` some line items, and a classifier that says what each account code means.

```stet
import town/budget_rollup { Class, Kind, LineItem, roll_up }

fn classify(code: Str) -> Class? {
  kind: Kind = match code {
    "4100" => :revenue
    "4901" => :transfer_in("General")
    "5310" => :expense
    "5903" => :transfer_out("Roads")
    else => return none
  }

  Class { kind, function: "Public works", department: "Highways" }
}

fn main() {
  items = [
    LineItem { fund: "General", account: "4100", cents: 900 },
    LineItem { fund: "General", account: "5903", cents: 150 },
    LineItem { fund: "Roads", account: "4901", cents: 150 },
    LineItem { fund: "Roads", account: "5310", cents: 140 },
    LineItem { fund: "General", account: "5903", cents: 25 },
  ]
  report = roll_up(items, classify)

  for name, fund in report.funds { Console.print("{name}: {fund.totals.total}") }
  Console.print("Town: {report.consolidated.totals.total}")
  for exception in report.exceptions {
    Console.print("{exception.from} to {exception.to}: {exception.problem()}")
  }
}
```

`stet run` then prints:

```text
General: 1075
Roads: 290
Town: 1065
General to Roads: no_transfer_in
```

Each figure is the plain sum of its line items, in cents. The two sides of 150 are a pair, so the town's total is 300 less than the sum of the funds'. Roads never recorded the transfer of 25, so that stays in the total and is an exception.

For a fuller report, run `stet run demo/main.stet` in the package's own folder.

## What you pass
**Line items** have a fund, an account code and an amount in cents, and may have a journal `reference`. Income and spending are both positive, and so are both sides of a transfer. A negative amount is a refund or a reversal.

**The classifier** gives an account code's kind, function and department. A transfer's kind names the other fund. The classifier is asked once about each code. If it returns none for any, `roll_up` fails with `UnknownAccounts`, which lists each of them once, in order of first use. A failure of its own passes through to you.

The classifier is a `readonly fn`, so it can consult your chart of accounts. One that edits a variable outside itself, changes your chart through a port or writes a file doesn't compile. It can still log and print, draw random numbers, and read the clock, a setting, a file or a chart that someone else edits. If its answers change between two rollups, so may the reports.

## What you get
| Field of `Report` | What it holds |
|-|-|
| `lines` | Every item with its class, under its position in your list, from 0 |
| `funds` | A `Rollup` for each fund, with all of its transfers |
| `consolidated` | A `Rollup` for the town, without the pairs |
| `eliminated` | Each pair's funds, its amount and the positions of its two items, in order of the transfers out |
| `doubtful` | The pairs that their references speak against, in the same order. See [Doubtful pairs](#doubtful-pairs) |
| `exceptions` | Each exception's `transfers_out` and `transfers_in`, and its `problem()` |

An exception's problem is `no_transfer_in` if only transfers out are left, and `no_transfer_out` if only transfers in are. If both are left, it's `amounts_differ`, since no amount out equals an amount in.

A `Rollup` has `totals`, the `lines` behind them, and `functions`, each with its own `totals` and `departments`. `Totals` has six figures: `revenue`, `expenses`, `transfers_in`, `transfers_out`, their plain sum `total`, and `net`, which is money in less money out. All are cents in an `i128`, so they can't overflow.

A line keeps its position, its order and its reference wherever it's shown. A fund, a function, a department or an exception appears only where it has a line, and they're in order of their first lines.

## Journal references
Equal transfers are paired in order, so the later ones become exceptions. To say which sides go together, give them the same `reference`. You can add this example, and those below it, to the end of `main` above.

```stet
months = [
  LineItem { fund: "General", account: "5903", cents: 100, reference: "Jan" },
  LineItem { fund: "General", account: "5903", cents: 100, reference: "Feb" },
  LineItem { fund: "General", account: "5903", cents: 100, reference: "Mar" },
  LineItem { fund: "Roads", account: "4901", cents: 100, reference: "Jan" },
  LineItem { fund: "Roads", account: "4901", cents: 100, reference: "Mar" },
]

// Prints "Not received: Feb".
for exception in roll_up(months, classify).exceptions {
  for _, line in exception.transfers_out { Console.print("Not received: {line.item.reference}") }
}
```

References are compared exactly. An empty one, which is the default, counts as none. Pairing has three rounds. In each, each transfer out, in order, takes the earliest matching transfer in that's still free.
1. Matching sides that share a reference are paired. Any transfer out and transfer in that are both still free, and have the same sender, receiver and reference, are each **disputed**: they belong together, but their amounts differ.
2. The free sides that aren't disputed are paired with each other, whatever their references.
3. All that's left is paired, disputed or not.

If no item has a reference, order alone decides, and no pair is doubtful. A reference only chooses among sides that match, so it can change which function or department keeps an unmatched transfer. Two sides whose amounts or funds disagree are never paired with each other, even if they share one.

### Doubtful pairs
A report with no exceptions can still have mistakes in it, so read `doubtful` too. A pair is **doubtful** if either side was disputed, or if both sides have references and these differ. Here Roads posted January twice, and missed February:

```stet
posted = roll_up([
  LineItem { fund: "General", account: "5903", cents: 100, reference: "Jan" },
  LineItem { fund: "General", account: "5903", cents: 100, reference: "Feb" },
  LineItem { fund: "Roads", account: "4901", cents: 100, reference: "Jan" },
  LineItem { fund: "Roads", account: "4901", cents: 100, reference: "Jan" },
], classify)

// Prints "Check item 1 (Feb) against item 3 (Jan)".
for pair in posted.doubtful {
  sent = posted.lines[pair.out_position].item.reference
  received = posted.lines[pair.in_position].item.reference
  Console.print("Check item {pair.out_position} ({sent}) against item {pair.in_position} ({received})")
}
```

A doubtful pair's sides match, so it's still in `eliminated`, and isn't an exception. A side with no reference can still hide a missed month. If the last item above had none, it would be paired with February's, and nothing would be doubtful.

## Groups of funds
`combine` turns a report and a list of groups into a **combining statement**, which shows the figures of each group. It doesn't ask the classifier again, or change the report. Add `Group` and `combine` to the names that you import:

```stet
statement = combine(report, [
  Group { name: "Special revenue", funds: ["Roads"], parent: "Governmental" },
  Group { name: "Governmental", funds: ["General"] },
])

// Prints "Special revenue: 290, after eliminating 0" and
// "Governmental: 1065, after eliminating 300".
for name, group in statement.groups {
  eliminated = group.eliminations.totals.total
  Console.print("{name}: {group.figures.totals.total}, after eliminating {eliminated}")
}
```

A group holds its own funds and those of all the groups beneath it, to any depth. One with no parent is directly under the town, and a parent may come later in the list. `statement.groups` has a `GroupStatement` for each, under its name and in your order.

| Field of `GroupStatement` | What it holds |
|-|-|
| `figures` | A `Rollup` of the funds that it holds, without the pairs between them |
| `eliminations` | The `pairs` for which it's the lowest group to hold both funds, and the `totals` of their items |
| `sent`, `received` | The pairs to and from funds outside it. Its own side of each is in its figures, and isn't an exception |
| `exceptions` | The exceptions whose sender or receiver it holds, each whole, even if all of its lines are outside the group |

`statement.town_eliminations` has the pairs that no one group holds. The pairs and exceptions are the report's own, in the report's order. A statement treats a doubtful pair like any other, and has no list of them.

If the groups are bad, `combine` fails with `BadGroups`, which lists every mistake: `shared_names`, `missing_parents`, `own_ancestors` (looked for only if no name is shared), `repeated_funds`, and `ungrouped_funds`, which have items and are in no group.

## Time and memory
The work grows in step with the budget. A report of 200,000 items takes about a second, even if all are disputed. With a few funds it takes about 200 to 400 MB, and the most when every item has a reference and is left in an exception. With a fund for each item it takes up to about 600 MB. Longer text takes more: with a fund for each, and names, codes and references of 35 to 40 bytes, it was 850 MB.

Each group in a statement has its own copy of its lines. With 200,000 items, 40 funds and three levels, a statement takes under a second. If every item is an exception, it and the report take about 1 GB.

## What's proved
`stet prove` checks these for every input.
- **The figures add up** (report.stet). Every figure is worked out from exactly the lines that belong to it, and departments and functions add up to their fund or the town. The consolidated total is the sum of the fund totals, less each pair once from each side. Consolidating never changes revenue, expenses or net.
- **No transfer is lost or counted twice** (report.stet). Only sides that match are eliminated, each once, and no two that match are left. The pairs, doubtful pairs, exceptions and problems, and the order of everything in a report, are exactly as described above.
- **References change no fund's figures,** nor the town's six totals (proved.stet). If two sides have the same sender and receiver, different amounts and a reference that no other item has, each is in an exception or a doubtful pair.
- **`roll_up` answers, and always in the same way** (proved.stet). This is proved for a classifier that looks each code up in a Map. Unless memory runs out, you get a report of your own items with the Map's classes, or else exactly the unknown codes. The same items and classes give the same report. If such a classifier fails for some codes, you get its first failure. The step that classifies asks about no code twice, and asks nothing after a failure (lines.stet).
- **A statement ties out** (statement.stet). In all six figures, a group's own funds plus the groups directly beneath it, less its eliminations, equal the group, and the top groups tie out to the town in the same way. Each pair is eliminated exactly once, grouping never changes revenue, expenses or net, and each group's fields are exactly as described above.
- **Bad groups get no statement** (groups.stet). `BadGroups` names at least one mistake, and all of its lists but `own_ancestors` are exact. That no group in a statement is its own ancestor is checked on every call.

## What's only tested
`stet test --scripts` checks these on chosen and generated cases. It also compares whole reports and statements with slow versions that are written from the rules.
- `roll_up` makes no calls to your classifier besides those that the proof counts. A classifier may use a port, change its answers or fail, and one that changes something doesn't compile.
- If every transfer between two funds has a reference, the exceptions and doubtful pairs show exactly the references for which the funds posted different things.
- `combine` finds the groups that are their own ancestors, gives good groups a statement, and doesn't panic.
- The failures' messages, the demo and the first example above print what they should.
- Large budgets get the right totals, and 200,000 items take at most 8 times as long as 50 budgets of 4,000. No test checks the time itself, or the memory.
