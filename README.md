# budget_rollup
A Stet package that rolls up a town's line items by fund, function and department. A transfer between funds shows in each fund's own figures, and is eliminated from the consolidated ones if its two sides match. Any other transfer stays in them, and is listed as an exception.

Add it to your program with `stet add DIR town/budget_rollup`, where DIR is this folder.

```stet
import town/budget_rollup { Class, Kind, LineItem, roll_up }

fn classify(code: Str) -> Class? {
  kind: Kind = match code {
    "4100" => :revenue
    "4901" => :transfer_in("General")
    "5310" => :expense
    "5903" => :transfer_out("Roads")
    else => return none
  }

  Class { kind, function: "Public works", department: "Highways" }
}

fn main() {
  items = [
    LineItem { fund: "General", account: "4100", cents: 900 },
    LineItem { fund: "General", account: "5903", cents: 150 },
    LineItem { fund: "Roads", account: "4901", cents: 150 },
    LineItem { fund: "Roads", account: "5310", cents: 140 },
  ]
  report = roll_up(items, classify)

  // Prints "General: 1050", "Roads: 290" and "Town: 1040", and no exceptions.
  for name, fund in report.funds { Console.print("{name}: {fund.totals.total}") }
  Console.print("Town: {report.consolidated.totals.total}")
  for exception in report.exceptions {
    Console.print("{exception.from} to {exception.to}: {exception.problem()}")
  }
}
```

demo/main.stet prints a fuller report, with a mismatched transfer. Run it with `stet run demo/main.stet`.

## What you pass
- **Line items.** Income and spending are both positive, and so are both sides of a transfer. A negative amount is a refund or a reversal.
- **A classifier,** which gives an account code's kind, function and department. A transfer's kind names the other fund. The classifier is a `readonly fn`, so it can consult your chart of accounts but can't change it. It's asked once about each code. If it returns none for any, `roll_up` fails with `UnknownAccounts`, which lists them all. A failure of its own passes through to you.

## What you get
| Field of `Report` | What it holds |
|-|-|
| `funds` | A `Rollup` for each fund, with all of its transfers |
| `consolidated` | A `Rollup` for the town, without the eliminated transfers |
| `eliminated` | Each matched pair: its funds, its amount and the positions of its two items |
| `exceptions` | For each sender and receiver, the `transfers_out` and `transfers_in` that are left, and a `problem()`: `no_transfer_in`, `no_transfer_out` or `amounts_differ` |
| `lines` | Every item with its class, under its position in your list, from 0 |

A `Rollup` has `totals`, the `lines` behind them, and `functions`, each with its own `totals` and `departments`. `Totals` has `revenue`, `expenses`, `transfers_in`, `transfers_out`, their plain sum `total`, and `net`, which is money in less money out. All are cents in an `i128`, so they can't overflow.

The work grows in step with the budget, and 200,000 items take about a second.

## What's proved
These hold for every report. The claims are in report.stet.
- A fund's total is exactly the sum of its line items, with its transfers included. Every figure for a fund, the town, a function or a department is worked out from exactly the lines that belong to it.
- The consolidated total is the sum of the fund totals, minus each eliminated transfer once from each side.
- Two items are eliminated only if they're a transfer out and a transfer in that name each other's funds with equal amounts. No item is in two pairs, and every item that's in none stays in the consolidated figures.
- No two sides that match are left in the consolidated figures.
- Every transfer that's left is on the exceptions list, together with all that's left from the same sender to the same receiver. Nothing else is on the list.
- The consolidated revenue, expenses and net each equal the sum of the funds'.

It's also proved that a report's lines are your items, in order, each with the class that the classifier gives it, and that a code is only reported as unknown if an item uses it and the classifier doesn't know it. That part is proved for a classifier that always gives a code the same answer and doesn't fail.

## What's only tested
- The same items give the same report. That takes a classifier whose answers don't change, and `readonly` doesn't stop one from reading the clock or a chart that someone else edits.
- Which of several equal transfers are paired, the order of a report's entries, and which `problem()` an exception has.
- The classifier is asked once about each code, its failures pass through, and no unknown code is left off the list.

The tests also compare whole reports with a slow version, on generated budgets.
