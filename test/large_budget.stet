// Rolls up budgets far larger than a town's, in the shapes that would make a search for matches
// slow.
import budget_rollup { Class, Kind, LineItem, roll_up }

const count = 100_000

fn classify(code: Str) -> Class? {
  (word, rest) = code.cut(' ')
  name = try rest
  kind: Kind = match word {
    "to" => :transfer_out(name)
    "from" => :transfer_in(name)
    else => :expense
  }

  Class { kind, function: word, department: name }
}

// Makes `count` transfers out, and then their transfers in, which are `gap` cents larger.
fn transfers(fund_count: Int, gap: Int) -> List<LineItem> {
  var items = List<LineItem>()
  for n in 0..count {
    items.push(LineItem { fund: "General", account: "to Fund {n % fund_count}", cents: 100 })
  }

  for n in 0..count {
    items.push(LineItem {
      fund: "Fund {n % fund_count}",
      account: "from General",
      cents: 100 + gap,
    })
  }

  items
}

fn verify(name: Str, items: [LineItem], pairs: Int, exceptions: Int, total: Int) {
  started = Clock.monotonic()
  report = roll_up(items, classify)
  Console.print("{name}: {items.size} items in {Clock.monotonic() - started}")

  found =
    (Int(report.eliminated.size), Int(report.exceptions.size), report.consolidated.totals.total)
  if found != (pairs, exceptions, i128(total)) { panic("{name}: wrong report, {found}") }
}

fn main() {
  verify("equal transfers", transfers(1, 0), count, 0, 0)
  verify("mismatches between two funds", transfers(1, 1), 0, 1, 201 * count)
  verify("a fund for each mismatch", transfers(count, 1), 0, count, 201 * count)

  expenses = List.filled_by(2 * count, n => {
    LineItem { fund: "Fund {n % 40}", account: "function{n % 13} Department {n % 101}", cents: 7 }
  })

  verify("expenses", expenses, 0, 0, 14 * count)
}
