// Rolls up budgets far larger than a town's, in the shapes that would make a search for matches
// slow. Checks their reports, and that their time grows in step with their size.
import unix

import budget_rollup { Class, Kind, LineItem, roll_up }

const large_count = 100_000  // A budget has two items for each of its count.

// One large budget is timed against this many small ones, which have as many items between them.
const small_budgets = 50

// How many times longer the large one may take. Caches make it up to about 2, and a search of all
// the lines for each line would make it up to 50.
const max_slowdown = 8

type Shape = equal_transfers | mismatches_between_two_funds | a_fund_for_each_mismatch | expenses

fn classify(code: Str) -> Class? {
  (word, rest) = code.cut(' ')
  name = try rest
  kind: Kind = match word {
    "to" => :transfer_out(name)
    "from" => :transfer_in(name)
    else => :expense
  }

  Class { kind, function: word, department: name }
}

// Makes `count` transfers out, and then their transfers in, which are `gap` cents larger.
fn transfers(count: Int, fund_count: Int, gap: Int) -> List<LineItem> {
  var items = List<LineItem>()
  for n in 0..count {
    items.push(LineItem { fund: "General", account: "to Fund {n % fund_count}", cents: 100 })
  }

  for n in 0..count {
    items.push(LineItem {
      fund: "Fund {n % fund_count}",
      account: "from General",
      cents: 100 + gap,
    })
  }

  items
}

fn expenses(count: Int) -> List<LineItem> {
  List.filled_by(2 * count, n => {
    LineItem { fund: "Fund {n % 40}", account: "function{n % 13} Department {n % 101}", cents: 7 }
  })
}

// Checks a budget's report, and returns the nanoseconds that it took. That's CPU time, so waiting
// on a busy machine doesn't count.
fn verify(shape: Shape, count: Int) -> Int {
  (items, pairs, exceptions, total): (List<LineItem>, Int, Int, Int) = match shape {
    :equal_transfers => (transfers(count, 1, 0), count, 0, 0)
    :mismatches_between_two_funds => (transfers(count, 1, 1), 0, 1, 201 * count)
    :a_fund_for_each_mismatch => (transfers(count, count, 1), 0, count, 201 * count)
    :expenses => (expenses(count), 0, 0, 14 * count)
  }

  started = unix.Process.read_clock(:thread)
  report = roll_up(items, classify)
  nanos = unix.Process.read_clock(:thread) - started

  found =
    (Int(report.eliminated.size), Int(report.exceptions.size), report.consolidated.totals.total)
  if found != (pairs, exceptions, i128(total)) { panic("{shape}: wrong report, {found}") }
  nanos
}

fn main() {
  for shape in Shape.all {
    var small = 0
    for _ in 0..small_budgets { small += verify(shape, large_count / small_budgets) }

    // Other programs can slow the memory down for a while, so a slow run gets two more tries.
    var large = verify(shape, large_count)
    for _ in 0..2 {
      if large > small * max_slowdown { large = verify(shape, large_count) }
    }

    Console.print("{shape}: {large / 1_000_000} ms as one budget, {small / 1_000_000} ms as many")
    if large > small * max_slowdown { panic("{shape}: the time grows faster than the budget") }
  }
}
