// Rolls up budgets far larger than a town's, in the shapes that would make a search for matches
// slow. Checks their reports and combining statements, and that their time grows in step with their
// size.
import unix

import budget_rollup { BadGroups, Class, Group, Kind, LineItem, combine, roll_up }

const large_count = 100_000  // A budget has two items for each of its count.

// One large budget is timed against this many small ones, which have as many items between them.
const small_budgets = 50

// How many times longer the large one may take. Caches make it up to about 2, and a search of all
// the lines for each line would make it up to 50.
const max_slowdown = 8

type Shape =
  | equal_transfers
  | mismatches_between_two_funds
  | a_fund_for_each_mismatch
  | expenses
  | references_in_reverse
  | one_shared_reference
  | no_shared_reference
  | every_side_disputed
  | two_large_disputes

type Grouping = three_levels | a_group_for_each_fund | one_deep_chain | one_long_cycle

fn classify(code: Str) -> Class? {
  (word, rest) = code.cut(' ')
  name = try rest
  kind: Kind = match word {
    "to" => :transfer_out(name)
    "from" => :transfer_in(name)
    else => :expense
  }

  Class { kind, function: word, department: name }
}

// Makes `count` transfers out, and then their transfers in, which are `gap` cents larger.
fn transfers(count: Int, fund_count: Int, gap: Int) -> List<LineItem> {
  var items = List<LineItem>()
  for n in 0..count {
    items.push(LineItem { fund: "General", account: "to Fund {n % fund_count}", cents: 100 })
  }

  for n in 0..count {
    items.push(LineItem {
      fund: "Fund {n % fund_count}",
      account: "from General",
      cents: 100 + gap,
    })
  }

  items
}

// Makes `count` equal transfers, with a reference on every item that depends on its position.
fn referenced(count: Int, number_at: fn(Int) -> Int) -> List<LineItem> {
  var items = transfers(count, 1, 0)
  for at in 0..items.size { items[at].reference = "JE-2027-{number_at(at)}" }
  items
}

// Makes `count` transfers that all match, although no two sides with the same reference do. There
// are `reference_count` references, which has to be an even number.
fn disputed(count: Int, reference_count: Int) -> List<LineItem> {
  var items = referenced(count, at => (at + at / count) % reference_count)
  for at in 0..items.size { items[at].cents += at % 2 }
  items
}

fn expenses(count: Int) -> List<LineItem> {
  List.filled_by(2 * count, n => {
    LineItem { fund: "Fund {n % 40}", account: "function{n % 13} Department {n % 101}", cents: 7 }
  })
}

// Checks a budget's report, and returns the nanoseconds that it took. That's CPU time, so waiting
// on a busy machine doesn't count.
fn verify(shape: Shape, count: Int) -> Int {
  (items, pairs, exceptions, total): (List<LineItem>, Int, Int, Int) = match shape {
    :equal_transfers => (transfers(count, 1, 0), count, 0, 0)
    :mismatches_between_two_funds => (transfers(count, 1, 1), 0, 1, 201 * count)
    :a_fund_for_each_mismatch => (transfers(count, count, 1), 0, count, 201 * count)
    :expenses => (expenses(count), 0, 0, 14 * count)
    :references_in_reverse => (referenced(count, at => min(at, 2 * count - 1 - at)), count, 0, 0)
    :one_shared_reference => (referenced(count, _ => 0), count, 0, 0)
    :no_shared_reference => (referenced(count, at => at), count, 0, 0)
    :every_side_disputed => (disputed(count, count), count, 0, 0)
    :two_large_disputes => (disputed(count, 2), count, 0, 0)
  }

  started = unix.Process.read_clock(:thread)
  report = roll_up(items, classify)
  nanos = unix.Process.read_clock(:thread) - started

  found =
    (Int(report.eliminated.size), Int(report.exceptions.size), report.consolidated.totals.total)
  if found != (pairs, exceptions, i128(total)) { panic("{shape}: wrong report, {found}") }

  is_doubtful = shape is :no_shared_reference | :every_side_disputed | :two_large_disputes
  if report.doubtful.size != if is_doubtful { count } else { 0 } {
    panic("{shape}: {report.doubtful.size} doubtful pairs")
  }

  for at, pair in report.eliminated {
    in_position = if shape is :references_in_reverse { 2 * count - 1 - at } else { count + at }
    if (pair.out_position, pair.in_position) != (at, in_position) {
      panic("{shape}: wrong pair, {pair}")
    }
  }

  nanos
}

// Forty funds in eight groups, in two, in one that also lists General.
fn three_levels() -> List<Group> {
  var groups = List.filled_by(8, n => {
    Group {
      name: "Low {n}",
      funds: List.filled_by(5, at => "Fund {5 * n + at}"),
      parent: "Middle {n % 2}",
    }
  })

  for n in 0..2 {
    groups.push(Group { name: "Middle {n}", funds: [], parent: "Top" })
  }

  groups + [Group { name: "Top", funds: ["General"] }]
}

// Each group is under the next, and the first has the funds.
fn chain(count: Int, last_parent: Text?) -> List<Group> {
  List.filled_by(count, n => Group {
    name: "{n}",
    funds: if n == 0 { ["General", "Fund 0"] } else { [] },
    parent: if n + 1 < count { "{n + 1}" } else { last_parent },
  })
}

// Like `verify`, for a combining statement. The time leaves out the report.
fn verify_statement(grouping: Grouping, count: Int) -> Int {
  half = count / 2
  (items, groups, lines, town_pairs): (List<LineItem>, List<Group>, Int, Int) = match grouping {
    // Each expense is in three groups, and each transfer in is in two.
    :three_levels => (expenses(half) + transfers(half, 40, 0), three_levels(), 4 * count, 0)
    :a_group_for_each_fund => {
      own = List.filled_by(count, n => Group { name: "{n}", funds: ["Fund {n}"] })
      general = Group { name: "General", funds: ["General"] }
      (transfers(count, count, 0), own + [general], 2 * count, count)
    }
    :one_deep_chain => (transfers(count, 1, 0), chain(count, none), 0, 0)
    :one_long_cycle => (transfers(count, 1, 0), chain(count, "0"), 0, 0)
  }

  report = roll_up(items, classify)
  started = unix.Process.read_clock(:thread)
  statement = combine(report, groups) catch BadGroups(mistakes) {
    nanos = unix.Process.read_clock(:thread) - started
    if grouping is :one_long_cycle and mistakes.own_ancestors.size == count { return nanos }
    panic("{grouping}: wrong failure")
  }

  nanos = unix.Process.read_clock(:thread) - started
  if grouping is :one_long_cycle { panic("{grouping}: no failure") }

  line_count = statement.groups.map((_, group) => Int(group.figures.lines.size)).sum()
  found = (line_count, Int(statement.town_eliminations.pairs.size))
  if found != (lines, town_pairs) { panic("{grouping}: wrong statement, {found}") }
  nanos
}

fn check_growth<E>(name: Str, nanos_for: fn(Int) -> Int fails E) fails E {
  var small = 0
  for _ in 0..small_budgets { small += nanos_for(large_count / small_budgets) }

  // Other programs can slow the memory down for a while, so a slow run gets two more tries.
  var large = nanos_for(large_count)
  for _ in 0..2 {
    if large > small * max_slowdown { large = nanos_for(large_count) }
  }

  Console.print("{name}: {large / 1_000_000} ms as one budget, {small / 1_000_000} ms as many")
  if large > small * max_slowdown { panic("{name}: the time grows faster than the budget") }
}

fn main() {
  for shape in Shape.all { check_growth(shape.name, count => verify(shape, count)) }
  for grouping in Grouping.all {
    check_growth(grouping.name, count => verify_statement(grouping, count))
  }
}
