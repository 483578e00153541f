import budget_rollup { Class, Group, LineItem, Pair, Report, combine, roll_up }

import ./town { classify }

fn sent(reference: Str = "") -> LineItem {
  LineItem { fund: "General", account: "to Roads", cents: 100, reference }
}

fn received(reference: Str = "") -> LineItem {
  LineItem { fund: "Roads", account: "from General", cents: 100, reference }
}

pub fn positions(pairs: [Pair]) -> List<(Int, Int)> {
  pairs.map(pair => (pair.out_position, pair.in_position))
}

// `unmatched` has the transfers out of the one exception, General to Roads, if there's to be one.
fn expect_pairs(report: Report, pairs: [(Int, Int)], unmatched: [Int] = []) {
  expect positions(report.eliminated) == pairs
  expect report.exceptions.size == if unmatched.is_empty() { 0 } else { 1 }
  for exception in report.exceptions {
    expect exception.from == "General" and exception.to == "Roads"
    expect exception.problem() == :no_transfer_in and exception.transfers_out.keys() == unmatched
  }
}

const missed_month: List<LineItem> = [
  sent("Jan"),
  sent("Feb"),
  sent("Mar"),
  received("Jan"),
  received("Mar"),
]

pub const groups: List<Group> = [
  Group { name: "Governmental", funds: ["General"] },
  Group { name: "Special revenue", funds: ["Roads"], parent: "Governmental" },
]

test "a reference stays with its item wherever the line is shown" {
  report = roll_up([sent("Feb")], classify)
  group = combine(report, groups).groups["Governmental"]
  shown = [
    report.lines,
    report.funds["General"].lines,
    report.consolidated.lines,
    report.exceptions[0].transfers_out,
    group.figures.lines,
    group.exceptions[0].transfers_out,
  ]
  expect shown.all(lines => lines[0].item.reference == "Feb")
}

expect LineItem { fund: "General", account: "tax", cents: 5 }.reference == ""

test "the exception shows the month that was missed" {
  report = roll_up(missed_month, classify)
  expect_pairs(report, [(0, 3), (2, 4)], unmatched: [1])
  expect report.exceptions[0].transfers_out[1].item.reference == "Feb"

  plain = roll_up(missed_month.map(item => LineItem { ..item, reference: "" }), classify)
  expect_pairs(plain, [(0, 3), (1, 4)], unmatched: [2])
  for funds in [report.funds, plain.funds] {
    expect funds["General"].totals.transfers_out == 300
      and funds["Roads"].totals.transfers_in == 200
  }
}

test "references go first, and pairs are listed in order of their transfers out" {
  expect_pairs(roll_up([sent(), sent("B"), received("B"), received()], classify), [(0, 3), (1, 2)])
}

fn by_department(code: Str) -> Class? {
  if code is not "Police" | "Fire" { return classify(code) }
  Class { kind: :transfer_out("Roads"), function: "Safety", department: code }
}

test "the right department keeps the unmatched transfer" {
  police = LineItem { ..sent("P"), account: "Police" }
  fire = LineItem { ..sent("F"), account: "Fire" }
  report = roll_up([police, fire, received("F")], by_department)
  expect_pairs(report, [(1, 2)], unmatched: [0])

  departments = report.consolidated.functions["Safety"].departments
  expect departments.keys() == ["Police"] and departments["Police"].transfers_out == 100
}

test "transfers that share a reference are paired earliest first" {
  items = [received(), received("J"), received("J"), sent("J"), sent("J"), sent("J")]
  expect_pairs(roll_up(items, classify), [(3, 1), (4, 2), (5, 0)])
}

test "references are compared exactly, and an empty one is none" {
  other = each("J7", "j7 ", "j")
  expect_pairs(roll_up([sent(other), sent("j7"), received("j7")], classify), [(1, 2)], [0])
  expect_pairs(roll_up([sent(), sent(" "), received(" ")], classify), [(1, 2)], [0])

  plain = LineItem { fund: "General", account: "to Roads", cents: 100 }
  expect_pairs(roll_up([plain, sent(""), received("")], classify), [(0, 2)], [1])
  expect_pairs(roll_up([sent("A"), sent(""), received("")], classify), [(0, 2)], [1])
}

test "what's left is paired whatever its references" {
  expect_pairs(roll_up([sent("A"), received("B")], classify), [(0, 1)])
}

test "a reference on revenue or an expense plays no part" {
  other = LineItem { ..received("A"), account: each("tax", "roads") }
  report = roll_up([other, sent(), sent("A"), received()], classify)
  expect_pairs(report, [(1, 3)], unmatched: [2])
  expect report.consolidated.lines.keys() == [0, 2]
  expect report.consolidated.lines[0].item.reference == "A"
}

test "a combining statement uses the pairs that references gave" {
  statement = combine(roll_up(missed_month, classify), groups)
  governmental = statement.groups["Governmental"]
  expect positions(governmental.eliminations.pairs) == [(0, 3), (2, 4)]
  expect governmental.figures.lines.keys() == [1]

  special = statement.groups["Special revenue"]
  expect special.figures.lines.keys() == [3, 4] and positions(special.received) == [(0, 3), (2, 4)]
  for _, group in statement.groups {
    expect group.exceptions.map(exception => exception.transfers_out.keys()) == [[1]]
  }

  expect statement.town_eliminations.pairs.is_empty()
}

test "a reference doesn't eliminate sides that disagree" {
  wrong = each(
    LineItem { ..received("A"), cents: 90 },
    LineItem { ..received("A"), fund: "Water" },
    LineItem { ..received("A"), account: "from Water" },
  )
  report = roll_up([sent("A"), wrong], classify)
  expect report.eliminated.is_empty() and report.consolidated.lines.keys() == [0, 1]

  // Nor does such a side stand in the way of one that matches, with the reference or without.
  items = [sent("A"), wrong, received("B")]
  expect positions(roll_up(items, classify).eliminated) == [(0, 2)]
  expect positions(roll_up(items + [received("A")], classify).eliminated) == [(0, 3)]
}
