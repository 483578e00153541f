// Journal references, which choose among transfers that match.
import budget_rollup { Class, LineItem, combine, roll_up }

import ./town { classify, nested_groups, received, sent }
import ./views { described, positions }

const missed_month: List<LineItem> = [
  sent(100, "Jan"),
  sent(100, "Feb"),
  sent(100, "Mar"),
  received(100, "Jan"),
  received(100, "Mar"),
]

test "a reference stays with its item wherever the line is shown" {
  report = roll_up([sent(100, "Feb")], classify)
  group = combine(report, nested_groups).groups["Governmental"]
  shown = [
    report.lines,
    report.funds["General"].lines,
    report.consolidated.lines,
    report.exceptions[0].transfers_out,
    group.figures.lines,
    group.exceptions[0].transfers_out,
  ]
  expect shown.all(lines => lines[0].item.reference == "Feb")
}

expect LineItem { fund: "General", account: "tax", cents: 5 }.reference == ""

test "the exception shows the month that was missed" {
  report = roll_up(missed_month, classify)
  expect positions(report.eliminated) == [(0, 3), (2, 4)]
  expect described(report.exceptions) == ["General to Roads: no_transfer_in, out [1], in []"]
  expect report.exceptions[0].transfers_out[1].item.reference == "Feb"

  plain = roll_up(missed_month.map(item => LineItem { ..item, reference: "" }), classify)
  expect positions(plain.eliminated) == [(0, 3), (1, 4)]
  expect described(plain.exceptions) == ["General to Roads: no_transfer_in, out [2], in []"]
  for funds in [report.funds, plain.funds] {
    expect funds["General"].totals.transfers_out == 300
      and funds["Roads"].totals.transfers_in == 200
  }
}

test "references go first, and pairs are listed in order of their transfers out" {
  report = roll_up([sent(100), sent(100, "B"), received(100, "B"), received(100)], classify)
  expect positions(report.eliminated) == [(0, 3), (1, 2)] and report.exceptions.is_empty()
}

fn by_department(code: Str) -> Class? {
  if code is not "Police" | "Fire" { return classify(code) }
  Class { kind: :transfer_out("Roads"), function: "Safety", department: code }
}

test "the right department keeps the unmatched transfer" {
  police = LineItem { ..sent(100, "P"), account: "Police" }
  fire = LineItem { ..sent(100, "F"), account: "Fire" }
  report = roll_up([police, fire, received(100, "F")], by_department)
  expect positions(report.eliminated) == [(1, 2)]
  expect described(report.exceptions) == ["General to Roads: no_transfer_in, out [0], in []"]

  departments = report.consolidated.functions["Safety"].departments
  expect departments.keys() == ["Police"] and departments["Police"].transfers_out == 100
}

test "transfers that share a reference are paired earliest first" {
  items = [
    received(100),
    received(100, "J"),
    received(100, "J"),
    sent(100, "J"),
    sent(100, "J"),
    sent(100, "J"),
  ]
  report = roll_up(items, classify)
  expect positions(report.eliminated) == [(3, 1), (4, 2), (5, 0)] and report.exceptions.is_empty()
}

test "references are compared exactly" {
  (other, exact) = each(("J7", "j7"), ("j7 ", "j7"), ("j", "j7"), ("", " "))
  report = roll_up([sent(100, other), sent(100, exact), received(100, exact)], classify)
  expect positions(report.eliminated) == [(1, 2)]
  expect described(report.exceptions) == ["General to Roads: no_transfer_in, out [0], in []"]
}

test "two empty references aren't a shared one" {
  first = each(LineItem { fund: "General", account: "to Roads", cents: 100 }, sent(100, "A"))
  report = roll_up([first, sent(100, ""), received(100, "")], classify)
  expect positions(report.eliminated) == [(0, 2)]
  expect described(report.exceptions) == ["General to Roads: no_transfer_in, out [1], in []"]
}

test "what's left is paired whatever its references" {
  report = roll_up([sent(100, "A"), received(100, "B")], classify)
  expect positions(report.eliminated) == [(0, 1)] and report.exceptions.is_empty()
}

test "a reference on revenue or an expense plays no part" {
  other = LineItem { ..received(100, "A"), account: each("tax", "roads") }
  report = roll_up([other, sent(100), sent(100, "A"), received(100)], classify)
  expect positions(report.eliminated) == [(1, 3)]
  expect described(report.exceptions) == ["General to Roads: no_transfer_in, out [2], in []"]
  expect report.consolidated.lines.keys() == [0, 2]
  expect report.consolidated.lines[0].item.reference == "A"
}

test "a combining statement uses the pairs that references gave" {
  statement = combine(roll_up(missed_month, classify), nested_groups)
  governmental = statement.groups["Governmental"]
  expect positions(governmental.eliminations.pairs) == [(0, 3), (2, 4)]
  expect governmental.figures.lines.keys() == [1]

  special = statement.groups["Special revenue"]
  expect special.figures.lines.keys() == [3, 4] and positions(special.received) == [(0, 3), (2, 4)]
  for _, group in statement.groups {
    expect described(group.exceptions) == ["General to Roads: no_transfer_in, out [1], in []"]
  }

  expect statement.town_eliminations.pairs.is_empty()
}

test "a reference doesn't eliminate sides that disagree" {
  wrong = each(
    received(90, "A"),
    LineItem { ..received(100, "A"), fund: "Water" },
    LineItem { ..received(100, "A"), account: "from Water" },
  )
  report = roll_up([sent(100, "A"), wrong], classify)
  expect report.eliminated.is_empty() and report.consolidated.lines.keys() == [0, 1]

  // Nor does such a side stand in the way of one that matches, with the reference or without.
  items = [sent(100, "A"), wrong, received(100, "B")]
  expect positions(roll_up(items, classify).eliminated) == [(0, 2)]
  expect positions(roll_up(items + [received(100, "A")], classify).eliminated) == [(0, 3)]
}
