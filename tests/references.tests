import budget_rollup { Class, Group, LineItem, combine, roll_up }

import ./town { classify }
import ./views { described, positions }

fn sent(reference: Str = "") -> LineItem {
  LineItem { fund: "General", account: "to Roads", cents: 100, reference }
}

fn received(reference: Str = "") -> LineItem {
  LineItem { fund: "Roads", account: "from General", cents: 100, reference }
}

const missed_month: List<LineItem> = [
  sent("Jan"),
  sent("Feb"),
  sent("Mar"),
  received("Jan"),
  received("Mar"),
]

pub const groups: List<Group> = [
  Group { name: "Governmental", funds: ["General"] },
  Group { name: "Special revenue", funds: ["Roads"], parent: "Governmental" },
]

test "a reference stays with its item wherever the line is shown" {
  report = roll_up([sent("Feb")], classify)
  group = combine(report, groups).groups["Governmental"]
  shown = [
    report.lines,
    report.funds["General"].lines,
    report.consolidated.lines,
    report.exceptions[0].transfers_out,
    group.figures.lines,
    group.exceptions[0].transfers_out,
  ]
  expect shown.all(lines => lines[0].item.reference == "Feb")
}

expect LineItem { fund: "General", account: "tax", cents: 5 }.reference == ""

test "the exception shows the month that was missed" {
  report = roll_up(missed_month, classify)
  expect positions(report.eliminated) == [(0, 3), (2, 4)]
  expect described(report.exceptions) == ["General to Roads: no_transfer_in, out [1], in []"]
  expect report.exceptions[0].transfers_out[1].item.reference == "Feb"

  plain = roll_up(missed_month.map(item => LineItem { ..item, reference: "" }), classify)
  expect positions(plain.eliminated) == [(0, 3), (1, 4)]
  expect described(plain.exceptions) == ["General to Roads: no_transfer_in, out [2], in []"]
  for funds in [report.funds, plain.funds] {
    expect funds["General"].totals.transfers_out == 300
      and funds["Roads"].totals.transfers_in == 200
  }
}

test "references go first, and pairs are listed in order of their transfers out" {
  report = roll_up([sent(), sent("B"), received("B"), received()], classify)
  expect positions(report.eliminated) == [(0, 3), (1, 2)] and report.exceptions.is_empty()
}

fn by_department(code: Str) -> Class? {
  if code is not "Police" | "Fire" { return classify(code) }
  Class { kind: :transfer_out("Roads"), function: "Safety", department: code }
}

test "the right department keeps the unmatched transfer" {
  police = LineItem { ..sent("P"), account: "Police" }
  fire = LineItem { ..sent("F"), account: "Fire" }
  report = roll_up([police, fire, received("F")], by_department)
  expect positions(report.eliminated) == [(1, 2)]
  expect described(report.exceptions) == ["General to Roads: no_transfer_in, out [0], in []"]

  departments = report.consolidated.functions["Safety"].departments
  expect departments.keys() == ["Police"] and departments["Police"].transfers_out == 100
}

test "transfers that share a reference are paired earliest first" {
  items = [received(), received("J"), received("J"), sent("J"), sent("J"), sent("J")]
  report = roll_up(items, classify)
  expect positions(report.eliminated) == [(3, 1), (4, 2), (5, 0)] and report.exceptions.is_empty()
}

test "references are compared exactly" {
  (other, exact) = each(("J7", "j7"), ("j7 ", "j7"), ("j", "j7"), ("", " "))
  report = roll_up([sent(other), sent(exact), received(exact)], classify)
  expect positions(report.eliminated) == [(1, 2)]
  expect described(report.exceptions) == ["General to Roads: no_transfer_in, out [0], in []"]
}

test "two empty references aren't a shared one" {
  first = each(LineItem { fund: "General", account: "to Roads", cents: 100 }, sent("A"))
  report = roll_up([first, sent(""), received("")], classify)
  expect positions(report.eliminated) == [(0, 2)]
  expect described(report.exceptions) == ["General to Roads: no_transfer_in, out [1], in []"]
}

test "what's left is paired whatever its references" {
  report = roll_up([sent("A"), received("B")], classify)
  expect positions(report.eliminated) == [(0, 1)] and report.exceptions.is_empty()
}

test "a reference on revenue or an expense plays no part" {
  other = LineItem { ..received("A"), account: each("tax", "roads") }
  report = roll_up([other, sent(), sent("A"), received()], classify)
  expect positions(report.eliminated) == [(1, 3)]
  expect described(report.exceptions) == ["General to Roads: no_transfer_in, out [2], in []"]
  expect report.consolidated.lines.keys() == [0, 2]
  expect report.consolidated.lines[0].item.reference == "A"
}

test "a combining statement uses the pairs that references gave" {
  statement = combine(roll_up(missed_month, classify), groups)
  governmental = statement.groups["Governmental"]
  expect positions(governmental.eliminations.pairs) == [(0, 3), (2, 4)]
  expect governmental.figures.lines.keys() == [1]

  special = statement.groups["Special revenue"]
  expect special.figures.lines.keys() == [3, 4] and positions(special.received) == [(0, 3), (2, 4)]
  for _, group in statement.groups {
    expect described(group.exceptions) == ["General to Roads: no_transfer_in, out [1], in []"]
  }

  expect statement.town_eliminations.pairs.is_empty()
}

test "a reference doesn't eliminate sides that disagree" {
  wrong = each(
    LineItem { ..received("A"), cents: 90 },
    LineItem { ..received("A"), fund: "Water" },
    LineItem { ..received("A"), account: "from Water" },
  )
  report = roll_up([sent("A"), wrong], classify)
  expect report.eliminated.is_empty() and report.consolidated.lines.keys() == [0, 1]

  // Nor does such a side stand in the way of one that matches, with the reference or without.
  items = [sent("A"), wrong, received("B")]
  expect positions(roll_up(items, classify).eliminated) == [(0, 2)]
  expect positions(roll_up(items + [received("A")], classify).eliminated) == [(0, 3)]
}
