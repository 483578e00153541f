// Transfers whose references show that something was posted wrongly.
import budget_rollup { Group, LineItem, Report, combine, roll_up }
import random

import ./town { classify, item, nested_groups, received, sent }
import ./views { described, positions }

test "two wrong amounts that cancel are eliminated, and both pairs are doubtful" {
  items = [sent(100, "A"), received(90, "A"), sent(90, "B"), received(100, "B")]
  report = roll_up(items, classify)
  expect positions(report.eliminated) == [(0, 3), (2, 1)] and report.doubtful == report.eliminated
  expect report.exceptions.is_empty() and report.consolidated.lines.is_empty()
}

test "a month that was posted in place of another is doubtful, unless it has no reference" {
  last = each("Jan", "Mar", "")
  items = [sent(100, "Jan"), sent(100, "Feb"), received(100, "Jan"), received(100, last)]
  report = roll_up(items, classify)
  expect positions(report.eliminated) == [(0, 2), (1, 3)] and report.exceptions.is_empty()
  expect positions(report.doubtful) == if last == "" { [] } else { [(1, 3)] }
}

const short_january: List<LineItem> = [
  sent(100, "Jan"),
  received(90, "Jan"),
  sent(100, "Feb"),
  received(100),
]

test "a wrong amount on the transfer in points to its own month" {
  report = roll_up(short_january, classify)
  expect positions(report.eliminated) == [(2, 3)] and report.doubtful.is_empty()
  expect described(report.exceptions) == ["General to Roads: amounts_differ, out [0], in [1]"]
  expect report.consolidated.totals.total == 190
}

test "a wrong amount on the transfer out points to its own month" {
  items = [received(100, "Jan"), sent(90, "Jan"), received(100, "Feb"), sent(100)]
  report = roll_up(items, classify)
  expect positions(report.eliminated) == [(3, 2)] and report.doubtful.is_empty()
  expect described(report.exceptions) == ["General to Roads: amounts_differ, out [1], in [0]"]
}

test "a wrong amount points to its own month in a combining statement" {
  statement = combine(roll_up(short_january, classify), nested_groups)
  governmental = statement.groups["Governmental"]
  expect positions(governmental.eliminations.pairs) == [(2, 3)]
  expect governmental.figures.lines.keys() == [0, 1]

  special = statement.groups["Special revenue"]
  expect special.figures.lines.keys() == [1, 3] and positions(special.received) == [(2, 3)]
  for _, group in statement.groups {
    expect described(group.exceptions) == ["General to Roads: amounts_differ, out [0], in [1]"]
  }

  expect statement.town_eliminations.pairs.is_empty()
}

test "a disputed side is still paired if nothing else takes its match, and the pair is doubtful" {
  report = roll_up([sent(100, "A"), received(90, "A"), received(100, each("", "B"))], classify)
  expect positions(report.eliminated) == [(0, 2)] and report.doubtful == report.eliminated
  expect described(report.exceptions) == ["General to Roads: no_transfer_out, out [], in [1]"]
}

test "a side that was paired by its reference disputes nothing" {
  items = [sent(90, "A"), received(90, "A"), sent(100, "A"), sent(100, "B"), received(100)]
  report = roll_up(items, classify)
  expect positions(report.eliminated) == [(0, 1), (2, 4)] and report.doubtful.is_empty()
  expect described(report.exceptions) == ["General to Roads: no_transfer_in, out [3], in []"]
}

test "a side with another receiver disputes nothing" {
  elsewhere = LineItem { ..received(90, "A"), fund: "Water" }
  report = roll_up([sent(100, "A"), sent(100, "B"), received(100), elsewhere], classify)
  expect positions(report.eliminated) == [(0, 2)] and report.doubtful.is_empty()
  expect described(report.exceptions) == [
    "General to Roads: no_transfer_in, out [1], in []",
    "General to Water: no_transfer_out, out [], in [3]",
  ]
}

test "a side in the other direction disputes nothing" {
  backward = LineItem { ..item("General", "from Roads", 90), reference: "A" }
  report = roll_up([sent(100, "A"), sent(100, "B"), received(100), backward], classify)
  expect positions(report.eliminated) == [(0, 2)] and report.doubtful.is_empty()
  expect described(report.exceptions) == [
    "General to Roads: no_transfer_in, out [1], in []",
    "Roads to General: no_transfer_out, out [], in [3]",
  ]
}

test "three sides can be in one dispute" {
  outs: List<LineItem> = [sent(100, "A"), sent(100, "A"), sent(100)]
  ins = [received(90, "A"), received(100), received(100)]
  report = roll_up(outs + ins, classify)
  expect positions(report.eliminated) == [(0, 5), (2, 4)] and positions(report.doubtful) == [(0, 5)]
  expect described(report.exceptions) == ["General to Roads: amounts_differ, out [1], in [3]"]
}

test "a fund's transfer to itself can be disputed" {
  items = [
    LineItem { ..item("General", "to General", 5), reference: "A" },
    LineItem { ..item("General", "from General", 4), reference: "A" },
    item("General", "from General", 5),
  ]
  report = roll_up(items, classify)
  expect positions(report.eliminated) == [(0, 2)] and report.doubtful == report.eliminated
  expect described(report.exceptions) == ["General to General: no_transfer_out, out [], in [1]"]
}

const one_pair_a_round: List<LineItem> = [
  sent(70, "C"),
  sent(100, "A"),
  sent(50, "B"),
  received(50, "B"),
  received(90, "A"),
  received(100),
  received(70, "D"),
]

test "the pairs of all three rounds are listed together, in order of their transfers out" {
  report = roll_up(one_pair_a_round, classify)
  expect positions(report.eliminated) == [(0, 6), (1, 5), (2, 3)]
  expect positions(report.doubtful) == [(0, 6), (1, 5)]
  expect described(report.exceptions) == ["General to Roads: no_transfer_out, out [], in [4]"]
  expect report.consolidated.totals.total == 90
}

test "a combining statement treats a doubtful pair like any other" {
  statement = combine(roll_up(one_pair_a_round, classify), [
    Group { name: "Governmental", funds: ["General"] },
    Group { name: "Special revenue", funds: ["Roads"] },
  ])

  pairs = [(0, 6), (1, 5), (2, 3)]
  governmental = statement.groups["Governmental"]
  expect governmental.figures.lines.keys() == [0, 1, 2] and positions(governmental.sent) == pairs

  special = statement.groups["Special revenue"]
  expect special.figures.lines.keys() == [3, 4, 5, 6] and positions(special.received) == pairs
  for _, group in statement.groups {
    expect described(group.exceptions) == ["General to Roads: no_transfer_out, out [], in [4]"]
    expect group.eliminations.pairs.is_empty()
  }

  expect positions(statement.town_eliminations.pairs) == pairs
  expect statement.town_eliminations.totals.total == 440
}

fn in_exceptions(report: Report) -> List<Int> {
  report.exceptions.flat_map(each => each.transfers_out.keys() + each.transfers_in.keys())
}

// How a month's transfer of 100 was posted. Only `short` is a mistake.
type Month = right | no_reference_out | no_reference_in | no_references | short

// This doesn't use the rules of pairing: the ledger is made from the answer.
test "the exception has both sides of each month that's short, and no others" (
  months: List<Month>,
  is_short_in: Bool,
  seed: Int,
) {
  var items = List<LineItem>(), short_months = Set<Text>()
  for number, month in months {
    name = "Month {number}"
    if month is :short { short_months.add(name) }
    items.extend(match month {
      :right => [sent(100, name), received(100, name)]
      :no_reference_out => [sent(100), received(100, name)]
      :no_reference_in => [sent(100, name), received(100)]
      :no_references => [sent(100), received(100)]
      :short if is_short_in => [sent(100, name), received(90, name)]
      :short => [sent(90, name), received(100, name)]
    })
  }

  var rng = random.new(seed)
  rng.shuffle(edit items)
  report = roll_up(items, classify)
  expect in_exceptions(report).sorted()
    == report.lines.filter((_, line) => short_months.has(line.item.reference)).keys()
}

// The amounts that each fund posted for a month. There are few, so that mistakes often cancel.
type Amount = Int where 1 <= it <= 2
type Postings = List<Amount> where it.size <= 2

test "the report points out each month whose two funds disagree, and no others" (
  months: List<(Postings, Postings)>,
  seed: Int,
) {
  var items = List<LineItem>(), wrong_months = Set<Text>()
  for number, (outs, ins) in months {
    name = "Month {number}"
    items.extend(outs.map(cents => sent(cents, name)) + ins.map(cents => received(cents, name)))
    if outs.sorted() != ins.sorted() { wrong_months.add(name) }
  }

  var rng = random.new(seed)
  rng.shuffle(edit items)
  report = roll_up(items, classify)
  shown =
    in_exceptions(report) + report.doubtful.flat_map(pair => [pair.out_position, pair.in_position])
  expect Set.of(shown.map(position => items[position].reference)) == wrong_months
}
