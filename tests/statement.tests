import budget_rollup {
  BadGroups, Eliminations, Group, GroupStatement, LineItem, Statement, Totals, combine, roll_up,
}

import ./town { classify, item }
import ./views { described, positions }

const town_items: List<LineItem> = [
  item("General", "tax", 900),
  item("General", "upkeep", 500),
  item("General", "to Roads", 150),
  item("Roads", "from General", 150),
  item("Roads", "upkeep", 140),
  item("Water", "tax", 320),
  item("Water", "to General", 25),
  item("General", "from Water", 25),
  item("Water", "to Sewer", 40),
  item("Sewer", "from Water", 40),
  item("Sewer", "upkeep", 35),
]

const town_groups: List<Group> = [
  Group { name: "Special revenue", funds: ["Roads"], parent: "Governmental" },
  Group { name: "Governmental", funds: ["General"] },
  Group { name: "Enterprise", funds: ["Water", "Sewer"] },
]

fn statement_on(items: [LineItem], groups: [Group] = town_groups) -> Statement {
  combine(roll_up(items, classify), groups)
}

fn six(totals: Totals) -> List<i128> {
  [
    totals.revenue,
    totals.expenses,
    totals.transfers_in,
    totals.transfers_out,
    totals.total,
    totals.net,
  ]
}

fn expect_figures(group: GroupStatement, lines: [Int], totals: [i128]) {
  expect group.figures.lines.keys() == lines
  expect six(group.figures.totals) == totals
}

fn expect_eliminations(eliminations: Eliminations, pairs: [(Int, Int)], totals: [i128]) {
  expect positions(eliminations.pairs) == pairs
  expect six(eliminations.totals) == totals
}

test "each pair is eliminated by the lowest group that holds both funds, or by the town" {
  statement = statement_on(town_items)
  expect statement.groups.keys() == ["Special revenue", "Governmental", "Enterprise"]

  special = statement.groups["Special revenue"]
  expect_figures(special, [3, 4], [0, 140, 150, 0, 290, 10])
  expect_eliminations(special.eliminations, [], [0; 6])

  governmental = statement.groups["Governmental"]
  expect_figures(governmental, [0, 1, 4, 7], [900, 640, 25, 0, 1565, 285])
  expect governmental.figures.functions.map((name, function) => "{name} {function.totals.total}")
    == ["Government 900", "Works 640", "Transfers 25"]
  expect_eliminations(governmental.eliminations, [(2, 3)], [0, 0, 150, 150, 300, 0])

  enterprise = statement.groups["Enterprise"]
  expect_figures(enterprise, [5, 6, 10], [320, 35, 0, 25, 380, 260])
  expect enterprise.figures.functions.keys() == ["Government", "Transfers", "Works"]
  expect_eliminations(enterprise.eliminations, [(8, 9)], [0, 0, 40, 40, 80, 0])

  expect_eliminations(statement.town_eliminations, [(6, 7)], [0, 0, 25, 25, 50, 0])
  expect roll_up(town_items, classify).consolidated.totals.total == 1565 + 380 - 50
}

test "a pair that crosses a group's edge is sent or received, and isn't an exception" {
  groups = statement_on(town_items).groups
  expect groups.map((_, group) => positions(group.sent)) == [[], [], [(6, 7)]]
  expect groups.map((_, group) => positions(group.received)) == [[(2, 3)], [(6, 7)], []]
  expect groups.all((_, group) => group.exceptions.is_empty())
}

test "a mismatch inside a group stays in its figures, and is its exception" {
  var items = town_items
  items[9].cents = 45
  statement = statement_on(items)

  enterprise = statement.groups["Enterprise"]
  expect_figures(enterprise, [5, 6, 8, 9, 10], [320, 35, 45, 65, 465, 265])
  expect_eliminations(enterprise.eliminations, [], [0; 6])
  expect positions(enterprise.sent) == [(6, 7)]
  expect described(enterprise.exceptions) == ["Water to Sewer: amounts_differ, out [8], in [9]"]

  matched = statement_on(town_items)
  expect statement.groups["Special revenue"] == matched.groups["Special revenue"]
  expect statement.groups["Governmental"] == matched.groups["Governmental"]
  expect statement.town_eliminations == matched.town_eliminations
}

test "an exception is in each group that holds its sender or receiver, even one with no items" {
  items = town_items + [item("Water", "to General", 25), item("Roads", "to Parks", 7)]
  report = roll_up(items, classify)
  expect positions(report.eliminated) == [(2, 3), (6, 7), (8, 9)]

  groups = combine(report, town_groups + [Group { name: "Capital", funds: ["Parks"] }]).groups
  to_general = "Water to General: no_transfer_in, out [11], in []"
  to_parks = "Roads to Parks: no_transfer_in, out [12], in []"
  expect groups.map((_, group) => described(group.exceptions))
    == [[to_parks], [to_general, to_parks], [to_general], [to_parks]]

  expect_figures(groups["Special revenue"], [3, 4, 12], [0, 140, 150, 7, 297, 3])
  expect_figures(groups["Governmental"], [0, 1, 4, 7, 12], [900, 640, 25, 7, 1572, 278])
  expect_figures(groups["Enterprise"], [5, 6, 10, 11], [320, 35, 0, 50, 405, 235])
  expect positions(groups["Enterprise"].sent) == [(6, 7)]
  expect_figures(groups["Capital"], [], [0; 6])
  expect groups["Capital"].figures.functions.is_empty()
}

test "an exception may name a fund that has no items and is in no group" {
  groups = statement_on([item("Roads", "from State", 7), item("Water", "to Parks", 3)]).groups
  from_state = "State to Roads: no_transfer_out, out [], in [0]"
  expect groups.map((_, group) => described(group.exceptions))
    == [[from_state], [from_state], ["Water to Parks: no_transfer_in, out [1], in []"]]
}

test "a fund's transfer to itself is eliminated by its own group, and a reversal is sent" {
  statement = statement_on(
    town_items + [
      item("Roads", "to Roads", 5),
      item("Roads", "from Roads", 5),
      item("Roads", "to Sewer", -10),
      item("Sewer", "from Roads", -10),
    ]
  )

  groups = statement.groups
  expect groups.map((_, group) => positions(group.eliminations.pairs))
    == [[(11, 12)], [(2, 3)], [(8, 9)]]
  expect groups.map((_, group) => six(group.figures.totals))
    == [[0, 140, 150, -10, 280, 20], [900, 640, 25, -10, 1555, 295], [320, 35, -10, 25, 370, 250]]
  expect groups.map((_, group) => positions(group.sent)) == [[(13, 14)], [(13, 14)], [(6, 7)]]
  expect positions(groups["Enterprise"].received) == [(13, 14)]
  expect_eliminations(statement.town_eliminations, [(6, 7), (13, 14)], [0, 0, 15, 15, 30, 0])
}

test "one group over everything has the consolidated figures" {
  report = roll_up(town_items, classify)
  statement = combine(report, [
    Group { name: "All", funds: [] },
    Group { name: "General", funds: ["General", "Roads"], parent: "All" },
    Group { name: "Utilities", funds: ["Water", "Sewer"], parent: "All" },
  ])

  expect statement.groups.map((_, group) => positions(group.eliminations.pairs))
    == [[(6, 7)], [(2, 3)], [(8, 9)]]
  expect_eliminations(statement.town_eliminations, [], [0; 6])

  all = statement.groups["All"]
  expect all.sent.is_empty() and all.received.is_empty()
  expect all.figures == report.consolidated
  expect_figures(all, [0, 1, 4, 5, 10], [1220, 675, 0, 0, 1895, 545])
  expect all.figures.functions.keys() == ["Government", "Works"]
}

test "the largest amounts are eliminated exactly" {
  cents = each(Int.min_value(), Int.max_value())
  sent = item("General", "to Water", cents)
  received = item("Water", "from General", cents)
  side = 2 * i128(cents)
  statement = statement_on([sent, sent, received, received])
  expect_eliminations(
    statement.town_eliminations,
    [(0, 2), (1, 3)],
    [0, 0, side, side, 2 * side, 0],
  )
}

test "bad groups mean that there's no statement" {
  groups = [
    Group { name: "A", funds: ["General"], parent: "B" },
    Group { name: "B", funds: ["Roads", "General"], parent: "A" },
    Group { name: "C", funds: ["water"], parent: "A" },
    Group { name: "D", funds: [], parent: "Z" },
  ]

  expect statement_on(town_items, groups) fails BadGroups {
    shared_names: [],
    missing_parents: ["Z"],
    own_ancestors: ["A", "B"],
    repeated_funds: ["General"],
    ungrouped_funds: ["Water", "Sewer"],
  }
}

test "no items and no groups give an empty statement" {
  statement = statement_on([], [])
  expect statement.groups.is_empty()
  expect_eliminations(statement.town_eliminations, [], [0; 6])
}
