import budget_rollup {
  BadGroups, Class, Eliminations, Group, GroupStatement, Kind, LineItem, Pair, Statement, Totals,
  combine, roll_up,
}

import ./town { item }

fn classify(code: Str) -> Class? {
  (kind, function, department): (Kind, Str, Str) = match code.cut(' ') {
    ("revenue", none) => (:revenue, "Income", "Treasury")
    ("expense", none) => (:expense, "Services", "Works")
    ("to", some(fund)) => (:transfer_out(fund), "Transfers", "Treasury")
    ("from", some(fund)) => (:transfer_in(fund), "Transfers", "Treasury")
    else => return none
  }

  Class { kind, function, department }
}

const town_items: List<LineItem> = [
  item("General", "revenue", 900),
  item("General", "expense", 500),
  item("General", "to Roads", 150),
  item("Roads", "from General", 150),
  item("Roads", "expense", 140),
  item("Water", "revenue", 320),
  item("Water", "to General", 25),
  item("General", "from Water", 25),
  item("Water", "to Sewer", 40),
  item("Sewer", "from Water", 40),
  item("Sewer", "expense", 35),
]

const town_groups: List<Group> = [
  Group { name: "Special revenue", funds: ["Roads"], parent: "Governmental" },
  Group { name: "Governmental", funds: ["General"] },
  Group { name: "Enterprise", funds: ["Water", "Sewer"] },
]

fn statement_on(items: [LineItem], groups: [Group] = town_groups) -> Statement {
  combine(roll_up(items, classify), groups)
}

fn six(totals: Totals) -> List<i128> {
  [
    totals.revenue,
    totals.expenses,
    totals.transfers_in,
    totals.transfers_out,
    totals.total,
    totals.net,
  ]
}

fn positions(pairs: [Pair]) -> List<(Int, Int)> {
  pairs.map(pair => (pair.out_position, pair.in_position))
}

fn expect_figures(group: GroupStatement, lines: [Int], totals: [i128]) {
  expect group.figures.lines.keys() == lines
  expect six(group.figures.totals) == totals
}

fn expect_eliminations(eliminations: Eliminations, pairs: [(Int, Int)], totals: [i128]) {
  expect positions(eliminations.pairs) == pairs
  expect six(eliminations.totals) == totals
}

test "each pair is eliminated by the lowest group that holds both funds, or by the town" {
  statement = statement_on(town_items)
  expect statement.groups.keys() == ["Special revenue", "Governmental", "Enterprise"]

  special = statement.groups["Special revenue"]
  expect_figures(special, [3, 4], [0, 140, 150, 0, 290, 10])
  expect_eliminations(special.eliminations, [], [0; 6])

  governmental = statement.groups["Governmental"]
  expect_figures(governmental, [0, 1, 4, 7], [900, 640, 25, 0, 1565, 285])
  expect governmental.figures.functions.map((name, function) => "{name} {function.totals.total}")
    == ["Income 900", "Services 640", "Transfers 25"]
  expect_eliminations(governmental.eliminations, [(2, 3)], [0, 0, 150, 150, 300, 0])

  enterprise = statement.groups["Enterprise"]
  expect_figures(enterprise, [5, 6, 10], [320, 35, 0, 25, 380, 260])
  expect enterprise.figures.functions.keys() == ["Income", "Transfers", "Services"]
  expect_eliminations(enterprise.eliminations, [(8, 9)], [0, 0, 40, 40, 80, 0])

  expect_eliminations(statement.town_eliminations, [(6, 7)], [0, 0, 25, 25, 50, 0])
  expect roll_up(town_items, classify).consolidated.totals.total == 1565 + 380 - 50
}

test "one group over everything has the consolidated figures" {
  report = roll_up(town_items, classify)
  statement = combine(report, [
    Group { name: "All", funds: [] },
    Group { name: "General", funds: ["General", "Roads"], parent: "All" },
    Group { name: "Utilities", funds: ["Water", "Sewer"], parent: "All" },
  ])

  expect statement.groups.map((_, group) => positions(group.eliminations.pairs))
    == [[(6, 7)], [(2, 3)], [(8, 9)]]
  expect_eliminations(statement.town_eliminations, [], [0; 6])

  all = statement.groups["All"]
  expect all.figures == report.consolidated
  expect_figures(all, [0, 1, 4, 5, 10], [1220, 675, 0, 0, 1895, 545])
  expect all.figures.functions.keys() == ["Income", "Services"]
}

test "the largest amounts are eliminated exactly" {
  cents = each(Int.min_value(), Int.max_value())
  sent = item("General", "to Water", cents)
  received = item("Water", "from General", cents)
  side = 2 * i128(cents)
  statement = statement_on([sent, sent, received, received])
  expect_eliminations(
    statement.town_eliminations,
    [(0, 2), (1, 3)],
    [0, 0, side, side, 2 * side, 0],
  )
}

test "bad groups mean that there's no statement" {
  groups = [
    Group { name: "A", funds: ["General"], parent: "B" },
    Group { name: "B", funds: ["Roads", "General"], parent: "A" },
    Group { name: "C", funds: ["water"], parent: "A" },
    Group { name: "D", funds: [], parent: "Z" },
  ]

  expect statement_on(town_items, groups) fails BadGroups {
    shared_names: [],
    missing_parents: ["Z"],
    own_ancestors: ["A", "B"],
    repeated_funds: ["General"],
    ungrouped_funds: ["Water", "Sewer"],
  }
}

test "no items and no groups give an empty statement" {
  statement = statement_on([], [])
  expect statement.groups.is_empty()
  expect_eliminations(statement.town_eliminations, [], [0; 6])
}
