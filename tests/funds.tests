import budget_rollup { Class, Rollup, Totals, UnknownAccounts, roll_up }

import ./town { classify, item }

test "a fund's totals include its transfers" {
  report = roll_up(
    [
      item("General", "tax", 1000),
      item("Water", "from General", 200),
      item("General", "police", 300),
      item("General", "to Water", 200),
      item("General", "from Sewer", 40),
    ],
    classify,
  )

  expect report.funds.keys() == ["General", "Water"]
  expect report.funds["General"].lines.keys() == [0, 2, 3, 4]
  expect report.funds["General"].totals == Totals {
    revenue: 1000,
    expenses: 300,
    transfers_in: 40,
    transfers_out: 200,
    total: 1540,
    net: 540,
  }

  expect report.funds["Water"].totals.total == 200
}

test "a fund is broken down by function, and then by department" {
  report = roll_up(
    [
      item("General", "police", 300),
      item("General", "roads", 50),
      item("Grants", "police", 9),
      item("General", "fire", 120),
      item("General", "police", -20),
    ],
    classify,
  )

  functions = report.funds["General"].functions
  expect functions.map((name, function) => "{name} {function.totals.expenses}")
    == ["Safety 400", "Works 50"]
  expect functions["Safety"].departments.map((name, totals) => "{name} {totals.expenses}")
    == ["Police 280", "Fire 120"]
}

fn police_by_function(rollup: Rollup) -> List<Text> {
  rollup.functions.map((name, function) => "{name} {function.departments["Police"].expenses}")
}

test "a department that serves two functions appears under each, with that function's share" {
  items = [
    item("General", "Safety", 300),
    item("General", "Schools", 40),
    item("Roads", "Safety", 9),
  ]
  report = roll_up(items, code => Class { kind: :expense, function: code, department: "Police" })
  expect police_by_function(report.funds["General"]) == ["Safety 300", "Schools 40"]
  expect police_by_function(report.consolidated) == ["Safety 309", "Schools 40"]
}

test "the largest amounts add up exactly" {
  most = Int.max_value()
  least = Int.min_value()
  report = roll_up(
    [
      item("General", "tax", most),
      item("General", "tax", most),
      item("General", "fire", least),
      item("General", "fire", least),
    ],
    classify,
  )

  totals = report.funds["General"].totals
  expect totals.revenue == i128(most) * 2 and totals.expenses == i128(least) * 2
  expect totals.total == -2 and totals.net == i128(most) * 4 + 2
}

test "an empty budget has no funds" { expect roll_up([], classify).funds.is_empty() }

test "an unknown account means that there's no report" {
  items = [item("General", "tax", 1), item("General", "parks", 1)]
  expect roll_up(items, classify) fails UnknownAccounts { codes: ["parks"] }
}
