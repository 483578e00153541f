import budget_rollup { Pair, Transfer, roll_up }

import ./town { classify, item }
import ./views { positions }

test "a matched transfer shows in both funds, and not in the consolidated figures" {
  items = [
    item("Roads", "from General", 200),
    item("General", "tax", 1000),
    item("General", "to Roads", 200),
    item("Roads", "roads", 200),
  ]
  report = roll_up(items, classify)

  transfer = Transfer { from: "General", to: "Roads", cents: 200 }
  expect report.eliminated == [Pair { transfer, out_position: 2, in_position: 0 }]
  expect report.funds["General"].totals.total == 1200 and report.funds["Roads"].totals.total == 400
  expect report.consolidated.totals.total == 1200
  expect report.consolidated.lines.keys() == [1, 3]
  expect report.consolidated.functions.keys() == ["Government", "Works"]
}

test "a near match stays in the consolidated figures" {
  other = each(
    item("Water", "from General", 499),
    item("Water", "from General", -500),
    item("Water", "from Sewer", 500),
    item("Sewer", "from General", 500),
    item("water", "from General", 500),
    item("General", "from Water", 500),
    item("Water", "to General", 500),
    item("General", "to Water", 500),
    item("Water", "tax", 500),
  )
  report = roll_up([item("General", "to Water", 500), other], classify)

  expect report.eliminated.is_empty()
  expect report.consolidated.totals.total == 500 + other.cents
}

test "equal transfers are paired one to one, earliest first" {
  sent = item("General", "to Water", 500)
  received = item("Water", "from General", 500)
  expect positions(roll_up([sent, sent, sent, received, received], classify).eliminated)
    == [(0, 3), (1, 4)]
  expect positions(roll_up([received, received, sent], classify).eliminated) == [(2, 0)]
}

test "installments aren't added up to make a match" {
  half = item("General", "to Water", 250)
  expect roll_up([half, half, item("Water", "from General", 500)], classify).eliminated.is_empty()
}

test "a reversal, a zero and an extreme amount match like any other" {
  cents = each(-500, 0, Int.min_value(), Int.max_value())
  items = [item("General", "to Water", cents), item("Water", "from General", cents)]
  report = roll_up(items, classify)
  expect positions(report.eliminated) == [(0, 1)] and report.consolidated.totals.total == 0
}

test "a transfer within one fund needs both of its sides" {
  sent = item("General", "to General", 5)
  expect roll_up([sent], classify).eliminated.is_empty()
  expect positions(roll_up([sent, item("General", "from General", 5)], classify).eliminated)
    == [(0, 1)]
}
