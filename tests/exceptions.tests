import budget_rollup { roll_up }

import ./town { classify, item }
import ./views { described }

test "a mismatched transfer is reported with both sides' line items" {
  sent = item("General", "to Water", 500)
  received = item("Water", "from General", 450)
  report = roll_up([received, item("General", "tax", 9), sent], classify)

  expect described(report.exceptions) == ["General to Water: amounts_differ, out [2], in [0]"]
  exception = report.exceptions[0]
  expect exception.transfers_out[2].item == sent and exception.transfers_in[0].item == received
}

test "sides that disagree about a fund are each reported as unmatched" {
  items = [item("General", "to Water", 500), item("Sewer", "from General", 500)]
  expect described(roll_up(items, classify).exceptions) == [
    "General to Water: no_transfer_in, out [0], in []",
    "General to Sewer: no_transfer_out, out [], in [1]",
  ]
}

test "each direction between two funds has its own exception" {
  items = [item("General", "to Water", 500), item("Water", "to General", 500)]
  expect described(roll_up(items, classify).exceptions) == [
    "General to Water: no_transfer_in, out [0], in []",
    "Water to General: no_transfer_in, out [1], in []",
  ]
}

test "an exception has every line that's left between its funds, and none that matched" {
  items = [
    item("General", "to Water", 250),
    item("General", "to Water", 70),
    item("General", "to Water", 250),
    item("Water", "from General", 500),
    item("Water", "from General", 70),
  ]
  expect described(roll_up(items, classify).exceptions)
    == ["General to Water: amounts_differ, out [0, 2], in [3]"]
}

test "a side that was entered twice is reported once" {
  received = item("Water", "from General", 500)
  items = [item("General", "to Water", 500), received, received]
  expect described(roll_up(items, classify).exceptions)
    == ["General to Water: no_transfer_out, out [], in [2]"]
  expect roll_up(items[..2], classify).exceptions.is_empty()
}
