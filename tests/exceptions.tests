import budget_rollup { LineItem, roll_up }

import ./town { classify, item }

fn exceptions_of(items: [LineItem]) -> List<Text> {
  roll_up(items, classify).exceptions.map(exception => {
    sides = "{exception.transfers_out.keys()} {exception.transfers_in.keys()}"
    "{exception.from} to {exception.to}: {exception.problem().name} {sides}"
  })
}

test "a mismatched transfer is reported with both sides' line items" {
  sent = item("General", "to Water", 500)
  received = item("Water", "from General", 450)
  report = roll_up([received, item("General", "tax", 9), sent], classify)

  expect report.exceptions.size == 1
  exception = report.exceptions[0]
  expect exception.from == "General" and exception.to == "Water"
  expect exception.problem() == :amounts_differ
  expect exception.transfers_out[2].item == sent and exception.transfers_in[0].item == received
}

test "sides that disagree about a fund are each reported as unmatched" {
  items = [item("General", "to Water", 500), item("Sewer", "from General", 500)]
  expect exceptions_of(items)
    == ["General to Water: no_transfer_in [0] []", "General to Sewer: no_transfer_out [] [1]"]
}

test "each direction between two funds has its own exception" {
  items = [item("General", "to Water", 500), item("Water", "to General", 500)]
  expect exceptions_of(items)
    == ["General to Water: no_transfer_in [0] []", "Water to General: no_transfer_in [1] []"]
}

test "an exception has every line that's left between its funds, and none that matched" {
  items = [
    item("General", "to Water", 250),
    item("General", "to Water", 70),
    item("General", "to Water", 250),
    item("Water", "from General", 500),
    item("Water", "from General", 70),
  ]
  expect exceptions_of(items) == ["General to Water: amounts_differ [0, 2] [3]"]
}

test "a side that was entered twice is reported once" {
  received = item("Water", "from General", 500)
  items = [item("General", "to Water", 500), received, received]
  expect exceptions_of(items) == ["General to Water: no_transfer_out [] [2]"]
  expect exceptions_of(items[..2]).is_empty()
}
