// Names and codes are compared exactly, so a message has to show where each one starts and ends.
import budget_rollup { BadGroups, UnknownAccounts }

fn expect_in_quotes(message: Str, names: [Text]) {
  var rest = message
  for name in names {
    (_, after) = rest.cut_text("\"{name}\"")
    rest = after else panic("`{name}` isn't quoted in its turn in `{message}`")
  }
}

test "a message has each unknown code in quotes, whatever is in it" (unknown: UnknownAccounts) {
  expect_in_quotes("{unknown}", unknown.codes)
}

test "a message has each wrong name of a list of groups in quotes" (bad: BadGroups) {
  names = bad.shared_names
    + bad.missing_parents
    + bad.own_ancestors
    + bad.repeated_funds
    + bad.ungrouped_funds
  expect_in_quotes("{bad}", names)
}
