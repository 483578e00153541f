// Names and codes are compared exactly, so a message has to show where each one starts and ends.
import budget_rollup { BadGroups, Group, UnknownAccounts, combine, roll_up }

import ./town { classify, item }

fn expect_in_quotes(message: Str, names: [Text]) {
  var rest = message
  for name in names {
    (_, after) = rest.cut_text("\"{name}\"")
    rest = after else panic("`{name}` isn't quoted in its turn in `{message}`")
  }
}

test "a message has each unknown code in quotes, whatever is in it" (unknown: UnknownAccounts) {
  expect_in_quotes("{unknown}", unknown.codes)
}

test "a message has each wrong name of a list of groups in quotes" (bad: BadGroups) {
  names = bad.shared_names
    + bad.missing_parents
    + bad.own_ancestors
    + bad.repeated_funds
    + bad.ungrouped_funds
  expect_in_quotes("{bad}", names)
}

test "a quote in a code is shown as it is" {
  _ = roll_up([item("General", `6" pipe`, 1)], classify) catch unknown {
    expect "{unknown}" == `not in the chart of accounts: "6" pipe"`
    return
  }

  panic("no failure")
}

test "a blank parent is a name, and the message shows it" {
  report = roll_up([item("General", "tax", 1), item("Water", "tax", 1)], classify)
  groups = [
    Group { name: "A", funds: ["General"], parent: "" },
    Group { name: "A", funds: ["General"] },
  ]

  _ = combine(report, groups) catch mistakes {
    expect "{mistakes}".split_text("; ").list() == [
      `names that groups share: "A"`,
      `parents that aren't groups: ""`,
      `funds that are listed twice: "General"`,
      `funds in no group: "Water"`,
    ]
    return
  }

  panic("no failure")
}
