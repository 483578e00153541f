import budget_rollup { Group, LineItem, combine, roll_up }

import ./town { classify }

fn sent(reference: Str = "") -> LineItem {
  LineItem { fund: "General", account: "to Roads", cents: 100, reference }
}

const groups: List<Group> = [
  Group { name: "Governmental", funds: ["General"] },
  Group { name: "Special revenue", funds: ["Roads"], parent: "Governmental" },
]

test "a reference stays with its item wherever the line is shown" {
  report = roll_up([sent("Feb")], classify)
  group = combine(report, groups).groups["Governmental"]
  shown = [
    report.lines,
    report.funds["General"].lines,
    report.consolidated.lines,
    report.exceptions[0].transfers_out,
    group.figures.lines,
    group.exceptions[0].transfers_out,
  ]
  expect shown.all(lines => lines[0].item.reference == "Feb")
}

expect LineItem { fund: "General", account: "tax", cents: 5 }.reference == ""
