// Compares whole statements, and failures, with a slow version that's written from the rules.
import budget_rollup { BadGroups, Eliminations, Group, Pair, Report, combine }

import ./budgets { Entry, Fund, Row, report_on, rows_of }
import ./model { expect_rollup, model_totals }

// The names of a group's parent, of that one's parent and so on. A cycle is cut off once it's
// gone all the way round.
fn ancestors(groups: [Group], group: Group) -> List<Text> {
  var names = List<Text>(), next = group.parent
  while next is some(name) and not names.has(name) {
    names.push(name)
    next = groups.first_where(other => other.name == name)?.parent
  }

  names
}

fn once_each(names: [Text]) -> List<Text> { Set.of(names).keys() }

fn model_mistakes(groups: [Group], rows: [Row]) -> BadGroups {
  names = groups.map(group => group.name)
  listed = groups.flat_map(group => group.funds)
  shared_names = once_each(names.filter(name => names.count(other => other == name) > 1))
  BadGroups {
    shared_names,
    missing_parents: once_each(groups.filter_map(group => group.parent))
      .filter(name => not names.has(name)),
    own_ancestors: groups
      .filter(group => shared_names.is_empty() and ancestors(groups, group).has(group.name))
      .map(group => group.name),
    repeated_funds: once_each(listed.filter(fund => listed.count(other => other == fund) > 1)),
    ungrouped_funds: once_each(rows.map(row => "{row.fund.name}"))
      .filter(fund => not listed.has(fund)),
  }
}

fn holds(groups: [Group], group: Group, fund: Str) -> Bool {
  groups.any(other => {
    other.funds.has(fund) and (other == group or ancestors(groups, other).has(group.name))
  })
}

fn holds_both(groups: [Group], group: Group, pair: Pair) -> Bool {
  holds(groups, group, pair.transfer.from) and holds(groups, group, pair.transfer.to)
}

fn expect_eliminations(eliminations: Eliminations, rows: [Row], pairs: [Pair]) {
  expect eliminations.pairs == pairs
  expect eliminations.totals
    == model_totals(pairs.flat_map(pair => [rows[pair.out_position], rows[pair.in_position]]))
}

fn expect_statement(rows: [Row], report: Report, groups: [Group]) {
  statement = combine(report, groups) catch mistakes {
    expect mistakes == model_mistakes(groups, rows) and mistakes != (BadGroups {})
    return
  }

  expect model_mistakes(groups, rows) == BadGroups {}
  expect statement.groups.keys() == groups.map(group => group.name)
  for group in groups {
    shown = statement.groups[group.name]
    inside = report.eliminated.filter(pair => holds_both(groups, group, pair))
    positions = report.lines.keys().filter(at => {
      holds(groups, group, rows[at].fund.name)
        and inside.all(pair => pair.out_position != at and pair.in_position != at)
    })

    expect_rollup(shown.figures, rows, positions)
    expect shown.figures.lines.all((at, line) => line == report.lines[at])

    beneath = groups.filter(other => ancestors(groups, other).has(group.name))
    lowest = inside.filter(pair => not beneath.any(other => holds_both(groups, other, pair)))
    expect_eliminations(shown.eliminations, rows, lowest)

    crossing = report.eliminated.filter(pair => not inside.has(pair))
    expect shown.sent == crossing.filter(pair => holds(groups, group, pair.transfer.from))
    expect shown.received == crossing.filter(pair => holds(groups, group, pair.transfer.to))
    expect shown.exceptions == report.exceptions.filter(exception => {
      holds(groups, group, exception.from) or holds(groups, group, exception.to)
    })
  }

  left = report.eliminated.filter(pair => not groups.any(group => holds_both(groups, group, pair)))
  expect_eliminations(statement.town_eliminations, rows, left)
}

// There are few names, so that they're often shared, missing or in a cycle.
type Name = a | b | c | d
data Draft { name: Name, parent: Name?, funds: List<Fund> }

test "any groups get the slow version's answer" (entries: List<Entry>, drafts: List<Draft>) {
  rows = rows_of(entries)
  groups = drafts.map(draft => Group {
    name: draft.name.name,
    parent: draft.parent.map(parent => "{parent.name}"),
    funds: draft.funds.map(fund => "{fund.name}"),
  })

  expect_statement(rows, report_on(rows), groups)
}

// Generated groups are seldom good, so these are: each one's parent is drawn from those that come
// before it in a tree, and then the list is shuffled by `order`.
data Branch { parent: u8, order: u8 }

test "good groups get the slow version's statement" (
  entries: List<Entry>,
  branches: List<Branch>,
  homes: [u8; 3],
) {
  var groups: List<(u8, Group)> = [(128, Group { name: "0", funds: [] })]
  for branch in branches.first_items(8) {
    parent = branch.parent % (groups.size + 1)
    name = "{groups.size}"
    group = Group { name, funds: [], parent: if parent < groups.size { "{parent}" } else { none } }
    groups.push((branch.order, group))
  }

  for at, fund in Fund.all { groups[homes[at] % groups.size].1.funds.push(fund.name) }

  rows = rows_of(entries)
  expect_statement(rows, report_on(rows), groups.sorted_by(each => each.0).map(each => each.1))
}

// This has every tree and every cycle of four groups, and a pair and an exception on every route.
// The three funds are in one, two or three of the groups.
test "every way to nest four groups gets the slow version's answer" {
  var entries = List<Entry>()
  for fund in Fund.all {
    for other in Fund.all {
      row = Row { fund, flow: :to(other), function: :north, department: :south, cents: 1 }
      entries.extend([:with_other_side(row), :single(Row { ..row, cents: 2 })])
    }
  }

  rows = rows_of(entries)
  report = report_on(rows)
  for parents in 0..5.pow(4) {
    for homes in [[0, 1, 2], [0, 0, 1], [3, 3, 3]] {
      groups = List.filled_by(4, at => {
        parent = parents / 5.pow(at) % 5
        Group {
          name: "{at}",
          parent: if parent < 4 { "{parent}" } else { none },
          funds: Fund.all.filter(fund => homes[Int(fund)] == at).map(fund => "{fund.name}"),
        }
      })

      expect_statement(rows, report, groups)
    }
  }
}
