// Lemmas about the sums in a combining statement.
part of statement

proof fn totals_are_of_both_sides(eliminations: Eliminations, lines: Lines) {
  require eliminations.is_sum_of_pairs(),
    every pair in eliminations.pairs { pair.is_match_in(lines) }
  claim eliminations.totals.adds_up(lines_of(eliminations.pairs, lines))

  sides_add_up(eliminations.pairs, lines)
}

proof fn sides_add_up(pairs: [Pair], lines: Lines) {
  spec sides = lines_of(pairs, lines)
  spec cents = pairs.sum(pair => pair.transfer.cents)

  require every pair in pairs { pair.is_match_in(lines) }

  claim sides.sum(line => line.item.cents) == 2 * cents
  claim sides.sum(line => if line.class.kind is :revenue { line.item.cents } else { 0 }) == 0
  claim sides.sum(line => if line.class.kind is :expense { line.item.cents } else { 0 }) == 0
  claim sides.sum(line => if line.class.kind is :transfer_in(_) { line.item.cents } else { 0 })
    == cents
  claim sides.sum(line => if line.class.kind is :transfer_out(_) { line.item.cents } else { 0 })
    == cents

  if pairs.last() is some(last) {
    earlier = pairs[..pairs.size - 1]
    sides_add_up(earlier, lines)
    prove sides == lines_of(earlier, lines) + [lines[last.out_position], lines[last.in_position]]
  }
}

// What a place's funds add to a figure, and what the pairs between them take from it.

spec fn held_sum(report: Report, hierarchy: Hierarchy, at: Place, figure: Figure) -> Int {
  sum_of_funds(report, figure, name => hierarchy.holds(at, name))
}

spec fn inside_sum(report: Report, hierarchy: Hierarchy, at: Place, figure: Figure) -> Int {
  report.eliminated.sum(pair => if holds_both(hierarchy, at, pair) {
    share_of_pair(pair, figure)
  } else {
    0
  })
}

proof fn figure_ties_out(
  statement: Statement,
  report: Report,
  hierarchy: Hierarchy,
  figure: Figure,
) {
  require statement.is_of(report, hierarchy)
  require every name, _ in report.funds { hierarchy.home_of(name) != hierarchy.town() }
  claim statement.ties_out(report, hierarchy, figure)

  town = hierarchy.town()
  prove every at in 0..town {
    figure_in(statement.groups.value_at(at).figures.totals, figure)
      == held_sum(report, hierarchy, at, figure) - inside_sum(report, hierarchy, at, figure)
  } by {
    figure_is_net_of_pairs(statement.groups.value_at(at).figures, report, hierarchy, at, figure)
  }

  prove every at, group in hierarchy.groups {
    figure_in(statement.groups.value_at(at).figures.totals, figure)
      == sum_of_funds(report, figure, name => group.funds.has(name))
        + statement.sum_directly_under(hierarchy, at, figure)
        - figure_in(statement.groups.value_at(at).eliminations.totals, figure)
  } by {
    place_ties_out(
      statement,
      statement.groups.value_at(at).eliminations,
      report,
      hierarchy,
      at,
      figure,
    )
    prove sum_of_funds(report, figure, name => group.funds.has(name))
      == sum_of_funds(report, figure, name => hierarchy.home_of(name) == at)
  }

  town_shows_consolidated(report, hierarchy)
  figure_is_net_of_pairs(report.consolidated, report, hierarchy, town, figure)
  place_ties_out(statement, statement.town_eliminations, report, hierarchy, town, figure)
  prove sum_of_funds(report, figure, name => hierarchy.home_of(name) == town) == 0
}

proof fn town_shows_consolidated(report: Report, hierarchy: Hierarchy) {
  claim identical(
    report.consolidated.lines.entry_list(),
    report.lines.entry_list()
      .filter(entry => is_shown_in(report, hierarchy, hierarchy.town(), entry)),
  )

  filter_all(report.eliminated, pair => holds_both(hierarchy, hierarchy.town(), pair))
}

proof fn place_ties_out(
  statement: Statement,
  eliminations: Eliminations,
  report: Report,
  hierarchy: Hierarchy,
  at: Place,
  figure: Figure,
) {
  require 0 <= at <= hierarchy.town(), statement.groups.size == hierarchy.town()
  require eliminations.is_of(report, hierarchy, at)
  require every inner in 0..hierarchy.town() {
    figure_in(statement.groups.value_at(inner).figures.totals, figure)
      == held_sum(report, hierarchy, inner, figure) - inside_sum(report, hierarchy, inner, figure)
  }

  claim held_sum(report, hierarchy, at, figure) - inside_sum(report, hierarchy, at, figure)
    == sum_of_funds(report, figure, name => hierarchy.home_of(name) == at)
      + statement.sum_directly_under(hierarchy, at, figure)
      - figure_in(eliminations.totals, figure)

  funds_come_up(report, hierarchy, at, figure)
  pairs_come_up(report, hierarchy, at, figure)
  eliminations_are_of_pairs(eliminations, report, hierarchy, at, figure)
  inners = range_list(0, hierarchy.town())
  prove statement.sum_directly_under(hierarchy, at, figure)
    == inners.sum(inner => if hierarchy.is_directly_under(inner, at) {
      held_sum(report, hierarchy, inner, figure)
    } else {
      0
    })
      - inners.sum(inner => if hierarchy.is_directly_under(inner, at) {
        inside_sum(report, hierarchy, inner, figure)
      } else {
        0
      })
}

proof fn funds_come_up(report: Report, hierarchy: Hierarchy, at: Place, figure: Figure) {
  require 0 <= at <= hierarchy.town()
  claim held_sum(report, hierarchy, at, figure)
    == sum_of_funds(report, figure, name => hierarchy.home_of(name) == at)
      + range_list(0, hierarchy.town()).sum(inner => if hierarchy.is_directly_under(inner, at) {
        held_sum(report, hierarchy, inner, figure)
      } else {
        0
      })

  amounts_come_up(
    hierarchy,
    at,
    report.funds.entry_list(),
    fund => hierarchy.home_of(fund.key),
    fund => figure_in(fund.value.totals, figure),
    place => held_sum(report, hierarchy, place, figure),
  )
}

proof fn pairs_come_up(report: Report, hierarchy: Hierarchy, at: Place, figure: Figure) {
  require 0 <= at <= hierarchy.town()
  claim inside_sum(report, hierarchy, at, figure)
    == report.eliminated.sum(pair => if is_lowest_for(hierarchy, at, pair) {
      share_of_pair(pair, figure)
    } else {
      0
    })
      + range_list(0, hierarchy.town()).sum(inner => if hierarchy.is_directly_under(inner, at) {
        inside_sum(report, hierarchy, inner, figure)
      } else {
        0
      })

  amounts_come_up(
    hierarchy,
    at,
    report.eliminated,
    pair => eliminator_of(pair, hierarchy),
    pair => share_of_pair(pair, figure),
    place => inside_sum(report, hierarchy, place, figure),
  )
}

proof fn eliminations_are_of_pairs(
  eliminations: Eliminations,
  report: Report,
  hierarchy: Hierarchy,
  at: Place,
  figure: Figure,
) {
  require eliminations.is_of(report, hierarchy, at)
  claim figure_in(eliminations.totals, figure)
    == report.eliminated.sum(pair => if is_lowest_for(hierarchy, at, pair) {
      share_of_pair(pair, figure)
    } else {
      0
    })

  sides_add_up(eliminations.pairs, report.lines)
}

proof fn figure_is_net_of_pairs(
  figures: Rollup,
  report: Report,
  hierarchy: Hierarchy,
  at: Place,
  figure: Figure,
) {
  require identical(
    figures.lines.entry_list(),
    report.lines.entry_list().filter(entry => is_shown_in(report, hierarchy, at, entry)),
  )
  require figures.totals.adds_up(figures.lines.values())
  claim figure_in(figures.totals, figure)
    == held_sum(report, hierarchy, at, figure) - inside_sum(report, hierarchy, at, figure)

  entries = report.lines.entry_list()
  figure_is_sum(figures.totals, figures.lines.values(), figure)
  filter_sum(
    entries,
    entry => is_shown_in(report, hierarchy, at, entry),
    entry => share_of(entry.value, figure),
  )
  inside_pairs_come_off(report, hierarchy, at, figure)
  funds_add_up(report, name => hierarchy.holds(at, name), figure)
}

proof fn inside_pairs_come_off(report: Report, hierarchy: Hierarchy, at: Place, figure: Figure) {
  spec entries = report.lines.entry_list()

  claim entries.sum(entry => if is_shown_in(report, hierarchy, at, entry) {
    share_of(entry.value, figure)
  } else {
    0
  })
    == entries.sum(entry => if hierarchy.holds(at, entry.value.item.fund) {
      share_of(entry.value, figure)
    } else {
      0
    }) - inside_sum(report, hierarchy, at, figure)

  inside = pairs_inside(report, hierarchy, at)
  some_pairs_share_no_line(report.eliminated, pair => holds_both(hierarchy, at, pair))
  pairs_come_off(report.lines, inside, figure)
  filter_sum(
    report.eliminated,
    pair => holds_both(hierarchy, at, pair),
    pair => share_of_pair(pair, figure),
  )
  prove every entry in entries {
    hierarchy.holds(at, entry.value.item.fund) or not is_paired(inside, entry.key)
  }

  prove entries.sum(entry => if is_shown_in(report, hierarchy, at, entry) {
    share_of(entry.value, figure)
  } else {
    0
  }) + entries.sum(entry => share_of(entry.value, figure))
    == entries.sum(entry => if hierarchy.holds(at, entry.value.item.fund) {
      share_of(entry.value, figure)
    } else {
      0
    }) + unpaired_sum(report.lines, inside, figure)
}

proof fn some_pairs_share_no_line(pairs: [Pair], keep: fn(Pair) -> Bool) {
  require share_no_line(pairs)
  claim share_no_line(pairs.filter(keep))

  if pairs.size > 0 { some_pairs_share_no_line(pairs[..pairs.size - 1], keep) }
}

// The figures of some funds add up to those of their lines.
proof fn funds_add_up(report: Report, counts: fn(Text) -> Bool, figure: Figure) {
  claim sum_of_funds(report, figure, counts)
    == report.lines.entry_list()
      .sum(entry => if counts(entry.value.item.fund) { share_of(entry.value, figure) } else { 0 })

  lines = report.lines.values()
  funds = report.funds.entry_list()
  parts_have_their_lines(report.lines, line => line.item.fund, report.funds, fund => fund.lines)
  prove every fund in funds {
    (if counts(fund.key) { figure_in(fund.value.totals, figure) } else { 0 })
      == lines.sum(line => if line.item.fund == fund.key {
        counted(line, counts, figure)
      } else {
        0
      })
  } by {
    figure_is_sum(fund.value.totals, lines.filter(line => line.item.fund == fund.key), figure)
    filter_sum(lines, line => line.item.fund == fund.key, line => share_of(line, figure))
    if counts(fund.key) {
      sum_same(
        lines,
        line => if line.item.fund == fund.key { counted(line, counts, figure) } else { 0 },
        line => if line.item.fund == fund.key { share_of(line, figure) } else { 0 },
      )
    } else {
      prove lines.sum(line => if line.item.fund == fund.key {
        counted(line, counts, figure)
      } else {
        0
      }) == 0
    }
  }

  sum_by_rows_or_columns(
    lines,
    funds,
    (line, fund) => if line.item.fund == fund.key { counted(line, counts, figure) } else { 0 },
    line => counted(line, counts, figure),
    fund => if counts(fund.key) { figure_in(fund.value.totals, figure) } else { 0 },
  )
}

spec fn counted(line: Line, counts: fn(Text) -> Bool, figure: Figure) -> Int {
  if counts(line.item.fund) { share_of(line, figure) } else { 0 }
}

proof fn income_and_spending_are_kept(statement: Statement, report: Report, hierarchy: Hierarchy) {
  require statement.is_of(report, hierarchy)
  claim statement.keeps_income_and_spending(report, hierarchy)

  prove every at, group in statement.groups.values() {
    group.figures.totals.revenue == held_sum(report, hierarchy, at, :revenue)
      and group.figures.totals.expenses == held_sum(report, hierarchy, at, :expenses)
      and group.figures.totals.net == held_sum(report, hierarchy, at, :net)
  } by {
    figure_is_net_of_pairs(group.figures, report, hierarchy, at, :revenue)
    figure_is_net_of_pairs(group.figures, report, hierarchy, at, :expenses)
    figure_is_net_of_pairs(group.figures, report, hierarchy, at, :net)
  }
}

proof fn pairs_are_eliminated_once(statement: Statement, report: Report, hierarchy: Hierarchy) {
  require statement.is_of(report, hierarchy)
  claim statement.eliminates_each_pair_once(report)

  groups = statement.groups.values()
  prove every pair: Pair {
    groups.sum(group => group.eliminations.pairs.count_of(pair))
        + statement.town_eliminations.pairs.count_of(pair)
      == if report.eliminated.has(pair) { 1 } else { 0 }
  } by {
    lowest = eliminator_of(pair, hierarchy)
    count = if report.eliminated.has(pair) { 1 } else { 0 }
    prove every at, group in groups {
      group.eliminations.pairs.count_of(pair) == if at == lowest { count } else { 0 }
    } by {
      kept_once(report.eliminated, other => is_lowest_for(hierarchy, at, other), pair)
    }

    sum_of_one(groups, group => group.eliminations.pairs.count_of(pair), lowest, count)
  }
}

proof fn kept_once(pairs: [Pair], keep: fn(Pair) -> Bool, pair: Pair) {
  require share_no_line(pairs)
  claim pairs.filter(keep).count_of(pair) == if pairs.has(pair) and keep(pair) { 1 } else { 0 }

  if pairs.size > 0 { kept_once(pairs[..pairs.size - 1], keep, pair) }
}

proof fn sum_of_one<T: Exact>(items: [T], term: fn(T) -> Int, only: Int, amount: Int) {
  require every at, item in items {
    term(item) == if at == only { amount } else { 0 }
  }

  claim items.sum(term) == if 0 <= only < items.size { amount } else { 0 }

  if items.size > 0 { sum_of_one(items[..items.size - 1], term, only, amount) }
}
