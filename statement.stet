// A combining statement, which shows a report by groups of funds.
part proofs/statement_sums

import ./exceptions { Exception }
import ./groups { Hierarchy, Place, amounts_come_up }
import ./lines { Line, Lines }
import ./report { Report, figure_is_sum, pairs_come_off, share_of, share_of_pair, unpaired_sum }
import ./totals { Figure, Rollup, Totals, figure_in, parts_have_their_lines }
import ./transfers { Pair, is_paired, share_no_line }

pub data Statement {
  groups: Map<Text, GroupStatement>,  // Every group, in the order given.
  town_eliminations: Eliminations,    // The pairs that no one group holds.
}

pub data GroupStatement {
  figures: Rollup,  // The items of the funds that it holds, less the pairs between those funds.
  eliminations: Eliminations,  // The pairs for which it's the lowest group to hold both funds.
  // The pairs that cross its edge. Its own side of each is in its figures.
  sent: List<Pair>,
  received: List<Pair>,
  exceptions: List<Exception>,  // Those whose sender or receiver it holds, with all of their lines.
}

// Matched pairs, and the totals of their items on both sides.
pub data Eliminations { pairs: List<Pair>, totals: Totals }

// Each line and pair is handed to just the groups that show it, so the work grows with the size of
// the statement, and not with the groups times the items.
internal fn Statement.of(report: Report, hierarchy: Hierarchy) -> Statement {
  proved require every name, _ in report.funds { hierarchy.home_of(name) != hierarchy.town() }
  claim result.is_of(report, hierarchy)
  claim every figure: Figure { result.ties_out(report, hierarchy, figure) } by {
    figure_ties_out(result, report, hierarchy, figure)
  }

  claim result.eliminates_each_pair_once(report) by {
    pairs_are_eliminated_once(result, report, hierarchy)
  }

  claim result.keeps_income_and_spending(report, hierarchy) by {
    income_and_spending_are_kept(result, report, hierarchy)
  }

  lines = lines_by_group(report, hierarchy)
  eliminations = eliminations_by_place(report, hierarchy)
  sent = sent_by_group(report, hierarchy)
  received = received_by_group(report, hierarchy)
  exceptions = exceptions_by_group(report, hierarchy)

  var groups = Map<Text, GroupStatement>()
  for at, group_lines in take lines {
    invariant groups.size == at
    invariant every done in 0..at {
      groups.key_at(done) == hierarchy.groups[done].name
        and groups.value_at(done).is_of(report, hierarchy, done)
    }

    groups[hierarchy.groups[at].name] = GroupStatement {
      figures: Rollup.of(group_lines),
      eliminations: eliminations[at],
      sent: sent[at],
      received: received[at],
      exceptions: exceptions[at],
    }
  }

  Statement { groups, town_eliminations: eliminations[hierarchy.town()] }
}

fn eliminations_by_place(report: Report, hierarchy: Hierarchy) -> List<Eliminations> {
  claim result.size == hierarchy.town() + 1
  claim every at, eliminations in result { eliminations.is_of(report, hierarchy, at) }

  lists =
    distribute(report.eliminated, hierarchy.town() + 1, pair => [eliminator_of(pair, hierarchy)])
  prove every at, pairs in lists {
    identical(pairs, report.eliminated.filter(pair => is_lowest_for(hierarchy, at, pair)))
  }

  prove every pairs in lists {
    Eliminations.of(pairs).totals.adds_up(lines_of(pairs, report.lines))
  } by {
    totals_are_of_both_sides(Eliminations.of(pairs), report.lines)
  }

  lists.map(pairs => Eliminations.of(pairs))
}

fn sent_by_group(report: Report, hierarchy: Hierarchy) -> List<List<Pair>> {
  claim result.size == hierarchy.groups.size
  claim every at, pairs in result { identical(pairs, sent_from(report, hierarchy, at)) }

  distribute(report.eliminated, hierarchy.groups.size, pair => {
    hierarchy.holders_without(pair.transfer.from, pair.transfer.to)
  })
}

fn received_by_group(report: Report, hierarchy: Hierarchy) -> List<List<Pair>> {
  claim result.size == hierarchy.groups.size
  claim every at, pairs in result { identical(pairs, received_into(report, hierarchy, at)) }

  distribute(report.eliminated, hierarchy.groups.size, pair => {
    hierarchy.holders_without(pair.transfer.to, pair.transfer.from)
  })
}

fn exceptions_by_group(report: Report, hierarchy: Hierarchy) -> List<List<Exception>> {
  claim result.size == hierarchy.groups.size
  claim every at, exceptions in result {
    identical(exceptions, exceptions_of(report, hierarchy, at))
  }

  distribute(report.exceptions, hierarchy.groups.size, exception => {
    hierarchy.holders_of_either(exception.from, exception.to)
  })
}

fn eliminator_of(pair: Pair, hierarchy: Hierarchy) -> Place {
  claim never panics
  claim terminates
  claim 0 <= result <= hierarchy.town()
  claim every place: Place {
    hierarchy.is_within(result, place) == holds_both(hierarchy, place, pair)
  }

  claim every place: Place { (result == place) == is_lowest_for(hierarchy, place, pair) }

  hierarchy.lowest_over(pair.transfer.from, pair.transfer.to)
}

// A line is in each group that holds its fund, up to the place that eliminates it.
fn lines_by_group(report: Report, hierarchy: Hierarchy) -> List<Lines> {
  claim result.size == hierarchy.groups.size
  claim every at, group_lines in result {
    identical(
      group_lines.entry_list(),
      report.lines.entry_list().filter(entry => is_shown_in(report, hierarchy, at, entry)),
    )
  }

  eliminators = eliminators_by_position(report, hierarchy)
  var lines = List.filled(hierarchy.groups.size, Lines())
  for index in 0..report.lines.size {
    invariant lines.size == hierarchy.groups.size
    invariant every at, group_lines in lines {
      identical(
        group_lines.entry_list(),
        report.lines.entry_list()[..index]
          .filter(entry => is_shown_in(report, hierarchy, at, entry)),
      )
    }

    position = report.lines.key_at(index)
    line = report.lines.value_at(index)
    top = eliminators.get(position) else hierarchy.town()
    holders = hierarchy.holders_below(top, line.item.fund)
    spec before = lines
    prove every at in 0..lines.size {
      holders.has(at) == is_shown_in(report, hierarchy, at, report.lines.entry_list()[index])
    }

    prove every group_lines in lines { not group_lines.has(position) }
    for step, at in holders {
      invariant lines.size == before.size
      invariant every place, group_lines in lines {
        if holders[..step].has(place) {
          identical(
            group_lines.entry_list(),
            before[place].entry_list() + [report.lines.entry_list()[index]],
          )
        } else {
          identical(group_lines, before[place])
        }
      }

      lines[at][position] = line
    }
  }

  lines
}

fn eliminators_by_position(report: Report, hierarchy: Hierarchy) -> Map<Int, Place> {
  claim every position, place in result {
    0 <= place <= hierarchy.town()
      and report.lines.has(position)
      and hierarchy.holds(place, report.lines[position].item.fund)
  }

  claim every position: Int {
    every at in 0..hierarchy.groups.size {
      is_paired(pairs_inside(report, hierarchy, at), position)
        == (result.get(position) is some(place) and hierarchy.is_within(place, at))
    }
  }

  var eliminators = Map<Int, Place>()
  for at, pair in report.eliminated {
    invariant every position, _ in eliminators { is_paired(report.eliminated[..at], position) }
    invariant every done in report.eliminated[..at] {
      eliminators.get(done.out_position) == eliminator_of(done, hierarchy)
        and eliminators.get(done.in_position) == eliminator_of(done, hierarchy)
    }

    eliminator = eliminator_of(pair, hierarchy)
    eliminators[pair.out_position] = eliminator
    eliminators[pair.in_position] = eliminator
  }

  eliminators
}

// Makes a list for each of `count` places, and adds each item, in order, to those of its places.
fn distribute<T: Copy>(items: [T], count: Size, places_of: fn(T) -> List<Place>) -> List<List<T>> {
  proved require every item in items { places_of(item).all_distinct(at => at) }
  claim result.size == count
  claim every at, list in result {
    identical(list, items.filter(item => places_of(item).has(at)))
  }

  var lists = List.filled(count, List<T>())
  for index, item in items {
    invariant lists.size == count
    invariant every at, list in lists {
      identical(list, items[..index].filter(done => places_of(done).has(at)))
    }

    spec before = lists
    places = places_of(item)
    for step, at in places {
      invariant every place, list in lists {
        identical(
          list,
          if places[..step].has(place) { before[place] + [item] } else { before[place] },
        )
      }

      lists[at].push(item)
    }
  }

  lists
}

fn Eliminations.of(pairs: [Pair]) -> Eliminations {
  claim identical(result.pairs, pairs) and result.is_sum_of_pairs()

  cents = pairs.sum(pair => i128(pair.transfer.cents))
  totals = Totals {
    revenue: 0,
    expenses: 0,
    transfers_in: cents,
    transfers_out: cents,
    total: 2 * cents,
    net: 0,
  }

  Eliminations { pairs, totals }
}

// What it means for a statement to be right.

internal spec fn Statement.is_of(self, report: Report, hierarchy: Hierarchy) -> Bool {
  @groups.size == hierarchy.groups.size
    and (every at, group in hierarchy.groups {
      @groups.key_at(at) == group.name and @groups.value_at(at).is_of(report, hierarchy, at)
    })
    and @town_eliminations.is_of(report, hierarchy, hierarchy.town())
}

internal spec fn GroupStatement.is_of(
  self,
  report: Report,
  hierarchy: Hierarchy,
  at: Place,
) -> Bool {
  identical(
    @figures.lines.entry_list(),
    report.lines.entry_list().filter(entry => is_shown_in(report, hierarchy, at, entry)),
  )
    and @figures.adds_up(@figures.lines.values())
    and @figures.has_headings_of(@figures.lines.values())
    and @eliminations.is_of(report, hierarchy, at)
    and identical(@sent, sent_from(report, hierarchy, at))
    and identical(@received, received_into(report, hierarchy, at))
    and identical(@exceptions, exceptions_of(report, hierarchy, at))
}

internal spec fn sent_from(report: Report, hierarchy: Hierarchy, at: Place) -> [Pair] {
  report.eliminated.filter(pair => {
    hierarchy.holds(at, pair.transfer.from) and not hierarchy.holds(at, pair.transfer.to)
  })
}

internal spec fn received_into(report: Report, hierarchy: Hierarchy, at: Place) -> [Pair] {
  report.eliminated.filter(pair => {
    hierarchy.holds(at, pair.transfer.to) and not hierarchy.holds(at, pair.transfer.from)
  })
}

internal spec fn exceptions_of(report: Report, hierarchy: Hierarchy, at: Place) -> [Exception] {
  report.exceptions.filter(exception => {
    hierarchy.holds(at, exception.from) or hierarchy.holds(at, exception.to)
  })
}

spec fn Eliminations.is_sum_of_pairs(self) -> Bool {
  cents = @pairs.sum(pair => pair.transfer.cents)
  @totals.transfers_in == cents
    and @totals.transfers_out == cents
    and @totals.total == 2 * cents
    and @totals.revenue == 0
    and @totals.expenses == 0
    and @totals.net == 0
}

internal spec fn Eliminations.is_of(self, report: Report, hierarchy: Hierarchy, at: Place) -> Bool {
  identical(@pairs, report.eliminated.filter(pair => is_lowest_for(hierarchy, at, pair)))
    and @totals.adds_up(lines_of(@pairs, report.lines))
}

internal spec fn lines_of(pairs: [Pair], lines: Lines) -> [Line] {
  pairs.flat_map(pair => {
    if lines.get(pair.out_position) is some(sent)
        and lines.get(pair.in_position) is some(received) {
      [sent, received]
    } else {
      []
    }
  })
}

// The place holds the line's fund, and the line isn't in a pair whose two funds it holds.
internal spec fn is_shown_in(
  report: Report,
  hierarchy: Hierarchy,
  at: Place,
  entry: MapEntry<Int, Line>,
) -> Bool {
  hierarchy.holds(at, entry.value.item.fund)
    and not is_paired(pairs_inside(report, hierarchy, at), entry.key)
}

internal spec fn pairs_inside(report: Report, hierarchy: Hierarchy, at: Place) -> [Pair] {
  report.eliminated.filter(pair => holds_both(hierarchy, at, pair))
}

internal spec fn holds_both(hierarchy: Hierarchy, at: Place, pair: Pair) -> Bool {
  hierarchy.holds(at, pair.transfer.from) and hierarchy.holds(at, pair.transfer.to)
}

// The place holds both of the pair's funds, and no group beneath it does.
internal spec fn is_lowest_for(hierarchy: Hierarchy, at: Place, pair: Pair) -> Bool {
  holds_both(hierarchy, at, pair) and every lower in 0..hierarchy.groups.size {
    lower == at or not hierarchy.is_within(lower, at) or not holds_both(hierarchy, lower, pair)
  }
}

// A group's own funds plus the groups directly beneath it, less its eliminations, equal the group.
// The top groups, less the town's eliminations, equal the consolidated figures.
internal spec fn Statement.ties_out(
  self,
  report: Report,
  hierarchy: Hierarchy,
  figure: Figure,
) -> Bool {
  @groups.size == hierarchy.groups.size
    and (every at, group in hierarchy.groups {
      figure_in(@groups.value_at(at).figures.totals, figure)
        == sum_of_funds(report, figure, name => group.funds.has(name))
          + @sum_directly_under(hierarchy, at, figure)
          - figure_in(@groups.value_at(at).eliminations.totals, figure)
    })
    and figure_in(report.consolidated.totals, figure)
      == @sum_directly_under(hierarchy, hierarchy.town(), figure)
        - figure_in(@town_eliminations.totals, figure)
}

internal spec fn Statement.sum_directly_under(
  self,
  hierarchy: Hierarchy,
  at: Place,
  figure: Figure,
) -> Int {
  range_list(0, @groups.size).sum(inner => {
    if 0 <= inner < @groups.size and hierarchy.is_directly_under(inner, at) {
      figure_in(@groups.value_at(inner).figures.totals, figure)
    } else {
      0
    }
  })
}

// Every matched pair is in the eliminations of exactly one group, or the town, and nothing else is.
internal spec fn Statement.eliminates_each_pair_once(self, report: Report) -> Bool {
  every pair: Pair {
    @groups.values().sum(group => group.eliminations.pairs.count_of(pair))
        + @town_eliminations.pairs.count_of(pair)
      == if report.eliminated.has(pair) { 1 } else { 0 }
  }
}

// Grouping never makes some funds look richer or poorer.
internal spec fn Statement.keeps_income_and_spending(
  self,
  report: Report,
  hierarchy: Hierarchy,
) -> Bool {
  every at, group in @groups.values() {
    group.figures.totals.revenue
        == sum_of_funds(report, :revenue, name => hierarchy.holds(at, name))
      and group.figures.totals.expenses
        == sum_of_funds(report, :expenses, name => hierarchy.holds(at, name))
      and group.figures.totals.net == sum_of_funds(report, :net, name => hierarchy.holds(at, name))
  }
}

internal spec fn sum_of_funds(report: Report, figure: Figure, counts: fn(Text) -> Bool) -> Int {
  report.funds.entry_list()
    .sum(fund => if counts(fund.key) { figure_in(fund.value.totals, figure) } else { 0 })
}
