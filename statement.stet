// A combining statement, which shows a report by groups of funds.
import ./exceptions { Exception }
import ./groups { Hierarchy, Place }
import ./lines { Lines }
import ./report { Report }
import ./totals { Rollup, Totals }
import ./transfers { Pair }

pub data Statement {
  groups: Map<Text, GroupStatement>,  // Every group, in the order given.
  town_eliminations: Eliminations,    // The pairs that no one group holds.
}

pub data GroupStatement {
  figures: Rollup,  // The items of the funds that it holds, less the pairs between those funds.
  eliminations: Eliminations,  // The pairs for which it's the lowest group to hold both funds.
  // The pairs that cross its edge. Its own side of each is in its figures.
  sent: List<Pair>,
  received: List<Pair>,
  exceptions: List<Exception>,  // Those whose sender or receiver it holds, with all of their lines.
}

// Matched pairs, and the totals of their items on both sides.
pub data Eliminations { pairs: List<Pair>, totals: Totals }

// Each line and pair is handed to just the groups that show it, so the work grows with the size of
// the statement, and not with the groups times the items.
internal fn Statement.of(report: Report, hierarchy: Hierarchy) -> Statement {
  town = hierarchy.town()
  lines = lines_by_group(report, hierarchy)
  eliminated = distribute(report.eliminated, town + 1, pair => [eliminator_of(pair, hierarchy)])
  sent = distribute(report.eliminated, town, pair => {
    hierarchy.holders_without(pair.transfer.from, pair.transfer.to)
  })

  received = distribute(report.eliminated, town, pair => {
    hierarchy.holders_without(pair.transfer.to, pair.transfer.from)
  })

  exceptions = distribute(report.exceptions, town, exception => {
    hierarchy.holders_of_either(exception.from, exception.to)
  })

  var groups = Map<Text, GroupStatement>()
  for at, group_lines in take lines {
    groups[hierarchy.groups[at].name] = GroupStatement {
      figures: Rollup.of(group_lines),
      eliminations: Eliminations.of(eliminated[at]),
      sent: sent[at],
      received: received[at],
      exceptions: exceptions[at],
    }
  }

  Statement { groups, town_eliminations: Eliminations.of(eliminated[town]) }
}

fn eliminator_of(pair: Pair, hierarchy: Hierarchy) -> Place {
  hierarchy.lowest_over(pair.transfer.from, pair.transfer.to)
}

// A line is in each group that holds its fund, up to the place that eliminates it.
fn lines_by_group(report: Report, hierarchy: Hierarchy) -> List<Lines> {
  var eliminators = Map<Int, Place>()
  for pair in report.eliminated {
    eliminator = eliminator_of(pair, hierarchy)
    eliminators[pair.out_position] = eliminator
    eliminators[pair.in_position] = eliminator
  }

  var lines = List.filled(hierarchy.groups.size, Lines())
  for position, line in report.lines {
    top = eliminators.get(position) else hierarchy.town()
    for at in hierarchy.holders_below(top, line.item.fund) { lines[at][position] = line }
  }

  lines
}

// Makes a list for each of `count` places, and adds each item, in order, to those of its places.
fn distribute<T: Copy>(items: [T], count: Size, places_of: fn(T) -> List<Place>) -> List<List<T>> {
  var lists = List.filled(count, List<T>())
  for item in items {
    for at in places_of(item) { lists[at].push(item) }
  }

  lists
}

fn Eliminations.of(pairs: [Pair]) -> Eliminations {
  cents = pairs.sum(pair => i128(pair.transfer.cents))
  totals = Totals {
    revenue: 0,
    expenses: 0,
    transfers_in: cents,
    transfers_out: cents,
    total: 2 * cents,
    net: 0,
  }

  Eliminations { pairs, totals }
}
