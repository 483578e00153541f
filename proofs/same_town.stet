// Lemmas that show that references choose which sides are paired, but not how many.
part of proved

proof fn same_town_figure(a: Report, b: Report, figure: Figure) {
  require without_references(a.lines.values()) == without_references(b.lines.values())
  require a.eliminated.sum(pair => pair.transfer.cents)
    == b.eliminated.sum(pair => pair.transfer.cents)
  claim figure_in(a.consolidated.totals, figure) == figure_in(b.consolidated.totals, figure)

  town_figure_ignores_references(a, figure)
  town_figure_ignores_references(b, figure)
  prove identical(without_references(a.lines.values()), without_references(b.lines.values()))
  prove without_references(a.lines.values()).sum(line => share_of(line, figure))
    == without_references(b.lines.values()).sum(line => share_of(line, figure))
  prove a.eliminated.sum(pair => share_of_pair(pair, :total))
    == 2 * a.eliminated.sum(pair => pair.transfer.cents)
  prove b.eliminated.sum(pair => share_of_pair(pair, :total))
    == 2 * b.eliminated.sum(pair => pair.transfer.cents)
  prove a.eliminated.sum(pair => share_of_pair(pair, figure))
      == b.eliminated.sum(pair => share_of_pair(pair, figure)) by {
    cases figure
  }
}

proof fn town_figure_ignores_references(report: Report, figure: Figure) {
  claim figure_in(report.consolidated.totals, figure)
    == without_references(report.lines.values()).sum(line => share_of(line, figure))
      - report.eliminated.sum(pair => share_of_pair(pair, figure))

  pairs_come_off(report.lines, report.eliminated, figure)
  figure_is_sum(report.consolidated.totals, report.consolidated.lines.values(), figure)
  prove report.consolidated.lines.values().sum(line => share_of(line, figure))
    == unpaired_sum(report.lines, report.eliminated, figure)
  prove without_references(report.lines.values()).sum(line => share_of(line, figure))
    == report.lines.values().sum(line => share_of(line, figure))
}

proof fn same_eliminated_cents(a: Report, b: Report) {
  require a.lines.keys() == b.lines.keys()
  require without_references(a.lines.values()) == without_references(b.lines.values())
  claim a.eliminated.sum(pair => pair.transfer.cents)
    == b.eliminated.sum(pair => pair.transfer.cents)

  prove every position, line in a.lines {
    b.lines.has(position) and without_reference(line) == without_reference(b.lines[position])
  }

  prove every position, line in b.lines {
    a.lines.has(position) and without_reference(line) == without_reference(a.lines[position])
  }

  ours = a.eliminated.map(pair => pair.transfer)
  theirs = b.eliminated.map(pair => pair.transfer)
  prove every transfer in ours + theirs {
    ours.count_of(transfer) == theirs.count_of(transfer)
  } by {
    has_no_more_pairs(a, b, transfer)
    has_no_more_pairs(b, a, transfer)
    prove ours.count_of(transfer) == pairs_of(a, transfer).size
    prove theirs.count_of(transfer) == pairs_of(b, transfer).size
  }

  permutation_sum(ours, theirs, transfer => transfer.cents)
}

// `b` leaves no two sides that match, so it has paired all of this transfer's sides out, or else
// all of its sides in. Each of `a`'s pairs has a different one of those.
proof fn has_no_more_pairs(a: Report, b: Report, transfer: Transfer) {
  require every position, line in a.lines {
    b.lines.has(position) and without_reference(line) == without_reference(b.lines[position])
  }

  claim pairs_of(a, transfer).size <= pairs_of(b, transfer).size

  ours = pairs_of(a, transfer)
  theirs = pairs_of(b, transfer)
  prove every pair in ours { pair.is_match_in(b.lines) }

  if ours.first_where(pair => not is_paired(b.eliminated, pair.out_position)) is some(left) {
    prove every pair in ours { is_paired(b.eliminated, pair.in_position) } by {
      prove are_matched(b.lines[left.out_position], b.lines[pair.in_position])
    }

    prove every pair in ours { theirs.any(other => other.in_position == pair.in_position) }
    pigeonhole(ours, pair => pair.in_position, theirs.map(pair => pair.in_position))
  } else {
    prove every pair in ours { theirs.any(other => other.out_position == pair.out_position) }
    pigeonhole(ours, pair => pair.out_position, theirs.map(pair => pair.out_position))
  }
}

spec fn pairs_of(report: Report, transfer: Transfer) -> [Pair] {
  report.eliminated.filter(pair => pair.transfer == transfer)
}
