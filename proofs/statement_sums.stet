// Lemmas about the sums in a combining statement.
part of statement

proof fn totals_are_of_both_sides(eliminations: Eliminations, lines: Lines) {
  require eliminations.is_sum_of_pairs(),
    every pair in eliminations.pairs { pair.is_match_in(lines) }
  claim eliminations.totals.adds_up(lines_of(eliminations.pairs, lines))

  sides_add_up(eliminations.pairs, lines)
}

proof fn sides_add_up(pairs: [Pair], lines: Lines) {
  spec sides = lines_of(pairs, lines)
  spec cents = pairs.sum(pair => pair.transfer.cents)

  require every pair in pairs { pair.is_match_in(lines) }

  claim sides.sum(line => line.item.cents) == 2 * cents
  claim sides.sum(line => if line.class.kind is :revenue { line.item.cents } else { 0 }) == 0
  claim sides.sum(line => if line.class.kind is :expense { line.item.cents } else { 0 }) == 0
  claim sides.sum(line => if line.class.kind is :transfer_in(_) { line.item.cents } else { 0 })
    == cents
  claim sides.sum(line => if line.class.kind is :transfer_out(_) { line.item.cents } else { 0 })
    == cents

  if pairs.last() is some(last) {
    earlier = pairs[..pairs.size - 1]
    sides_add_up(earlier, lines)
    prove sides == lines_of(earlier, lines) + [lines[last.out_position], lines[last.in_position]]
  }
}
