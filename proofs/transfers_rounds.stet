// Shows that the three rounds of pairing, sorted together, follow the rule for the finished pairs.
part of transfers

proof fn rounds_give_first_choices(
  pairs: [Pair],
  first: [Pair],
  second: [Pair],
  third: [Pair],
  disputed: Set<Int>,
  lines: Lines,
) {
  require is_permutation(pairs, first + second + third)
  require is_round(first, lines, (sent, received) => share_a_reference(sent, received, lines))
  require every position: Int {
    disputed.has(position)
      == (not is_paired(first, position) and any other, _ in lines {
        not is_paired(first, other)
          and (share_an_entry(position, other, lines) or share_an_entry(other, position, lines))
      })
  }

  require is_round(
    second,
    lines,
    (sent, received) => not is_paired(first, sent)
      and not is_paired(first, received)
      and not disputed.has(sent)
      and not disputed.has(received),
  )
  require is_round(
    third,
    lines,
    (sent, received) => not is_paired(first, sent)
      and not is_paired(first, received)
      and not is_paired(second, sent)
      and not is_paired(second, received),
  )
  claim every position: Int {
    is_disputed(position, pairs, lines) == disputed.has(position)
  }

  claim every position: Int {
    is_paired(pairs, position)
      == (is_paired(first, position) or is_paired(second, position) or is_paired(third, position))
  }

  claim share_no_line(pairs)
  claim if are_numbered(lines) { are_first_choices(pairs, lines) }

  prove every pair in second { pairs.has(pair) }
  prove every pair in third { pairs.has(pair) }

  prove every pair in third {
    not share_a_reference(pair.out_position, pair.in_position, lines)
  }

  prove every position: Int {
    is_paired_by_reference(pairs, position, lines) == is_paired(first, position)
  }

  prove every position: Int {
    is_disputed(position, pairs, lines) == disputed.has(position)
  }

  prove every out_position, sent in lines {
    every in_position, received in lines {
      if are_matched(sent, received) and are_numbered(lines) {
        any pair in pairs { pair.settles(out_position, in_position, pairs, lines) }
      }
    }
  } by {
    if is_paired(first, out_position) or is_paired(first, in_position) {
      settles_in_time(first, 1, out_position, in_position, pairs, lines)
    } else if not disputed.has(out_position) and not disputed.has(in_position) {
      settles_in_time(second, 2, out_position, in_position, pairs, lines)
    } else if is_paired(second, out_position) or is_paired(second, in_position) {
      settles_in_time(second, 2, out_position, in_position, pairs, lines)
    } else {
      settles_in_time(third, 3, out_position, in_position, pairs, lines)
    }
  }
}

// A round settles two sides if it's theirs and has a pair as early, or if it takes one before
// theirs.
proof fn settles_in_time(
  round: [Pair],
  number: Int,
  out_position: Int,
  in_position: Int,
  pairs: [Pair],
  lines: Lines,
) {
  require lines.has(out_position),
    lines.has(in_position),
    are_matched(lines[out_position], lines[in_position])
  require every pair in round {
    pairs.has(pair)
      and pair.is_match_in(lines)
      and round_of(pair.out_position, pair.in_position, pairs, lines) <= number
  }

  require number <= round_of(out_position, in_position, pairs, lines)
  require if number == round_of(out_position, in_position, pairs, lines) {
    has_one_as_early_as(round, out_position, in_position)
  } else {
    is_paired(round, out_position) or is_paired(round, in_position)
  }

  claim any pair in pairs { pair.settles(out_position, in_position, pairs, lines) }
}
