// Lemmas that connect the three rounds of pairing to the rules for the finished pairs.
part of transfers

// The pairs that each round made.
spec data Rounds { by_reference: [Pair], undisputed: [Pair], rest: [Pair] }

// The three rounds, sorted together, follow the rule.
proof fn rounds_give_first_choices(
  pairs: [Pair],
  rounds: Rounds,
  disputed: Set<Int>,
  lines: Lines,
) {
  require is_permutation(pairs, rounds.by_reference + rounds.undisputed + rounds.rest)
  require is_round(
    rounds.by_reference,
    lines,
    (sent, received) => share_a_reference(sent, received, lines),
  )
  require every position: Int {
    disputed.has(position)
      == (not is_paired(rounds.by_reference, position) and any other, _ in lines {
        not is_paired(rounds.by_reference, other)
          and (share_an_entry(position, other, lines) or share_an_entry(other, position, lines))
      })
  }

  require is_round(
    rounds.undisputed,
    lines,
    (sent, received) => not is_paired(rounds.by_reference, sent)
      and not is_paired(rounds.by_reference, received)
      and not disputed.has(sent)
      and not disputed.has(received),
  )
  require is_round(
    rounds.rest,
    lines,
    (sent, received) => not is_paired(rounds.by_reference, sent)
      and not is_paired(rounds.by_reference, received)
      and not is_paired(rounds.undisputed, sent)
      and not is_paired(rounds.undisputed, received),
  )
  claim every position: Int {
    is_disputed(position, pairs, lines) == disputed.has(position)
  }

  claim every position: Int {
    is_paired(pairs, position)
      == (is_paired(rounds.by_reference, position)
        or is_paired(rounds.undisputed, position)
        or is_paired(rounds.rest, position))
  }

  claim share_no_line(pairs)
  claim if are_numbered(lines) { are_first_choices(pairs, lines) }

  prove every pair in rounds.undisputed { pairs.has(pair) }
  prove every pair in rounds.rest { pairs.has(pair) }

  prove every pair in rounds.rest {
    not share_a_reference(pair.out_position, pair.in_position, lines)
  }

  prove every position: Int {
    is_paired_by_reference(pairs, position, lines) == is_paired(rounds.by_reference, position)
  }

  prove every position: Int {
    is_disputed(position, pairs, lines) == disputed.has(position)
  }

  prove every out_position, sent in lines {
    every in_position, received in lines {
      if are_matched(sent, received) and are_numbered(lines) {
        any pair in pairs { pair.settles(out_position, in_position, pairs, lines) }
      }
    }
  } by {
    if is_paired(rounds.by_reference, out_position) or is_paired(rounds.by_reference, in_position) {
      settles_in_time(rounds.by_reference, :by_reference, out_position, in_position, pairs, lines)
    } else if not disputed.has(out_position) and not disputed.has(in_position) {
      // Both sides were free and undisputed, so this round was theirs.
      settles_in_time(rounds.undisputed, :undisputed, out_position, in_position, pairs, lines)
    } else if is_paired(rounds.undisputed, out_position)
        or is_paired(rounds.undisputed, in_position) {
      settles_in_time(rounds.undisputed, :undisputed, out_position, in_position, pairs, lines)
    } else {
      settles_in_time(rounds.rest, :rest, out_position, in_position, pairs, lines)
    }
  }
}

// A round settles two sides if it's theirs and has a pair as early, or if it takes one before
// theirs.
proof fn settles_in_time(
  made: [Pair],
  round: Round,
  out_position: Int,
  in_position: Int,
  pairs: [Pair],
  lines: Lines,
) {
  require lines.has(out_position),
    lines.has(in_position),
    are_matched(lines[out_position], lines[in_position])
  require every pair in made {
    pairs.has(pair)
      and pair.is_match_in(lines)
      and Int(round_of(pair.out_position, pair.in_position, pairs, lines)) <= Int(round)
  }

  require Int(round) <= Int(round_of(out_position, in_position, pairs, lines))
  require if round == round_of(out_position, in_position, pairs, lines) {
    has_one_as_early_as(made, out_position, in_position)
  } else {
    is_paired(made, out_position) or is_paired(made, in_position)
  }

  claim any pair in pairs { pair.settles(out_position, in_position, pairs, lines) }
}

// With no references, nothing is disputed and every match is in the same round.
internal proof fn order_alone_decides(pairs: [Pair], lines: Lines) {
  require every _, line in lines { line.item.reference == "" }
  require share_no_line(pairs), every pair in pairs { pair.is_match_in(lines) }
  require are_first_choices(pairs, lines), are_listed_in_order(pairs)
  claim are_earliest_first(pairs, lines)
}
