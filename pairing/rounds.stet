// Pairs the transfers, in three rounds.
part of transfers

// The doubtful pairs are among the others too, and in the same order.
pub data Pairing { pairs: List<Pair>, doubtful: List<Pair> }

// Pairs the matching sides that share a reference, then those that aren't disputed, and last
// whichever others match. A reference only chooses among sides that match, since eliminating any
// others would hide a mistake.
pub fn pair_up(lines: Lines) -> Pairing {
  claim every pair in result.pairs { pair.is_match_in(lines) }
  claim share_no_line(result.pairs)
  claim every out_position, sent in lines {
    every in_position, received in lines {
      if are_matched(sent, received) {
        is_paired(result.pairs, out_position) or is_paired(result.pairs, in_position)
      }
    }
  }

  claim are_listed_in_order(result.pairs)
  claim if are_numbered(lines) { are_first_choices(result.pairs, lines) }
  claim result.doubtful == result.pairs.filter(pair => pair.is_doubtful(result.pairs, lines))

  by_reference = pair_within_batches(lines, (_, line) => reference_of(line))
  paired_by_reference = positions_in(by_reference)
  disputed = disputed_among(lines, paired_by_reference)
  undisputed = pair_in_order(lines, position => {
    not paired_by_reference.has(position) and not disputed.has(position)
  })

  paired = paired_by_reference.union(positions_in(undisputed))

  // Any two sides that still match include a disputed one.
  rest = if disputed.is_empty() {
    List<Pair>()
  } else {
    pair_in_order(lines, position => not paired.has(position))
  }

  prove every position: Int {
    paired.has(position) == (is_paired(by_reference, position) or is_paired(undisputed, position))
  }

  prove is_round(rest, lines, (sent, received) => not paired.has(sent) and not paired.has(received))

  // Joining the lists uses them up, so this keeps them for the lemma. It copies nothing.
  spec rounds = Rounds { by_reference, undisputed, rest }
  var pairs = by_reference + undisputed + rest
  pairs.sort_by_int(pair => pair.out_position)
  proof rounds_give_first_choices(pairs, rounds, disputed, lines)

  doubtful = pairs.filter(pair => {
    disputed.has(pair.out_position)
      or disputed.has(pair.in_position)
      or references_differ(lines[pair.out_position], lines[pair.in_position])
  })

  Pairing { pairs, doubtful }
}

fn references_differ(sent: Line, received: Line) -> Bool {
  reference_of(sent) is some(ours) and reference_of(received) is some(theirs) and ours != theirs
}
