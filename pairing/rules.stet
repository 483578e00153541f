// The rules of pairing that callers rely on: which of several equal transfers are paired, and which
// pairs are doubtful. Report claims them. Nothing here runs, and the code shares none of it.
part of transfers

// The rule for which of several equal transfers are paired. Two sides that match are either paired
// with each other, or one of them went to a pair with a better right to it.
pub spec fn are_first_choices(pairs: [Pair], lines: Lines) -> Bool {
  every out_position, sent in lines {
    every in_position, received in lines {
      if are_matched(sent, received) {
        any pair in pairs { pair.settles(out_position, in_position, pairs, lines) }
      }
    }
  }
}

// The pair is these two sides, or else it has one of them and a better right to it. An earlier
// round gives the better right, and within a round an earlier other side does.
internal spec fn Pair.settles(
  self,
  out_position: Int,
  in_position: Int,
  pairs: [Pair],
  lines: Lines,
) -> Bool {
  own_round = round_of(@out_position, @in_position, pairs, lines)
  their_round = round_of(out_position, in_position, pairs, lines)
  if own_round == their_round {
    @is_as_early_as(out_position, in_position)
  } else {
    Int(own_round) < Int(their_round)
      and (@out_position == out_position or @in_position == in_position)
  }
}

// The pair has one of these two sides, and its other side is no later than the other of them.
spec fn Pair.is_as_early_as(self, out_position: Int, in_position: Int) -> Bool {
  (@out_position == out_position and @in_position <= in_position)
    or (@in_position == in_position and @out_position <= out_position)
}

// The rounds of pairing, in their order.
pub type Round = by_reference | undisputed | rest

// The first round in which these two sides may be paired.
pub spec fn round_of(out_position: Int, in_position: Int, pairs: [Pair], lines: Lines) -> Round {
  if share_a_reference(out_position, in_position, lines) { return :by_reference }
  if is_disputed(out_position, pairs, lines) or is_disputed(in_position, pairs, lines) {
    :rest
  } else {
    :undisputed
  }
}

pub spec fn is_disputed(position: Int, pairs: [Pair], lines: Lines) -> Bool {
  any other, _ in lines {
    are_in_dispute(position, other, pairs, lines) or are_in_dispute(other, position, pairs, lines)
  }
}

// The two sides belong together, and yet no reference paired either.
pub spec fn are_in_dispute(
  out_position: Int,
  in_position: Int,
  pairs: [Pair],
  lines: Lines,
) -> Bool {
  share_an_entry(out_position, in_position, lines)
    and not is_paired_by_reference(pairs, out_position, lines)
    and not is_paired_by_reference(pairs, in_position, lines)
}

// They're a transfer out and a transfer in with the same sender, receiver and reference.
pub spec fn share_an_entry(out_position: Int, in_position: Int, lines: Lines) -> Bool {
  lines.get(out_position) is some(sent)
    and lines.get(in_position) is some(received)
    and name_each_other(sent, received)
    and share_a_reference(out_position, in_position, lines)
}

pub spec fn is_paired_by_reference(pairs: [Pair], position: Int, lines: Lines) -> Bool {
  any pair in pairs {
    (pair.out_position == position or pair.in_position == position)
      and share_a_reference(pair.out_position, pair.in_position, lines)
  }
}

pub spec fn share_a_reference(out_position: Int, in_position: Int, lines: Lines) -> Bool {
  lines.get(out_position) is some(sent)
    and lines.get(in_position) is some(received)
    and sent.item.reference != ""
    and sent.item.reference == received.item.reference
}

// Either side was disputed, or both have references and these differ.
pub spec fn Pair.is_doubtful(self, pairs: [Pair], lines: Lines) -> Bool {
  is_disputed(@out_position, pairs, lines)
    or is_disputed(@in_position, pairs, lines)
    or (lines.get(@out_position) is some(sent)
      and lines.get(@in_position) is some(received)
      and sent.item.reference != ""
      and received.item.reference != ""
      and sent.item.reference != received.item.reference)
}

pub spec fn are_listed_in_order(pairs: [Pair]) -> Bool {
  every i in 0..pairs.size {
    every j in 0..i { pairs[j].out_position < pairs[i].out_position }
  }
}

// What `are_first_choices` and `are_listed_in_order` come to if no item has a reference, as the
// lemma `order_alone_decides` shows. It's stated apart because it needs no rounds or disputes, so a
// slip in defining those can't change it.
pub spec fn are_earliest_first(pairs: [Pair], lines: Lines) -> Bool {
  every at, pair in pairs { pair.is_next_after(pairs[..at], lines) }
}

// Of the matches that the earlier pairs leave, none has an earlier transfer out than this pair, or
// the same transfer out and an earlier transfer in.
pub spec fn Pair.is_next_after(self, earlier: [Pair], lines: Lines) -> Bool {
  every out_position, sent in lines {
    every in_position, received in lines {
      if are_matched(sent, received)
          and not is_paired(earlier, out_position)
          and not is_paired(earlier, in_position) {
        @out_position < out_position
          or (@out_position == out_position and @in_position <= in_position)
      }
    }
  }
}
