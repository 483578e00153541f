// Pairs each transfer out with a transfer in that matches it.
part proofs/transfers_rounds

import ./lines { Line, Lines, are_numbered }

// A movement of money, as either of its sides describes it. Two sides match if they describe the
// same one.
pub data Transfer { from: Text, to: Text, cents: Int }

// A transfer whose sides match, and the positions of their line items.
pub data Pair { transfer: Transfer, out_position: Int, in_position: Int }

// The doubtful pairs are among the others too, and in the same order.
pub data Pairing { pairs: List<Pair>, doubtful: List<Pair> }

fn sent_by(line: Line) -> Transfer? {
  :transfer_out(to) = line.class.kind else return none
  Transfer { from: line.item.fund, to, cents: line.item.cents }
}

fn received_by(line: Line) -> Transfer? {
  :transfer_in(from) = line.class.kind else return none
  Transfer { from, to: line.item.fund, cents: line.item.cents }
}

// Pairs the matching sides that share a reference, then those that aren't disputed, and last
// whichever others match. A reference only chooses among sides that match, since eliminating any
// others would hide a mistake.
pub fn pair_up(lines: Lines) -> Pairing {
  claim every pair in result.pairs { pair.is_match_in(lines) }
  claim share_no_line(result.pairs)
  claim every out_position, sent in lines {
    every in_position, received in lines {
      if are_matched(sent, received) {
        is_paired(result.pairs, out_position) or is_paired(result.pairs, in_position)
      }
    }
  }

  claim are_listed_in_order(result.pairs)
  claim if are_numbered(lines) { are_first_choices(result.pairs, lines) }
  claim result.doubtful == result.pairs.filter(pair => pair.is_doubtful(result.pairs, lines))

  by_reference = pair_within_batches(lines, (_, line) => reference_of(line))
  settled = positions_in(by_reference)
  disputed = disputed_among(lines, settled)
  undisputed =
    pair_in_order(lines, position => not settled.has(position) and not disputed.has(position))

  paired = settled.union(positions_in(undisputed))

  // Any two sides that still match include a disputed one.
  rest = if disputed.is_empty() {
    List<Pair>()
  } else {
    pair_in_order(lines, position => not paired.has(position))
  }

  prove every position: Int {
    paired.has(position) == (is_paired(by_reference, position) or is_paired(undisputed, position))
  }

  prove is_round(rest, lines, (sent, received) => not paired.has(sent) and not paired.has(received))
  spec rounds = (by_reference, undisputed, rest)
  var pairs = by_reference + undisputed + rest
  pairs.sort_by_int(pair => pair.out_position)
  proof rounds_give_first_choices(pairs, rounds.0, rounds.1, rounds.2, disputed, lines)

  doubtful = pairs.filter(pair => {
    disputed.has(pair.out_position)
      or disputed.has(pair.in_position)
      or references_differ(lines[pair.out_position], lines[pair.in_position])
  })

  Pairing { pairs, doubtful }
}

fn references_differ(sent: Line, received: Line) -> Bool {
  reference_of(sent) is some(ours) and reference_of(received) is some(theirs) and ours != theirs
}

fn pair_in_order(lines: Lines, takes_part: fn(Int) -> Bool) -> List<Pair> {
  claim is_round(result, lines, (sent, received) => takes_part(sent) and takes_part(received))

  pair_within_batches(lines, (position, _) => if takes_part(position) { "" } else { none })
}

// What a side says of its journal entry, apart from the amount.
data Entry { from: Text, to: Text, reference: Text }

fn entry_of(line: Line) -> Entry? {
  reference = try reference_of(line)
  transfer = try (sent_by(line) else received_by(line))
  Entry { from: transfer.from, to: transfer.to, reference }
}

// The positions of the sides that aren't settled, and whose entry has an opposite side that isn't
// either.
fn disputed_among(lines: Lines, settled: Set<Int>) -> Set<Int> {
  claim every position: Int {
    result.has(position)
      == (not settled.has(position) and any other, _ in lines {
        not settled.has(other)
          and (share_an_entry(position, other, lines) or share_an_entry(other, position, lines))
      })
  }

  var sent = Set<Entry>(), received = Set<Entry>()
  for position, line in lines {
    invariant every entry in sent {
      any other, side in lines {
        not settled.has(other) and entry_of(side) == entry and side.class.kind is :transfer_out(_)
      }
    }

    invariant every entry in received {
      any other, side in lines {
        not settled.has(other) and entry_of(side) == entry and side.class.kind is :transfer_in(_)
      }
    }

    invariant every done, side in lines {
      if not _rest.has(done) and not settled.has(done) and entry_of(side) is some(entry) {
        if side.class.kind is :transfer_out(_) { sent.has(entry) } else { received.has(entry) }
      }
    }

    if settled.has(position) { continue }
    entry = entry_of(line) else continue
    if line.class.kind is :transfer_out(_) { sent.add(entry) } else { received.add(entry) }
  }

  var disputed = Set<Int>()
  for position, line in lines {
    invariant every done: Int {
      disputed.has(done)
        == (lines.get(done) is some(side)
          and not _rest.has(done)
          and not settled.has(done)
          and entry_of(side) is some(entry)
          and sent.has(entry)
          and received.has(entry))
    }

    if settled.has(position) { continue }
    entry = entry_of(line) else continue
    if sent.has(entry) and received.has(entry) { disputed.add(position) }
  }

  disputed
}

fn reference_of(line: Line) -> Text? {
  if line.item.reference.is_empty() { none } else { line.item.reference }
}

// The positions of free transfers in, earliest first, under their transfer and their batch.
type Queues = Map<(Transfer, Text), Deque<Int>>

// Gives each transfer out, in order, the earliest matching transfer in of its batch that's still
// free. `batch_of` names the batch of the line at a position, or gives none to leave it out.
fn pair_within_batches(lines: Lines, batch_of: fn(Int, Line) -> Text?) -> List<Pair> {
  claim every pair in result {
    pair.is_match_in(lines)
      and match_in_a_batch(pair.out_position, pair.in_position, lines, batch_of)
  }

  claim share_no_line(result)
  claim every out_position, _ in lines {
    every in_position, _ in lines {
      if match_in_a_batch(out_position, in_position, lines, batch_of) {
        (is_paired(result, out_position) or is_paired(result, in_position))
          and if are_numbered(lines) { has_one_as_early_as(result, out_position, in_position) }
      }
    }
  }

  var free = transfers_in(lines, batch_of), pairs = List<Pair>()
  for out_position, line in lines {
    invariant every pair in pairs { pair.is_match_in(lines) and not _rest.has(pair.out_position) }
    invariant every pair in pairs {
      match_in_a_batch(pair.out_position, pair.in_position, lines, batch_of)
    }

    invariant share_no_line(pairs)
    invariant are_queued(free, lines, batch_of)
    invariant every _, queue in free {
      every position in queue.items() { not is_paired(pairs, position) }
    }

    invariant every position, other in lines {
      if received_by(other) is some(transfer) and batch_of(position, other) is some(batch) {
        is_paired(pairs, position)
          or (free.has((transfer, batch)) and free[(transfer, batch)].items().has(position))
      }
    }

    invariant every done, _ in lines {
      every position, _ in lines {
        if not _rest.has(done) and match_in_a_batch(done, position, lines, batch_of) {
          is_paired(pairs, done) or is_paired(pairs, position)
        }
      }
    }

    invariant if are_numbered(lines) { are_in_order(free) }
    invariant if are_numbered(lines) {
      every done, _ in lines {
        every position, _ in lines {
          if not _rest.has(done) and match_in_a_batch(done, position, lines, batch_of) {
            has_one_as_early_as(pairs, done, position)
          }
        }
      }
    }

    batch = batch_of(out_position, line) else continue
    transfer = sent_by(line) else continue
    prove if are_numbered(lines) {
      every pair in pairs { pair.out_position < out_position }
    }

    prove every position, _ in lines {
      if match_in_a_batch(out_position, position, lines, batch_of) {
        (any pair in pairs { pair.in_position == position })
          or (free.has((transfer, batch)) and free[(transfer, batch)].items().has(position))
      }
    }

    edit queue = free.get((transfer, batch)) else continue
    in_position = queue.pop_front() else continue
    prove if are_numbered(lines) {
      every position, _ in lines {
        if match_in_a_batch(out_position, position, lines, batch_of) {
          in_position <= position or has_one_as_early_as(pairs, out_position, position)
        }
      }
    }

    pairs.push(Pair { transfer, out_position, in_position })
  }

  pairs
}

fn transfers_in(lines: Lines, batch_of: fn(Int, Line) -> Text?) -> Queues {
  claim are_queued(result, lines, batch_of)
  claim every position, line in lines {
    if received_by(line) is some(transfer) and batch_of(position, line) is some(batch) {
      result.has((transfer, batch)) and result[(transfer, batch)].items().has(position)
    }
  }

  claim if are_numbered(lines) { are_in_order(result) }

  var queues = Queues()
  for position, line in lines {
    invariant are_queued(queues, lines, batch_of)
    invariant every _, queue in queues {
      every queued in queue.items() { not _rest.has(queued) }
    }

    invariant every done, other in lines {
      if not _rest.has(done)
          and received_by(other) is some(transfer)
          and batch_of(done, other) is some(batch) {
        queues.has((transfer, batch)) and queues[(transfer, batch)].items().has(done)
      }
    }

    invariant if are_numbered(lines) { are_in_order(queues) }
    invariant if are_numbered(lines) {
      every _, queue in queues {
        every queued in queue.items() { queued < lines.size - _rest.size() }
      }
    }

    batch = batch_of(position, line) else continue
    transfer = received_by(line) else continue
    queues.get_or_insert((transfer, batch), Deque()).push_back(position)
  }

  queues
}

// Returns the lines that aren't in any pair, in their order.
pub fn eliminate(lines: Lines, pairs: [Pair]) -> Lines {
  claim identical(
    result.entry_list(),
    lines.entry_list().filter(entry => not is_paired(pairs, entry.key)),
  )

  paired = positions_in(pairs)
  lines.filter((position, _) => not paired.has(position))
}

fn positions_in(pairs: [Pair]) -> Set<Int> {
  claim every position: Int { result.has(position) == is_paired(pairs, position) }

  var paired = Set<Int>()
  for pair in pairs {
    paired.add(pair.out_position)
    paired.add(pair.in_position)
  }

  paired
}

// The spec's rule: a transfer out and a transfer in name each other's funds, with equal amounts.
pub spec fn are_matched(sent: Line, received: Line) -> Bool {
  name_each_other(sent, received) and sent.item.cents == received.item.cents
}

pub spec fn name_each_other(sent: Line, received: Line) -> Bool {
  sent.class.kind is :transfer_out(to)
    and to == received.item.fund
    and received.class.kind is :transfer_in(from)
    and from == sent.item.fund
}

// The pair's positions hold lines that match, and its transfer is the one that they describe.
pub spec fn Pair.is_match_in(self, lines: Lines) -> Bool {
  lines.get(@out_position) is some(sent)
    and lines.get(@in_position) is some(received)
    and are_matched(sent, received)
    and @transfer.from == sent.item.fund
    and @transfer.to == received.item.fund
    and @transfer.cents == sent.item.cents
}

pub spec fn is_paired(pairs: [Pair], position: Int) -> Bool {
  any pair in pairs {
    pair.out_position == position or pair.in_position == position
  }
}

pub spec fn share_no_line(pairs: [Pair]) -> Bool {
  every i in 0..pairs.size {
    every j in 0..i {
      pairs[i].out_position != pairs[j].out_position
        and pairs[i].in_position != pairs[j].in_position
    }
  }
}

pub spec fn are_listed_in_order(pairs: [Pair]) -> Bool {
  every i in 0..pairs.size {
    every j in 0..i { pairs[j].out_position < pairs[i].out_position }
  }
}

pub spec fn share_a_reference(out_position: Int, in_position: Int, lines: Lines) -> Bool {
  lines.get(out_position) is some(sent)
    and lines.get(in_position) is some(received)
    and sent.item.reference != ""
    and sent.item.reference == received.item.reference
}

pub spec fn is_paired_by_reference(pairs: [Pair], position: Int, lines: Lines) -> Bool {
  any pair in pairs {
    (pair.out_position == position or pair.in_position == position)
      and share_a_reference(pair.out_position, pair.in_position, lines)
  }
}

// They're a transfer out and a transfer in with the same sender, receiver and reference.
pub spec fn share_an_entry(out_position: Int, in_position: Int, lines: Lines) -> Bool {
  lines.get(out_position) is some(sent)
    and lines.get(in_position) is some(received)
    and name_each_other(sent, received)
    and share_a_reference(out_position, in_position, lines)
}

// The two sides belong together, and yet no reference paired either.
pub spec fn are_in_dispute(
  out_position: Int,
  in_position: Int,
  pairs: [Pair],
  lines: Lines,
) -> Bool {
  share_an_entry(out_position, in_position, lines)
    and not is_paired_by_reference(pairs, out_position, lines)
    and not is_paired_by_reference(pairs, in_position, lines)
}

pub spec fn is_disputed(position: Int, pairs: [Pair], lines: Lines) -> Bool {
  any other, _ in lines {
    are_in_dispute(position, other, pairs, lines) or are_in_dispute(other, position, pairs, lines)
  }
}

// Either side was disputed, or both have references and these differ.
pub spec fn Pair.is_doubtful(self, pairs: [Pair], lines: Lines) -> Bool {
  is_disputed(@out_position, pairs, lines)
    or is_disputed(@in_position, pairs, lines)
    or (lines.get(@out_position) is some(sent)
      and lines.get(@in_position) is some(received)
      and sent.item.reference != ""
      and received.item.reference != ""
      and sent.item.reference != received.item.reference)
}

// The first round in which these two sides may be paired.
pub spec fn round_of(out_position: Int, in_position: Int, pairs: [Pair], lines: Lines) -> Int {
  if share_a_reference(out_position, in_position, lines) { return 1 }
  if is_disputed(out_position, pairs, lines) or is_disputed(in_position, pairs, lines) {
    3
  } else {
    2
  }
}

// This settles which of several equal transfers are paired.
pub spec fn are_first_choices(pairs: [Pair], lines: Lines) -> Bool {
  every out_position, sent in lines {
    every in_position, received in lines {
      if are_matched(sent, received) {
        any pair in pairs { pair.settles(out_position, in_position, pairs, lines) }
      }
    }
  }
}

// The pair is these two sides, or else it has one of them and a better right to it. An earlier
// round gives the better right, and within a round an earlier other side does.
internal spec fn Pair.settles(
  self,
  out_position: Int,
  in_position: Int,
  pairs: [Pair],
  lines: Lines,
) -> Bool {
  own_round = round_of(@out_position, @in_position, pairs, lines)
  their_round = round_of(out_position, in_position, pairs, lines)
  if own_round == their_round {
    @is_as_early_as(out_position, in_position)
  } else {
    own_round < their_round and (@out_position == out_position or @in_position == in_position)
  }
}

// The pair has one of these two sides, and its other side is no later than the other of them.
spec fn Pair.is_as_early_as(self, out_position: Int, in_position: Int) -> Bool {
  (@out_position == out_position and @in_position <= in_position)
    or (@in_position == in_position and @out_position <= out_position)
}

// The rule for items with no references. It settles both the pairs and their order.
pub spec fn are_earliest_first(pairs: [Pair], lines: Lines) -> Bool {
  every at, pair in pairs { pair.is_next_after(pairs[..at], lines) }
}

// Of the matches that the earlier pairs leave, none has an earlier transfer out than this pair, or
// the same transfer out and an earlier transfer in.
pub spec fn Pair.is_next_after(self, earlier: [Pair], lines: Lines) -> Bool {
  every out_position, sent in lines {
    every in_position, received in lines {
      if are_matched(sent, received)
          and not is_paired(earlier, out_position)
          and not is_paired(earlier, in_position) {
        @out_position < out_position
          or (@out_position == out_position and @in_position <= in_position)
      }
    }
  }
}

spec fn match_in_a_batch(
  out_position: Int,
  in_position: Int,
  lines: Lines,
  batch_of: fn(Int, Line) -> Text?,
) -> Bool {
  lines.get(out_position) is some(sent)
    and lines.get(in_position) is some(received)
    and are_matched(sent, received)
    and batch_of(out_position, sent) is some(batch)
    and batch_of(in_position, received) == batch
}

// These are the pairs that one round makes, if `may_pair` says which two positions it may pair.
spec fn is_round(pairs: [Pair], lines: Lines, may_pair: fn(Int, Int) -> Bool) -> Bool {
  (every pair in pairs {
    pair.is_match_in(lines) and may_pair(pair.out_position, pair.in_position)
  })
    and share_no_line(pairs)
    and every out_position, sent in lines {
      every in_position, received in lines {
        if are_matched(sent, received) and may_pair(out_position, in_position) {
          (is_paired(pairs, out_position) or is_paired(pairs, in_position))
            and if are_numbered(lines) { has_one_as_early_as(pairs, out_position, in_position) }
        }
      }
    }
}

spec fn has_one_as_early_as(pairs: [Pair], out_position: Int, in_position: Int) -> Bool {
  any pair in pairs { pair.is_as_early_as(out_position, in_position) }
}

// Each queue has only transfers in that belong under its key, and has none of them twice.
spec fn are_queued(queues: Queues, lines: Lines, batch_of: fn(Int, Line) -> Text?) -> Bool {
  every key, queue in queues {
    every i, position in queue.items() {
      lines.has(position)
        and received_by(lines[position]) == key.0
        and batch_of(position, lines[position]) == key.1
        and every j in 0..i { queue.items()[j] != position }
    }
  }
}

spec fn are_in_order(queues: Queues) -> Bool {
  every _, queue in queues {
    every i, position in queue.items() {
      every j in 0..i { queue.items()[j] < position }
    }
  }
}
