// Runs one round of pairing, by keeping the free transfers in waiting in queues.
part of transfers

// Pairs the sides at the positions that take part, by their order alone.
fn pair_in_order(lines: Lines, takes_part: fn(Int) -> Bool) -> List<Pair> {
  claim is_round(result, lines, (sent, received) => takes_part(sent) and takes_part(received))

  // Batches keep different references apart. This round ignores references, so its sides all go in
  // one batch. Any name would do, and a literal empty one needs no memory.
  pair_within_batches(lines, (position, _) => if takes_part(position) { "" } else { none })
}

// The positions of free transfers in, earliest first, under their transfer and their batch.
type Queues = Map<(Transfer, Text), Deque<Int>>

// Gives each transfer out, in order, the earliest matching transfer in of its batch that's still
// free. `batch_of` names the batch of the line at a position, or gives none to leave it out.
fn pair_within_batches(lines: Lines, batch_of: fn(Int, Line) -> Text?) -> List<Pair> {
  claim is_round(
    result,
    lines,
    (sent, received) => match_in_a_batch(sent, received, lines, batch_of),
  )

  var free = transfers_in(lines, batch_of), pairs = List<Pair>()
  for out_position, line in lines {
    invariant every pair in pairs { pair.is_match_in(lines) and not _rest.has(pair.out_position) }
    invariant every pair in pairs {
      match_in_a_batch(pair.out_position, pair.in_position, lines, batch_of)
    }

    invariant share_no_line(pairs)
    invariant are_queued(free, lines, batch_of)
    invariant every _, queue in free {
      every position in queue.items() { not is_paired(pairs, position) }
    }

    invariant every position, other in lines {
      if received_by(other) is some(transfer) and batch_of(position, other) is some(batch) {
        is_paired(pairs, position)
          or (free.has((transfer, batch)) and free[(transfer, batch)].items().has(position))
      }
    }

    invariant every done, _ in lines {
      every position, _ in lines {
        if not _rest.has(done) and match_in_a_batch(done, position, lines, batch_of) {
          is_paired(pairs, done) or is_paired(pairs, position)
        }
      }
    }

    invariant if are_numbered(lines) { are_in_order(free) }
    invariant if are_numbered(lines) {
      every done, _ in lines {
        every position, _ in lines {
          if not _rest.has(done) and match_in_a_batch(done, position, lines, batch_of) {
            has_one_as_early_as(pairs, done, position)
          }
        }
      }
    }

    batch = batch_of(out_position, line) else continue
    transfer = sent_by(line) else continue
    prove if are_numbered(lines) {
      every pair in pairs { pair.out_position < out_position }
    }

    prove every position, _ in lines {
      if match_in_a_batch(out_position, position, lines, batch_of) {
        (any pair in pairs { pair.in_position == position })
          or (free.has((transfer, batch)) and free[(transfer, batch)].items().has(position))
      }
    }

    edit queue = free.get((transfer, batch)) else continue
    in_position = queue.pop_front() else continue
    prove if are_numbered(lines) {
      every position, _ in lines {
        if match_in_a_batch(out_position, position, lines, batch_of) {
          in_position <= position or has_one_as_early_as(pairs, out_position, position)
        }
      }
    }

    pairs.push(Pair { transfer, out_position, in_position })
  }

  pairs
}

fn transfers_in(lines: Lines, batch_of: fn(Int, Line) -> Text?) -> Queues {
  claim are_queued(result, lines, batch_of)
  claim every position, line in lines {
    if received_by(line) is some(transfer) and batch_of(position, line) is some(batch) {
      result.has((transfer, batch)) and result[(transfer, batch)].items().has(position)
    }
  }

  claim if are_numbered(lines) { are_in_order(result) }

  var queues = Queues()
  for position, line in lines {
    invariant are_queued(queues, lines, batch_of)
    invariant every _, queue in queues {
      every queued in queue.items() { not _rest.has(queued) }
    }

    invariant every done, other in lines {
      if not _rest.has(done)
          and received_by(other) is some(transfer)
          and batch_of(done, other) is some(batch) {
        queues.has((transfer, batch)) and queues[(transfer, batch)].items().has(done)
      }
    }

    invariant if are_numbered(lines) { are_in_order(queues) }
    invariant if are_numbered(lines) {
      every _, queue in queues {
        every queued in queue.items() { queued < lines.size - _rest.size() }
      }
    }

    batch = batch_of(position, line) else continue
    transfer = received_by(line) else continue
    queues.get_or_insert((transfer, batch), Deque()).push_back(position)
  }

  queues
}

spec fn match_in_a_batch(
  out_position: Int,
  in_position: Int,
  lines: Lines,
  batch_of: fn(Int, Line) -> Text?,
) -> Bool {
  lines.get(out_position) is some(sent)
    and lines.get(in_position) is some(received)
    and are_matched(sent, received)
    and batch_of(out_position, sent) is some(batch)
    and batch_of(in_position, received) == batch
}

// These are the pairs that one round makes, if `may_pair` says which two positions it may pair.
spec fn is_round(pairs: [Pair], lines: Lines, may_pair: fn(Int, Int) -> Bool) -> Bool {
  (every pair in pairs {
    pair.is_match_in(lines) and may_pair(pair.out_position, pair.in_position)
  })
    and share_no_line(pairs)
    and every out_position, sent in lines {
      every in_position, received in lines {
        if are_matched(sent, received) and may_pair(out_position, in_position) {
          (is_paired(pairs, out_position) or is_paired(pairs, in_position))
            and if are_numbered(lines) { has_one_as_early_as(pairs, out_position, in_position) }
        }
      }
    }
}

spec fn has_one_as_early_as(pairs: [Pair], out_position: Int, in_position: Int) -> Bool {
  any pair in pairs { pair.is_as_early_as(out_position, in_position) }
}

// Each queue has only transfers in that belong under its key, and has none of them twice.
spec fn are_queued(queues: Queues, lines: Lines, batch_of: fn(Int, Line) -> Text?) -> Bool {
  every key, queue in queues {
    every i, position in queue.items() {
      lines.has(position)
        and received_by(lines[position]) == key.0
        and batch_of(position, lines[position]) == key.1
        and every j in 0..i { queue.items()[j] != position }
    }
  }
}

spec fn are_in_order(queues: Queues) -> Bool {
  every _, queue in queues {
    every i, position in queue.items() {
      every j in 0..i { queue.items()[j] < position }
    }
  }
}
