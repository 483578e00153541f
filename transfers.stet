// Pairs each transfer out with a transfer in that matches it.
import ./lines { Line, Lines, are_numbered }

// A movement of money, as either of its sides describes it. Two sides match if they describe the
// same one.
pub data Transfer { from: Text, to: Text, cents: Int }

// A transfer whose sides match, and the positions of their line items.
pub data Pair { transfer: Transfer, out_position: Int, in_position: Int }

fn sent_by(line: Line) -> Transfer? {
  :transfer_out(to) = line.class.kind else return none
  Transfer { from: line.item.fund, to, cents: line.item.cents }
}

fn received_by(line: Line) -> Transfer? {
  :transfer_in(from) = line.class.kind else return none
  Transfer { from, to: line.item.fund, cents: line.item.cents }
}

// Gives each transfer out, in order, the earliest matching transfer in that's still free.
pub fn pair_up(lines: Lines) -> List<Pair> {
  claim every pair in result { pair.is_match_in(lines) }
  claim share_no_line(result)
  claim every out_position, sent in lines {
    every in_position, received in lines {
      if are_matched(sent, received) {
        is_paired(result, out_position) or is_paired(result, in_position)
      }
    }
  }

  claim if are_numbered(lines) { are_earliest_first(result, lines) }

  var free = transfers_in(lines), pairs = List<Pair>()
  for out_position, line in lines {
    invariant every pair in pairs { pair.is_match_in(lines) and not _rest.has(pair.out_position) }
    invariant share_no_line(pairs)
    invariant are_queued(free, lines)
    invariant every _, queue in free {
      every position in queue.items() { not is_paired(pairs, position) }
    }

    invariant every position, other in lines {
      if received_by(other) is some(key) {
        is_paired(pairs, position) or (free.has(key) and free[key].items().has(position))
      }
    }

    invariant every position, other in lines {
      if not _rest.has(position) and sent_by(other) is some(key) {
        is_paired(pairs, position) or not free.has(key) or free[key].items().size == 0
      }
    }

    invariant if are_numbered(lines) { are_in_order(free) }
    invariant if are_numbered(lines) { are_earliest_first(pairs, lines) }

    transfer = sent_by(line) else continue
    edit queue = free.get(transfer) else continue
    in_position = queue.pop_front() else continue
    prove if are_numbered(lines) {
      Pair { transfer, out_position, in_position }.is_next_after(pairs, lines)
    }

    pairs.push(Pair { transfer, out_position, in_position })
  }

  pairs
}

// The positions of the transfers in, earliest first, under the transfer that they describe.
fn transfers_in(lines: Lines) -> Map<Transfer, Deque<Int>> {
  claim are_queued(result, lines)
  claim every position, line in lines {
    if received_by(line) is some(key) { result.has(key) and result[key].items().has(position) }
  }

  claim if are_numbered(lines) { are_in_order(result) }

  var queues = Map<Transfer, Deque<Int>>()
  for position, line in lines {
    invariant are_queued(queues, lines)
    invariant every _, queue in queues {
      every queued in queue.items() { not _rest.has(queued) }
    }

    invariant every done, other in lines {
      if not _rest.has(done) and received_by(other) is some(key) {
        queues.has(key) and queues[key].items().has(done)
      }
    }

    invariant if are_numbered(lines) { are_in_order(queues) }
    invariant if are_numbered(lines) {
      every _, queue in queues {
        every queued in queue.items() { queued < lines.size - _rest.size() }
      }
    }

    transfer = received_by(line) else continue
    queues.get_or_insert(transfer, Deque()).push_back(position)
  }

  queues
}

// Returns the lines that aren't in any pair, in their order.
pub fn eliminate(lines: Lines, pairs: [Pair]) -> Lines {
  claim identical(
    result.entry_list(),
    lines.entry_list().filter(entry => not is_paired(pairs, entry.key)),
  )

  var paired = Set<Int>()
  for at, pair in pairs {
    invariant every position: Int { paired.has(position) == is_paired(pairs[..at], position) }

    paired.add(pair.out_position)
    paired.add(pair.in_position)
  }

  lines.filter((position, _) => not paired.has(position))
}

// The spec's rule: a transfer out and a transfer in name each other's funds, with equal amounts.
pub spec fn are_matched(sent: Line, received: Line) -> Bool {
  sent.class.kind is :transfer_out(to)
    and to == received.item.fund
    and received.class.kind is :transfer_in(from)
    and from == sent.item.fund
    and sent.item.cents == received.item.cents
}

// The pair's positions hold lines that match, and its transfer is the one that they describe.
pub spec fn Pair.is_match_in(self, lines: Lines) -> Bool {
  lines.get(@out_position) is some(sent)
    and lines.get(@in_position) is some(received)
    and are_matched(sent, received)
    and @transfer.from == sent.item.fund
    and @transfer.to == received.item.fund
    and @transfer.cents == sent.item.cents
}

pub spec fn is_paired(pairs: [Pair], position: Int) -> Bool {
  any pair in pairs {
    pair.out_position == position or pair.in_position == position
  }
}

pub spec fn share_no_line(pairs: [Pair]) -> Bool {
  every i in 0..pairs.size {
    every j in 0..i {
      pairs[i].out_position != pairs[j].out_position
        and pairs[i].in_position != pairs[j].in_position
    }
  }
}

// This settles which of several equal transfers are paired, and the order of the pairs.
pub spec fn are_earliest_first(pairs: [Pair], lines: Lines) -> Bool {
  every at, pair in pairs { pair.is_next_after(pairs[..at], lines) }
}

// Of the matches that the earlier pairs leave, none has an earlier transfer out than this pair, or
// the same transfer out and an earlier transfer in.
pub spec fn Pair.is_next_after(self, earlier: [Pair], lines: Lines) -> Bool {
  every out_position, sent in lines {
    every in_position, received in lines {
      if are_matched(sent, received)
          and not is_paired(earlier, out_position)
          and not is_paired(earlier, in_position) {
        @out_position < out_position
          or (@out_position == out_position and @in_position <= in_position)
      }
    }
  }
}

// Each queue has only transfers in that belong under its key, and has none of them twice.
spec fn are_queued(queues: Map<Transfer, Deque<Int>>, lines: Lines) -> Bool {
  every transfer, queue in queues {
    every i, position in queue.items() {
      lines.has(position)
        and received_by(lines[position]) == transfer
        and every j in 0..i { queue.items()[j] != position }
    }
  }
}

spec fn are_in_order(queues: Map<Transfer, Deque<Int>>) -> Bool {
  every _, queue in queues {
    every i, position in queue.items() {
      every j in 0..i { queue.items()[j] < position }
    }
  }
}
