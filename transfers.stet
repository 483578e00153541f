// Transfers between funds, what it means for their two sides to match, and eliminating those that
// do. The parts in pairing/ choose the pairs, and pairing/rules.stet is the one to read first.
part pairing/rules, pairing/rounds, pairing/disputes, pairing/queues, proofs/transfers_rounds

import ./lines { Line, Lines, are_numbered }

// A movement of money, as either of its sides describes it. Two sides match if they describe the
// same one.
pub data Transfer { from: Text, to: Text, cents: Int }

// A transfer whose sides match, and the positions of their line items.
pub data Pair { transfer: Transfer, out_position: Int, in_position: Int }

fn sent_by(line: Line) -> Transfer? {
  :transfer_out(to) = line.class.kind else return none
  Transfer { from: line.item.fund, to, cents: line.item.cents }
}

fn received_by(line: Line) -> Transfer? {
  :transfer_in(from) = line.class.kind else return none
  Transfer { from, to: line.item.fund, cents: line.item.cents }
}

fn reference_of(line: Line) -> Text? {
  if line.item.reference.is_empty() { none } else { line.item.reference }
}

// Returns the lines that aren't in any pair, in their order.
pub fn eliminate(lines: Lines, pairs: [Pair]) -> Lines {
  claim identical(
    result.entry_list(),
    lines.entry_list().filter(entry => not is_paired(pairs, entry.key)),
  )

  paired = positions_in(pairs)
  lines.filter((position, _) => not paired.has(position))
}

fn positions_in(pairs: [Pair]) -> Set<Int> {
  claim every position: Int { result.has(position) == is_paired(pairs, position) }

  var paired = Set<Int>()
  for pair in pairs {
    paired.add(pair.out_position)
    paired.add(pair.in_position)
  }

  paired
}

// The spec's rule: a transfer out and a transfer in name each other's funds, with equal amounts.
pub spec fn are_matched(sent: Line, received: Line) -> Bool {
  name_each_other(sent, received) and sent.item.cents == received.item.cents
}

pub spec fn name_each_other(sent: Line, received: Line) -> Bool {
  sent.class.kind is :transfer_out(to)
    and to == received.item.fund
    and received.class.kind is :transfer_in(from)
    and from == sent.item.fund
}

// The pair's positions hold lines that match, and its transfer is the one that they describe.
pub spec fn Pair.is_match_in(self, lines: Lines) -> Bool {
  lines.get(@out_position) is some(sent)
    and lines.get(@in_position) is some(received)
    and are_matched(sent, received)
    and @transfer.from == sent.item.fund
    and @transfer.to == received.item.fund
    and @transfer.cents == sent.item.cents
}

pub spec fn is_paired(pairs: [Pair], position: Int) -> Bool {
  any pair in pairs {
    pair.out_position == position or pair.in_position == position
  }
}

pub spec fn share_no_line(pairs: [Pair]) -> Bool {
  every i in 0..pairs.size {
    every j in 0..i {
      pairs[i].out_position != pairs[j].out_position
        and pairs[i].in_position != pairs[j].in_position
    }
  }
}
