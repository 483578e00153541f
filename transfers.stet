// Pairs each transfer out with a transfer in that matches it.
import ./lines { Line, Lines }

// A movement of money, as either of its sides describes it. Two sides match if they describe the
// same one.
pub data Transfer { from: Text, to: Text, cents: Int }

// A transfer whose sides match, and the positions of their line items.
pub data Pair { transfer: Transfer, out_position: Int, in_position: Int }

fn sent_by(line: Line) -> Transfer? {
  :transfer_out(to) = line.class.kind else return none
  Transfer { from: line.item.fund, to, cents: line.item.cents }
}

fn received_by(line: Line) -> Transfer? {
  :transfer_in(from) = line.class.kind else return none
  Transfer { from, to: line.item.fund, cents: line.item.cents }
}

// Gives each transfer out, in order, the earliest matching transfer in that's still free.
pub fn pair_up(lines: Lines) -> List<Pair> {
  var free = transfers_in(lines), pairs = List<Pair>()
  for out_position, line in lines {
    transfer = sent_by(line) else continue
    edit queue = free.get(transfer) else continue
    in_position = queue.pop_front() else continue
    pairs.push(Pair { transfer, out_position, in_position })
  }

  pairs
}

// The positions of the transfers in, earliest first, under the transfer that they describe.
fn transfers_in(lines: Lines) -> Map<Transfer, Deque<Int>> {
  var queues = Map<Transfer, Deque<Int>>()
  for position, line in lines {
    transfer = received_by(line) else continue
    queues.get_or_insert(transfer, Deque()).push_back(position)
  }

  queues
}

// Returns the lines that aren't in any pair, in their order.
pub fn eliminate(lines: Lines, pairs: [Pair]) -> Lines {
  var paired = Set<Int>()
  for pair in pairs {
    paired.add(pair.out_position)
    paired.add(pair.in_position)
  }

  lines.filter((position, _) => not paired.has(position))
}
