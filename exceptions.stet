// Lists the transfers that weren't eliminated, with both of their sides together.
import ./lines { Lines }

// The transfers from one fund to another that found no match. It has at least one line.
pub data Exception { from: Text, to: Text, transfers_out: Lines, transfers_in: Lines }

pub type Problem = no_transfer_in | no_transfer_out | amounts_differ

// A side is missing if none of its lines are left once the matched pairs have been eliminated.
pub fn Exception.problem(self) -> Problem {
  if @transfers_in.is_empty() { return :no_transfer_in }
  if @transfers_out.is_empty() { return :no_transfer_out }
  :amounts_differ
}

// Makes one exception for each sender and receiver, in order of their first lines. With several
// lines on a side, only a person can tell which of them were meant to go together.
pub fn list_exceptions(remaining: Lines) -> List<Exception> {
  var routes = Map<(Text, Text), Exception>()
  for position, line in remaining {
    match line.class.kind {
      :revenue | :expense => {}
      :transfer_out(to) => {
        from = line.item.fund
        routes.get_or_insert((from, to), blank(from, to)).transfers_out[position] = line
      }
      :transfer_in(from) => {
        to = line.item.fund
        routes.get_or_insert((from, to), blank(from, to)).transfers_in[position] = line
      }
    }
  }

  routes.values()
}

fn blank(from: Str, to: Str) -> Exception {
  Exception { from, to, transfers_out: Lines(), transfers_in: Lines() }
}
