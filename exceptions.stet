// Lists the transfers that weren't eliminated, with both of their sides together.
part proofs/exceptions_routes

import ./lines { Line, Lines }
import ./order { distinct }

// The transfers from one fund to another that found no match. It has at least one line.
pub data Exception { from: Text, to: Text, transfers_out: Lines, transfers_in: Lines }

pub type Problem = no_transfer_in | no_transfer_out | amounts_differ

// A side is missing if none of its lines are left once the matched pairs have been eliminated.
pub fn Exception.problem(self) -> Problem {
  if @transfers_in.is_empty() { return :no_transfer_in }
  if @transfers_out.is_empty() { return :no_transfer_out }
  :amounts_differ
}

// A transfer's sender and receiver.
pub type Route = (Text, Text)

// Makes one exception for each route, in order of their first lines. With several lines on a side,
// only a person can tell which of them were meant to go together.
pub fn list_exceptions(remaining: Lines) -> List<Exception> {
  claim are_exceptions_of(result, remaining)

  var routes = Map<Route, Exception>()
  for at in 0..remaining.size {
    invariant are_gathered_from(routes, remaining.entry_list()[..at])

    proof line_can_be_added(routes, remaining, at)
    position = remaining.key_at(at)
    line = remaining.value_at(at)
    fund = line.item.fund
    match line.class.kind {
      :revenue | :expense => {}
      :transfer_out(to) => {
        routes.get_or_insert((fund, to), blank(fund, to)).transfers_out[position] = line
      }
      :transfer_in(from) => {
        routes.get_or_insert((from, fund), blank(from, fund)).transfers_in[position] = line
      }
    }
  }

  routes.values()
}

fn blank(from: Str, to: Str) -> Exception {
  Exception { from, to, transfers_out: Lines(), transfers_in: Lines() }
}

// What it means for exceptions to be right, given the lines that are left.

// There's one exception for each route, in order of their first lines, with all of that route's
// lines and no others.
pub spec fn are_exceptions_of(exceptions: [Exception], lines: Lines) -> Bool {
  exceptions.map(exception => (exception.from, exception.to)) == routes_in(lines.values())
    and every exception in exceptions { exception.has_its_sides_from(lines.entry_list()) }
}

// Each side has the entries that belong on it, in their order.
pub spec fn Exception.has_its_sides_from(self, entries: [MapEntry<Int, Line>]) -> Bool {
  identical(@transfers_out.entry_list(), entries.filter(entry => @is_sent_by(entry.value)))
    and identical(@transfers_in.entry_list(), entries.filter(entry => @is_received_by(entry.value)))
}

pub spec fn routes_in(lines: [Line]) -> [Route] { distinct(lines.filter_map(route_of)) }

pub spec fn route_of(line: Line) -> Route? {
  match line.class.kind {
    :revenue | :expense => none
    :transfer_out(to) => (line.item.fund, to)
    :transfer_in(from) => (from, line.item.fund)
  }
}

pub spec fn Exception.is_sent_by(self, line: Line) -> Bool {
  line.class.kind is :transfer_out(_) and route_of(line) == (@from, @to)
}

pub spec fn Exception.is_received_by(self, line: Line) -> Bool {
  line.class.kind is :transfer_in(_) and route_of(line) == (@from, @to)
}

// The harm that the list must never do: lose a transfer, make one up, or misname a problem.

pub spec fn no_transfer_is_missing(exceptions: [Exception], lines: Lines) -> Bool {
  every position, line in lines {
    line.class.kind is :revenue | :expense or any exception in exceptions {
      exception.transfers_out.has(position) or exception.transfers_in.has(position)
    }
  }
}

// The exception isn't empty, and each of its lines is one of these, on the side where it belongs.
pub spec fn Exception.is_drawn_from(self, lines: Lines) -> Bool {
  @transfers_out.size + @transfers_in.size > 0
    and (every position, line in @transfers_out {
      lines.get(position) == line and @is_sent_by(line)
    })
    and every position, line in @transfers_in {
      lines.get(position) == line and @is_received_by(line)
    }
}

// Whoever acts on this problem won't look for a side that's there, or for a difference that isn't.
pub spec fn Exception.has_problem(self, problem: Problem, lines: Lines) -> Bool {
  is_sent = any _, line in lines { @is_sent_by(line) }
  is_received = any _, line in lines { @is_received_by(line) }
  match problem {
    :no_transfer_in => is_sent and not is_received
    :no_transfer_out => is_received and not is_sent
    :amounts_differ => is_sent and is_received and every _, sent in @transfers_out {
      every _, received in @transfers_in { sent.item.cents != received.item.cents }
    }
  }
}
