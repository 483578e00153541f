// Lists the transfers that weren't eliminated, with both of their sides together.
import ./lines { Line, Lines }
import ./order { distinct }

// The transfers from one fund to another that found no match. It has at least one line.
pub data Exception { from: Text, to: Text, transfers_out: Lines, transfers_in: Lines }

pub type Problem = no_transfer_in | no_transfer_out | amounts_differ

// A side is missing if none of its lines are left once the matched pairs have been eliminated.
pub fn Exception.problem(self) -> Problem {
  if @transfers_in.is_empty() { return :no_transfer_in }
  if @transfers_out.is_empty() { return :no_transfer_out }
  :amounts_differ
}

// Makes one exception for each sender and receiver, in order of their first lines. With several
// lines on a side, only a person can tell which of them were meant to go together.
pub fn list_exceptions(remaining: Lines) -> List<Exception> {
  claim list_all_transfers(result, remaining)
  claim follow_the_lines(result, remaining)

  var routes = Map<(Text, Text), Exception>()
  spec var count = 0
  for position, line in remaining {
    invariant count == remaining.size - _rest.size()
    invariant every route, exception in routes {
      route == (exception.from, exception.to) and exception.is_drawn_from(remaining)
    }

    invariant every done, other in remaining {
      if not _rest.has(done) {
        match other.class.kind {
          :revenue | :expense => true
          :transfer_out(to) => routes.get((other.item.fund, to)) is some(exception)
            and exception.transfers_out.has(done)
          :transfer_in(from) => routes.get((from, other.item.fund)) is some(exception)
            and exception.transfers_in.has(done)
        }
      }
    }

    invariant routes.keys() == routes_in(remaining.values()[..count])
    invariant every _, exception in routes {
      exception.has_its_sides_from(remaining.entry_list()[..count])
    }

    invariant every entry in remaining.entry_list()[..count] {
      match entry.value.class.kind {
        :revenue | :expense => true
        :transfer_out(to) => routes.has((entry.value.item.fund, to))
        :transfer_in(from) => routes.has((from, entry.value.item.fund))
      }
    }

    invariant every _, exception in routes {
      every later, _ in _rest {
        not exception.transfers_out.has(later) and not exception.transfers_in.has(later)
      }
    }

    spec seen = remaining.entry_list()[..count]
    spec count += 1
    prove identical(
      remaining.entry_list()[..count],
      seen + [MapEntry { key: position, value: line }],
    )
    match line.class.kind {
      :revenue | :expense => {}
      :transfer_out(to) => {
        from = line.item.fund
        prove routes.has((from, to)) or blank(from, to).has_its_sides_from(seen)
        routes.get_or_insert((from, to), blank(from, to)).transfers_out[position] = line
      }
      :transfer_in(from) => {
        to = line.item.fund
        prove routes.has((from, to)) or blank(from, to).has_its_sides_from(seen)
        routes.get_or_insert((from, to), blank(from, to)).transfers_in[position] = line
      }
    }
  }

  routes.values()
}

fn blank(from: Str, to: Str) -> Exception {
  Exception { from, to, transfers_out: Lines(), transfers_in: Lines() }
}

// Every transfer among the lines is listed, nothing else is, and the transfers from one fund to
// another are all in the same exception.
pub spec fn list_all_transfers(exceptions: [Exception], lines: Lines) -> Bool {
  (every exception in exceptions { exception.is_drawn_from(lines) })
    and (every position, line in lines {
      line.class.kind is :revenue | :expense or any exception in exceptions {
        exception.transfers_out.has(position) or exception.transfers_in.has(position)
      }
    })
    and every i in 0..exceptions.size {
      every j in 0..i {
        exceptions[i].from != exceptions[j].from or exceptions[i].to != exceptions[j].to
      }
    }
}

// The exception isn't empty, and each of its lines is one of these, on the side where it belongs.
pub spec fn Exception.is_drawn_from(self, lines: Lines) -> Bool {
  @transfers_out.size + @transfers_in.size > 0
    and (every position, line in @transfers_out {
      lines.get(position) == line
        and line.item.fund == @from
        and line.class.kind is :transfer_out(to)
        and to == @to
    })
    and every position, line in @transfers_in {
      lines.get(position) == line
        and line.item.fund == @to
        and line.class.kind is :transfer_in(from)
        and from == @from
    }
}

// The exceptions are in order of their first lines, and each side's lines are in order too.
pub spec fn follow_the_lines(exceptions: [Exception], lines: Lines) -> Bool {
  exceptions.map(exception => (exception.from, exception.to)) == routes_in(lines.values())
    and every exception in exceptions { exception.has_its_sides_from(lines.entry_list()) }
}

// Each sender and receiver that the lines' transfers have, in order of their first lines.
pub spec fn routes_in(lines: [Line]) -> [(Text, Text)] {
  distinct(lines.flat_map(line => match line.class.kind {
    :revenue | :expense => []
    :transfer_out(to) => [(line.item.fund, to)]
    :transfer_in(from) => [(from, line.item.fund)]
  }))
}

pub spec fn Exception.has_its_sides_from(self, entries: [MapEntry<Int, Line>]) -> Bool {
  identical(@transfers_out.entry_list(), entries.filter(entry => @is_sent_by(entry.value)))
    and identical(@transfers_in.entry_list(), entries.filter(entry => @is_received_by(entry.value)))
}

// Whoever acts on this problem won't look for a side that's there, or for a difference that isn't.
pub spec fn Exception.has_problem(self, problem: Problem, lines: Lines) -> Bool {
  is_sent = any _, line in lines { @is_sent_by(line) }
  is_received = any _, line in lines { @is_received_by(line) }
  match problem {
    :no_transfer_in => is_sent and not is_received
    :no_transfer_out => is_received and not is_sent
    :amounts_differ => is_sent and is_received and every _, sent in @transfers_out {
      every _, received in @transfers_in { sent.item.cents != received.item.cents }
    }
  }
}

pub spec fn Exception.is_sent_by(self, line: Line) -> Bool {
  line.item.fund == @from and line.class.kind is :transfer_out(to) and to == @to
}

pub spec fn Exception.is_received_by(self, line: Line) -> Bool {
  line.item.fund == @to and line.class.kind is :transfer_in(from) and from == @from
}
