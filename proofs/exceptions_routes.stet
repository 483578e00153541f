// Lemmas about the loop that lists the exceptions, and about what follows from its result.
part of exceptions

// What the loop has built once it has seen these entries.
spec fn are_gathered_from(routes: Map<Route, Exception>, seen: [MapEntry<Int, Line>]) -> Bool {
  routes.keys() == routes_in(seen.map(entry => entry.value)) and every route, exception in routes {
    route == (exception.from, exception.to) and exception.has_its_sides_from(seen)
  }
}

// The next line is in no exception yet, and if its route is new, no earlier line belongs with it.
proof fn line_can_be_added(routes: Map<Route, Exception>, lines: Lines, at: Int) {
  spec seen = lines.entry_list()[..at]

  require 0 <= at < lines.size, are_gathered_from(routes, seen)

  claim identical(lines.entry_list()[..at + 1], seen + [lines.entry_list()[at]])
  claim every _, exception in routes {
    not exception.transfers_out.has(lines.key_at(at))
      and not exception.transfers_in.has(lines.key_at(at))
  }

  claim routes_in(lines.entry_list()[..at + 1].map(entry => entry.value))
    == if route_of(lines.value_at(at)) is some(route) and not routes.has(route) {
      routes.keys() + [route]
    } else {
      routes.keys()
    }

  claim if route_of(lines.value_at(at)) is some(route) {
    routes.has(route) or blank(route.0, route.1).has_its_sides_from(seen)
  }

  prove every entry in seen { entry.key != lines.key_at(at) }
  routes_are_those_of_lines(seen.map(entry => entry.value))
  prove every entry in seen {
    if route_of(entry.value) is some(route) { routes.has(route) }
  }
}

proof fn routes_are_those_of_lines(lines: [Line]) {
  claim every line in lines {
    if route_of(line) is some(route) { routes_in(lines).has(route) }
  }

  claim every route in routes_in(lines) {
    any line in lines { route_of(line) == route }
  }
}

internal proof fn exceptions_match_the_lines(exceptions: [Exception], lines: Lines) {
  require are_exceptions_of(exceptions, lines)
  claim no_transfer_is_missing(exceptions, lines)
  claim every exception in exceptions { exception.is_drawn_from(lines) }

  prove every exception in exceptions { exception.is_drawn_from(lines) } by {
    sides_are_drawn_from(exception, lines)
  }

  prove every _, line in lines {
    if route_of(line) is some(route) {
      any exception in exceptions { (exception.from, exception.to) == route }
    }
  }
}

proof fn sides_are_drawn_from(exception: Exception, lines: Lines) {
  require exception.has_its_sides_from(lines.entry_list())
  claim every position, line in exception.transfers_out {
    lines.get(position) == line and exception.is_sent_by(line)
  }

  claim every position, line in exception.transfers_in {
    lines.get(position) == line and exception.is_received_by(line)
  }

  claim every position, line in lines {
    if route_of(line) == (exception.from, exception.to) {
      exception.transfers_out.has(position) or exception.transfers_in.has(position)
    }
  }
}
