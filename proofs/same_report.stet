// Lemmas that show, a field at a time, that two reports of the same lines are the same.
part of proved

proof fn same_funds(a: Report, b: Report) {
  require identical(a.lines, b.lines)
  claim identical(a.funds, b.funds)

  prove every name, fund in a.funds { b.funds.has(name) and identical(fund, b.funds[name]) } by {
    prove b.funds.keys().has(name)
    same_rollup(fund, b.funds[name])
  }

  same_map(a.funds, b.funds)
}

proof fn same_rollup(a: Rollup, b: Rollup) {
  require identical(a.lines.entry_list(), b.lines.entry_list())
  require a.adds_up(a.lines.values()), a.has_headings_of(a.lines.values())
  require b.adds_up(b.lines.values()), b.has_headings_of(b.lines.values())
  claim identical(a, b)

  maps_go_by_entries()
  prove every name, function in a.functions {
    b.functions.has(name) and identical(function, b.functions[name])
  } by {
    same_function(
      function,
      b.functions[name],
      a.lines.values().filter(line => line.class.function == name),
    )
  }
}

proof fn same_function(a: FunctionRollup, b: FunctionRollup, lines: [Line]) {
  require a.adds_up(lines), a.has_headings_of(lines)
  require b.adds_up(lines), b.has_headings_of(lines)
  claim identical(a, b)

  maps_go_by_entries()
}

proof fn same_map<V: Copy>(a: Map<Text, V>, b: Map<Text, V>) {
  require a.keys() == b.keys()
  require every name, value in a { b.has(name) and identical(value, b[name]) }
  claim identical(a, b)

  maps_go_by_entries()
}

proof fn same_pairs(a: Report, b: Report) {
  require identical(a.lines, b.lines), are_numbered(a.lines)
  claim identical(a.eliminated, b.eliminated)

  shorter = min(a.eliminated.size, b.eliminated.size)
  same_first_pairs(a.eliminated, b.eliminated, a.lines, shorter)
  no_pair_follows(a, b.eliminated)
  no_pair_follows(b, a.eliminated)
}

// By induction. After the same pairs, each list's next one is no later than the other's.
proof fn same_first_pairs(a: [Pair], b: [Pair], lines: Lines, count: Int) {
  require 0 <= count <= min(a.size, b.size)
  require are_earliest_first(a, lines),
    share_no_line(a),
    every pair in a { pair.is_match_in(lines) }
  require are_earliest_first(b, lines),
    share_no_line(b),
    every pair in b { pair.is_match_in(lines) }
  decreases count
  claim identical(a[..count], b[..count])

  if count > 0 {
    last = count - 1
    same_first_pairs(a, b, lines, last)

    // Each list's next pair is among the matches that the other one chose from.
    pair_was_free(a, lines, last)
    pair_was_free(b, lines, last)
  }
}

// A report leaves no match behind, so no list of pairs can carry on from its own.
proof fn no_pair_follows(report: Report, pairs: [Pair]) {
  require share_no_line(pairs), every pair in pairs { pair.is_match_in(report.lines) }
  claim if pairs.size > report.eliminated.size {
    not identical(pairs[..report.eliminated.size], report.eliminated)
  }

  count = report.eliminated.size
  if pairs.size > count and identical(pairs[..count], report.eliminated) {
    pair_was_free(pairs, report.lines, count)
  }
}

proof fn pair_was_free(pairs: [Pair], lines: Lines, at: Int) {
  require 0 <= at < pairs.size
  require share_no_line(pairs), every pair in pairs { pair.is_match_in(lines) }
  claim not is_paired(pairs[..at], pairs[at].out_position)
  claim not is_paired(pairs[..at], pairs[at].in_position)
}

proof fn same_exceptions(a: Report, b: Report) {
  require identical(a.consolidated.lines, b.consolidated.lines)
  claim identical(a.exceptions, b.exceptions)

  prove every at, exception in a.exceptions { identical(exception, b.exceptions[at]) } by {
    same_exception(exception, b.exceptions[at], a.consolidated.lines)
  }
}

proof fn same_exception(a: Exception, b: Exception, lines: Lines) {
  require a.from == b.from, a.to == b.to
  require a.has_its_sides_from(lines.entry_list()), b.has_its_sides_from(lines.entry_list())
  claim identical(a, b)

  maps_go_by_entries()
}
