// Lemmas that show, a field at a time, that two reports of the same lines are the same.
part of proved

proof fn same_funds(a: Report, b: Report) {
  require identical(a.lines, b.lines)
  claim identical(a.funds, b.funds)

  prove every name, fund in a.funds { b.funds.has(name) and identical(fund, b.funds[name]) } by {
    prove b.funds.keys().has(name)
    same_rollup(fund, b.funds[name])
  }

  same_map(a.funds, b.funds)
}

proof fn same_rollup(a: Rollup, b: Rollup) {
  require identical(a.lines.entry_list(), b.lines.entry_list())
  require a.adds_up(a.lines.values()), a.has_headings_of(a.lines.values())
  require b.adds_up(b.lines.values()), b.has_headings_of(b.lines.values())
  claim identical(a, b)

  maps_go_by_entries()
  same_figures(a, b)
}

proof fn same_map<V: Copy>(a: Map<Text, V>, b: Map<Text, V>) {
  require a.keys() == b.keys()
  require every name, value in a { b.has(name) and identical(value, b[name]) }
  claim identical(a, b)

  maps_go_by_entries()
}

proof fn same_pairs(a: Report, b: Report) {
  require identical(a.lines, b.lines), are_numbered(a.lines)
  claim identical(a.eliminated, b.eliminated) and identical(a.doubtful, b.doubtful)

  same_disputes(a.eliminated, b.eliminated, a.lines)
  prove every pair in a.eliminated { b.eliminated.has(pair) } by {
    is_in_both(pair, a.eliminated, b.eliminated, a.lines)
  }

  prove every pair in b.eliminated { a.eliminated.has(pair) } by {
    is_in_both(pair, b.eliminated, a.eliminated, a.lines)
  }

  same_members_sorted(a.eliminated, b.eliminated, (x, y) => x.out_position < y.out_position)
}

// The first round doesn't depend on the disputes, and they depend only on it.
proof fn same_disputes(a: [Pair], b: [Pair], lines: Lines) {
  require are_numbered(lines), follow_the_rounds(a, lines), follow_the_rounds(b, lines)
  claim have_same_disputes(a, b, lines)

  prove every pair in a {
    if share_a_reference(pair.out_position, pair.in_position, lines) { b.has(pair) }
  } by {
    is_in_both(pair, a, b, lines)
  }

  prove every pair in b {
    if share_a_reference(pair.out_position, pair.in_position, lines) { a.has(pair) }
  } by {
    // The same argument works the other way round.
    is_in_both(pair, b, a, lines)
  }
}

// By induction, from the best pair down. If `b` had a better pair with one of this one's sides, `a`
// would have that too, and so have a line in two pairs.
proof fn is_in_both(pair: Pair, a: [Pair], b: [Pair], lines: Lines) {
  require a.has(pair), are_numbered(lines), follow_the_rounds(a, lines), follow_the_rounds(b, lines)
  require share_a_reference(pair.out_position, pair.in_position, lines)
    or have_same_disputes(a, b, lines)
  decreases rank(pair, a, lines)
  claim b.has(pair)

  if b.first_where(other => other.settles(pair.out_position, pair.in_position, b, lines))
      is some(other) {
    if other != pair { is_in_both(other, b, a, lines) }
  }
}

// Of two pairs with a side in common, the better one has the lower rank.
spec fn rank(pair: Pair, pairs: [Pair], lines: Lines) -> Int {
  pair.out_position
    + pair.in_position
    + match round_of(pair.out_position, pair.in_position, pairs, lines) {
      :by_reference => 0
      :undisputed => 2 * lines.size
      :rest => 4 * lines.size
    }
}

spec fn follow_the_rounds(pairs: [Pair], lines: Lines) -> Bool {
  are_first_choices(pairs, lines)
    and share_no_line(pairs)
    and every pair in pairs { pair.is_match_in(lines) }
}

spec fn have_same_disputes(a: [Pair], b: [Pair], lines: Lines) -> Bool {
  every position, _ in lines {
    is_disputed(position, a, lines) == is_disputed(position, b, lines)
  }
}

proof fn same_exceptions(a: Report, b: Report) {
  require identical(a.consolidated.lines, b.consolidated.lines)
  claim identical(a.exceptions, b.exceptions)

  prove every at, exception in a.exceptions { identical(exception, b.exceptions[at]) } by {
    same_exception(exception, b.exceptions[at], a.consolidated.lines)
  }
}

proof fn same_exception(a: Exception, b: Exception, lines: Lines) {
  require a.from == b.from, a.to == b.to
  require a.has_its_sides_from(lines.entry_list()), b.has_its_sides_from(lines.entry_list())
  claim identical(a, b)

  maps_go_by_entries()
}
