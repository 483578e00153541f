// Lemmas that relate the consolidated figures to the funds', and each figure to its parts.
part of report

// What one line adds to a figure.
internal spec fn share_of(line: Line, figure: Figure) -> Int {
  cents = line.item.cents
  match figure {
    :total => cents
    :revenue => if line.class.kind is :revenue { cents } else { 0 }
    :expenses => if line.class.kind is :expense { cents } else { 0 }
    :transfers_in => if line.class.kind is :transfer_in(_) { cents } else { 0 }
    :transfers_out => if line.class.kind is :transfer_out(_) { cents } else { 0 }
    :net => if line.class.kind is :revenue | :transfer_in(_) { cents } else { -cents }
  }
}

// What a pair's two lines add to a figure, and so what eliminating it takes away.
internal spec fn share_of_pair(pair: Pair, figure: Figure) -> Int {
  match figure {
    :total => 2 * pair.transfer.cents
    :transfers_in | :transfers_out => pair.transfer.cents
    :revenue | :expenses | :net => 0
  }
}

proof fn figure_consolidates(
  lines: Lines,
  funds: Map<Text, Rollup>,
  pairs: [Pair],
  consolidated: Rollup,
  figure: Figure,
) {
  require every line in lines.values() { funds.has(line.item.fund) }
  require every name, fund in funds {
    fund.totals.adds_up(lines.values().filter(line => line.item.fund == name))
  }

  require share_no_line(pairs), every pair in pairs { pair.is_match_in(lines) }
  require identical(
    consolidated.lines.entry_list(),
    lines.entry_list().filter(entry => not is_paired(pairs, entry.key)),
  )
  require consolidated.totals.adds_up(consolidated.lines.values())
  claim figure_in(consolidated.totals, figure)
    == funds.values().sum(fund => figure_in(fund.totals, figure))
      - pairs.sum(pair => share_of_pair(pair, figure))

  figure_adds_up(lines.values(), line => line.item.fund, funds, fund => fund.totals, figure)
  pairs_come_off(lines, pairs, figure)
  figure_is_sum(consolidated.totals, consolidated.lines.values(), figure)
}

internal proof fn figure_is_sum(totals: Totals, lines: [Line], figure: Figure) {
  require totals.adds_up(lines)
  claim figure_in(totals, figure) == lines.sum(line => share_of(line, figure))
}

proof fn parts_add_up(rollup: Rollup) {
  require rollup.adds_up(rollup.lines.values())
  claim rollup.is_sum_of_its_parts()

  lines = rollup.lines.values()
  totals_add_up(
    rollup.totals,
    lines,
    line => line.class.function,
    rollup.functions,
    function => function.totals,
  )
  prove every name, function in rollup.functions {
    function.totals.is_sum_of(function.departments.values())
  } by {
    own = lines.filter(line => line.class.function == name)
    totals_add_up(
      function.totals,
      own,
      line => line.class.department,
      function.departments,
      totals => totals,
    )
  }
}

proof fn totals_add_up<Part: Copy>(
  whole: Totals,
  lines: [Line],
  name_of: fn(Line) -> Text,
  parts: Map<Text, Part>,
  totals_of: fn(Part) -> Totals,
) {
  require whole.adds_up(lines)
  require every line in lines { parts.has(name_of(line)) }
  require every name, part in parts {
    totals_of(part).adds_up(lines.filter(line => name_of(line) == name))
  }

  claim whole.is_sum_of(parts.values().map(totals_of))

  part_totals = parts.values().map(totals_of)
  prove every figure: Figure {
    figure_in(whole, figure) == part_totals.sum(totals => figure_in(totals, figure))
  } by {
    figure_adds_up(lines, name_of, parts, totals_of, figure)
    figure_is_sum(whole, lines, figure)
  }
}

// Each line is in exactly one part, which is a fund, a function or a department.
proof fn figure_adds_up<Part: Copy>(
  lines: [Line],
  name_of: fn(Line) -> Text,
  parts: Map<Text, Part>,
  totals_of: fn(Part) -> Totals,
  figure: Figure,
) {
  require every line in lines { parts.has(name_of(line)) }
  require every name, part in parts {
    totals_of(part).adds_up(lines.filter(line => name_of(line) == name))
  }

  claim parts.values().sum(part => figure_in(totals_of(part), figure))
    == lines.sum(line => share_of(line, figure))

  prove every entry in parts.entry_list() {
    figure_in(totals_of(entry.value), figure)
      == lines.sum(line => if name_of(line) == entry.key { share_of(line, figure) } else { 0 })
  } by {
    figure_is_sum(totals_of(entry.value), lines.filter(line => name_of(line) == entry.key), figure)
  }

  prove every line in lines {
    share_of(line, figure) == parts.entry_list()
      .sum(entry => if name_of(line) == entry.key { share_of(line, figure) } else { 0 })
  } by {
    key_counts_once(parts, name_of(line), share_of(line, figure))
  }

  sum_by_rows_or_columns(
    lines,
    parts.entry_list(),
    (line, entry) => if name_of(line) == entry.key { share_of(line, figure) } else { 0 },
    line => share_of(line, figure),
    entry => figure_in(totals_of(entry.value), figure),
  )
}

// By induction on the pairs. The last one removes two lines that the others left.
internal proof fn pairs_come_off(lines: Lines, pairs: [Pair], figure: Figure) {
  require share_no_line(pairs), every pair in pairs { pair.is_match_in(lines) }
  claim unpaired_sum(lines, pairs, figure)
    == lines.values().sum(line => share_of(line, figure))
      - pairs.sum(pair => share_of_pair(pair, figure))

  if pairs.last() is some(last) {
    earlier = pairs[..pairs.size - 1]
    sent = share_of(lines[last.out_position], figure)
    received = share_of(lines[last.in_position], figure)
    pairs_come_off(lines, earlier, figure)
    key_counts_once(lines, last.out_position, sent)
    key_counts_once(lines, last.in_position, received)
    prove not is_paired(earlier, last.out_position) and not is_paired(earlier, last.in_position)
    prove every entry in lines.entry_list() {
      is_paired(pairs, entry.key)
        == (is_paired(earlier, entry.key)
          or entry.key == last.out_position
          or entry.key == last.in_position)
    }

    prove unpaired_sum(lines, earlier, figure)
      == unpaired_sum(lines, pairs, figure)
        + lines.entry_list().sum(entry => if last.out_position == entry.key { sent } else { 0 })
        + lines.entry_list().sum(entry => if last.in_position == entry.key { received } else { 0 })
  }
}

internal spec fn unpaired_sum(lines: Lines, pairs: [Pair], figure: Figure) -> Int {
  lines.entry_list()
    .sum(entry => if is_paired(pairs, entry.key) { 0 } else { share_of(entry.value, figure) })
}

proof fn key_counts_once<K: Key + Copy, V: Copy>(map: Map<K, V>, key: K, amount: Int) {
  require map.has(key)
  claim map.entry_list().sum(entry => if key == entry.key { amount } else { 0 }) == amount
}

proof fn total_is_sum_over_map(lines: Lines, name: Text, totals: Totals) {
  require totals.adds_up(lines.values().filter(line => line.item.fund == name))
  claim totals.total
    == maps.sum(lines, line => if line.item.fund == name { line.item.cents } else { 0 })

  filter_sum(lines.values(), line => line.item.fund == name, line => line.item.cents)
}
