// Lemmas that show, a level at a time, that lines have the same figures without their references.
part of proved

proof fn same_fund_names(a: Report, b: Report) {
  require without_references(a.lines.values()) == without_references(b.lines.values())
  claim a.funds.keys() == b.funds.keys()

  same_names(a.lines.values(), b.lines.values(), line => line.item.fund)
}

proof fn same_figures(a: Rollup, b: Rollup) {
  require without_references(a.lines.values()) == without_references(b.lines.values())
  require a.adds_up(a.lines.values()), a.has_headings_of(a.lines.values())
  require b.adds_up(b.lines.values()), b.has_headings_of(b.lines.values())
  claim a.totals == b.totals and identical(a.functions, b.functions)

  same_totals(a.totals, a.lines.values(), b.totals, b.lines.values())
  same_names(a.lines.values(), b.lines.values(), line => line.class.function)
  prove every name, function in a.functions {
    b.functions.has(name) and identical(function, b.functions[name])
  } by {
    filter_ignores_references(a.lines.values(), line => line.class.function == name)

    // The other function has the same lines, for the same reason.
    filter_ignores_references(b.lines.values(), line => line.class.function == name)
    same_function_figures(
      function,
      a.lines.values().filter(line => line.class.function == name),
      b.functions[name],
      b.lines.values().filter(line => line.class.function == name),
    )
  }

  same_map(a.functions, b.functions)
}

proof fn same_function_figures(
  a: FunctionRollup,
  a_lines: [Line],
  b: FunctionRollup,
  b_lines: [Line],
) {
  require without_references(a_lines) == without_references(b_lines)
  require a.adds_up(a_lines), a.has_headings_of(a_lines)
  require b.adds_up(b_lines), b.has_headings_of(b_lines)
  claim identical(a, b)

  same_totals(a.totals, a_lines, b.totals, b_lines)
  same_names(a_lines, b_lines, line => line.class.department)
  prove every name, totals in a.departments {
    b.departments.has(name) and identical(totals, b.departments[name])
  } by {
    filter_ignores_references(a_lines, line => line.class.department == name)

    // The other department has the same lines, for the same reason.
    filter_ignores_references(b_lines, line => line.class.department == name)
    same_totals(
      totals,
      a_lines.filter(line => line.class.department == name),
      b.departments[name],
      b_lines.filter(line => line.class.department == name),
    )
  }

  same_map(a.departments, b.departments)
}

proof fn same_totals(a: Totals, a_lines: [Line], b: Totals, b_lines: [Line]) {
  require without_references(a_lines) == without_references(b_lines)
  require a.adds_up(a_lines), b.adds_up(b_lines)
  claim a == b

  prove a.adds_up(without_references(a_lines))
  prove b.adds_up(without_references(b_lines))
}

proof fn same_names(a: [Line], b: [Line], name_of: fn(Line) -> Text) {
  require without_references(a) == without_references(b)
  require every line: Line { name_of(without_reference(line)) == name_of(line) }
  claim a.map(name_of) == b.map(name_of)
}

proof fn filter_ignores_references(lines: [Line], keeps: fn(Line) -> Bool) {
  require every line in lines { keeps(without_reference(line)) == keeps(line) }
  claim without_references(lines.filter(keeps)) == without_references(lines).filter(keeps)
}
