// Lemmas about a rollup's functions and departments.
part of report

proof fn headings_have_lines(rollup: Rollup) {
  require rollup.has_headings_of(rollup.lines.values())
  claim rollup.has_no_empty_heading()

  prove every name, function in rollup.functions {
    function.departments.size > 0 and every department, _ in function.departments {
      any line in rollup.lines.values() {
        line.class.function == name and line.class.department == department
      }
    }
  } by {
    departments_have_lines(
      function,
      rollup.lines.values().filter(line => line.class.function == name),
    )
  }
}

proof fn departments_have_lines(function: FunctionRollup, lines: [Line]) {
  require function.has_headings_of(lines), lines.size > 0
  claim function.departments.size > 0
  claim every name, _ in function.departments {
    any line in lines { line.class.department == name }
  }
}
