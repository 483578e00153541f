// Adds up lines, as a whole and by fund, function and department.
part proofs/totals_parts

import maps

import ./lines { Line, Lines }
import ./order { distinct }

// Sums in cents. They're wider than a line item's amount, so no budget can overflow them.
pub data Totals {
  revenue: i128,
  expenses: i128,
  transfers_in: i128,
  transfers_out: i128,
  total: i128,  // The sum of the line items, whatever their kind.
  net: i128,    // Revenue and transfers in, less expenses and transfers out.
}

pub fn Totals.of(lines: Lines) -> Totals {
  claim result.adds_up(lines.values())

  revenue = maps.sum(lines, line => cents_if(line, line.class.kind is :revenue))
  expenses = maps.sum(lines, line => cents_if(line, line.class.kind is :expense))
  transfers_in = maps.sum(lines, line => cents_if(line, line.class.kind is :transfer_in(_)))
  transfers_out = maps.sum(lines, line => cents_if(line, line.class.kind is :transfer_out(_)))
  Totals {
    revenue,
    expenses,
    transfers_in,
    transfers_out,
    total: maps.sum(lines, line => line.item.cents),
    net: revenue + transfers_in - expenses - transfers_out,
  }
}

fn cents_if(line: Line, counts: Bool) -> Int {
  if counts { line.item.cents } else { 0 }
}

// The figures for one fund, or for the whole town, and the lines behind them.
pub data Rollup { totals: Totals, functions: Map<Text, FunctionRollup>, lines: Lines }

pub data FunctionRollup { totals: Totals, departments: Map<Text, Totals> }

pub fn Rollup.of(take lines: Lines) -> Rollup {
  claim identical(result.lines, old lines)
  claim result.adds_up(result.lines.values())
  claim result.has_headings_of(result.lines.values())

  parts = split_by(lines, line => line.class.function)
  proof parts_have_their_lines(lines, line => line.class.function, parts, own_lines => own_lines)
  var functions = Map<Text, FunctionRollup>()
  for name, own_lines in parts {
    invariant functions.keys() == parts.keys()[..parts.size - _rest.size()]
    invariant every done, function in functions {
      function.adds_up(lines.values().filter(line => line.class.function == done))
        and function.has_headings_of(lines.values().filter(line => line.class.function == done))
    }

    functions[name] = FunctionRollup.of(own_lines)
  }

  Rollup { totals: Totals.of(lines), functions, lines }
}

fn FunctionRollup.of(lines: Lines) -> FunctionRollup {
  claim result.adds_up(lines.values())
  claim result.has_headings_of(lines.values())

  parts = split_by(lines, line => line.class.department)
  proof parts_have_their_lines(lines, line => line.class.department, parts, own_lines => own_lines)
  var departments = Map<Text, Totals>()
  for name, own_lines in parts {
    invariant departments.keys() == parts.keys()[..parts.size - _rest.size()]
    invariant every done, totals in departments {
      totals.adds_up(lines.values().filter(line => line.class.department == done))
    }

    departments[name] = Totals.of(own_lines)
  }

  FunctionRollup { totals: Totals.of(lines), departments }
}

pub fn roll_up_funds(lines: Lines) -> Map<Text, Rollup> {
  claim result.keys() == distinct(lines.values().map(line => line.item.fund))
  claim every name, fund in result {
    identical(
      fund.lines.entry_list(),
      lines.entry_list().filter(entry => entry.value.item.fund == name),
    )
      and fund.adds_up(fund.lines.values())
      and fund.has_headings_of(fund.lines.values())
  }

  parts = split_by(lines, line => line.item.fund)
  var funds = Map<Text, Rollup>()
  for name, own_lines in parts {
    invariant funds.keys() == parts.keys()[..parts.size - _rest.size()]

    funds[name] = Rollup.of(own_lines)
  }

  funds
}

// Splits the lines into parts, such as funds or departments, in order of their first lines.
fn split_by(lines: Lines, name_of: fn(Line) -> Text) -> Map<Text, Lines> {
  claim result.keys() == distinct(lines.values().map(name_of))
  claim every name, own_lines in result {
    identical(
      own_lines.entry_list(),
      lines.entry_list().filter(entry => name_of(entry.value) == name),
    )
  }

  var parts = Map<Text, Lines>()
  for at in 0..lines.size {
    invariant parts.keys() == distinct(lines.values()[..at].map(name_of))
    invariant every name, own_lines in parts {
      identical(
        own_lines.entry_list(),
        lines.entry_list()[..at].filter(entry => name_of(entry.value) == name),
      )
    }

    invariant every _, own_lines in parts {
      every later in at..lines.size { not own_lines.has(lines.key_at(later)) }
    }

    line = lines.value_at(at)
    parts.get_or_insert(name_of(line), Lines())[lines.key_at(at)] = line
  }

  parts
}

// Names a field of Totals, so that one claim can speak of all six.
internal type Figure = total | revenue | expenses | transfers_in | transfers_out | net

internal spec fn figure_in(totals: Totals, figure: Figure) -> Int {
  match figure {
    :total => totals.total
    :revenue => totals.revenue
    :expenses => totals.expenses
    :transfers_in => totals.transfers_in
    :transfers_out => totals.transfers_out
    :net => totals.net
  }
}

// What it means for figures to be right, given the lines that they should cover.

pub spec fn Totals.adds_up(self, lines: [Line]) -> Bool {
  @total == lines.sum(line => line.item.cents)
    and @revenue == lines.sum(line => if line.class.kind is :revenue { line.item.cents } else { 0 })
    and @expenses
      == lines.sum(line => if line.class.kind is :expense { line.item.cents } else { 0 })
    and @transfers_in
      == lines.sum(line => if line.class.kind is :transfer_in(_) { line.item.cents } else { 0 })
    and @transfers_out
      == lines.sum(line => if line.class.kind is :transfer_out(_) { line.item.cents } else { 0 })
    and @net == @revenue + @transfers_in - @expenses - @transfers_out
}

pub spec fn FunctionRollup.adds_up(self, lines: [Line]) -> Bool {
  @totals.adds_up(lines)
    and (every line in lines { @departments.has(line.class.department) })
    and every name, totals in @departments {
      totals.adds_up(lines.filter(line => line.class.department == name))
    }
}

pub spec fn Rollup.adds_up(self, lines: [Line]) -> Bool {
  @totals.adds_up(lines)
    and (every line in lines { @functions.has(line.class.function) })
    and every name, function in @functions {
      function.adds_up(lines.filter(line => line.class.function == name))
    }
}

pub spec fn Rollup.is_sum_of_its_parts(self) -> Bool {
  @totals.is_sum_of(@functions.values().map(function => function.totals))
    and every _, function in @functions { function.totals.is_sum_of(function.departments.values()) }
}

pub spec fn Totals.is_sum_of(self, parts: [Totals]) -> Bool {
  @revenue == parts.sum(part => part.revenue)
    and @expenses == parts.sum(part => part.expenses)
    and @transfers_in == parts.sum(part => part.transfers_in)
    and @transfers_out == parts.sum(part => part.transfers_out)
    and @total == parts.sum(part => part.total)
    and @net == parts.sum(part => part.net)
}

// The functions and departments are just those that the lines name, in order of their first lines.

pub spec fn FunctionRollup.has_headings_of(self, lines: [Line]) -> Bool {
  @departments.keys() == distinct(lines.map(line => line.class.department))
}

pub spec fn Rollup.has_headings_of(self, lines: [Line]) -> Bool {
  @functions.keys() == distinct(lines.map(line => line.class.function))
    and every name, function in @functions {
      function.has_headings_of(lines.filter(line => line.class.function == name))
    }
}

// Each function has a department, and each of its departments has a line.
pub spec fn Rollup.has_no_empty_heading(self) -> Bool {
  every name, function in @functions {
    function.departments.size > 0 and every department, _ in function.departments {
      any line in @lines.values() {
        line.class.function == name and line.class.department == department
      }
    }
  }
}
