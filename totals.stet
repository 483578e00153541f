// Adds up lines, as a whole and in groups.
import maps

import ./lines { Line, Lines }

// Sums in cents. They're wider than a line item's amount, so no budget can overflow them.
pub data Totals {
  revenue: i128,
  expenses: i128,
  transfers_in: i128,
  transfers_out: i128,
  total: i128,  // The sum of the line items, whatever their kind.
  net: i128,    // Revenue and transfers in, less expenses and transfers out.
}

pub fn Totals.of(lines: Lines) -> Totals {
  revenue = maps.sum(lines, line => cents_if(line, line.class.kind is :revenue))
  expenses = maps.sum(lines, line => cents_if(line, line.class.kind is :expense))
  transfers_in = maps.sum(lines, line => cents_if(line, line.class.kind is :transfer_in(_)))
  transfers_out = maps.sum(lines, line => cents_if(line, line.class.kind is :transfer_out(_)))
  Totals {
    revenue,
    expenses,
    transfers_in,
    transfers_out,
    total: maps.sum(lines, line => line.item.cents),
    net: revenue + transfers_in - expenses - transfers_out,
  }
}

fn cents_if(line: Line, counts: Bool) -> Int {
  if counts { line.item.cents } else { 0 }
}

// The figures for one fund, or for the whole town, and the lines behind them.
pub data Rollup { totals: Totals, functions: Map<Text, FunctionRollup>, lines: Lines }

pub data FunctionRollup { totals: Totals, departments: Map<Text, Totals> }

pub fn Rollup.of(take lines: Lines) -> Rollup {
  functions = summarize_by(lines, line => line.class.function, FunctionRollup.of)
  Rollup { totals: Totals.of(lines), functions, lines }
}

fn FunctionRollup.of(lines: Lines) -> FunctionRollup {
  departments = summarize_by(lines, line => line.class.department, Totals.of)
  FunctionRollup { totals: Totals.of(lines), departments }
}

pub fn roll_up_funds(lines: Lines) -> Map<Text, Rollup> {
  summarize_by(lines, line => line.item.fund, group => Rollup.of(group))
}

// Summarizes each group of lines that share a name. The groups are in order of their first lines.
fn summarize_by<Summary: Owned>(
  lines: Lines,
  name_of: fn(Line) -> Text,
  summarize: fn(Lines) -> Summary,
) -> Map<Text, Summary> {
  var groups = Map<Text, Lines>()
  for position, line in lines {
    groups.get_or_insert(name_of(line), Lines())[position] = line
  }

  var summaries = Map<Text, Summary>()
  for name, group in groups { summaries[name] = summarize(group) }
  summaries
}
