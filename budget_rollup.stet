// Rolls up a town's line items by fund, function and department.

pub module

import ./lines
import ./totals

pub type LineItem = lines.LineItem
pub type Kind = lines.Kind
pub type Class = lines.Class
pub type Line = lines.Line
pub type Lines = lines.Lines
pub type UnknownAccounts = lines.UnknownAccounts
pub type Totals = totals.Totals
pub type Rollup = totals.Rollup
pub type FunctionRollup = totals.FunctionRollup

pub data Report {
  funds: Map<Text, Rollup>,  // Each fund's own figures, with all of its transfers.
}

// `classify` is asked once about each account code, and returns none if it doesn't know the code.
// Then there's no report, since its totals would leave money out.
pub fn roll_up<E>(items: [LineItem], classify: readonly fn(Str) -> Class? fails E) -> Report
    fails UnknownAccounts | E {
  classified = lines.classify_items(items, classify)
  Report { funds: totals.roll_up_funds(classified) }
}
