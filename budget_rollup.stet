// Rolls up a town's line items by fund, function and department, and eliminates matched transfers
// between funds from the consolidated figures.

pub module

import ./exceptions
import ./lines
import ./totals
import ./transfers

pub type LineItem = lines.LineItem
pub type Kind = lines.Kind
pub type Class = lines.Class
pub type Line = lines.Line
pub type Lines = lines.Lines
pub type UnknownAccounts = lines.UnknownAccounts
pub type Totals = totals.Totals
pub type Rollup = totals.Rollup
pub type FunctionRollup = totals.FunctionRollup
pub type Transfer = transfers.Transfer
pub type Pair = transfers.Pair
pub type Exception = exceptions.Exception
pub type Problem = exceptions.Problem

pub data Report {
  funds: Map<Text, Rollup>,  // Each fund's own figures, with all of its transfers.
  consolidated: Rollup,      // The whole town's figures, without the eliminated transfers.
  eliminated: List<Pair>,
  exceptions: List<Exception>,  // Every transfer that's still in the consolidated figures.
}

// `classify` is asked once about each account code, and returns none if it doesn't know the code.
// Then there's no report, since its totals would leave money out.
pub fn roll_up<E>(items: [LineItem], classify: readonly fn(Str) -> Class? fails E) -> Report
    fails UnknownAccounts | E {
  classified = lines.classify_items(items, classify)
  eliminated = transfers.pair_up(classified)
  remaining = transfers.eliminate(classified, eliminated)
  Report {
    funds: totals.roll_up_funds(classified),
    exceptions: exceptions.list_exceptions(remaining),
    consolidated: Rollup.of(remaining),
    eliminated,
  }
}
