// Rolls up a town's line items by fund, function and department, and eliminates matched transfers
// between funds from the consolidated figures. A report can then be combined by groups of funds.

pub module

import ./exceptions
import ./groups { Hierarchy }
import ./lines
import ./report
import ./statement
import ./totals
import ./transfers

pub type LineItem = lines.LineItem
pub type Kind = lines.Kind
pub type Class = lines.Class
pub type Line = lines.Line
pub type Lines = lines.Lines
pub type UnknownAccounts = lines.UnknownAccounts
pub type Totals = totals.Totals
pub type Rollup = totals.Rollup
pub type FunctionRollup = totals.FunctionRollup
pub type Transfer = transfers.Transfer
pub type Pair = transfers.Pair
pub type Exception = exceptions.Exception
pub type Problem = exceptions.Problem
pub type Report = report.Report
pub type Group = groups.Group
pub type BadGroups = groups.BadGroups
pub type Statement = statement.Statement
pub type GroupStatement = statement.GroupStatement
pub type Eliminations = statement.Eliminations

// `classify` is asked once about each account code, and returns none if it doesn't know the code.
// Then there's no report, since its totals would leave money out.
pub fn roll_up<E>(items: [LineItem], classify: readonly fn(Str) -> Class? fails E) -> Report
    fails UnknownAccounts | E {
  claim if succeeds {
    lines.are_lines_of(result.lines, items) and lines.are_numbered(result.lines)
  }

  claim if succeeds {
    every _, line in result.lines {
      if classify(line.item.account) returns class { class == line.class }
    }
  }

  claim if fails UnknownAccounts { codes } {
    codes.size > 0 and every code in codes {
      items.any(item => item.account == code) and if classify(code) returns class { class is none }
    }
  }

  Report.of(lines.classify_items(items, classify))
}

// Makes a combining statement. Each fund that has items has to be listed in exactly one group.
pub fn combine(report: Report, groups: [Group]) -> Statement fails BadGroups {
  claim if Hierarchy.of(groups, report.funds.keys()) returns hierarchy {
    succeeds and result.is_of(report, hierarchy)
  }

  claim if succeeds { Hierarchy.of(groups, report.funds.keys()) returns _ }
  claim if fails BadGroups(mistakes) { mistakes.are_in(groups, report.funds.keys()) }

  Statement.of(report, Hierarchy.of(groups, report.funds.keys()))
}
