// Laws about `roll_up`. This file is only here for its proofs, and callers can't import it.
part proofs/same_figures, proofs/same_report, proofs/same_town

import ./budget_rollup { roll_up }
import ./exceptions { Exception }
import ./lines { Class, Line, LineItem, Lines, UnknownAccounts, are_lines_of, are_numbered }
import ./order { distinct }
import ./report { Report, figure_is_sum, pairs_come_off, share_of, share_of_pair, unpaired_sum }
import ./totals { Figure, FunctionRollup, Rollup, Totals, figure_in, parts_have_their_lines }
import ./transfers {
  Pair, Transfer, are_first_choices, are_in_dispute, are_matched, is_disputed, is_paired,
  is_paired_by_reference, round_of, share_a_reference, share_an_entry, share_no_line,
}

// The claims on Report leave nothing open. Two reports of the same lines agree in every field, and
// in the order of every Map, however they were made.
pub proof fn lines_determine_the_report(a: Report, b: Report) {
  require identical(a.lines.entry_list(), b.lines.entry_list()), are_numbered(a.lines)
  claim identical(a, b)

  maps_go_by_entries()
  same_funds(a, b)
  same_pairs(a, b)
  same_rollup(a.consolidated, b.consolidated)
  same_exceptions(a, b)
}

// A journal entry that was posted with two different amounts never vanishes without a word. Each of
// its sides is in an exception or a doubtful pair, whatever other items it happens to match.
pub proof fn wrong_amounts_are_shown(report: Report, out_position: Int, in_position: Int) {
  spec lines = report.lines

  require share_an_entry(out_position, in_position, lines)
  require lines[out_position].item.cents != lines[in_position].item.cents
  require every position, line in lines {
    position == out_position
      or position == in_position
      or line.item.reference != lines[out_position].item.reference
  }

  claim is_pointed_out(out_position, report) and is_pointed_out(in_position, report)

  prove every pair in report.eliminated {
    if share_a_reference(pair.out_position, pair.in_position, lines) {
      lines[pair.out_position].item.reference != lines[out_position].item.reference
    }
  }

  prove are_in_dispute(out_position, in_position, report.eliminated, lines)

  // A disputed side is either in a pair, which is then doubtful, or left as an exception.
  prove every position, _ in lines {
    if is_disputed(position, report.eliminated, lines) { is_pointed_out(position, report) }
  } by {
    cases is_paired(report.eliminated, position)
  }
}

pub spec fn is_pointed_out(position: Int, report: Report) -> Bool {
  is_paired(report.doubtful, position) or any exception in report.exceptions {
    exception.transfers_out.has(position) or exception.transfers_in.has(position)
  }
}

// References never change a fund's own figures, whether they're added, removed or changed.
pub proof fn references_leave_the_funds_alone(a: Report, b: Report) {
  require without_references(a.lines.values()) == without_references(b.lines.values())
  claim a.funds.keys() == b.funds.keys()
  claim every name, fund in a.funds {
    b.funds.get(name) is some(other)
      and fund.totals == other.totals
      and identical(fund.functions, other.functions)
  }

  same_fund_names(a, b)
  parts_have_their_lines(a.lines, line => line.item.fund, a.funds, fund => fund.lines)
  parts_have_their_lines(b.lines, line => line.item.fund, b.funds, fund => fund.lines)
  prove every name, fund in a.funds {
    b.funds.has(name)
      and fund.totals == b.funds[name].totals
      and identical(fund.functions, b.funds[name].functions)
  } by {
    prove b.funds.keys().has(name)
    filter_ignores_references(a.lines.values(), line => line.item.fund == name)
    filter_ignores_references(b.lines.values(), line => line.item.fund == name)
    same_figures(fund, b.funds[name])
  }
}

// Nor do they change the town's totals, though they choose which transfers are eliminated.
pub proof fn references_leave_the_town_alone(a: Report, b: Report) {
  require a.lines.keys() == b.lines.keys()
  require without_references(a.lines.values()) == without_references(b.lines.values())
  claim a.consolidated.totals == b.consolidated.totals

  same_eliminated_cents(a, b)
  prove every figure: Figure {
    figure_in(a.consolidated.totals, figure) == figure_in(b.consolidated.totals, figure)
  } by {
    same_town_figure(a, b, figure)
  }
}

pub spec fn without_references(lines: [Line]) -> [Line] {
  lines.map(line => without_reference(line))
}

pub spec fn without_reference(line: Line) -> Line {
  Line { ..line, item: LineItem { ..line.item, reference: "" } }
}

// A chart stands for any classifier that always gives a code the same answer.
pub type Chart = Map<Text, Class>

// Every budget gets a report of its own items, or else a list of all the codes that are in the way.
pub fn roll_up_with_chart(items: [LineItem], chart: Chart) -> Report {
  claim never panics
  claim terminates
  claim succeeds == items.all(item => chart.has(item.account))
  claim if succeeds {
    are_lines_of(result.lines, items)
      and every _, line in result.lines { chart.get(line.item.account) == line.class }
  }

  claim if fails UnknownAccounts { codes } {
    codes == distinct(items.map(item => item.account).filter(code => not chart.has(code)))
  }

  roll_up(items, code => chart.get(code))
}

pub data Outage { code: Text }

// This classifier fails for the codes that are down. The first such failure reaches the caller as
// it is, and is never mistaken for an unknown code, or hidden by one.
pub fn roll_up_with_outages(items: [LineItem], chart: Chart, down: Set<Text>) -> Report {
  claim never panics
  claim terminates
  claim succeeds == items.all(item => chart.has(item.account) and not down.has(item.account))
  claim (fails Outage { .. }) == items.any(item => down.has(item.account))
  claim if fails Outage { code } {
    items.first_where(item => down.has(item.account)) is some(first) and code == first.account
  }

  roll_up(items, code => {
    if down.has(code) { fail Outage { code } }
    chart.get(code)
  })
}

// The same items give the same report, even if the chart has changed for codes that they don't use.
pub fn roll_up_twice(items: [LineItem], chart: Chart, later_chart: Chart) -> (Report, Report) {
  proved require every item in items { chart.get(item.account) == later_chart.get(item.account) }
  claim succeeds == items.all(item => chart.has(item.account))
  claim if succeeds { identical(result.0, result.1) }

  first = roll_up(items, code => chart.get(code))
  second = roll_up(items, code => later_chart.get(code))
  prove every at in 0..items.size {
    identical(first.lines.entry_list()[at], second.lines.entry_list()[at])
  }

  proof lines_determine_the_report(first, second)
  (first, second)
}
