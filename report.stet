// The finished report, and the rules that hold for every one.
part proofs/report_exceptions, proofs/report_headings, proofs/report_sums

import maps

import ./exceptions {
  Exception, are_exceptions_of, exceptions_match_the_lines, list_exceptions, no_transfer_is_missing,
}
import ./lines { Line, Lines, are_numbered }
import ./order { distinct }
import ./totals {
  Figure, FunctionRollup, Rollup, Totals, figure_in, parts_have_their_lines, roll_up_funds,
}
import ./transfers {
  Pair, Pairing, are_earliest_first, are_first_choices, are_listed_in_order, are_matched, eliminate,
  is_paired, order_alone_decides, pair_up, share_no_line,
}

pub type Report {
  pub readonly lines: Lines,  // Every line item, with its class.
  pub readonly funds: Map<Text, Rollup>,  // Each fund's own figures, with all of its transfers.
  pub readonly consolidated: Rollup,  // The whole town's figures, without the eliminated transfers.
  pub readonly eliminated: List<Pair>,
  pub readonly doubtful: List<Pair>,  // The eliminated pairs that their references speak against.
  // Every transfer that's still in the consolidated figures.
  pub readonly exceptions: List<Exception>,
}
  // A fund's total is exactly the sum of its line items.
  claim every name, fund in @funds {
    fund.totals.total
      == maps.sum(@lines, line => if line.item.fund == name { line.item.cents } else { 0 })
  }

  // A fund has its own lines, in the report's order and positions, and every figure is their sum.
  claim every name, fund in @funds {
    identical(
      fund.lines.entry_list(),
      @lines.entry_list().filter(entry => entry.value.item.fund == name),
    ) and fund.adds_up(fund.lines.values())
  }

  // Funds, functions and departments are in order of their first lines, and each has a line.
  claim @funds.keys() == distinct(@lines.values().map(line => line.item.fund))
  claim every _, fund in @funds { fund.has_headings_of(fund.lines.values()) }
  claim @consolidated.has_headings_of(@consolidated.lines.values())
  claim every _, fund in @funds { fund.lines.size > 0 and fund.has_no_empty_heading() }
  claim @consolidated.has_no_empty_heading()

  // In every figure, departments add up to their function, and functions to their fund or the town.
  claim every _, fund in @funds { fund.is_sum_of_its_parts() }
  claim @consolidated.is_sum_of_its_parts()

  // Only matching sides are eliminated, each once, and all the other lines are consolidated.
  claim every pair in @eliminated { pair.is_match_in(@lines) }
  claim share_no_line(@eliminated)
  claim identical(
    @consolidated.lines.entry_list(),
    @lines.entry_list().filter(entry => not is_paired(@eliminated, entry.key)),
  )
  claim @consolidated.adds_up(@consolidated.lines.values())

  // Among equal transfers, those that share a reference are paired first, and those in dispute
  // last. Otherwise the earliest are. `roll_up` claims that its lines are numbered.
  claim are_listed_in_order(@eliminated)
  claim if are_numbered(@lines) { are_first_choices(@eliminated, @lines) }
  claim if are_numbered(@lines) and every _, line in @lines { line.item.reference == "" } {
    are_earliest_first(@eliminated, @lines) and @doubtful.is_empty()
  }

  // Every pair that its references speak against is listed as doubtful, and nothing else is.
  claim @doubtful == @eliminated.filter(pair => pair.is_doubtful(@eliminated, @lines))

  // The consolidated total is the funds' totals, less each matched transfer once from each side.
  claim @consolidated.totals.total
    == @funds.values().sum(fund => fund.totals.total)
      - 2 * @eliminated.sum(pair => pair.transfer.cents)

  // The town never appears to spend money twice, and no transfer goes missing.
  claim every _, sent in @consolidated.lines {
    every _, received in @consolidated.lines { not are_matched(sent, received) }
  }
  claim no_transfer_is_missing(@exceptions, @consolidated.lines)

  // The exceptions are exactly the transfers that are left. None is empty or made up, and each
  // one's problem is true.
  claim are_exceptions_of(@exceptions, @consolidated.lines)
  claim every exception in @exceptions {
    exception.is_drawn_from(@consolidated.lines)
      and exception.has_problem(exception.problem(), @consolidated.lines)
  }

  // Consolidating never makes the town look richer or poorer.
  claim @consolidated.totals.revenue == @funds.values().sum(fund => fund.totals.revenue)
  claim @consolidated.totals.expenses == @funds.values().sum(fund => fund.totals.expenses)
  claim @consolidated.totals.net == @funds.values().sum(fund => fund.totals.net)

Report is Equal

internal fn Report.of(take lines: Lines) -> Report {
  claim identical(result.lines, old lines)

  funds = roll_up_funds(lines)
  Pairing { pairs: eliminated, doubtful } = pair_up(lines)
  remaining = eliminate(lines, eliminated)
  exceptions = list_exceptions(remaining)
  consolidated = Rollup.of(remaining)

  proof parts_have_their_lines(lines, line => line.item.fund, funds, fund => fund.lines)
  prove every name, fund in funds {
    fund.totals.total
      == maps.sum(lines, line => if line.item.fund == name { line.item.cents } else { 0 })
  } by {
    total_is_sum_over_map(lines, name, fund.totals)
  }

  // This is why the two claims on which transfers are paired agree.
  prove if are_numbered(lines) and every _, line in lines { line.item.reference == "" } {
    are_earliest_first(eliminated, lines)
  } by {
    order_alone_decides(eliminated, lines)
  }

  prove every _, fund in funds { fund.has_no_empty_heading() } by { headings_have_lines(fund) }
  proof headings_have_lines(consolidated)
  prove every _, fund in funds { fund.is_sum_of_its_parts() } by { parts_add_up(fund) }
  proof parts_add_up(consolidated)
  proof exceptions_match_the_lines(exceptions, consolidated.lines)
  prove every exception in exceptions {
    exception.has_problem(exception.problem(), consolidated.lines)
  } by {
    problem_is_true(exception, consolidated.lines)
  }

  proof figure_consolidates(lines, funds, eliminated, consolidated, :total)
  proof figure_consolidates(lines, funds, eliminated, consolidated, :revenue)
  proof figure_consolidates(lines, funds, eliminated, consolidated, :expenses)
  proof figure_consolidates(lines, funds, eliminated, consolidated, :net)
  Report { lines, funds, consolidated, eliminated, doubtful, exceptions }
}
