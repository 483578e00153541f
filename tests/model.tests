// Compares whole reports with a slow version that's written from the spec's words.
import budget_rollup { Problem, Rollup, Totals }

import ./budgets { Cents, Entry, Flow, Fund, Reference, Row, report_on, rows_of }
import ./views { positions }

fn name_each_other(sent: Row, received: Row) -> Bool {
  sent.flow == :to(received.fund) and received.flow == :from(sent.fund)
}

fn share_a_reference(a: Row, b: Row) -> Bool {
  a.reference != :blank and a.reference == b.reference
}

fn is_free(at: Int, pairs: [(Int, Int)]) -> Bool {
  pairs.all(pair => pair.0 != at and pair.1 != at)
}

fn pair_round(edit pairs: List<(Int, Int)>, rows: [Row], may_pair: fn(Int, Int) -> Bool) {
  for i, sent in rows {
    for j, received in rows {
      are_matched = name_each_other(sent, received) and sent.cents == received.cents
      if are_matched and is_free(i, pairs) and is_free(j, pairs) and may_pair(i, j) {
        pairs.push((i, j))
      }
    }
  }
}

// All of the pairs, and the doubtful ones.
fn model_pairs(rows: [Row]) -> (List<(Int, Int)>, List<(Int, Int)>) {
  var pairs = List<(Int, Int)>(), disputed = List<Int>()
  pair_round(edit pairs, rows, (i, j) => share_a_reference(rows[i], rows[j]))
  for i, sent in rows {
    for j, received in rows {
      go_together = name_each_other(sent, received) and share_a_reference(sent, received)
      if go_together and is_free(i, pairs) and is_free(j, pairs) { disputed.extend([i, j]) }
    }
  }

  pair_round(edit pairs, rows, (i, j) => not disputed.has(i) and not disputed.has(j))
  pair_round(edit pairs, rows, (_, _) => true)
  pairs.sort()

  doubtful = pairs.filter(((i, j)) => {
    both_have_one = rows[i].reference != :blank and rows[j].reference != :blank
    disputed.has(i) or disputed.has(j) or (both_have_one and rows[i].reference != rows[j].reference)
  })

  (pairs, doubtful)
}

// An exception, with the positions of its lines.
data Listing { from: Text, to: Text, sent: List<Int>, received: List<Int>, problem: Problem }

// `left` has the positions of the rows that aren't in a pair.
fn model_exceptions(rows: [Row], left: [Int]) -> List<Listing> {
  var listings = List<Listing>()
  for from in Fund.all {
    for to in Fund.all {
      sent = left.filter(at => rows[at].fund == from and rows[at].flow == :to(to))
      received = left.filter(at => rows[at].fund == to and rows[at].flow == :from(from))
      problem: Problem = match (sent.size, received.size) {
        (0, 0) => continue
        (_, 0) => :no_transfer_in
        (0, _) => :no_transfer_out
        else => :amounts_differ
      }

      listings.push(Listing { from: from.name, to: to.name, sent, received, problem })
    }
  }

  listings.sorted_by(listing => (listing.sent + listing.received).sorted())
}

pub fn model_totals(rows: [Row]) -> Totals {
  Totals {
    revenue: rows.filter(row => row.flow is :revenue).sum(row => Int(row.cents)),
    expenses: rows.filter(row => row.flow is :expense).sum(row => Int(row.cents)),
    transfers_in: rows.filter(row => row.flow is :from(_)).sum(row => Int(row.cents)),
    transfers_out: rows.filter(row => row.flow is :to(_)).sum(row => Int(row.cents)),
    total: rows.sum(row => Int(row.cents)),
    net: rows.sum(row => if row.flow is :revenue | :from(_) { row.cents } else { 0 - row.cents }),
  }
}

pub fn expect_rollup(rollup: Rollup, all_rows: [Row], covered: [Int]) {
  rows = covered.map(at => all_rows[at])
  expect rollup.lines.keys() == covered
  expect rollup.totals == model_totals(rows)
  expect rollup.functions.keys() == Set.of(rows.map(row => "{row.function.name}")).keys()
  for name, function in rollup.functions {
    own = rows.filter(row => row.function.name == name)
    expect function.totals == model_totals(own)
    expect function.departments.keys() == Set.of(own.map(row => "{row.department.name}")).keys()
    for department, totals in function.departments {
      expect totals == model_totals(own.filter(row => row.department.name == department))
    }
  }
}

fn expect_report(rows: [Row]) {
  report = report_on(rows)
  everything = List.filled_by(rows.size, at => Int(at))

  expect report.funds.keys() == Set.of(rows.map(row => "{row.fund.name}")).keys()
  for name, fund in report.funds {
    expect_rollup(fund, rows, everything.filter(at => rows[at].fund.name == name))
  }

  (pairs, doubtful) = model_pairs(rows)
  expect positions(report.eliminated) == pairs
  expect positions(report.doubtful) == doubtful

  left = everything.filter(at => is_free(at, pairs))
  expect_rollup(report.consolidated, rows, left)

  listed = report.exceptions.map(exception => Listing {
    from: exception.from,
    to: exception.to,
    sent: exception.transfers_out.keys(),
    received: exception.transfers_in.keys(),
    problem: exception.problem(),
  })

  expect listed == model_exceptions(rows, left)
}

test "a report agrees with the slow version" (entries: List<Entry>) {
  expect_report(rows_of(entries))
}

// A generated budget seldom has several transfers on one route, where the ties are.
test "every list of four transfers between two funds agrees with the slow version" {
  var choices = List<Row>()
  for (fund, other) in [(Fund.general, Fund.water), (Fund.water, Fund.general)] {
    for flow in [Flow.to(other), Flow.from(other)] {
      choices.push(Row { fund, flow, function: :north, department: :north, cents: 1 })
      choices.push(Row { fund, flow, function: :south, department: :north, cents: 2 })
    }
  }

  for first in choices {
    for second in choices {
      for third in choices {
        for fourth in choices { expect_report([first, second, third, fourth]) }
      }
    }
  }
}

// Here every transfer out matches every transfer in, so references and order decide everything.
test "five equal transfers, with two references or none, agree with the slow version" {
  var choices = List<Row>()
  for (fund, flow) in [(Fund.general, Flow.to(:water)), (Fund.water, Flow.from(:general))] {
    for reference in Reference.all {
      choices.push(Row { fund, flow, function: :north, department: :north, cents: 1, reference })
    }
  }

  for number in 0..choices.size.pow(5) {
    expect_report(List.filled_by(5, at => choices[number / choices.size.pow(at) % choices.size]))
  }
}

// With two amounts as well, sides can be in dispute. Transfers out come first, since it's only
// their order among themselves that matters to pairing.
test "five transfers of two amounts, with two references or none, agree with the slow version" {
  amounts: [Cents; 2] = [1, 2]
  sides = Reference.all.flat_map(reference => amounts.map(cents => (cents, reference)))
  out_count = each(2, 3)
  for number in 0..sides.size.pow(5) {
    expect_report(List.filled_by(5, at => {
      (cents, reference) = sides[number / sides.size.pow(at) % sides.size]
      (fund, flow): (Fund, Flow) = if at < out_count {
        (:general, :to(:water))
      } else {
        (:water, :from(:general))
      }

      Row { fund, flow, function: :north, department: :north, cents, reference }
    }))
  }
}
