// Compares two reports of a generated budget with each other.
import budget_rollup { Report }

import ./budgets { Entry, Row, report_on, rows_of }

test "references change no fund's figures, and none of the town's totals" (entries: List<Entry>) {
  rows = rows_of(entries)
  report = report_on(rows)
  plain = report_on(rows.map(row => Row { ..row, reference: :blank }))
  expect plain.doubtful.is_empty()
  expect report.consolidated.totals == plain.consolidated.totals
  expect report.funds.map((name, fund) => "{name} {fund.totals} {fund.functions}")
    == plain.funds.map((name, fund) => "{name} {fund.totals} {fund.functions}")
}

test "the same items give the same report, in the same order" (entries: List<Entry>) {
  rows = rows_of(entries)
  first = report_on(rows)
  second = report_on(rows)
  expect first == second
  expect printed(first) == printed(second)  // `==` ignores the order of a Map's entries.
}

fn printed(report: Report) -> Text {
  // This has no `..`, so it won't compile if a new field is left out.
  Report { lines, funds, consolidated, eliminated, doubtful, exceptions } = report
  "{lines} {funds} {consolidated} {eliminated} {doubtful} {exceptions}"
}

test "the order of the items doesn't change a fund's totals or the town's" (entries: List<Entry>) {
  rows = rows_of(entries)
  forward = report_on(rows)
  backward = report_on(rows.reversed())
  expect forward.consolidated.totals == backward.consolidated.totals
  expect forward.funds.all((name, fund) => fund.totals == backward.funds[name].totals)
}
