fn only_taxes(code: Str) -> Class? {
  if code != "tax" { return none }
  Class { kind: :revenue, function: "General government", department: "Treasury" }
}

fn item(account: Str) -> LineItem { LineItem { fund: "General", account, cents: 100 } }

test "equal items stay separate lines" {
  lines = classify_items([item("tax"), item("tax")], only_taxes)
  expect lines.keys() == [0, 1]
  expect lines[1].item == item("tax") and lines[1].class == only_taxes("tax")
}

test "every unknown account is reported, once" {
  items = [item("b"), item("tax"), item("a"), item("b")]
  expect classify_items(items, only_taxes) fails UnknownAccounts { codes: ["b", "a"] }
}

test "the message shows a code that's blank or ends in a space" {
  items = [item("4100 "), item(""), item("9999"), item("4100 ")]
  _ = classify_items(items, only_taxes) catch unknown {
    expect unknown.codes == ["4100 ", "", "9999"]
    expect "{unknown}" == `not in the chart of accounts: "4100 ", "", "9999"`
    return
  }

  panic("no failure")
}

data ChartIsDown {}

fn unavailable(_code: Str) -> Class? { fail ChartIsDown {} }

test "the classifier's own failure reaches the caller" {
  expect classify_items([item("tax")], unavailable) fails ChartIsDown {}
}

port Chart {
  look_up(code: Str) readonly -> Class?
}

type TaxChart {}

TaxChart is Chart {
  fn look_up(self, code: Str) -> Class? { only_taxes(code) }
}

test "a classifier can consult a port, and is asked once for each code" with Chart = TaxChart {} {
  items = [item("tax"), item("a"), item("tax"), item("a")]
  expect classify_items(items, code => Chart.look_up(code)) fails UnknownAccounts { .. }
  expect Chart.look_up.calls.map(call => call.args.code) == ["tax", "a"]
}
