// Classifiers that do more than look in a Map: one whose answers change, and one that fails.
import budget_rollup { Class, UnknownAccounts, roll_up }

import ./town { classify, item }

port Chart {
  look_up(code: Str) readonly -> Class?
}

// Stands for a chart that someone else is editing, so no two of its answers are the same.
type ChangingChart { edition: Int = 0 }

ChangingChart is Chart {
  fn look_up(edit self, code: Str) -> Class? {
    @edition += 1
    if code == "parks" { return none }
    Class { kind: :expense, function: "Safety", department: "Edition {@edition}" }
  }
}

type Account = police | fire | roads | parks

test "each code is asked about once, and means one thing throughout a report" (
  accounts: List<Account>,
) with Chart = ChangingChart {} {
  items = accounts.map(account => item("General", account.name, 1))
  codes = Set.of(items.map(each => each.account))
  if accounts.has(:parks) {
    expect roll_up(items, code => Chart.look_up(code)) fails UnknownAccounts { codes: ["parks"] }
  } else {
    report = roll_up(items, code => Chart.look_up(code))
    expect report.lines.values().map(line => line.item) == items
    for _, line in report.lines {
      asked_at = codes.position(line.item.account) else panic("every line has an item's code")
      expect line.class.department == "Edition {asked_at + 1}"
    }
  }

  expect Chart.look_up.calls.map(call => call.args.code) == codes.keys()
}

data ChartIsDown { code: Text }

fn fails_on_roads(code: Str) -> Class? {
  if code == "roads" { fail ChartIsDown { code } }
  classify(code)
}

test "a classifier's failure reaches the caller, whatever items are around it" {
  items = [
    item("General", each("tax", "parks"), 1),
    item("General", "roads", 1),
    item("General", each("tax", "parks"), 1),
  ]
  expect roll_up(items, fails_on_roads) fails ChartIsDown { code: "roads" }
}

port RemoteChart {
  look_up(code: Str) readonly -> Class? fails ChartIsDown
}

type BrokenChart {}

BrokenChart is RemoteChart {
  fn look_up(self, code: Str) -> Class? { fails_on_roads(code) }
}

test "a classifier that has failed isn't asked again, about any code" (
  before: List<Account>,
  after: List<Account>,
) with RemoteChart = BrokenChart {} {
  items = (before + [Account.roads] + after).map(account => item("General", account.name, 1))
  expect roll_up(items, code => RemoteChart.look_up(code)) fails ChartIsDown { code: "roads" }

  codes = Set.of(items.map(each => each.account))
  failed_at = codes.position("roads") else panic("an item has that code")
  expect RemoteChart.look_up.calls.map(call => call.args.code) == codes.keys()[..failed_at + 1]
}

test "a classifier that can fail gives the same report when it doesn't" {
  items = [item("General", "tax", 9), item("General", "to Water", 5)]
  expect roll_up(items, fails_on_roads) == roll_up(items, classify)
}
