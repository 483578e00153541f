#!/bin/sh
# A classifier may consult the caller's chart of accounts, and can't change anything. That's a rule
# about which programs compile, so this writes small callers of the package and checks each one.
set -eu

mkdir -p tmp
folder=$(mktemp -d tmp/classifier.XXXXXX)
trap 'rm -rf "$folder"' EXIT

# Checks a program whose classifier runs the statement $1. The programs differ in nothing else.
check_classifier() {
  cat > "$folder/main.stet" <<PROGRAM
import budget_rollup { Class, LineItem, roll_up }
import io

port Chart {
  look_up(code: Str) readonly -> Class?
  forget(code: Str)
}

type Accounts { classes: Map<Text, Class> }

Accounts is Chart {
  fn look_up(self, code: Str) -> Class? { @classes.get(code) }
  fn forget(edit self, code: Str) { _ = @classes.swap_remove(code) }
}

fn main() {
  var chart = Map<Text, Class>()
  chart["tax"] = Class { kind: :revenue, function: "Government", department: "Treasury" }
  io.save("chart.txt", "tax")
  with Chart = Accounts { classes: chart } {
    Chart.forget("parks")
    report = roll_up([LineItem { fund: "General", account: "tax", cents: 1 }], code => {
      $1
      Chart.look_up(code)
    })

    Console.print("{report.funds.size} {chart.size}")
  }
}
PROGRAM
  stet check "$folder/main.stet" > "$folder/output" 2>&1
}

fail() {
  echo "$1"
  cat "$folder/output"
  exit 1
}

accepts() {
  check_classifier "$1" || fail "a classifier that only reads was refused: $1"
}

# Expects the statement $2 to be refused with the compiler's error $1.
refuses() {
  if check_classifier "$2"; then fail "a classifier that changes something was accepted: $2"; fi
  grep -q "error: $1:" "$folder/output" || fail "this was refused for another reason: $2"
}

accepts 'if not chart.has(code) { return none }'
refuses capture-edited '_ = chart.swap_remove(code)'
refuses effect-not-allowed 'Chart.forget(code)'
refuses effect-not-allowed 'io.save("chart.txt", code)'
