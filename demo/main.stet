// Rolls up a small town's budget, in which one transfer matches and another doesn't. Then
// combines it by groups of funds.
import budget_rollup {
  Class, Exception, Group, LineItem, Pair, Rollup, Statement, Totals, combine, roll_up,
}
import unicode

const chart: Map<Text, Class> = Map.of_pairs([
  ("4100", Class { kind: :revenue, function: "Taxes", department: "Treasury" }),
  ("4500", Class { kind: :revenue, function: "Utilities", department: "Water" }),
  ("4901", Class { kind: :transfer_in("General"), function: "Transfers", department: "Treasury" }),
  ("4902", Class { kind: :transfer_in("Water"), function: "Transfers", department: "Treasury" }),
  ("5210", Class { kind: :expense, function: "Public safety", department: "Police" }),
  ("5220", Class { kind: :expense, function: "Public safety", department: "Fire" }),
  ("5310", Class { kind: :expense, function: "Public works", department: "Highways" }),
  ("5901", Class { kind: :transfer_out("General"), function: "Transfers", department: "Treasury" }),
  ("5903", Class { kind: :transfer_out("Roads"), function: "Transfers", department: "Treasury" }),
])

const items: List<LineItem> = [
  LineItem { fund: "General", account: "4100", cents: 900_000_00 },
  LineItem { fund: "General", account: "5210", cents: 410_000_00 },
  LineItem { fund: "General", account: "5220", cents: 280_000_00 },
  LineItem { fund: "General", account: "5903", cents: 150_000_00 },
  LineItem { fund: "General", account: "4902", cents: 21_500_00 },
  LineItem { fund: "Roads", account: "4901", cents: 150_000_00 },
  LineItem { fund: "Roads", account: "5310", cents: 148_250_75 },
  LineItem { fund: "Water", account: "4500", cents: 320_000_00 },
  LineItem { fund: "Water", account: "5901", cents: 25_100_00 },
]

const groups: List<Group> = [
  Group { name: "Governmental", funds: ["General"] },
  Group { name: "Special revenue", funds: ["Roads"], parent: "Governmental" },
  Group { name: "Enterprise", funds: ["Water"] },
]

fn main() {
  report = roll_up(items, code => chart.get(code))

  var rows = List<List<Text>>()
  for name, fund in report.funds { rows.extend(rows_for("{name} fund", fund)) }
  rows.extend(rows_for("Consolidated", report.consolidated))
  print_table(rows)
  print_pairs("Eliminated", report.eliminated)
  for exception in report.exceptions { print_exception(exception) }

  print_statement(combine(report, groups))
}

fn print_statement(statement: Statement) {
  Console.print("\nCombining statement")
  for name, group in statement.groups {
    Console.print("")
    print_table(rows_for(name, group.figures) + [row("Eliminations", group.eliminations.totals)])
    print_pairs("Eliminated", group.eliminations.pairs)
    print_pairs("Sent", group.sent)
    print_pairs("Received", group.received)
    for exception in group.exceptions { print_exception(exception) }
  }

  Console.print("")
  print_table([row("Town eliminations", statement.town_eliminations.totals)])
  print_pairs("Eliminated", statement.town_eliminations.pairs)
}

fn print_table(rows: [List<Text>]) {
  var table: List<List<Text>> = [
    ["", "Revenue", "Expenses", "Transfers in", "Transfers out", "Net"],
  ]
  table.extend(rows)
  Console.print(unicode.format_table(table, [:left, :right, :right, :right, :right, :right]))
}

fn print_pairs(title: Str, pairs: [Pair]) {
  for pair in pairs {
    transfer = pair.transfer
    Console.print("{title}: {transfer.from} to {transfer.to}, {dollars(transfer.cents)}")
  }
}

fn rows_for(title: Str, rollup: Rollup) -> List<List<Text>> {
  var rows: List<List<Text>> = [row(title, rollup.totals)]
  for name, function in rollup.functions {
    rows.push(row("  {name}", function.totals))
    for department, totals in function.departments { rows.push(row("    {department}", totals)) }
  }

  rows
}

fn row(title: Str, totals: Totals) -> List<Text> {
  amounts = [totals.revenue, totals.expenses, totals.transfers_in, totals.transfers_out, totals.net]
  var cells: List<Text> = [title]
  cells.extend(amounts.map(dollars))
  cells
}

fn print_exception(exception: Exception) {
  problem = match exception.problem() {
    :no_transfer_in => "no transfer in"
    :no_transfer_out => "no transfer out"
    :amounts_differ => "the amounts differ"
  }

  Console.print("Exception: {exception.from} to {exception.to}, {problem}")
  for position, line in exception.transfers_out { print_item("out", position, line.item) }
  for position, line in exception.transfers_in { print_item("in", position, line.item) }
}

fn print_item(side: Str, position: Int, item: LineItem) {
  Console.print("  {side}: item {position}, {item.fund} {item.account}, {dollars(item.cents)}")
}

fn dollars(cents: i128) -> Text {
  sign = if cents < 0 { "-" } else { "" }
  "{sign}{Int(cents.abs() / 100).with_commas()}.{Int(cents.abs() % 100).zero_pad(2)}"
}
