// Budgets that tests can generate, and their reports.
import budget_rollup { Class, Kind, LineItem, Report, roll_up }

// There are few values of each thing, so that transfers often match or nearly match.
pub type Fund = general | water | grants
pub type Flow = revenue | expense | to(Fund) | from(Fund)
pub type Unit = north | south
pub type Cents = Int where -1 <= it <= 2

pub table Reference | text: Str {
  blank             | ""
  upper             | "J"
  lower             | "j"
}

pub data Row {
  fund: Fund,
  flow: Flow,
  function: Unit,
  department: Unit,
  cents: Cents,
  reference: Reference = :blank,
}

// A matched transfer is rare by chance, so it can also be drawn whole.
pub type Entry = single(Row) | with_other_side(Row)

pub fn rows_of(entries: [Entry]) -> List<Row> {
  var rows = List<Row>(), other_sides = List<Row>()
  for entry in entries {
    match entry {
      :single(row) => rows.push(row)
      :with_other_side(row) => {
        rows.push(row)
        match row.flow {
          :revenue | :expense => {}
          :to(fund) => other_sides.push(Row { ..row, fund, flow: :from(row.fund) })
          :from(fund) => other_sides.push(Row { ..row, fund, flow: :to(row.fund) })
        }
      }
    }
  }

  rows + other_sides
}

pub fn report_on(rows: [Row]) -> Report {
  var items = List<LineItem>(), chart = Map<Text, Class>()
  for row in rows {
    kind: Kind = match row.flow {
      :revenue => :revenue
      :expense => :expense
      :to(fund) => :transfer_out(fund.name)
      :from(fund) => :transfer_in(fund.name)
    }

    account = "{row.function}-{row.department}-{row.flow}"
    chart[account] = Class { kind, function: row.function.name, department: row.department.name }
    items.push(LineItem {
      fund: row.fund.name,
      account,
      cents: row.cents,
      reference: row.reference.text,
    })
  }

  roll_up(items, code => chart.get(code))
}
