// A small town that the tests share: its chart of accounts, its items and its groups.
import budget_rollup { Class, Group, Kind, LineItem }

// Knows a few plain codes, and transfers such as "to Water" and "from General".
pub fn classify(code: Str) -> Class? {
  if code.strip_prefix("to ") is some(fund) { return transfer(:transfer_out(fund)) }
  if code.strip_prefix("from ") is some(fund) { return transfer(:transfer_in(fund)) }
  match code {
    "tax" => Class { kind: :revenue, function: "Government", department: "Treasury" }
    "police" => Class { kind: :expense, function: "Safety", department: "Police" }
    "fire" => Class { kind: :expense, function: "Safety", department: "Fire" }
    "roads" => Class { kind: :expense, function: "Works", department: "Highways" }
    "upkeep" => Class { kind: :expense, function: "Works", department: "Buildings" }
    else => none
  }
}

fn transfer(kind: Kind) -> Class {
  Class { kind, function: "Transfers", department: "Treasury" }
}

pub fn item(fund: Str, account: Str, cents: Int) -> LineItem { LineItem { fund, account, cents } }

// The two sides of a transfer from General to Roads.

pub fn sent(cents: Int, reference: Str = "") -> LineItem {
  LineItem { fund: "General", account: "to Roads", cents, reference }
}

pub fn received(cents: Int, reference: Str = "") -> LineItem {
  LineItem { fund: "Roads", account: "from General", cents, reference }
}

pub const nested_groups: List<Group> = [
  Group { name: "Governmental", funds: ["General"] },
  Group { name: "Special revenue", funds: ["Roads"], parent: "Governmental" },
]
