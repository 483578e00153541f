// A small chart of accounts that the tests share.
import budget_rollup { Class, Kind, LineItem }

// Knows "tax", "police", "fire" and "roads", and transfers such as "to Water" and "from General".
pub fn classify(code: Str) -> Class? {
  if code.strip_prefix("to ") is some(fund) { return transfer(:transfer_out(fund)) }
  if code.strip_prefix("from ") is some(fund) { return transfer(:transfer_in(fund)) }
  match code {
    "tax" => Class { kind: :revenue, function: "Government", department: "Treasury" }
    "police" => Class { kind: :expense, function: "Safety", department: "Police" }
    "fire" => Class { kind: :expense, function: "Safety", department: "Fire" }
    "roads" => Class { kind: :expense, function: "Works", department: "Highways" }
    else => none
  }
}

fn transfer(kind: Kind) -> Class {
  Class { kind, function: "Transfers", department: "Treasury" }
}

pub fn item(fund: Str, account: Str, cents: Int) -> LineItem { LineItem { fund, account, cents } }
