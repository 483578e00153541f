import system { FakeLog, FakeStdout }

// What the demo prints of the report, and of the combining statement.
fn run_demo() -> (Text, Text) {
  var stdout = FakeStdout.new()
  code = with Console = edit stdout, Log = FakeLog.new() { main() }
  expect code == 0

  printed = stdout.out.utf8_lossy()
  (report, some(statement)) = printed.cut_text("\nCombining statement\n") else panic("no statement")
  (report, statement)
}

test "the demo eliminates one transfer, and reports both sides of the other" {
  (printed, _) = run_demo()
  consolidated = printed.lines().filter(line => line.starts_with("Consolidated"))
  expect consolidated.map(line => line.words().list().join(" "))
    == ["Consolidated 1,220,000.00 838,250.75 21,500.00 25,100.00 378,149.25"]
  expect printed.lines().last_items(4) == [
    "Eliminated: General to Roads, 150,000.00",
    "Exception: Water to General, the amounts differ",
    "  out: item 8, Water 5901, 25,100.00",
    "  in: item 4, General 4902, 21,500.00",
  ]
}

test "the demo prints a combining statement" {
  (_, printed) = run_demo()
  outline = printed.lines().filter(line => not line.is_empty() and not line.starts_with(" "))
  expect outline.map(line => line.words().list().join(" ")) == [
    "Governmental 900,000.00 838,250.75 21,500.00 0.00 83,249.25",
    "Eliminations 0.00 0.00 150,000.00 150,000.00 0.00",
    "Eliminated: General to Roads, 150,000.00",
    "Exception: Water to General, the amounts differ",
    "Special revenue 0.00 148,250.75 150,000.00 0.00 1,749.25",
    "Eliminations 0.00 0.00 0.00 0.00 0.00",
    "Received: General to Roads, 150,000.00",
    "Enterprise 320,000.00 0.00 0.00 25,100.00 294,900.00",
    "Eliminations 0.00 0.00 0.00 0.00 0.00",
    "Exception: Water to General, the amounts differ",
    "Town eliminations 0.00 0.00 0.00 0.00 0.00",
  ]
}

expect dollars(-5) == "-0.05" and dollars(123_456) == "1,234.56"
