import system { FakeLog, FakeStdout }

test "the demo eliminates one transfer, and reports both sides of the other" {
  var stdout = FakeStdout.new()
  code = with Console = edit stdout, Log = FakeLog.new() { main() }
  expect code == 0

  printed = stdout.out.utf8_lossy()
  consolidated = printed.lines().filter(line => line.starts_with("Consolidated"))
  expect consolidated.map(line => line.words().list().join(" "))
    == ["Consolidated 1,220,000.00 838,250.75 21,500.00 25,100.00 378,149.25"]
  expect printed.lines().last_items(4) == [
    "Eliminated: General to Roads, 150,000.00",
    "Exception: Water to General, the amounts differ",
    "  out: item 8, Water 5901, 25,100.00",
    "  in: item 4, General 4902, 21,500.00",
  ]
}

expect dollars(-5) == "-0.05" and dollars(123_456) == "1,234.56"
