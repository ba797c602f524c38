import system { FakeLog, FakeStdout }

test "the demo explains the fall in profit" {
  var stdout = FakeStdout.new()
  code = with Console = edit stdout, Log = FakeLog.new() { main() }
  expect code == 0
  expect stdout.out.utf8_lossy() == """
    profit          -132.50
      revenue       -208.00
        traffic      -94.33
        conversion  -199.33
        price         85.66
      costs           75.50
        rent           0.00
        ads           75.50

    Price added exactly 257/3.
    No answer: division by zero at percent > return on ads, after the change.

    """
}
