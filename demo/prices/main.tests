import system { FakeLog, FakeStdout }

test "the demo splits revenue, in full and as a short table" {
  var stdout = FakeStdout.new()
  code = with Console = edit stdout, Log = FakeLog.new() { main() }
  expect code == 0
  expect stdout.out.utf8_lossy() == """
    revenue                530.00
      volume               255.00
        basic units        382.50
        plus units        -127.50
        legacy units      -255.00
        pro units          255.00
      average price        275.00
        mix               -165.00
          basic            -61.87
            basic units    -61.87
          plus            -103.13
            plus units    -103.13
        rate               110.00
          basic             90.75
            basic price     90.75
          plus              19.25
            plus price      19.25
        new                220.00
          pro              220.00
            pro units      220.00
        gone               110.00
          legacy           110.00
            legacy units   110.00

    revenue               530.00
      volume              255.00
        basic units       382.50
        legacy units     -255.00
        other (2)         127.50
      average price       275.00
        mix              -165.00
          basic           -61.87
            basic units   -61.87
          plus           -103.13
            plus units   -103.13
        new               220.00
          pro             220.00
            pro units     220.00
        other (2)         220.00

    """
}
