import system { FakeLog, FakeStdout }

test "the demo pairs the orders and lines up the sensors" {
  var stdout = FakeStdout.new()
  code = with Console = edit stdout, Log = FakeLog.new() { main() }
  expect code == 0
  expect stdout.out.utf8_lossy().trim_end() == """
    Orders, with quotes at most 500 ms old
      A at 900: missing
      B at 1400: 101.50 observed
      C at 1650: 101.50 filled from 1400
      D at 4999: missing
    Greenhouse, every 10 minutes
      10: temperature 19.25 filled from 0 and 16     humidity 63.00 observed
      20: temperature 21.00 filled from 16 and 30    humidity 63.00 filled from 8
      30: temperature 23.50 observed                 humidity missing
      40: temperature 24.10 filled from 30 and 55    humidity missing
      50: temperature missing                        humidity 57.00 observed
    Trades, each with its own symbol's quote
      BOLT at 1500: missing
      ACME at 1650: 101.50 filled from 1400
    Prices, every second
      ACME at 1000: 101.25 observed
      ACME at 2000: 101.50 filled from 1400
      BOLT at 2000: 7.50 filled from 1600
    Weather, every 10 minutes
      10: 2.00 observed, 18.50 observed
      20: missing, 18.50 filled from 7
      30: 0.25 observed, missing
    """
}
