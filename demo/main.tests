import system { FakeLog, FakeStdout }

test "the demo prints the marked sheet" {
  var stdout = FakeStdout.new()
  code = with Console = edit stdout, Log = FakeLog.new() { main() }
  expect code == 0
  expect stdout.out.utf8_lossy().trim_end() == """
                +
       item     origin  aisle  stock     price -> cost
    >  apples   NZ      1      90        2.20 -> 2.35
    >  figs     TR      5      12        6.50
       pears    BE      2      40 -> 44  3.10
    -  quinces          7      8         4.00
    +  limes    MX      4      60        0.40
       yams     GH      3      25        1.80 -> 1.95
    The patch gives the new sheet: true
    Its reverse gives the old one: true
    """
}
