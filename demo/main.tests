import system { FakeLog, FakeStdout }

test "the demo shows each kind of result" {
  var stdout = FakeStdout.new()
  code = with Console = edit stdout, Log = FakeLog.new() { main() }
  expect code == 0
  expect stdout.out.utf8_lossy().lines() == [
    "slope of gamma at 1: -0.577215665 ± 1e-12 (central, step 0.0085)",
    "third derivative of tan at 0: 2.000000000 ± 1e-9 (central, step 0.0085)",
    "slope of exp at its edge: 1.000000000 ± 1e-11 (right, step 0.0049)",
    "marginal tax at 50,000: a kink, 0.200000000 ± 1e-13 then 0.400000000 ± 1e-13",
    "slope of sqrt at 0: the derivative of order 1 doesn't settle on the right",
    "x exp(y) in x and y: 1.000000 ± 1e-9 (central, right)",
    "five-point weights: [1/12, -2/3, 0, 2/3, -1/12]",
  ]
}
