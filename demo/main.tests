import system { FakeLog, FakeStdout }

test "the demo answers its four questions" {
  var stdout = FakeStdout.new()
  code = with Console = edit stdout, Log = FakeLog.new() { main() }
  expect code == 0
  expect stdout.out.utf8_lossy().lines() == [
    "4i + 6j - 10k = 2 at [-1, 1, 0], plus any mix of [[3, -2, 0], [-5, 5, 1]]",
    "4i + 6j - 10k = 3 never holds, as it fails modulo 2",
    "From 0 to 99, x[i + 100] and x[j] never collide",
    "From 0 to 199, x[i + 100] and x[j] collide 100 iterations apart, as at [0, 100]",
    "The first homology group of the Klein bottle is Z + Z/2",
    "The golden ratio is a root of the polynomial with coefficients [-1, -1, 1]",
  ]
}
