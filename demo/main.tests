import system { FakeLog, FakeStdout }

test "the demo prints its verdicts and its table" {
  var stdout = FakeStdout.new()
  code = with Console = edit stdout, Log = FakeLog.new() { main() }
  expect code == 0
  expect stdout.out.utf8_lossy() == """
    Both bands: lossless, with a delay of 1
      [3, 1, 4, 1, 5] becomes [0, 3, 1, 4, 1, 5]
    The low band alone: damaged: the input [1] gives y[0] = 1/2, y[1] = 1/2
    With a sign wrong: damaged: the input [2, 1] gives y[0] = 2, y[3] = 1
    With a stage missing: can't add a branch of rate 1 to a branch of rate 1/2

    Three samples for every two:
    y[3k] = 1/3 x[2k] + 2/3 x[2k-1]
    y[3k+1] = x[2k]
    y[3k+2] = 2/3 x[2k+1] + 1/3 x[2k]
    Multiplications per output: 10 as written, 5/3 reduced
      [3, 6, 9, 12] becomes [1, 3, 5, 7, 9, 11]

    """
}
