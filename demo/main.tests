import system { FakeLog, FakeStdout }

test "the demo prints the known counts and probabilities" {
  var stdout = FakeStdout.new()
  code = with Console = edit stdout, Log = FakeLog.new() { main() }
  expect code == 0
  expect stdout.out.utf8_lossy().trim_end() == """
    Binary trees by nodes: [1, 1, 2, 5, 14, 42, 132, 429, 1430, 4862]
    With 50 nodes: 1978261657756160653623774456
    Unary-binary trees by nodes: [0, 1, 1, 2, 4, 9, 21, 51, 127, 323]
    Labeled trees by nodes, over n!: [0, 1, 1, 3/2, 8/3, 125/24, 54/5]
    The Bernoulli numbers:
      B0 = 1
      B1 = -1/2
      B2 = 1/6
      B3 = 0
      B4 = -1/30
      B5 = 0
      B6 = 1/42
    The chances of 0 to 3 arrivals, at a rate of 2: 0.1353, 0.2707, 0.2707, 0.1804
    The chance that a busy period serves n customers, at a load of 0.5:
      1: 0.6667
      2: 0.1481
      3: 0.0658
      4: 0.0366
    S = 1 + S fails with S: a coefficient needs its own value
    """
}
