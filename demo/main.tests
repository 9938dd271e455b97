import system { FakeLog, FakeStdout }

test "the workshop's plan accounts for every order" {
  var stdout = FakeStdout.new()
  code = with Console = edit stdout, Log = FakeLog.new() { main() }
  expect code == 0
  expect stdout.out.utf8_lossy() == """
    week 0: 24 h of table
    week 0: 16 h of chairs
    week 1: 32 h of staircase
    week 1: 8 h of chairs
    week 2: 16 h of chairs
    week 3: 30 h of shelves
    week 3: 10 h of chairs
    unserved: 20 h of shop sign, expired after week 2
    backlog: [0, 26, 10, 0]
    spare: [0, 0, 0, 0]

    """
}
