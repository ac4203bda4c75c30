import system { FakeStdout }

test "the learning keys end up with under a third of the typos" {
  var stdout = FakeStdout.new()
  code = with Console = edit stdout { main() }
  expect code == 0
  last_round = stdout.out.utf8_lossy().lines()[7].words().filter_map(word => word.to_int())
  [6, fixed, learning] = last_round else panic("line 8 is the sixth round")
  expect learning * 3 < fixed
}
