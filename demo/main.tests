import system { FakeLog, FakeStdout }

test "the demo shows each method, an update and two refusals" {
  set_time_limit(120s)
  var stdout = FakeStdout.new()
  code = with Console = edit stdout, Log = FakeLog.new() { main() }
  expect code == 0
  expect stdout.out.utf8_lossy() == """
    Tags: signs to 2338 numbers, off by at most 2.5%
      a new distance of 4.5 is estimated as 4.4
      but the sparse form takes less room
    Documents: hashing to 2338 numbers, off by at most 4.0%
      a new distance of 54.7 is estimated as 55.0
    Histograms: shuffled_hadamard to 2338 numbers, off by at most 3.5%
      a new distance of 631.7 is estimated as 626.0
    After three updates, a length of 5 is estimated as 5.1
    With another seed: outputs of different mappings can't be used together
    Short vectors: 673 outputs would save nothing on vectors of 5 coordinates

    """
}
