import system { FakeLog, FakeStdout }

test "the demo shows its working, and says why it refuses" {
  var stdout = FakeStdout.new()
  code = with Console = edit stdout, Log = FakeLog.new() { main() }
  expect code == 0
  expect stdout.out.utf8_lossy() == """
    outriggers full, radius 4.5, wind 3
    Lift up to 12.0 t. The exact figure is 12
      [full, 4.5] is 12 (merged)

    outriggers full, radius 7, wind 12, jib fitted
    Lift up to 5.1 t. The exact figure is 5.15
      [full, 6] is 8.5, with weight 2/3
      [full, 9] is 4, with weight 1/3
        note a: Deduct 0.4 t with the jib fitted. (4 becomes 3.6)
      note 1: Reduce all loads by 25% in winds over 10 m/s. (103/15 becomes 5.15)

    outriggers full, radius 7, wind 12
    No answer: note a depends on jib, which isn't given

    outriggers half, radius 7, wind 3
    No answer: the cell [half, 9] is blank

    outriggers full, radius 9.5, wind 3
    No answer: radius is 9.5, and the chart only goes up to 9

    outriggers full, radius 6, wind 15
    No answer: note 2 forbids this: Don't lift in winds of 15 m/s or more.


    """
}
