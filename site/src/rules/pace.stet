// How long to wait for the next swell, if this one sounded `late`. All are in milliseconds.
pub fn rest_after(late: Int, pace: Size) -> Int {
  // After a long gap, as when a laptop sleeps, catching up would ring every bell at once.
  claim 4 * result >= 3 * pace

  // A slow frame doesn't drag the rhythm, and being late never makes the rest longer.
  claim if 4 * late <= pace { late + result == pace }
  claim if late >= 0 { result <= pace }

  pace - min(late, pace / 4)
}

test rest_after {
  0, 600         => 600
  40, 600        => 560
  3_600_000, 600 => 450
}
