// The straight line that turns a segment's camera times into true times.

internal const billion = 1_000_000_000

// What a clock loses, in parts per billion. It's negative for a clock that runs fast.
// Losing a second a day is 11,574. No clock reaches either end of this range.
pub type Drift = Int where -1_000_000_000 < it < 1_000_000_000

// At the camera time `anchor`, the clock was behind by `offset`.
pub data Fit { anchor: Moment, offset: Duration, drift_ppb: Drift }

// Returns the true time, to the nearest millisecond.
pub fn Fit.correct(self, camera_time: Moment) -> Moment {
  (@apply(camera_time) + 500us).round_down(1ms)
}

// The same without rounding, so a change in `offset` changes the result by just as much.
internal fn Fit.apply(self, camera_time: Moment) -> Moment {
  elapsed = (camera_time - @anchor).micros()
  lost = elapsed.mul_div(@drift_ppb, billion, :floor) else panic("it's less than elapsed")
  @anchor + (@offset + (elapsed + lost) * 1us)
}

pub proof fn keeps_order(fit: Fit, earlier: Moment, later: Moment) {
  require earlier <= later

  claim fit.correct(earlier) <= fit.correct(later)
}

pub fn Fit.seconds_lost_per_day(self) -> F64 { F64(@drift_ppb) / F64(billion) * 86_400.0 }
