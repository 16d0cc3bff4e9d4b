// Measures how well a camera's fits suit their pairs.

import ./fit { Fit }
import ./pair { Pair }

// Returns how far the fits leave their pairs from the track: the root mean square of the errors,
// with the weights that the fits used. Returns none if there are no pairs.
pub fn leftover_error(fitted: [(Fit, Pair)]) -> Duration? {
  if fitted.is_empty() { return none }
  var squares = 0.0, weights = 0.0
  for (fit, pair) in fitted {
    squares += pair.weight() * F64((fit.correct(pair.camera_time) - pair.track_time).ms()).powi(2)
    weights += pair.weight()
  }

  1ms * ((squares / weights).sqrt().round().to_int() else panic("it's at most the largest error"))
}
