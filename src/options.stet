import time { Date }

pub type Meters = F64 where it > 0.0
pub type PositiveDuration = Duration where it > 0s
pub type PartsPerMillion = Int where 0 <= it < 1_000_000

pub data Options {
  // A photo and a track point this close together are at the same place.
  same_place_meters: Meters = 50.0,
  // How far a photo's time may be from a visit to its place, and still agree with it.
  tolerance: PositiveDuration = 1m,
  // Where the track stayed for longer than this, the place doesn't tell when a photo was taken.
  max_stay: PositiveDuration = 10m,
  // The most that a clock is believed to gain or lose. 500 is 43 seconds a day.
  max_drift_ppm: PartsPerMillion = 500,
  // A fit isn't used this far from its pairs, where the clock has more likely been set forward.
  max_reach: PositiveDuration = 24h * 365,
  // The dates that the cameras show after losing power.
  factory_dates: List<Date> = [
    Date { year: 1970, month: 1, day: 1 },
    Date { year: 1980, month: 1, day: 1 },
    Date { year: 2000, month: 1, day: 1 },
  ],
}
