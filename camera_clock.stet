// Corrects the times of photos from cameras whose clocks drift and reset, by pairing them with a
// location track.

pub module

import ./src/correction
import ./src/fit
import ./src/options as settings
import ./src/pairing
import ./src/photo
import ./src/report
import ./src/segments
import ./src/track as tracks

pub type Drift = fit.Drift

pub type PartsPerMillion = settings.PartsPerMillion

pub type PositiveDuration = settings.PositiveDuration

pub type Meters = settings.Meters

pub type Visit = tracks.Visit

pub type Longitude = photo.Longitude

pub type Latitude = photo.Latitude

pub type Position = photo.Position
pub type Photo = photo.Photo
pub type TrackPoint = tracks.TrackPoint
pub type Track = tracks.Track
pub type Options = settings.Options

pub type Report = report.Report
pub type Camera = report.Camera
pub type Segment = report.Segment
pub type Reset = segments.Reset
pub type Fit = fit.Fit
pub type Entry = report.Entry
pub type Outcome = report.Outcome
pub type Evidence = pairing.Evidence
pub type Pair = fit.Pair
pub type Placed = report.Placed
pub type Unplaced = report.Unplaced
pub type Reason = report.Reason

// Corrects photos that you've read yourself, and touches no file. Give each camera's photos in the
// order that they were taken, and not sorted by camera time, which would hide a reset.
pub fn correct_photos(photos: [Photo], track: Track, options: Options = Options {}) -> Report {
  correction.correct_photos(photos, track, options)
}
