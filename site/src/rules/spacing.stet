// How wide a slider's track has to be for two prices under it not to overlap.
import ./split { whole }

// Places are counted in halves of a position, so that a step's middle is a whole number.
pub const track_places = 2 * (whole + 1)

// Lengths are counted in quarters of a digit's width.
pub const digit_width = 4
const gap = 2

// It reaches this far to each side. It's centered on its place, unless it would then stick out past
// an end of the track.
pub data Label { place: Int, reach: Int } where 0 < place < track_places and reach >= 0

pub fn room_for(left: Label, right: Label) -> Int {
  require left.place < right.place

  claim every width: Int {
    if width >= result {
      middle(right, width) - middle(left, width) > (left.reach + right.reach) * track_places
    }
  }

  apart = left.reach + gap + right.reach
  both_centered = width_to_fit(apart, right.place - left.place)
  left_at_end = width_to_fit(apart + left.reach, right.place)
  right_at_end = width_to_fit(apart + right.reach, track_places - left.place)
  both_at_ends = apart + left.reach + right.reach
  max(max(both_centered, both_at_ends), max(left_at_end, right_at_end))
}

// How wide the track has to be for a length to fit in so many places.
fn width_to_fit(length: Int, places: Int) -> Int {
  require places > 0

  claim every width: Int {
    if width >= result { places * width >= length * track_places }
  }

  (length * track_places).ceil_div(places)
}

// Where cost_steps.css puts a label's middle, times `track_places`.
spec fn middle(label: Label, width: Int) -> Int {
  max(label.reach * track_places, min(label.place * width, (width - label.reach) * track_places))
}

expect room_for(Label { place: 500, reach: 8 }, Label { place: 700, reach: 11 }) == 211
expect room_for(Label { place: 1, reach: 8 }, Label { place: 201, reach: 11 }) == 289
