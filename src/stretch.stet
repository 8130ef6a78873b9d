// Works out how far along the pipe a leak could be, when the speeds and the shift aren't exact.
import ./peaks { Spread }
import ./pipe { Meters, Nanoseconds, Pipe, Segment }

// Both ends are distances from the first sensor, in whole tenths of a meter.
pub data Stretch { nearest: Meters, farthest: Meters }

type End = nearest | farthest

const millimeters_per_tenth = 100

// Covers each place that any allowed speeds give, for any shift within `error` of this one.
pub fn around(pipe: Pipe, shift: Nanoseconds, error: Spread) -> Stretch {
  require shift.abs() + error < pipe.shortest_crossing()

  nearest = millimeters_to(:nearest, pipe.segments, shift - error)
  farthest = millimeters_to(:farthest, pipe.segments, shift + error)
  Stretch {
    nearest: Meters.units(nearest - nearest % millimeters_per_tenth),
    farthest: Meters.units(farthest.round_up(millimeters_per_tenth)),
  }
}

// For one shift, a leak is nearest if sound is slow in the segments before it, and fast in those
// after it. For the farthest, it's the other way around.
fn End.time_before(self, segment: Segment) -> Nanoseconds {
  if self is :nearest { segment.longest_time(:ceiling) } else { segment.shortest_time() }
}

fn End.time_after(self, segment: Segment) -> Nanoseconds {
  if self is :nearest { segment.shortest_time() } else { segment.longest_time(:ceiling) }
}

// Finds the nearest or the farthest place that could cause this shift, rounded outward.
fn millimeters_to(end: End, segments: [Segment], shift: Nanoseconds) -> Int {
  // What's left is how much `shift` exceeds that of a leak at the start of the segment.
  var left = shift + segments.sum(segment => end.time_after(segment)), start = 0
  for segment in segments {
    through = end.time_before(segment) + end.time_after(segment)
    if left <= through {
      return start + offset_in(end, segment, left - end.time_after(segment))
    }

    left -= through
    start += segment.length.units
  }

  panic("a shift within the shortest crossing time falls in some segment")
}

// Finds where a leak's own segment adds `added` to its shift. That segment has one speed on both
// sides of the leak, so it adds nothing at its middle, and it goes with the side that has more of
// it.
fn offset_in(end: End, segment: Segment, added: Nanoseconds) -> Int {
  time = if added >= 0 { end.time_before(segment) } else { end.time_after(segment) }
  outward: Round = if end is :nearest { :floor } else { :ceiling }
  segment.length.units.mul_div(time + added, 2 * time, outward)
    else panic("the offset is within the segment")
}
