// Works out how far along the pipe a leak could be, when the speeds and the shift aren't exact.
import ./peaks { Margin }
import ./pipe {
  Meters, Nanoseconds, Pipe, Segment, Spot, are_allowed, bound_times, millimeters_in,
  shortest_through,
}

part proofs/stretch

// Both ends are distances from the first sensor, in whole tenths of a meter.
pub data Stretch { nearest: Meters, farthest: Meters }

type End = nearest | farthest

const millimeters_per_tenth = 100

// Covers each place that any allowed speeds give, for any shift within `margin` of this one.
pub fn around(pipe: Pipe, shift: Nanoseconds, margin: Margin) -> Stretch {
  require shift.abs() + margin < pipe.shortest_crossing()
  claim result.nearest.units % 100 == 0 and result.farthest.units % 100 == 0 and result.nearest >= 0

  // Whatever the true speeds are, a leak whose shift is within the margin is within the stretch.
  claim every times: List<Int> {
    every leak: Spot {
      if are_allowed(pipe.segments, times)
          and causes(pipe.segments, times, leak, shift - margin, shift + margin) {
        result.nearest <= leak.distance <= result.farthest
      }
    }
  }

  nearest = spot_at(:nearest, pipe.segments, shift - margin)
  farthest = spot_at(:farthest, pipe.segments, shift + margin)
  prove every times: List<Int> {
    every leak: Spot {
      if are_allowed(pipe.segments, times)
          and causes(pipe.segments, times, leak, shift - margin, shift + margin) {
        nearest.distance <= leak.distance <= farthest.distance
      }
    }
  } by {
    if are_allowed(pipe.segments, times)
        and causes(pipe.segments, times, leak, shift - margin, shift + margin) {
      none_is_beyond(:nearest, pipe.segments, times, leak, shift - margin, shift + margin, nearest)
      none_is_beyond(
        :farthest,
        pipe.segments,
        times,
        leak,
        shift - margin,
        shift + margin,
        farthest,
      )
    }
  }

  Stretch {
    nearest: Meters.units(nearest.distance.units - nearest.distance.units % millimeters_per_tenth),
    farthest: Meters.units(farthest.distance.units.round_up(millimeters_per_tenth)),
  }
}

// Whether a leak has a shift from `least` to `most`, if these are the true travel times. Its own
// segment's time is shared between the two sensors, in proportion to the length on each side.
spec fn causes(segments: [Segment], times: [Int], leak: Spot, least: Int, most: Int) -> Bool {
  if leak.segment >= segments.size or times.size != segments.size { return false }
  length = segments[leak.segment].length.units
  others = times[..leak.segment].sum() - times[leak.segment + 1..].sum()
  own_by_length = (2 * leak.offset.units - length) * times[leak.segment]
  is_on(segments, leak) and (least - others) * length <= own_by_length <= (most - others) * length
}

spec fn is_on(segments: [Segment], spot: Spot) -> Bool {
  spot.segment < segments.size
    and 0 <= spot.offset <= segments[spot.segment].length
    and spot.distance.units == millimeters_in(segments[..spot.segment]) + spot.offset.units
}

// For one shift, a leak is nearest if sound is slow in the segments before it, and fast in those
// after it. For the farthest, it's the other way around.
fn End.time_before(self, segment: Segment) -> Nanoseconds {
  if self is :nearest { segment.longest_time(:ceiling) } else { segment.shortest_time() }
}

fn End.time_after(self, segment: Segment) -> Nanoseconds {
  if self is :nearest { segment.shortest_time() } else { segment.longest_time(:ceiling) }
}

// The shift of a leak at the start of this segment, at the speeds that suit this end.
spec fn shift_at_joint(end: End, segments: [Segment], index: Int) -> Int {
  if not (0 <= index <= segments.size) { return 0 }
  segments[..index].sum(segment => end.time_before(segment))
    - segments[index..].sum(segment => end.time_after(segment))
}

spec fn is_end(end: End, segments: [Segment], shift: Int, spot: Spot) -> Bool {
  if not is_on(segments, spot) { return false }
  here = segments[spot.segment]
  left = shift - shift_at_joint(end, segments, spot.segment)
  0 < left <= end.time_before(here) + end.time_after(here)
    and spot.offset.units == offset_in(end, here, left - end.time_after(here))
}

// Finds the nearest or the farthest place that could cause this shift, rounded outward.
fn spot_at(end: End, segments: [Segment], shift: Nanoseconds) -> Spot {
  proved require shift.abs() < shortest_through(segments)
  claim is_end(end, segments, shift, result)

  var left = shift + segments.sum(segment => end.time_after(segment)), start: Meters = 0
  for index, segment in segments {
    invariant left == shift - shift_at_joint(end, segments, index) and left > 0
    invariant start.units == millimeters_in(segments[..index])

    through = end.time_before(segment) + end.time_after(segment)
    if left <= through {
      offset = Meters.units(offset_in(end, segment, left - end.time_after(segment)))
      return Spot { distance: start + offset, segment: index, offset }
    }

    left -= through
    start += segment.length
  }

  panic("a shift within the shortest crossing time falls in some segment")
}

// Finds where a leak's own segment adds `added` to its shift. That segment has one speed on both
// sides of the leak, so it adds nothing at its middle, and it goes with the side that has more of
// it.
fn offset_in(end: End, segment: Segment, added: Nanoseconds) -> Int {
  time = if added >= 0 { end.time_before(segment) } else { end.time_after(segment) }
  outward: Round = if end is :nearest { :floor } else { :ceiling }
  segment.length.units.mul_div(time + added, 2 * time, outward)
    else panic("the offset is within the segment")
}
