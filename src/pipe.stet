// The pipe between the two sensors, and how a time shift maps to a place on it.
//
// Lengths are whole millimeters and times are whole nanoseconds, so the arithmetic is exact and
// can be proved.

pub type Meters = Decimal(3)
pub type MetersPerSecond = Decimal(3)
pub type Nanoseconds = Int
pub type Percent = Decimal(3)

// These limits are far beyond any real survey. They keep the arithmetic from overflowing.
pub const max_length: Meters = 100_000
pub type Length = Meters where 0 < it <= max_length, "must be above 0 and at most 100000"
pub type Speed = MetersPerSecond where 1 <= it <= 100_000, "must be from 1 to 100000"

// How far a segment's true speed may be from the given one, to either side.
pub type Tolerance = Percent where 0 <= it <= 50, "must be from 0 to 50"

pub const nanoseconds_per_second = 1_000_000_000

pub type Sensor = first | second

pub data Segment { material: Text, length: Length, speed: Speed, tolerance: Tolerance = 0 }

// The time that sound takes to pass through the whole segment, rounded down.
pub fn Segment.travel_time(self) -> Nanoseconds {
  claim result * @speed.units <= @length.units * 1_000_000_000 < (result + 1) * @speed.units
  claim result > 0

  @length.units * nanoseconds_per_second / @speed.units
}

// The travel time at the highest speed that the tolerance allows, rounded down.
pub fn Segment.shortest_time(self) -> Nanoseconds {
  claim 0 < result <= @travel_time()
  claim every time: Int { (time >= result) == is_slow_enough(self, time) }

  @time_at(100 + @tolerance, :floor)
}

// The travel time at the lowest speed that the tolerance allows.
pub fn Segment.longest_time(self, rounding: Round) -> Nanoseconds {
  claim if rounding is :floor | :ceiling { result >= @travel_time() }
  claim if rounding is :ceiling {
    every time: Int { (time <= result) == is_fast_enough(self, time) }
  }

  @time_at(100 - @tolerance, rounding)
}

// The travel time if the true speed is this percentage of the given one.
fn Segment.time_at(self, share: Percent, rounding: Round) -> Nanoseconds {
  whole: Percent = 100
  (@length.units * nanoseconds_per_second).mul_div(
    whole.units,
    @speed.units * share.units,
    rounding,
  ) else panic("sound passes through a segment in under three days")
}

// These say whether a true travel time, rounded either way to the nanosecond, is within a segment's
// tolerance. A tolerance's units are hundred-thousandths of the speed.
spec fn is_slow_enough(segment: Segment, time: Int) -> Bool {
  (time + 1) * (segment.speed.units * (100_000 + segment.tolerance.units))
    > segment.length.units * 1_000_000_000 * 100_000
}

spec fn is_fast_enough(segment: Segment, time: Int) -> Bool {
  (time - 1) * (segment.speed.units * (100_000 - segment.tolerance.units))
    < segment.length.units * 1_000_000_000 * 100_000
}

// Whether these could be the segments' true travel times. None depends on another.
pub spec fn are_allowed(segments: [Segment], times: [Int]) -> Bool {
  times.size == segments.size and every index, segment in segments {
    is_slow_enough(segment, times[index]) and is_fast_enough(segment, times[index])
  }
}

// The true time through any run of segments is between its two extremes.
pub proof fn bound_times(segments: [Segment], times: [Int], start: Int, end: Int) {
  require are_allowed(segments, times) and 0 <= start <= end <= segments.size
  claim shortest_through(segments[start..end]) <= times[start..end].sum()
  claim times[start..end].sum()
    <= segments[start..end].sum(segment => segment.longest_time(:ceiling))

  if start < end { bound_times(segments, times, start, end - 1) }
}

// The segments are in order, from the first sensor to the second.
pub type Pipe { pub readonly segments: List<Segment> }
  claim @segments.size > 0

// Returns none if there are no segments, or if together they're longer than `max_length`.
pub fn Pipe.of(take segments: List<Segment>) -> Pipe? {
  claim (result is none)
    == ((old segments).is_empty() or millimeters_in(old segments) > 100_000_000)
  claim if result is some(pipe) { pipe.segments == old segments }

  if segments.is_empty() or segments.sum(segment => segment.length) > max_length { return none }
  Pipe { segments }
}

pub fn Pipe.length(self) -> Meters { @segments.sum(segment => segment.length) }

pub fn Pipe.has_tolerance(self) -> Bool {
  claim result == not every segment in @segments { segment.tolerance == 0 }

  @segments.any(segment => segment.tolerance > 0)
}

// The time that sound takes from one sensor to the other, at the given speeds.
pub fn Pipe.crossing_time(self) -> Nanoseconds {
  claim result == time_through(@segments) and result > 0

  @segments.sum(segment => segment.travel_time())
}

// These two are rounded as `crossing_time` is, so with no tolerance all three are the same.
pub fn Pipe.shortest_crossing(self) -> Nanoseconds {
  claim result == shortest_through(@segments) and 0 < result <= time_through(@segments)
  claim if not @has_tolerance() { result == time_through(@segments) }

  @segments.sum(segment => segment.shortest_time())
}

pub fn Pipe.longest_crossing(self) -> Nanoseconds {
  claim result == longest_through(@segments) and result >= time_through(@segments)
  claim if not @has_tolerance() { result == time_through(@segments) }

  @segments.sum(segment => segment.longest_time(:floor))
}

// A place on the pipe. `distance` is from the first sensor, and `offset` is from the start of the
// segment that has this index.
pub data Spot { distance: Meters, segment: Size, offset: Meters }

pub spec fn time_through(segments: [Segment]) -> Int {
  segments.sum(segment => segment.travel_time())
}

pub spec fn shortest_through(segments: [Segment]) -> Int {
  segments.sum(segment => segment.shortest_time())
}

pub spec fn longest_through(segments: [Segment]) -> Int {
  segments.sum(segment => segment.longest_time(:floor))
}

pub spec fn millimeters_in(segments: [Segment]) -> Int {
  segments.sum(segment => segment.length.units)
}

// Whether a leak at `spot` would be heard `shift` later at the first sensor than at the second. The
// spot may be short of the exact place by up to a millimeter.
pub spec fn explains(segments: [Segment], spot: Spot, shift: Int) -> Bool {
  if spot.segment >= segments.size { return false }
  here = segments[spot.segment]
  before = segments[..spot.segment]

  // Sound takes `time_through(before) + t` to the first sensor, where t is its time in this
  // segment, and the rest of the crossing time to the second. The shift is their difference.
  twice_t = shift + time_through(segments) - 2 * time_through(before)
  spot.distance.units == millimeters_in(before) + spot.offset.units
    and 0 <= spot.offset <= here.length
    and 2 * spot.offset.units * 1_000_000_000 <= twice_t * here.speed.units
    and twice_t * here.speed.units < 2 * (spot.offset.units + 1) * 1_000_000_000
}

// Finds the place whose sound reaches the first sensor `shift` later than it reaches the second.
// Returns none if the shift is too large for the pipe to explain.
pub fn Pipe.spot_for(self, shift: Nanoseconds) -> Spot? {
  claim (result is none) == (shift.abs() > time_through(@segments))
  claim if result is some(spot) { explains(@segments, spot, shift) }

  // Nobody is sent to dig outside the two sensors.
  claim if result is some(spot) { 0 <= spot.distance.units <= millimeters_in(@segments) }

  crossing = @crossing_time()
  if shift < -crossing or shift > crossing { return none }

  // The sound's time to the first sensor is half of `crossing + shift`. Keeping it doubled avoids
  // rounding it.
  var twice_left = crossing + shift, start: Meters = 0
  for index, segment in @segments {
    // What's left is the time that the earlier segments don't account for.
    invariant twice_left == crossing + shift - 2 * time_through(@segments[..index])
    invariant twice_left >= 0 and start.units == millimeters_in(@segments[..index])

    twice_through = 2 * segment.travel_time()
    if twice_left <= twice_through {
      offset = Meters.units(twice_left * segment.speed.units / (2 * nanoseconds_per_second))
      return Spot { distance: start + offset, segment: index, offset }
    }

    twice_left -= twice_through
    start += segment.length
  }

  panic("a shift within the crossing time falls in some segment")
}
