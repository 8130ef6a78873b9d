// Works out one segment's speed from a sound behind a sensor, which crosses the whole pipe.
import ./peaks { Spread }
import ./pipe { MetersPerSecond, Nanoseconds, Percent, Pipe, Segment, Speed, Tolerance }
import ./verdict { Verdict }

// Figures that a pipe's description can take, for the segment that has this index. The speed is in
// whole meters a second, and the tolerance is in tenths of a percent.
pub data Figures { segment: Size, speed: Speed, tolerance: Tolerance }

pub type Measurement = speed(Figures) | too_uncertain | nothing_behind

// Measures the segment that has this index. Returns none if the verdict is ambiguous.
pub fn of(pipe: Pipe, index: Size, found: Verdict) -> Measurement? {
  require index < pipe.segments.size

  match found {
    :ambiguous(_) => none
    :single(finding) if finding.place is :at_first_sensor | :at_second_sensor => {
      figures = figures_for(pipe.segments, index, finding.peak.shift.abs(), finding.peak.error)
        else return :too_uncertain
      :speed(figures)
    }
    :single(_) | :no_clear_peak => :nothing_behind
  }
}

// Returns none if the other segments could take up all of the crossing time, or if the figures are
// beyond what a description can take.
fn figures_for(segments: [Segment], index: Size, crossing: Nanoseconds, error: Spread) -> Figures? {
  own = segments[index]
  others = segments[..index] + segments[index + 1..]

  // The segment's own time is what the others leave.
  least = crossing - error - others.sum(other => other.longest_time(:ceiling))
  given = crossing - others.sum(other => other.travel_time())
  most = crossing + error - others.sum(other => other.shortest_time())
  if least <= 0 { return none }

  // Dividing this by a time gives millimeters a second, which are a speed's units.
  span = own.length.units * pipe.nanoseconds_per_second
  whole = (span / given + 500) / 1000
  speed = try Speed.of(MetersPerSecond.units(1000 * whole))

  // A tenth of a percent of the speed is `whole` millimeters a second.
  miss = max(span.ceil_div(least) - speed.units, speed.units - span / most)
  tenths = miss.ceil_div(whole)
  tolerance = try Tolerance.of(Percent.units(try tenths.checked_mul(100)))
  Figures { segment: index, speed, tolerance }
}
