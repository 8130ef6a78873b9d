// Works out one segment's speed from a sound behind a sensor, which crosses the whole pipe.
import ./peaks { Peak, Margin }
import ./pipe {
  MetersPerSecond, Nanoseconds, Percent, Pipe, Segment, Sensor, Speed, Tolerance, are_allowed,
  bound_times, shortest_through, time_through,
}
import ./verdict { Verdict, may_be_electrical }

part proofs/measure

// Figures that a pipe's description can take, for the segment that has this index. The speed is in
// whole meters a second, and the tolerance is in tenths of a percent.
pub data Figures { segment: Size, speed: Speed, tolerance: Tolerance }

// A speed holds only if the sound really is from behind that sensor.
pub type Measurement = speed(Figures, behind: Sensor) | too_uncertain | no_shift | nothing_behind

// Measures the segment that has this index. Returns none if the verdict is ambiguous.
pub fn of(pipe: Pipe, index: Size, found: Verdict) -> Measurement? {
  require index < pipe.segments.size
  claim (result is none) == (found is :ambiguous(_))
  claim match found {
    :single(finding) if finding.place is :at_sensor(sensor) => {
      figures = figures_for(pipe.segments, index, finding.peak.shift.abs(), finding.peak.margin)
      match figures {
        none => result == :too_uncertain
        some(_) if is_delayed_interference(finding.peak) => result == :no_shift
        some(right) => result == :speed(right, sensor)
      }
    }
    else => result is none | some(:nothing_behind)
  }

  // Whatever the true speeds are, the percentage covers this segment's.
  claim if result is some(:speed(figures, _)) and found is :single(finding) {
    every times: List<Int> {
      if are_allowed(pipe.segments, times)
          and (times.sum() - finding.peak.shift.abs()).abs() <= finding.peak.margin {
        covers(figures, pipe.segments[index].length.units, times[index])
      }
    }
  }

  if found is :ambiguous(_) { return none }
  :single(finding) = found else return :nothing_behind
  :at_sensor(behind) = finding.place else return :nothing_behind
  figures = figures_for(pipe.segments, index, finding.peak.shift.abs(), finding.peak.margin)
    else return :too_uncertain
  if may_be_moved_interference(finding.peak) { :no_shift } else { :speed(figures, behind) }
}

// A delay that's about the crossing time moves interference to a sensor, where it looks like a
// sound from behind. Nothing moves it if there's no delay, and a peak whose margin reaches zero
// gives no figures anyway. One that does give figures can then have "no shift" only because sound
// crosses the whole pipe in about 0.1 ms, so it's measured.
fn may_be_moved_interference(peak: Peak) -> Bool { peak.delay != 0 and may_be_electrical(peak) }

// Whether there's a delay, and the peak is within 0.1 ms or its margin of zero, with it or without.
spec fn is_delayed_interference(peak: Peak) -> Bool {
  peak.delay != 0
    and min(peak.shift.abs(), (peak.shift - peak.delay).abs()) <= max(100_000, peak.margin)
}

// Whether sound that passes through this many millimeters in this time has a speed within the
// figures' tolerance, whose units are hundred-thousandths of their speed.
spec fn covers(figures: Figures, length: Int, time: Int) -> Bool {
  time * (figures.speed.units * (100_000 - figures.tolerance.units))
    <= length * 1_000_000_000 * 100_000
    <= time * (figures.speed.units * (100_000 + figures.tolerance.units))
}

// Returns none if the other segments could take up all of the crossing time, or if the figures are
// beyond what a description can take.
fn figures_for(
  segments: [Segment],
  index: Size,
  crossing: Nanoseconds,
  margin: Margin,
) -> Figures? {
  require index < segments.size
  claim if result is some(figures) {
    figures.segment == index
      and figures.speed.units % 1000 == 0
      and figures.tolerance.units % 100 == 0
  }

  // The speed is to the nearest 1 m/s, in the time that the others leave at their given speeds.
  claim if result is some(figures) {
    time = crossing - (time_through(segments) - segments[index].travel_time())
    (figures.speed.units - 500) * time
      <= segments[index].length.units * 1_000_000_000
      < (figures.speed.units + 500) * time
  }

  claim if result is some(figures) {
    every times: List<Int> {
      if are_allowed(segments, times) and (times.sum() - crossing).abs() <= margin {
        covers(figures, segments[index].length.units, times[index])
      }
    }
  }

  own = segments[index]

  // The segment's own time is what the others leave.
  least = crossing - margin - sum_of_others(segments, index, other => other.longest_time(:ceiling))
  given = crossing - sum_of_others(segments, index, other => other.travel_time())
  most = crossing + margin - sum_of_others(segments, index, other => other.shortest_time())
  if least <= 0 { return none }

  // Dividing this by a time gives millimeters a second, which are a speed's units.
  span = own.length.units * pipe.nanoseconds_per_second
  whole = (span / given + 500) / 1000
  speed = try Speed.of(MetersPerSecond.units(1000 * whole))
  lowest = span / most
  highest = span.ceil_div(least)

  // A tenth of a percent of the speed is `whole` millimeters a second.
  miss = max(highest - speed.units, speed.units - lowest)
  tenths = miss.ceil_div(whole)
  tolerance = try Tolerance.of(Percent.units(try tenths.checked_mul(100)))
  figures = Figures { segment: index, speed, tolerance }
  prove given > 0
  prove (speed.units - 500) * given <= span < (speed.units + 500) * given
  prove 100_000 * miss <= speed.units * tolerance.units
  prove every times: List<Int> {
    if are_allowed(segments, times) and (times.sum() - crossing).abs() <= margin {
      covers(figures, own.length.units, times[index])
    }
  } by {
    bound_others(segments, times, index)
    prove least <= times[index]
    prove times[index] <= most
    prove lowest * times[index] <= span <= highest * times[index]
    covers_between(figures, own.length.units, times[index], lowest, highest)
  }

  figures
}

fn sum_of_others(
  segments: [Segment],
  index: Size,
  time: fn(Segment) -> Nanoseconds,
) -> Nanoseconds {
  segments.sum(time) - time(segments[index])
}
