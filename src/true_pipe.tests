// A slow model of what a pipe's tolerances allow. It's in floats, meters and seconds.
import random
import ./fixtures { pipe_of }
import ./pipe { Meters, MetersPerSecond, Percent, Pipe, Segment }

// A segment as it really is.
pub data TrueSegment { length: F64, speed: F64 }

// Every choice of the lowest, the given or the highest speed for each segment.
pub fn all_allowed(segments: [Segment]) -> List<List<TrueSegment>> {
  var pipes: List<List<TrueSegment>> = [[]]
  for segment in segments {
    var longer = List<List<TrueSegment>>()
    for side in [-1.0, 0.0, 1.0] {
      speed = F64(segment.speed) * (1.0 + side * F64(segment.tolerance) / 100.0)
      for start in pipes {
        longer.push(start + [TrueSegment { length: F64(segment.length), speed }])
      }
    }

    pipes = longer
  }

  pipes
}

pub fn seconds_through(segments: [TrueSegment]) -> F64 {
  var seconds = 0.0
  for segment in segments { seconds += segment.length / segment.speed }
  seconds
}

// The distance of the leak that causes this shift.
pub fn place_for(segments: [TrueSegment], shift: F64) -> F64 {
  var to_first = (seconds_through(segments) + shift) / 2.0, distance = 0.0
  for segment in segments {
    distance += (to_first * segment.speed).clamp(0.0, segment.length)
    to_first -= segment.length / segment.speed
  }

  distance
}

// Draws from one to four segments, of which about one in six has no tolerance.
pub fn draw_pipe(edit rng: random.Rng) -> Pipe {
  var segments = List<Segment>()
  for _ in 0..=rng.below(4) {
    segments.push(Segment {
      material: "",
      length: Meters.units(500 + rng.below(200_000)),
      speed: MetersPerSecond.units(200_000 + rng.below(1_300_000)),
      tolerance: Percent.units(max(rng.below(60_001) - 10_000, 0)),
    })
  }

  pipe_of(segments)
}
