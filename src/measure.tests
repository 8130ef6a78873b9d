import random
import ./fixtures { iron, millisecond, mixed_pipe, peak, pipe_of }
import ./true_pipe

const plastic = Segment { ..fixtures.plastic, tolerance: 25 }

fn measured(index: Size, found: [Peak]) -> Measurement? {
  mixed = mixed_pipe(plastic_tolerance: plastic.tolerance)
  of(mixed, index, verdict.judge(mixed, found, 70))
}

test "a sound from behind either sensor gives a speed, and names that sensor" {
  (shift_ms, sensor) = each((-130, Sensor.first), (130, Sensor.second))
  expect measured(1, [peak(shift_ms)])
    == :speed(Figures { segment: 1, speed: 500, tolerance: 0 }, sensor)
}

test "a speed and its sensor go by the corrected shift" {
  expect measured(1, [peak(130).allowing_for(-40 * millisecond)]) == :nothing_behind
  expect measured(1, [peak(-870).allowing_for(1000 * millisecond)])
    == :speed(Figures { segment: 1, speed: 500, tolerance: 0 }, :second)
}

test "a peak with no shift as recorded gives no speed, though the delay puts it at a sensor" {
  delay = each(-140, 140) * millisecond
  expect measured(1, [peak(each(-1, 0, 1), margin_ms: 1).allowing_for(delay)]) == :no_shift
  expect measured(1, [peak(each(-2, 2), margin_ms: 1).allowing_for(delay)]) is some(:speed(_, _))
}

test "with no delay, a pipe that sound crosses in 0.1 ms can be measured" {
  stub = pipe_of([Segment { ..iron, length: 0.12 }])
  found = verdict.judge(stub, [Peak { ..peak(0), shift: 100_000 }], 70)
  expect of(stub, 0, found) == :speed(Figures { segment: 0, speed: 1200, tolerance: 0 }, :second)
}

test "any other lone peak gives none, and nor does no peak" {
  found: List<Peak> = each(
    [],
    [peak(150, clarity: 3.9)],
    [peak(0)],
    [peak(10)],
    [peak(125, margin_ms: 5)],
    [peak(190)],
  )
  expect measured(1, found) == :nothing_behind
}

test "an ambiguous verdict isn't measured" {
  expect measured(1, [peak(-150), peak(each(10, 150))]) is none
}

test "the percentage covers the margin of error and the other segments' tolerances" {
  // The plastic takes 80 to 100 ms, so its speed is from 400 to 500 m/s.
  expect measured(1, [peak(140, margin_ms: 10)])
    == :speed(Figures { segment: 1, speed: 444, tolerance: 12.7 }, :second)

  // This iron takes at least 466.67 ms, so its speed is at most 1286 m/s.
  expect figures_for([Segment { ..iron, length: 600 }, plastic], 0, 600 * millisecond, 0)
    == Figures { segment: 0, speed: 1200, tolerance: 7.2 }
}

test "there's no speed if the other segments could take up all of the time" {
  expect measured(0, [peak(each(130, 133))]) == :too_uncertain
  expect figures_for([iron, plastic], 1, each(40, 50, 60) * millisecond, 10 * millisecond) is none
}

test "a percentage is at most 50" {
  expect figures_for([iron], 0, 60 * millisecond, 20 * millisecond)?.tolerance == 50
  expect figures_for([iron], 0, 60 * millisecond, 20 * millisecond + 1) is none
}

test "a speed is from 1 to 100,000, once it's rounded" {
  expect figures_for([iron], 0, 599_998, 0)?.speed == 100_000
  expect figures_for([iron], 0, 599_997, 0) is none
  expect figures_for([iron], 0, 120_000 * millisecond, 0)
    == Figures { segment: 0, speed: 1, tolerance: 50 }
  expect figures_for([iron], 0, 120_000 * millisecond + 1, 0) is none
}

test "the longest segment's speed is too uncertain if it could take no time" {
  longest = Segment { material: "", length: pipe.max_length, speed: 1 }
  crossing = longest.travel_time()
  expect figures_for([longest], 0, crossing, crossing - each(0, 1)) is none
}

test "the figures are those of the slow model" {
  var rng = random.new(each(0..2000))
  drawn = true_pipe.draw_pipe(edit rng)
  index = rng.below(drawn.segments.size)
  shortest = drawn.shortest_crossing()
  crossing = shortest + rng.below(drawn.longest_crossing() - shortest + 1)
  margin = rng.below(crossing / 50)

  length = F64(drawn.segments[index].length)
  var others = copy drawn.segments
  _ = others.remove(index)
  times = true_pipe.all_allowed(others).flat_map(truth => {
    [crossing - margin, crossing + margin].map(
      time => F64(time) / 1e9 - true_pipe.seconds_through(truth)
    )
  })

  found = figures_for(drawn.segments, index, crossing, margin)
  if times.any(time => time <= 0.0) {
    expect found is none
    return
  }

  given = others.map(other => true_pipe.TrueSegment {
    length: F64(other.length),
    speed: F64(other.speed),
  })

  speed = (length / (F64(crossing) / 1e9 - true_pipe.seconds_through(given))).round()
  miss = times.map(time => (length / time / speed - 1.0).abs()).max_by(share => share)
    else panic("some speeds are allowed")
  tenths = (1000.0 * miss).ceil()
  if speed < 1.0 or speed > 100_000.0 or tenths > 500.0 {
    expect found is none
  } else {
    expect found is some(figures)
      and F64(figures.speed) == speed
      and F64(figures.tolerance.units) == 100.0 * tenths
  }
}
