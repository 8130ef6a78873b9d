import ./fixtures { iron, millisecond, mixed_pipe, pipe_of, plastic }

test "in one material, no shift is the middle" {
  expect pipe_of([iron]).spot_for(0) == Spot { distance: 30, segment: 0, offset: 30 }
}

test "in mixed materials, travel time is worked out segment by segment" {
  pipe = mixed_pipe()
  expect pipe.length() == 100
  expect pipe.crossing_time() == 150 * millisecond

  // The average speed would put these at 50 m and 16.7 m.
  expect pipe.spot_for(0) == Spot { distance: 70, segment: 1, offset: 10 }
  expect pipe.spot_for(-100 * millisecond) == Spot { distance: 30, segment: 0, offset: 30 }
}

test "a joint belongs to the segment before it" {
  expect mixed_pipe().spot_for(-50 * millisecond) == Spot { distance: 60, segment: 0, offset: 60 }
}

test "the largest shifts are the two ends, and a larger one is nowhere" {
  pipe = mixed_pipe()
  expect pipe.spot_for(-150 * millisecond)?.distance == 0
  expect pipe.spot_for(150 * millisecond)?.distance == 100

  too_large = each(150 * millisecond + 1, -150 * millisecond - 1, Int.min_value(), Int.max_value())
  expect pipe.spot_for(too_large) is none
}

test "a pipe has at least one segment, and a limited length" {
  longest = Segment { material: "", length: max_length, speed: each(1, 100_000) }
  pipe = pipe_of([longest])
  expect pipe.spot_for(pipe.crossing_time())?.distance == max_length
  expect Pipe.of([longest, iron]) is none
  expect Pipe.of([]) is none
}

test "the shortest and longest crossing times go by each segment's own tolerance" {
  pipe = pipe_of([Segment { ..iron, tolerance: 25 }, Segment { ..plastic, tolerance: 50 }, iron])
  expect pipe.has_tolerance() and pipe.crossing_time() == 200 * millisecond
  expect pipe.shortest_crossing() == 40 * millisecond + 66_666_666 + 50 * millisecond
  expect pipe.longest_crossing() == 66_666_666 + 200 * millisecond + 50 * millisecond
}

test "with no tolerance, there's just one crossing time" (length: Length, speed: Speed) {
  pipe = pipe_of([Segment { material: "", length, speed }])
  expect not pipe.has_tolerance()
  expect pipe.shortest_crossing() == pipe.crossing_time() == pipe.longest_crossing()
}

test "the longest and slowest pipe has crossing times" {
  pipe = pipe_of([Segment { material: "", length: max_length, speed: 1, tolerance: 50 }])
  expect pipe.shortest_crossing() == 66_666_666_666_666
  expect pipe.longest_crossing() == 200_000 * nanoseconds_per_second
}

// This goes the other way, from a place to its shift, and in floats.
test "a leak is found again from the shift that it causes" (
  first: (u8, u8),
  others: List<(u8, u8)>,
  place: u16,
) {
  sizes = ([first] + others).map(((length, speed)) => (Int(length) + 1, 200 + 20 * Int(speed)))
  leak = F64(sizes.sum(size => size.0)) * (F64(place) + 0.5) / 65_536.0

  var start = 0.0, seconds = 0.0
  for (length, speed) in sizes {
    toward_first = (leak - start).clamp(0.0, F64(length))
    seconds += (toward_first - (F64(length) - toward_first)) / F64(speed)
    start += F64(length)
  }

  pipe = pipe_of(sizes.map(((length, speed)) => Segment {
    material: "",
    length: Meters.units(length * 1000),
    speed: MetersPerSecond.units(speed * 1000),
  }))

  shift = (seconds * 1e9).round().to_int() else panic("the shift is small")
  spot = pipe.spot_for(shift) else panic("the leak is on the pipe")
  expect (F64(spot.distance.units) / 1000.0).is_near(leak, 0.002)
}
