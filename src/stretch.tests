import random
import ./fixtures { millisecond, pipe_of }
import ./true_pipe

// Sound takes 120 ms through this, at the given speed.
fn iron(tolerance: pipe.Tolerance) -> Segment {
  Segment { material: "iron", length: 120, speed: 1000, tolerance }
}

test "a segment has one speed on both sides of a leak, so its middle doesn't move" {
  loose = pipe_of([iron(50)])
  expect around(loose, 0, 0) == Stretch { nearest: 60, farthest: 60 }
  expect around(loose, 20 * millisecond, 0) == Stretch { nearest: 65, farthest: 75 }
}

test "one segment can be slow while another is fast" {
  expect around(pipe_of([iron(20), iron(20)]), 0, 0) == Stretch { nearest: 100, farthest: 140 }
}

test "the margin of error widens a stretch, whose ends are rounded outward" {
  exact = pipe_of([iron(0)])
  expect around(exact, -40 * millisecond, millisecond) == Stretch { nearest: 39.5, farthest: 40.5 }
  expect around(exact, -40 * millisecond, 1) == Stretch { nearest: 39.9, farthest: 40.1 }
}

test "the longest pipe has a stretch at any speed" {
  longest = Segment {
    material: "",
    length: pipe.max_length,
    speed: each(1, 100_000),
    tolerance: 50,
  }

  loose = pipe_of([longest])
  expect around(loose, 0, loose.shortest_crossing() - 1)
    == Stretch { nearest: 0, farthest: pipe.max_length }
}

test "a stretch has every place that the allowed speeds give, and under 0.1 m more at each end" {
  var rng = random.new(each(0..2000))
  drawn = true_pipe.draw_pipe(edit rng)
  shortest = drawn.shortest_crossing()
  shift = rng.below(2 * shortest - 1) - (shortest - 1)
  margin = rng.below(shortest - shift.abs()) / (1 + rng.below(100))
  places = true_pipe.all_allowed(drawn.segments).flat_map(truth => {
    [shift - margin, shift + margin].map(time => true_pipe.place_for(truth, F64(time) / 1e9))
  })

  nearest = places.min_by(place => place) else panic("some speeds are allowed")
  farthest = places.max_by(place => place) else panic("some speeds are allowed")
  found = around(drawn, shift, margin)
  expect found.nearest.units % 100 == 0 and found.farthest.units % 100 == 0

  // Rounding the travel times outward can add a few micrometers.
  expect 0.0 <= nearest - F64(found.nearest) < 0.100_01
  expect 0.0 <= F64(found.farthest) - farthest < 0.100_01
}
