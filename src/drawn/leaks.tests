// Draws leaks of all frequencies, alone and together.
import ../pipe
import ../scene { Scene }
import ./helpers { are_near, distances_in, shift_ms_at, speed }

test "one leak is one leak, whatever its frequencies" {
  var made = Scene(seed: each(0..40), seconds: 16)
  meters = made.draw(5.0, 95.0)
  made.add_rush(
    made.draw_rush(max_low_hz: 400.0, clarity: made.draw(8.0, 16.0)),
    shift_ms_at(meters),
  )
  expect are_near(distances_in(made), [meters])
}

// Draws a leak that's from 1 to 100 times as loud as one with a clarity of 16.
fn draw_loud_rush(edit made: Scene) -> scene.Rush {
  rush = made.draw_rush(max_low_hz: 400.0, clarity: 16.0)
  scene.Rush { ..rush, level: made.draw(1.0, 100.0) * rush.level }
}

test "one very clear leak is one leak, whatever its frequencies" {
  var made = Scene(seed: each(100..120), seconds: 16)
  meters = made.draw(5.0, 95.0)
  made.add_rush(draw_loud_rush(edit made), shift_ms_at(meters))
  expect are_near(distances_in(made), [meters], tolerance: 0.3)
}

test "one octave with sheer edges is one leak, wherever it falls among the bands" {
  (seconds, lowest_hz) = each((10, 30.0), (20, 14.0))
  var made = Scene(seed: each(0..15), seconds)
  low_hz = made.draw(lowest_hz, 1.6 * lowest_hz)
  rush = scene.Rush { low_hz, high_hz: 2.0 * low_hz, level: made.draw(0.5, 10.0), order: 40 }
  made.add_rush(rush, shift_ms_at(30.0))
  expect are_near(distances_in(made), [30.0])
}

// Draws a leak that's this wide at half power, with any edges from gentle to sheer. Its level is
// the hiss's, or up to `max_level` times that.
fn draw_narrow_rush(edit made: Scene, width: F64, max_level: F64) -> scene.Rush {
  low_hz = made.draw(20.0, 1800.0)
  order = made.rng.choice([1, 2, 4, 20]) else panic("there's a choice")
  level = if made.rng.chance(0.3) { 1.0 } else { made.draw(1.0, max_level) }
  scene.Rush { low_hz, high_hz: low_hz + width, level, order, is_resonant: true }
}

test "one leak is one leak, however narrow and loud it is, down to 15 Hz" {
  set_time_limit(120s)
  seed = each(0..40)
  var made = Scene(seed, seconds: 30)
  width = if seed % 2 == 0 { 15.0 } else { made.draw(15.0, 150.0) }
  made.add_rush(draw_narrow_rush(edit made, width, max_level: 1000.0), shift_ms_at(30.0))
  expect are_near(distances_in(made), [30.0], tolerance: 0.3)
}

test "a narrow leak and an equally loud, wide one are two rows" {
  set_time_limit(120s)
  var made = Scene(seed: each(0..16), seconds: 30)
  width = made.draw(15.0, 60.0)
  narrow = draw_narrow_rush(edit made, width, max_level: 30.0)
  low_hz = made.draw(20.0, 400.0)
  made.add_rush(narrow, shift_ms_at(30.0))
  made.add_rush(
    scene.Rush { low_hz, high_hz: 3.0 * low_hz, level: narrow.level },
    shift_ms_at(80.0),
  )
  expect are_near(distances_in(made), [30.0, 80.0])
}

test "one leak is one leak, whatever else it has at higher frequencies" {
  var made = Scene(seed: each(0..25), seconds: 16)
  low = made.draw_rush(max_low_hz: 100.0, clarity: made.draw(8.0, 16.0))
  low_hz = made.draw(low.high_hz, 1200.0)
  high_hz = made.draw(1.2 * low_hz, 1900.0)
  high = scene.Rush { low_hz, high_hz, level: made.draw(0.1, 0.6), order: 8 }
  for rush in [low, high] { made.add_rush(rush, shift_ms_at(30.0)) }
  expect are_near(distances_in(made), [30.0])
}

test "two leaks that sound alike are two rows, whatever their frequencies" {
  var made = Scene(seed: each(0..20), seconds: 16)
  leaks = [made.draw(5.0, 35.0), made.draw(65.0, 95.0)]
  rush = made.draw_rush(max_low_hz: 400.0, clarity: made.draw(9.0, 16.0))
  for meters in leaks { made.add_rush(rush, shift_ms_at(meters)) }
  expect are_near(distances_in(made), leaks)
}

test "two very clear leaks that sound alike are two rows, whatever their frequencies" {
  var made = Scene(seed: each(100..115), seconds: 16)
  leaks = [made.draw(5.0, 35.0), made.draw(65.0, 95.0)]
  rush = draw_loud_rush(edit made)
  for meters in leaks { made.add_rush(rush, shift_ms_at(meters)) }
  expect are_near(distances_in(made), leaks, tolerance: 0.5)
}

test "two leaks that sound different are two rows, unless one is much quieter" {
  var made = Scene(seed: each(0..20), seconds: 16)
  narrow = made.draw_rush(max_low_hz: 60.0, clarity: 16.0)
  wide = made.draw_rush(max_low_hz: 400.0, clarity: made.draw(16.0, 30.0))
  level = max(narrow.level, wide.level)
  (share, rows) = each((1.0, 2), (0.25, 1))
  made.add_rush(scene.Rush { ..wide, level }, shift_ms_at(20.0))
  made.add_rush(scene.Rush { ..narrow, level: share * level }, shift_ms_at(80.0))
  expect are_near(distances_in(made), [20.0, 80.0][..rows])
}

test "the louder of two leaks always has a row, whatever their frequencies" {
  var made = Scene(seed: each(0..20), seconds: 16)
  low = made.draw_rush(max_low_hz: 60.0, clarity: 16.0)
  low_hz = made.draw(100.0, 600.0)
  high = scene.Rush { low_hz, high_hz: made.draw(2.0 * low_hz, 1900.0), level: 1.0, order: 8 }
  (low_level, high_level) = (made.draw(1.0, 10.0), made.draw(1.0, 10.0))
  made.add_rush(scene.Rush { ..low, level: low_level, order: 8 }, shift_ms_at(80.0))
  made.add_rush(scene.Rush { ..high, level: high_level }, shift_ms_at(20.0))
  found = distances_in(made)
  louder = if low_level > high_level { 80.0 } else { 20.0 }
  expect are_near(found, [20.0, 80.0]) or are_near(found, [louder])
}

test "leaks that are close together are all given" {
  var made = Scene(seed: each(0..10), seconds: 8)
  rush = scene.Rush { low_hz: 30.0, high_hz: made.draw(300.0, 1500.0), level: made.draw(0.5, 3.0) }
  gap = made.draw(2.0, 6.0) / rush.high_hz * speed / 2.0
  leaks = List.filled_by(each(2, 3), number => 40.0 + F64(number) * gap)
  for meters in leaks { made.add_rush(rush, shift_ms_at(meters)) }
  expect are_near(distances_in(made), leaks, tolerance: gap / 4.0)
}

test "a faint leak that's spread over all frequencies is found" {
  var made = Scene(seed: each(0..10), seconds: 8)
  made.add_rush(scene.Rush { low_hz: 20.0, high_hz: 1900.0, level: 0.34 }, shift_ms_at(30.0))
  expect are_near(distances_in(made), [30.0], tolerance: 0.1)
}

test "a sound from outside the sensors never gets a position, however short the pipe" {
  length: pipe.Length = each(3, 10, 30)
  var made = Scene(seed: each(0..20), seconds: 8)
  rush = made.draw_rush(max_low_hz: 100.0, clarity: made.draw(5.0, 16.0))

  // A shift can also be a little too large, as when the speed that's given is too high.
  crossings = made.rng.choice([-1.0, 1.0, -1.03, 1.03]) else panic("there's a choice")
  made.add_rush(rush, crossings * shift_ms_at(F64(length), F64(length)))
  expect distances_in(made, length).all(distance => distance is none)
}

test "a leak that's one peak's width inside a sensor gets a position" {
  var made = Scene(seed: each(0..20), seconds: 8)
  rush = made.draw_rush(max_low_hz: 100.0, clarity: made.draw(8.0, 16.0))
  width = speed / 2.0 / (rush.high_hz - rush.low_hz)
  made.add_rush(rush, shift_ms_at(width, length: 30.0))
  expect are_near(distances_in(made, length: 30), [width], tolerance: width / 4.0)
}
