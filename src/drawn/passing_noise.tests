// Draws noises that pass, or come and go.
import ../scene { Scene }
import ./helpers { add_truck, are_near, distances_in, draw_traffic, shift_ms_at, speed }

test "a truck doesn't hide a leak near the end of a long pipe" {
  var made = Scene(seconds: 30)
  made.add_rush(made.draw_rush(max_low_hz: 100.0, clarity: 15.0), shift_ms_at(10.0, length: 700.0))
  truck = scene.Rush { low_hz: 10.0, high_hz: 500.0, level: 1000.0 }
  made.add_passing(truck, each(0.0, 2000.0), start: 2.5 * F64(each(0..10)), seconds: 5.0)
  expect are_near(distances_in(made, length: 700), [10.0])
}

test "a truck doesn't hide a leak if the delay and the crossing time add up to nearly 2 s" {
  set_time_limit(120s)
  var made = Scene(seconds: 30)
  made.add_rush(made.draw_rush(max_low_hz: 100.0, clarity: 15.0), shift_ms_at(10.0, length: 340.0))
  truck = scene.Rush { low_hz: 10.0, high_hz: 500.0, level: 1000.0 }
  (shift_ms, delay_ms) = each((-970.0, 1000), (970.0, -1000))
  made.add_passing(truck, shift_ms, start: 2.5 + 4.0 * F64(each(0..5)), seconds: 5.0)
  made.hold_back(delay_ms)
  expect are_near(distances_in(made, length: 340, delay_ms), [10.0])
}

test "a passing noise neither hides a leak nor moves it" {
  set_time_limit(120s)
  var made = Scene(seed: each(0..40), seconds: 30)
  meters = made.draw(10.0, 90.0)
  rush = made.draw_rush(max_low_hz: 400.0, clarity: 16.0)
  made.add_rush(rush, shift_ms_at(meters))
  [some(before)] = distances_in(made) else panic("the leak is found without the noise")

  // A noise pulls the leak's peak most from just beside it. That peak is about this wide.
  width = speed / 2.0 / (rush.high_hz - rush.low_hz)
  place = if made.rng.chance(0.5) { meters + width / 2.0 } else { made.draw(1.0, 100.0) }
  add_truck(edit made, shift_ms_at(place), seconds: min(made.draw(1.0, 25.0), 5.0), min_level: 0.1)
  expect are_near(distances_in(made), [before], tolerance: width / 20.0)
}

test "a passing noise alone is no location, even if it fills half of the recording" {
  set_time_limit(120s)
  seconds = each(4, 8, 10, 16, 30)
  var made = Scene(seed: each(0..16), seconds)
  shift_ms = shift_ms_at(made.draw(5.0, 95.0))

  // Under 21 s, a piece is shorter than the noise, which then has to be loud enough to be noticed.
  min_level = if seconds < 21 { 2.0 } else { 0.1 }
  add_truck(edit made, shift_ms, seconds: min(5.0, F64(seconds) / 2.0), min_level)
  expect distances_in(made).is_empty()
}

// The pauses of a noise that's quieter still can be lost in the hiss.
test "a passing noise that's too quiet to cut out is no location, whenever it comes" {
  set_time_limit(120s)
  seconds = each(6, 8, 10)
  var made = Scene(seed: each(0..10), seconds)
  rush = scene.Rush { low_hz: made.draw(20.0, 200.0), high_hz: 1500.0, level: made.draw(0.55, 0.8) }
  half = F64(seconds) / 2.0
  (meters, start) = (made.draw(5.0, 95.0), half * made.rng.float())
  made.add_passing(rush, shift_ms_at(meters), start, seconds: half)
  expect distances_in(made).is_empty()
}

test "a leak is found though the sensors are handled at both ends of the recording" {
  var made = Scene(seed: each(0..10), seconds: 10)
  made.add_rush(made.draw_rush(max_low_hz: 400.0, clarity: 12.0), shift_ms_at(30.0))
  for (start, gains) in [(0.0, (1.0, 0.0)), (8.5, (0.0, 1.0))] {
    rush = scene.Rush { low_hz: 20.0, high_hz: 800.0, level: made.draw(2.0, 100.0) }
    made.add_passing(rush, shift_ms: 0.0, start, seconds: 1.5, gains)
  }

  expect are_near(distances_in(made), [30.0])
}

// Adds a sound that comes from one place `count` times, evenly through the recording, and is heard
// for this share of the time.
fn add_bursts(edit made: Scene, rush: scene.Rush, meters: F64, count: Int, share: F64) {
  period = F64(made.first.size / scene.sample_rate) / F64(count)
  for number in 0..count {
    start = period * (F64(number) + made.rng.float() * (1.0 - share))
    made.add_passing(rush, shift_ms_at(meters), start, seconds: share * period)
  }
}

test "a sound that's heard for under half of the time is no location, however often it comes" {
  set_time_limit(120s)
  count = each(1, 2, 3, 5, 12)
  var made = Scene(seed: 10 * count + each(0..5), seconds: 30)
  (meters, share) = (made.draw(5.0, 95.0), made.draw(0.15, 0.5))
  rush = draw_traffic(edit made)
  add_bursts(edit made, rush, meters, count, share)
  expect distances_in(made).is_empty()
}

test "loud hammering is no location, whatever its pace" {
  set_time_limit(120s)
  var made = Scene(seed: each(0..10), seconds: each(10, 30))
  low_hz = made.draw(20.0, 200.0)
  rush = scene.Rush { low_hz, high_hz: made.draw(800.0, 1900.0), level: made.draw(4.0, 100.0) }
  (meters, per_second, share) = (made.draw(5.0, 95.0), made.draw(1.0, 30.0), made.draw(0.1, 0.45))
  made.add_hammering(rush, shift_ms_at(meters), per_second, share)
  expect distances_in(made).is_empty()
}

// The pieces of a recording of 30 s meet at 11 s and at 19 s.
test "a long noise that only just reaches a piece is no location" {
  set_time_limit(120s)
  var made = Scene(seed: each(0..12), seconds: 30)
  (overlap, seconds) = (made.draw(0.1, 0.6), made.draw(13.0, 15.0))
  start = if made.rng.chance(0.5) { 11.0 - overlap } else { 19.0 + overlap - seconds }
  tap = scene.Rush { low_hz: 20.0, high_hz: 800.0, level: made.draw(3.0, 50.0) }
  made.add_passing(tap, shift_ms: 0.0, start, seconds)
  expect distances_in(made).is_empty()
}

test "a sound that comes and goes isn't listed beside a leak, or in its place" {
  set_time_limit(120s)
  var made = Scene(seed: each(0..10), seconds: 30)
  made.add_rush(scene.Rush { low_hz: 100.0, high_hz: 1500.0, level: 0.7 }, shift_ms_at(70.0))
  rush = scene.Rush { low_hz: 100.0, high_hz: 1500.0, level: made.draw(1.0, 3.0) }
  (count, share) = (made.rng.between(3, 8), made.draw(0.2, 0.5))
  add_bursts(edit made, rush, 30.0, count, share)
  expect are_near(distances_in(made), [70.0], tolerance: 0.1)
}

test "a leak whose loudness rises and falls is still a leak" {
  var made = Scene(seed: each(0..10), seconds: 16)
  rush = made.draw_rush(max_low_hz: 400.0, clarity: made.draw(8.0, 30.0))
  made.add_rush(rush, shift_ms_at(30.0))

  // This doubles its power for half of the time.
  count = made.rng.between(1, 8)
  add_bursts(edit made, rush, 30.0, count, share: 0.5)
  expect are_near(distances_in(made), [30.0])
}

test "a faint leak is still found beside a rumble that fills half of the recording" {
  var made = Scene(seed: each(0..10), seconds: 8)
  made.add_rush(scene.Rush { low_hz: 200.0, high_hz: 1900.0, level: 0.4 }, shift_ms_at(30.0))
  rumble = scene.Rush { low_hz: 10.0, high_hz: 50.0, level: 1.0, order: 8 }
  made.add_passing(rumble, shift_ms: 0.0, start: 2.0, seconds: 4.0)
  expect are_near(distances_in(made), [30.0], tolerance: 0.1)
}
