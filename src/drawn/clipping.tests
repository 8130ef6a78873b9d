// Draws hums, leaks and passing noises that overload the recorder.
import ../recordings
import ../scene { Scene }
import ./helpers { are_near, distances_in, shift_ms_at }

test "a hum is never listed, however much it overloads either recorder" {
  var made = Scene(seed: each(0..40), seconds: 8)
  level = made.draw(30.0, 30_000.0)
  made.add_buzz(made.draw(45.0, 65.0), harmonics: 1, level, drift_hz: made.draw(0.001, 0.1))
  made.clip(level / made.draw(0.8, 10.0), level / made.draw(0.8, 10.0))
  expect (distances_in(made) catch recordings.Problem(_) { [] }).is_empty()
}

test "a hum never gets a position, however slightly it's clipped, and for however long" {
  set_time_limit(120s)
  var made = Scene(seed: each(0..25), seconds: 8)
  (hz, harmonics) = (made.draw(45.0, 65.0), made.rng.between(1, 12))
  (level, drift_hz) = (made.draw(100.0, 100_000.0), made.draw(0.01, 0.1))
  made.add_buzz(hz, harmonics, level, drift_hz, shift_ms: made.draw(1.0, 20.0))
  if each(false, true) {
    made.turn_up(start: made.draw(2.0, 3.0), gain: made.draw(3.0, 100.0))
    made.clip_share(made.draw(0.01, 0.55))
  } else {
    made.clip_share(made.draw(0.0005, 0.01))
  }

  expect (distances_in(made) catch recordings.Problem(_) { [] }).all(distance => distance is none)
}

test "a leak is found under a slightly clipped hum, or an unclipped one that's far louder" {
  var made = Scene(seed: each(0..6), seconds: 8)
  made.add_rush(scene.Rush { low_hz: 50.0, high_hz: 1500.0, level: 1.0 }, shift_ms_at(30.0))
  is_clipped = each(false, true)
  level = if is_clipped { made.draw(2.0, 15.0) } else { made.draw(100.0, 1000.0) }
  made.add_tone(made.draw(45.0, 65.0), shift_ms: 5.0, level)
  if is_clipped { made.clip_share(0.005) }
  expect are_near(distances_in(made), [30.0], tolerance: 0.1)
}

test "a leak is found though a passing hum is clipped" {
  var made = Scene(seed: each(0..3), seconds: 30)
  made.add_rush(scene.Rush { low_hz: 50.0, high_hz: 1500.0, level: 1.0 }, shift_ms_at(30.0))
  var pump = Scene(seconds: 5, hiss: 0.0)
  pump.add_tone(made.draw(45.0, 65.0), shift_ms: 5.0, level: 1000.0)
  start = made.rng.below(25 * scene.sample_rate)
  for index in 0..pump.first.size {
    made.first[start + index] += pump.first[index]
    made.second[start + index] += pump.second[index]
  }

  made.clip(1400.0, 1400.0)
  expect are_near(distances_in(made), [30.0], tolerance: 0.1)
}

test "a hum or a leak is refused if over 1% of it is clipped, all through" {
  var made = Scene(seed: each(0..10), seconds: 4)
  level = made.draw(1.0, 30_000.0)
  if each(false, true) {
    made.add_rush(scene.Rush { low_hz: 50.0, high_hz: 1500.0, level }, shift_ms_at(30.0))
  } else {
    made.add_buzz(made.draw(45.0, 65.0), made.rng.between(1, 12), level, drift_hz: 0.01)
  }

  made.clip_share(made.draw(0.015, 0.5))
  expect made.recordings() fails :first_clipped
}

test "a leak is found though its loudest samples are clipped, or all those of a passing noise" {
  var made = Scene(seed: each(0..10), seconds: 10)
  made.add_rush(scene.Rush { low_hz: 50.0, high_hz: 1500.0, level: 1.0 }, shift_ms_at(30.0))
  if each(false, true) {
    truck = scene.Rush { low_hz: 20.0, high_hz: 800.0, level: 1000.0 }
    made.add_passing(truck, shift_ms: 0.0, start: made.draw(0.1, 6.0), seconds: 4.0)
  }

  // A full scale of 3.9 clips 0.6% of the leak and the hiss.
  made.clip(made.draw(3.9, 6.0), made.draw(3.9, 6.0))
  expect are_near(distances_in(made), [30.0], tolerance: 0.1)
}
