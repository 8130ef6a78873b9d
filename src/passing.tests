import ./scene { Rush, Scene }

const white = Rush { low_hz: 1.0, high_hz: 2000.0, level: 20.0 }

// Whether the noise that's found covers these seconds, and less than `slack` more at each end. A
// frame is 0.26 s, and chance can add the one beside it.
fn finds(made: Scene, start: F64, end: F64, slack: F64 = 0.5) -> Bool {
  noise = find(made.recordings(), crossing_seconds: 1.0) else return false
  rate = F64(scene.sample_rate)
  start - slack < F64(noise.start) / rate <= start and end <= F64(noise.end) / rate < end + slack
}

test "steady hiss, hum and leaks have no passing noise" {
  var made = Scene(seed: each(0..5), seconds: each(2, 4, 30))
  made.add_rush(Rush { low_hz: 15.0, high_hz: 40.0, level: 3.0 }, 20.0)
  made.add_tone(50.0, shift_ms: 0.0, level: 100.0)
  expect find(made.recordings(), crossing_seconds: 0.1) is none
}

test "a noise is found from when one sensor hears it until the other no longer does" {
  var made = Scene(seconds: 30)
  made.add_passing(
    Rush { ..white, level: each(2.0, 1e9) },
    shift_ms: 900.0,
    start: 10.0,
    seconds: 5.0,
  )
  expect finds(made, 10.0, 15.9)
}

test "a rumble is found, though it's far quieter than the hiss and a hum" {
  var made = Scene(seconds: 30)
  made.add_tone(50.0, shift_ms: 0.0, level: 30.0)
  rumble = Rush { low_hz: 10.0, high_hz: 30.0, level: 0.4 }
  made.add_passing(rumble, shift_ms: 0.0, start: 20.0, seconds: 5.0, gains: (0.0, 1.0))
  expect finds(made, 20.25, 24.75, slack: 1.0)
}

test "a truck counts for more than a louder knock" {
  var made = Scene(seconds: 30)
  made.add_knock(at_ms: 5000, shift_ms: 0, level: 1e4)
  made.add_passing(white, shift_ms: 0.0, start: 20.0, seconds: 3.0)
  expect finds(made, 20.0, 23.0)
}
