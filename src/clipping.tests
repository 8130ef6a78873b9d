import ./scene { Rush, Scene }

fn first_is_clipped_hum(made: Scene) -> Bool {
  is_clipped_hum(made.channels()[0], scene.sample_rate)
}

test "a slightly clipped hum is found if all else has under a thousandth of its power" {
  (level, expected) = each((25.0, false), (50.0, true))
  var made = Scene()
  made.add_tone(each(50.0, 60.0, 437.3), shift_ms: 0.0, level)
  expect not first_is_clipped_hum(made)
  made.clip_share(0.005)
  expect first_is_clipped_hum(made) == expected
}

test "a hum needn't be so far above the hiss if more of it is clipped" {
  var made = Scene()
  made.add_tone(50.0, shift_ms: 0.0, level: 10.0)
  made.clip_share(0.4)
  expect first_is_clipped_hum(made)
}

test "a hum has to be clipped in over a quarter of the seconds" {
  (start, expected) = each((5.0, true), (6.0, false))
  var made = Scene(seconds: 8)
  made.add_tone(50.0, shift_ms: 0.0, level: 1000.0)
  made.turn_up(start - 0.5, gain: 2.0)
  made.clip(2828.0, 2828.0)
  expect first_is_clipped_hum(made) == expected
}

test "a clipped leak isn't a hum, however narrow and loud it is" {
  var made = Scene(seed: each(0..20), seconds: 8)
  low_hz = made.draw(14.0, 900.0)
  high_hz = low_hz + made.draw(20.0, 900.0)
  made.add_rush(Rush { low_hz, high_hz, level: made.draw(1.0, 1e4), order: 40 }, shift_ms: 10.0)
  made.clip_share(each(0.002, 0.01, 0.3))
  expect not first_is_clipped_hum(made)
}

test "no length or sample rate causes a panic" (levels: List<u8>, rate: u8) {
  samples = levels.flat_map(level => List.filled(5, F32(level % 3)))
  _ = is_clipped_hum(samples, Int(rate) + 1)
}
