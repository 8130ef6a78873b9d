import ./scene { Scene }

fn sound(channels: List<List<F32>>, sample_rate: wav.SampleRate = 8000) -> wav.Sound {
  wav.Sound { sample_rate, channels }
}

const rising: List<F32> = [0.0, 0.5, 0.5]
const falling: List<F32> = [0.5, 0.5, 0.0]

test "two mono sounds and one stereo sound give the same recordings, but for their clocks" {
  expected = Recordings { sample_rate: 8000, first: rising, second: falling }
  expect Recordings.of([sound([rising]), sound([falling])])
    == Recordings { ..expected, timing: Timing { max_drift: 200e-6 } }
  expect Recordings.of([sound([rising, falling])]) == expected
}

test "there must be two channels in all" {
  expect Recordings.of([]) fails :wrong_channels
  expect Recordings.of([sound([rising])]) fails :wrong_channels
  expect Recordings.of([sound([rising, falling]), sound([falling])]) fails :wrong_channels
}

test "recordings that don't belong together are refused" {
  expect Recordings.of([sound([rising]), sound([falling], 4000)]) fails :different_rates
  expect Recordings.of([sound([rising]), sound([[0.5, 0.0]])]) fails :different_lengths
  expect Recordings.of([sound([rising, rising])]) fails :identical
}

// Rounds to whole multiples of `step`, as PCM does. A step of 0 is for floats.
fn saved(samples: [F64], step: F64) -> List<F32> {
  samples.map(sample => F32(if step == 0.0 { sample } else { (sample / step).round() * step }))
}

// The steps of floats, and of PCM with 16 and 8 bits.
const steps = [0.0, 1.0 / 32768.0, 1.0 / 128.0]

test "a copy is refused, whatever its gain, polarity, offset, dither and format" {
  var made = Scene(seed: each(0..10), seconds: 1, hiss: 0.25)
  original = saved(made.first, each(steps))
  gain = each(1.0, -1.0) * made.draw(0.1, 100.0)
  (offset, step, dither) = (each(0.0, 3.3), each(steps), each(0.0, 1.0))
  var edited = List<F64>()
  for sample in original {
    edited.push(gain * F64(sample) + offset + dither * step * (made.rng.float() - made.rng.float()))
  }

  copied = saved(edited, step)
  expect Recordings.of([sound([original, copied])]) fails :copied
  expect Recordings.of([sound([copied, original])]) fails :copied
}

test "two sensors are accepted, however much louder than their hiss the sound that they share is" {
  hiss = 0.005  // That's under one step of 8 bits.
  var made = Scene(seconds: 2, hiss: hiss)
  level = hiss * each(0.0, 1.0, 100.0, 1e4)
  match each(0..3) {
    0 => made.add_leak(shift_ms: 0.0, level)
    1 => made.add_tone(50.0, shift_ms: 0.0, level)
    else => made.add_knock(at_ms: 500, shift_ms: 0, level: 1e4 * level)
  }

  step = each(steps)
  channels: List<List<F32>> = [saved(made.first, step), saved(made.second, step)]
  expect not are_copies(channels[0], channels[1])

  // In 8 bits, the hiss alone has just five values, and is at the outer two for 2% of the time.
  if level == 0.0 and step == 1.0 / 128.0 {
    expect Recordings.of([sound(channels)]) fails :first_clipped
  } else {
    expect Recordings.of([sound(channels)]).first == channels[0]
  }
}

test "a dead sensor is named" {
  expect Recordings.of([sound([[0.25, 0.25, 0.25], rising])]) fails :first_silent
  expect Recordings.of([sound([rising, [0.0, 0.0, 0.0]])]) fails :second_silent
  expect Recordings.of([sound([[], []])]) fails :first_silent
}

test "an overloaded sensor is named, whatever its gain, and even if one side alone is clipped" {
  made = Scene(seconds: 1)
  (gain, lowest) = (each(1.0, -0.01), each(-1.0, -100.0))
  clipped = saved(made.first.map(sample => gain * sample.clamp(lowest, 0.3)), step: 0.0)
  whole = saved(made.second, step: 0.0)
  expect Recordings.of([sound([clipped, whole])]) fails :first_clipped
  expect Recordings.of([sound([whole, clipped])]) fails :second_clipped
}

test "a recording is refused just if over 1% of each quarter is at its highest or lowest value" {
  made = Scene(seconds: 1)
  (spared, count_there, count_elsewhere) = (each(0..4), each(0, 10, 11), each(11, 300))
  var samples = saved(made.first, step: 0.0)
  for quarter in 0..4 {
    count = if quarter == spared { count_there } else { count_elsewhere }
    for number in 0..count {
      samples[1000 * quarter + 3 * number] = if number % 2 == 0 { 9.0 } else { -9.0 }
    }
  }

  sounds = [sound([samples, saved(made.second, step: 0.0)])]
  if count_there > 10 {
    expect Recordings.of(sounds) fails :first_clipped
  } else {
    expect Recordings.of(sounds).first == samples
  }
}

test "a cut takes the same samples from both recordings, and blends what's left" {
  whole = Recordings {
    sample_rate: 8000,
    first: [1.0, 1.0, 9.0, 3.0, 3.0],
    second: [2.0, 2.0, 9.0, 0.0, 0.0],
  }

  expect whole.without(2, 3, blend: 0).first == [1.0, 1.0, 3.0, 3.0]
  expect whole.without(2, 3, blend: 1) == Recordings {
    sample_rate: 8000,
    first: [1.0, 2.0, 3.0],
    second: [2.0, 1.0, 0.0],
    timing: Timing { skipped: 2 },
  }

  expect whole.without(0, 3, blend: 9).first == [3.0, 3.0]
  expect whole.without(2, 5, blend: 9).second == [2.0, 2.0]
}

test "a rotation moves the start of both recordings to their end" {
  whole = Recordings { sample_rate: 8000, first: [1.0, 2.0, 3.0], second: [4.0, 5.0, 6.0] }
  expect whole.rotated(1, blend: 0) == Recordings {
    sample_rate: 8000,
    first: [2.0, 3.0, 1.0],
    second: [5.0, 6.0, 4.0],
    timing: Timing { skipped: 1 },
  }
}

test "retiming changes the second recording's pace, from its start" {
  (drift, cycles_per_sample) = (each(-2e-4, 0.0, 5e-5), each(0.01, 0.4))
  wave =
    List.filled_by(20_000, index => F32(5.0 + (2.0 * pi * cycles_per_sample * F64(index)).sin()))
  retimed = Recordings { sample_rate: 8000, first: wave, second: wave }.retimed(drift)
  expect retimed.first == wave and retimed.second.size == wave.size
  for index in 20..wave.size - 20 {
    angle = 2.0 * pi * cycles_per_sample * F64(index) * (1.0 - drift)
    expect F64(retimed.second[index]).is_near(5.0 + angle.sin(), 0.01)
  }
}

test "retiming may add to the drift between two clocks, but one clock still has none" {
  two = Recordings.of([sound([rising]), sound([falling])])
  expect two.retimed(each(-50e-6, 50e-6)).timing.max_drift.is_near(250e-6, 1e-12)
  expect Recordings.of([sound([rising, falling])]).retimed(50e-6).timing.max_drift == 0.0
}

test "retiming keeps the largest samples finite" {
  square = List.filled_by(100, index => if index % 8 < 4 { F32.max_value() } else { 0.0 })
  retimed = Recordings { sample_rate: 8000, first: square, second: square }.retimed(0.01)
  expect retimed.second.all(sample => sample.is_finite())
}
