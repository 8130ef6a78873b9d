// Draws whole kinds of recordings, and expects the leaks that were put in them, and nothing else.
import ./fixtures { default_filter, millisecond, mixed_pipe, pipe_of }
import ./pipe { Pipe, Segment }
import ./recordings
import ./scene { Scene }
import ./stretch
import ./survey
import ./verdict
import ./drawn/helpers { add_truck, are_near, distances_in, shift_ms_at, speed }

test "a hum is no location, whatever its waveform and drift" {
  var made = Scene(seed: each(0..12), seconds: each(8, 16))
  hz = made.draw(20.0, 120.0)
  harmonics = made.rng.between(1, 12)
  made.add_buzz(hz, harmonics, level: made.draw(0.1, 500.0), drift_hz: made.draw(0.01, 0.1))
  expect distances_in(made).is_empty()
}

type Unsteadiness = wandering | throbbing | two_pumps

// Adds a hum of any pitch and waveform, from anywhere along the pipe.
fn add_unsteady_hum(edit made: Scene, kind: Unsteadiness, level: F64) {
  hum = scene.Hum {
    hz: made.draw(20.0, 120.0),
    harmonics: min(made.rng.between(1, 12), 8),
    level,
    fall: if made.rng.chance(0.5) { 1.0 } else { 0.0 },
    twist: if made.rng.chance(0.3) { made.draw(0.5, 3.0) } else { 0.0 },
  }

  shift_ms = made.rng.between(-280, 280)
  match kind {
    :wandering => made.add_hum(scene.Hum { ..hum, wander_hz: made.draw(0.1, 0.25) }, shift_ms)
    :throbbing => made.add_hum(scene.Hum { ..hum, throb: made.draw(0.3, 0.6) }, shift_ms)
    :two_pumps => {
      other = scene.Hum {
        ..hum,
        hz: hum.hz - made.draw(0.1, 1.0),
        level: made.draw(0.3, 1.0) * level,
      }

      for pump in [hum, other] { made.add_hum(pump, shift_ms) }
    }
  }
}

test "an unsteady hum is no location, however faint or loud it is" {
  set_time_limit(120s)
  kind = each(Unsteadiness.all)
  var made = Scene(seed: 100 * Int(kind) + each(0..12), seconds: 30)
  add_unsteady_hum(edit made, kind, level: made.draw(0.05, 5000.0))
  expect distances_in(made).is_empty()
}

test "a wide leak is found alone under an unsteady hum" {
  set_time_limit(120s)
  kind = each(Unsteadiness.all)
  var made = Scene(seed: 100 * Int(kind) + each(0..6), seconds: 30)
  low_hz = made.draw(20.0, 200.0)
  rush = scene.Rush { low_hz, high_hz: low_hz + made.draw(250.0, 1300.0), level: 1.0, order: 8 }
  made.add_rush(rush, shift_ms_at(80.0))
  add_unsteady_hum(edit made, kind, level: made.draw(1.0, 100.0))
  expect are_near(distances_in(made), [80.0], tolerance: 0.3)
}

test "a hum is never listed, however much it overloads either recorder" {
  var made = Scene(seed: each(0..40), seconds: 8)
  level = made.draw(30.0, 30_000.0)
  made.add_buzz(made.draw(45.0, 65.0), harmonics: 1, level, drift_hz: made.draw(0.001, 0.1))
  made.clip(level / made.draw(0.8, 10.0), level / made.draw(0.8, 10.0))
  expect (distances_in(made) catch recordings.Problem(_) { [] }).is_empty()
}

test "a hum never gets a position, however slightly it's clipped, and for however long" {
  set_time_limit(120s)
  var made = Scene(seed: each(0..25), seconds: 8)
  (hz, harmonics) = (made.draw(45.0, 65.0), made.rng.between(1, 12))
  (level, drift_hz) = (made.draw(100.0, 100_000.0), made.draw(0.01, 0.1))
  made.add_buzz(hz, harmonics, level, drift_hz, shift_ms: made.draw(1.0, 20.0))
  if each(false, true) {
    made.turn_up(start: made.draw(2.0, 3.0), gain: made.draw(3.0, 100.0))
    made.clip_share(made.draw(0.01, 0.55))
  } else {
    made.clip_share(made.draw(0.0005, 0.01))
  }

  expect (distances_in(made) catch recordings.Problem(_) { [] }).all(distance => distance is none)
}

test "a leak is found under a slightly clipped hum, or an unclipped one that's far louder" {
  var made = Scene(seed: each(0..6), seconds: 8)
  made.add_rush(scene.Rush { low_hz: 50.0, high_hz: 1500.0, level: 1.0 }, shift_ms_at(30.0))
  is_clipped = each(false, true)
  level = if is_clipped { made.draw(2.0, 15.0) } else { made.draw(100.0, 1000.0) }
  made.add_tone(made.draw(45.0, 65.0), shift_ms: 5.0, level)
  if is_clipped { made.clip_share(0.005) }
  expect are_near(distances_in(made), [30.0], tolerance: 0.1)
}

test "a leak is found though a passing hum is clipped" {
  var made = Scene(seed: each(0..3), seconds: 30)
  made.add_rush(scene.Rush { low_hz: 50.0, high_hz: 1500.0, level: 1.0 }, shift_ms_at(30.0))
  var pump = Scene(seconds: 5, hiss: 0.0)
  pump.add_tone(made.draw(45.0, 65.0), shift_ms: 5.0, level: 1000.0)
  start = made.rng.below(25 * scene.sample_rate)
  for index in 0..pump.first.size {
    made.first[start + index] += pump.first[index]
    made.second[start + index] += pump.second[index]
  }

  made.clip(1400.0, 1400.0)
  expect are_near(distances_in(made), [30.0], tolerance: 0.1)
}

test "a hum or a leak is refused if over 1% of it is clipped, all through" {
  var made = Scene(seed: each(0..10), seconds: 4)
  level = made.draw(1.0, 30_000.0)
  if each(false, true) {
    made.add_rush(scene.Rush { low_hz: 50.0, high_hz: 1500.0, level }, shift_ms_at(30.0))
  } else {
    made.add_buzz(made.draw(45.0, 65.0), made.rng.between(1, 12), level, drift_hz: 0.01)
  }

  made.clip_share(made.draw(0.015, 0.5))
  expect made.recordings() fails :first_clipped
}

test "a leak is found though its loudest samples are clipped, or all those of a passing noise" {
  var made = Scene(seed: each(0..10), seconds: 10)
  made.add_rush(scene.Rush { low_hz: 50.0, high_hz: 1500.0, level: 1.0 }, shift_ms_at(30.0))
  if each(false, true) {
    truck = scene.Rush { low_hz: 20.0, high_hz: 800.0, level: 1000.0 }
    made.add_passing(truck, shift_ms: 0.0, start: made.draw(0.1, 6.0), seconds: 4.0)
  }

  // A full scale of 3.9 clips 0.6% of the leak and the hiss.
  made.clip(made.draw(3.9, 6.0), made.draw(3.9, 6.0))
  expect are_near(distances_in(made), [30.0], tolerance: 0.1)
}

test "a drift between the clocks neither splits leaks, nor merges them, nor moves them" {
  set_time_limit(120s)
  var made = Scene(seed: each(0..6), seconds: 30)
  first = made.draw(5.0, 60.0)
  leaks = [first, first + made.draw(2.0, 30.0)][..each(1, 2)]
  rush = scene.Rush {
    low_hz: made.draw(15.0, 200.0),
    high_hz: made.draw(500.0, 1500.0),
    level: made.draw(1.0, 10.0),
  }

  for meters in leaks { made.add_rush(rush, shift_ms_at(meters)) }
  if made.rng.chance(0.5) {
    add_truck(edit made, shift_ms: 0.0, seconds: 5.0, min_level: 2.0)
  }

  made.add_drift(ppm: made.draw(30.0, 200.0) * if made.rng.chance(0.5) { 1.0 } else { -1.0 })
  expect are_near(distances_in(made), leaks, tolerance: 0.2)
}

// The rows for 120 m of iron, which sound crosses in 100 ms.
fn rows_in_iron(heard: recordings.Recordings) -> List<verdict.Finding> {
  iron = pipe_of([Segment { material: "iron", length: 120, speed: 1200 }])
  survey.run(iron, heard, default_filter, 70).verdict.findings()
}

// Stretches, speeds' percentages and the places that are refused are all proved to hold if this
// does.
fn margin_covers(row: verdict.Finding, true_shift_ms: F64) -> Bool {
  (F64(row.peak.shift) - 1e6 * true_shift_ms).abs() <= F64(row.peak.margin)
}

test "with two files, the margin of error covers any drift, whether it's undone or left in" {
  set_time_limit(120s)
  seed = each(0..30)
  var made = Scene(seed, seconds: if seed % 5 == 0 { 12 } else { 30 })
  shift_ms = made.draw(1.0, 200.0) - 100.0
  rush = made.draw_rush(max_low_hz: 200.0, clarity: made.draw(12.0, 40.0))
  made.add_rush(rush, shift_ms)
  if seed % 3 == 0 {
    add_truck(edit made, shift_ms: 0.0, seconds: 4.0, min_level: 2.0)
  }

  ppm = min(made.draw(30.0, 400.0), 200.0)
  made.add_drift(if made.rng.chance(0.5) { ppm } else { -ppm })
  rows = rows_in_iron(made.two_files())
  expect rows.all(row => margin_covers(row, shift_ms))

  // A leak can be lost if the drift smears it by half a cycle in each piece of 8 s.
  expect not rows.is_empty() or 8.0 * ppm * 1e-6 * rush.high_hz > 0.5
}

test "a sound that shows that the clocks agree keeps a narrow margin of error" {
  var made = Scene(seed: each(0..4), seconds: 30)
  made.add_leak(-50.0)
  expect rows_in_iron(made.two_files()) is [row] and row.peak.margin < 200_000
}

test "a low sound's margin of error allows for the worst drift with two files, and none with one" {
  var made = Scene(seconds: 30)
  made.add_rush(scene.Rush { low_hz: 10.0, high_hz: 30.0, level: 1.0, order: 8 }, -50.0)
  ([one], [two]) = (rows_in_iron(made.recordings()), rows_in_iron(made.two_files()))
    else panic("one leak is one row")

  // At 200 ppm, the shift has moved by 3 ms in the middle of the recording.
  expect two.peak.shift == one.peak.shift
    and 3_000_000 <= two.peak.margin - one.peak.margin < 3_100_000
}

// Draws a low sound of two to four octaves, with gentle or sheer edges.
fn draw_low_rush(edit made: Scene) -> scene.Rush {
  low_hz = made.draw(12.0, 30.0)
  order = made.rng.choice([2, 4, 40]) else panic("there's a choice")
  scene.Rush { low_hz, high_hz: low_hz * made.draw(4.0, 16.0), level: made.draw(0.5, 5.0), order }
}

// Sounds whose shifts differ by less than about this can pass for one.
fn peak_width_ms(rush: scene.Rush) -> F64 { 1000.0 / (rush.high_hz - rush.low_hz) }

test "the margin of error allows for a neighbor, whether that's as loud or too quiet to list" {
  set_time_limit(120s)
  seed = each(0..60)
  var made = Scene(seed, seconds: 16)
  rush = draw_low_rush(edit made)
  (shift_ms, level) = (-80.0, if seed % 3 == 0 { made.draw(0.5, 0.8) } else { 1.0 })
  beside_ms = shift_ms + made.draw(1.3, 6.0) * peak_width_ms(rush)
  made.add_rush(rush, shift_ms)
  made.add_rush(scene.Rush { ..rush, level: level * rush.level }, beside_ms)
  rows = rows_in_iron(made.recordings())
  expect rows.any(row => margin_covers(row, shift_ms))
  expect level < 1.0 or rows.any(row => margin_covers(row, beside_ms))
}

test "beside interference, only the leak gets a position" {
  set_time_limit(120s)
  var made = Scene(seed: each(0..30), seconds: 16)
  rush = scene.Rush { ..draw_low_rush(edit made), low_hz: 20.0, high_hz: 300.0 }
  shift_ms = made.draw(7.0, 30.0) * if made.rng.chance(0.5) { 1.0 } else { -1.0 }
  for source_ms in [0.0, shift_ms] { made.add_rush(rush, source_ms) }
  placed = rows_in_iron(made.recordings()).filter(row => row.place is :in_pipe(_))
  expect placed is [row] and margin_covers(row, shift_ms)
}

// Their shifts differ by 15 ms, so their sounds cancel at 33 Hz, and have opposite signs below
// that.
test "two leaks that make one peak are both within its margin, if the sound shows that it's two" {
  var made = Scene(seed: each(0..4), seconds: 30)
  rush = scene.Rush { low_hz: 20.0, high_hz: 80.0, level: 2.0, order: 40 }
  for shift_ms in [-50.0, -35.0] { made.add_rush(rush, shift_ms) }
  expect rows_in_iron(made.recordings()) is [row]
    and margin_covers(row, -50.0)
    and margin_covers(row, -35.0)
}

test "a lone leak's margin of error isn't widened for its own ripples" {
  var made = Scene(seed: each(0..6), seconds: 16)
  made.add_rush(scene.Rush { low_hz: 20.0, high_hz: 300.0, level: 5.0, order: 40 }, -50.0)
  expect rows_in_iron(made.recordings()) is [row] and row.peak.margin < row.peak.spread / 5
}

// Its speeds are from tables.
fn pipe_from_tables() -> Pipe { mixed_pipe(iron_tolerance: 5, plastic_tolerance: 15) }

// Draws true speeds for the iron and the PVC, each at one end of its tolerance or anywhere in it.
fn draw_speeds(edit made: Scene) -> (F64, F64) {
  iron = made.draw(1100.0, 1300.0).clamp(1140.0, 1260.0)
  (iron, made.draw(300.0, 500.0).clamp(340.0, 460.0))
}

// Tries both a cable and a link, and returns the delay. 8 s allows for little over 800 ms.
fn maybe_add_link(edit made: Scene) -> pipe.Nanoseconds {
  delay_ms = if each(false, true) { made.rng.between(-800, 800) } else { 0 }
  made.hold_back(delay_ms)
  delay_ms * millisecond
}

test "a leak is within its stretch, whatever the true speeds and the delay" {
  var made = Scene(seed: each(0..20), seconds: 8)
  (iron, plastic) = draw_speeds(edit made)
  meters = made.draw(25.0, 90.0)
  to_first = min(meters, 60.0) / iron + max(meters - 60.0, 0.0) / plastic
  shift_ms = 1000.0 * (2.0 * to_first - 60.0 / iron - 40.0 / plastic)
  made.add_rush(made.draw_rush(max_low_hz: 400.0, clarity: 16.0), shift_ms)
  delay = maybe_add_link(edit made)

  given = pipe_from_tables()
  result = survey.run(given, made.recordings(), default_filter, 70, delay: delay)
  :single(finding) = result.verdict else panic("one leak is one peak")
  expect finding.place is :in_pipe(_)
  ends = stretch.around(given, finding.peak.shift, finding.peak.margin)
  expect F64(ends.nearest) <= meters <= F64(ends.farthest)
}

test "a hydrant has no position, and its percentage covers the true speed, whatever that is" {
  var made = Scene(seed: each(0..10), seconds: 8)
  (iron, plastic) = draw_speeds(edit made)
  shift_ms = each(-1000.0, 1000.0) * (60.0 / iron + 40.0 / plastic)
  made.add_rush(made.draw_rush(max_low_hz: 400.0, clarity: 16.0), shift_ms)
  delay = maybe_add_link(edit made)

  result = survey.run(pipe_from_tables(), made.recordings(), default_filter, 70, measured: 1, delay)
  expect result.verdict is :single(finding) and finding.place is :at_sensor(_)
  expect result.measurement is some(:speed(figures, _))
    and (plastic / F64(figures.speed) - 1.0).abs() <= F64(figures.tolerance) / 100.0
}
