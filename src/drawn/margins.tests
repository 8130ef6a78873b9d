// Draws what a margin of error allows for, which is two recorders' clocks and neighboring sounds.
import ../fixtures { default_filter, pipe_of }
import ../pipe { Segment }
import ../recordings
import ../scene { Scene }
import ../survey
import ../verdict
import ./helpers { add_truck, are_near, distances_in, shift_ms_at }

// The rows for 120 m of iron, which sound crosses in 100 ms.
fn rows_in_iron(heard: recordings.Recordings) -> List<verdict.Finding> {
  iron = pipe_of([Segment { material: "iron", length: 120, speed: 1200 }])
  survey.run(iron, heard, default_filter, 70).verdict.findings()
}

// Stretches, speeds' percentages and the places that are refused are all proved to hold if this
// does.
fn margin_covers(row: verdict.Finding, true_shift_ms: F64) -> Bool {
  (F64(row.peak.shift) - 1e6 * true_shift_ms).abs() <= F64(row.peak.margin)
}

test "a drift between the clocks neither splits leaks, nor merges them, nor moves them" {
  set_time_limit(120s)
  var made = Scene(seed: each(0..6), seconds: 30)
  first = made.draw(5.0, 60.0)
  leaks = [first, first + made.draw(2.0, 30.0)][..each(1, 2)]
  rush = scene.Rush {
    low_hz: made.draw(15.0, 200.0),
    high_hz: made.draw(500.0, 1500.0),
    level: made.draw(1.0, 10.0),
  }

  for meters in leaks { made.add_rush(rush, shift_ms_at(meters)) }
  if made.rng.chance(0.5) {
    add_truck(edit made, shift_ms: 0.0, seconds: 5.0, min_level: 2.0)
  }

  made.add_drift(ppm: made.draw(30.0, 200.0) * if made.rng.chance(0.5) { 1.0 } else { -1.0 })
  expect are_near(distances_in(made), leaks, tolerance: 0.2)
}

test "with two files, the margin of error covers any drift, whether it's undone or left in" {
  set_time_limit(120s)
  seed = each(0..30)
  var made = Scene(seed, seconds: if seed % 5 == 0 { 12 } else { 30 })
  shift_ms = made.draw(1.0, 200.0) - 100.0
  rush = made.draw_rush(max_low_hz: 200.0, clarity: made.draw(12.0, 40.0))
  made.add_rush(rush, shift_ms)
  if seed % 3 == 0 {
    add_truck(edit made, shift_ms: 0.0, seconds: 4.0, min_level: 2.0)
  }

  ppm = min(made.draw(30.0, 400.0), 200.0)
  made.add_drift(if made.rng.chance(0.5) { ppm } else { -ppm })
  rows = rows_in_iron(made.two_files())
  expect rows.all(row => margin_covers(row, shift_ms))

  // A leak can be lost if the drift smears it by half a cycle in each piece of 8 s.
  expect not rows.is_empty() or 8.0 * ppm * 1e-6 * rush.high_hz > 0.5
}

test "a sound that shows that the clocks agree keeps a narrow margin of error" {
  var made = Scene(seed: each(0..4), seconds: 30)
  made.add_leak(-50.0)
  expect rows_in_iron(made.two_files()) is [row] and row.peak.margin < 200_000
}

test "a low sound's margin of error allows for the worst drift with two files, and none with one" {
  var made = Scene(seconds: 30)
  made.add_rush(scene.Rush { low_hz: 10.0, high_hz: 30.0, level: 1.0, order: 8 }, -50.0)
  ([one], [two]) = (rows_in_iron(made.recordings()), rows_in_iron(made.two_files()))
    else panic("one leak is one row")

  // At 200 ppm, the shift has moved by 3 ms in the middle of the recording.
  expect two.peak.shift == one.peak.shift
    and 3_000_000 <= two.peak.margin - one.peak.margin < 3_100_000
}

// Draws a low sound of two to four octaves, with gentle or sheer edges.
fn draw_low_rush(edit made: Scene) -> scene.Rush {
  low_hz = made.draw(12.0, 30.0)
  order = made.rng.choice([2, 4, 40]) else panic("there's a choice")
  scene.Rush { low_hz, high_hz: low_hz * made.draw(4.0, 16.0), level: made.draw(0.5, 5.0), order }
}

// Sounds whose shifts differ by less than about this can pass for one.
fn peak_width_ms(rush: scene.Rush) -> F64 { 1000.0 / (rush.high_hz - rush.low_hz) }

test "the margin of error allows for a neighbor, whether that's as loud or too quiet to list" {
  set_time_limit(120s)
  seed = each(0..60)
  var made = Scene(seed, seconds: 16)
  rush = draw_low_rush(edit made)
  (shift_ms, level) = (-80.0, if seed % 3 == 0 { made.draw(0.5, 0.8) } else { 1.0 })
  beside_ms = shift_ms + made.draw(1.3, 6.0) * peak_width_ms(rush)
  made.add_rush(rush, shift_ms)
  made.add_rush(scene.Rush { ..rush, level: level * rush.level }, beside_ms)
  rows = rows_in_iron(made.recordings())
  expect rows.any(row => margin_covers(row, shift_ms))
  expect level < 1.0 or rows.any(row => margin_covers(row, beside_ms))
}

test "beside interference, only the leak gets a position" {
  set_time_limit(120s)
  var made = Scene(seed: each(0..30), seconds: 16)
  rush = scene.Rush { ..draw_low_rush(edit made), low_hz: 20.0, high_hz: 300.0 }
  shift_ms = made.draw(7.0, 30.0) * if made.rng.chance(0.5) { 1.0 } else { -1.0 }
  for source_ms in [0.0, shift_ms] { made.add_rush(rush, source_ms) }
  placed = rows_in_iron(made.recordings()).filter(row => row.place is :in_pipe(_))
  expect placed is [row] and margin_covers(row, shift_ms)
}

// Their shifts differ by 15 ms, so their sounds cancel at 33 Hz, and have opposite signs below
// that.
test "two leaks that make one peak are both within its margin, if the sound shows that it's two" {
  var made = Scene(seed: each(0..4), seconds: 30)
  rush = scene.Rush { low_hz: 20.0, high_hz: 80.0, level: 2.0, order: 40 }
  for shift_ms in [-50.0, -35.0] { made.add_rush(rush, shift_ms) }
  expect rows_in_iron(made.recordings()) is [row]
    and margin_covers(row, -50.0)
    and margin_covers(row, -35.0)
}

test "a lone leak's margin of error isn't widened for its own ripples" {
  var made = Scene(seed: each(0..6), seconds: 16)
  made.add_rush(scene.Rush { low_hz: 20.0, high_hz: 300.0, level: 5.0, order: 40 }, -50.0)
  expect rows_in_iron(made.recordings()) is [row] and row.peak.margin < row.peak.spread / 5
}
