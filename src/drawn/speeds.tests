// Draws true speeds within the tolerances, with and without a radio link.
import ../fixtures { default_filter, millisecond, mixed_pipe }
import ../pipe { Pipe }
import ../scene { Scene }
import ../stretch
import ../survey

// Its speeds are from tables.
fn pipe_from_tables() -> Pipe { mixed_pipe(iron_tolerance: 5, plastic_tolerance: 15) }

// Draws true speeds for the iron and the PVC, each at one end of its tolerance or anywhere in it.
fn draw_speeds(edit made: Scene) -> (F64, F64) {
  iron = made.draw(1100.0, 1300.0).clamp(1140.0, 1260.0)
  (iron, made.draw(300.0, 500.0).clamp(340.0, 460.0))
}

// Tries both a cable and a link, and returns the delay. 8 s allows for little over 800 ms.
fn maybe_add_link(edit made: Scene) -> pipe.Nanoseconds {
  delay_ms = if each(false, true) { made.rng.between(-800, 800) } else { 0 }
  made.hold_back(delay_ms)
  delay_ms * millisecond
}

test "a leak is within its stretch, whatever the true speeds and the delay" {
  var made = Scene(seed: each(0..20), seconds: 8)
  (iron, plastic) = draw_speeds(edit made)
  meters = made.draw(25.0, 90.0)
  to_first = min(meters, 60.0) / iron + max(meters - 60.0, 0.0) / plastic
  shift_ms = 1000.0 * (2.0 * to_first - 60.0 / iron - 40.0 / plastic)
  made.add_rush(made.draw_rush(max_low_hz: 400.0, clarity: 16.0), shift_ms)
  delay = maybe_add_link(edit made)

  given = pipe_from_tables()
  result = survey.run(given, made.recordings(), default_filter, 70, delay: delay)
  :single(finding) = result.verdict else panic("one leak is one peak")
  expect finding.place is :in_pipe(_)
  ends = stretch.around(given, finding.peak.shift, finding.peak.margin)
  expect F64(ends.nearest) <= meters <= F64(ends.farthest)
}

test "a hydrant has no position, and its percentage covers the true speed, whatever that is" {
  var made = Scene(seed: each(0..10), seconds: 8)
  (iron, plastic) = draw_speeds(edit made)
  shift_ms = each(-1000.0, 1000.0) * (60.0 / iron + 40.0 / plastic)
  made.add_rush(made.draw_rush(max_low_hz: 400.0, clarity: 16.0), shift_ms)
  delay = maybe_add_link(edit made)

  result = survey.run(pipe_from_tables(), made.recordings(), default_filter, 70, measured: 1, delay)
  expect result.verdict is :single(finding) and finding.place is :at_sensor(_)
  expect result.measurement is some(:speed(figures, _))
    and (plastic / F64(figures.speed) - 1.0).abs() <= F64(figures.tolerance) / 100.0
}
