import ./fixtures { spectra_of }
import ./scene { Rush, Scene }

// The drift that's found at a shift of 20 ms, in parts in a million.
fn ppm_in(made: Scene) -> F64? {
  find(spectra_of(made), shift: 0.020).shown.map(drift => 1e6 * drift)
}

test "a drift is measured, whichever clock is faster" {
  ppm = each(-200.0, -40.0, 40.0, 200.0)
  var made = Scene(seconds: 16)
  made.add_rush(Rush { low_hz: 100.0, high_hz: 1500.0, level: 1.0 }, 20.0)
  made.add_drift(ppm)
  expect ppm_in(made) is some(found) and found.is_near(ppm, 5.0)
}

test "clocks that agree have no drift, however faint or loud the sound is" {
  var made = Scene(seed: each(0..5), seconds: 8)
  rush = made.draw_rush(max_low_hz: 400.0, clarity: 4.0)
  made.add_rush(Rush { ..rush, level: each(0.0, 1.0, 3.0, 100.0) * rush.level }, 20.0)
  expect ppm_in(made) is none
}
