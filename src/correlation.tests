import ./fixtures { spectra_of }
import ./listening
import ./scene { Scene }

// The first way of listening hears all bands.
fn curve_of(made: Scene) -> Curve { listening.hearings(spectra_of(made))[0].curve }

// The highest point, and its shift in milliseconds.
fn Curve.top(self) -> (Point, F64) {
  index = @points.find_max_by(point => point.strength) else panic("a curve has points")
  (@points[index], 1000.0 * (@first_shift + F64(index) * @step))
}

test "the curve is highest at the shift between the sensors" {
  shift_ms = each(-400.0, -37.3, 0.0, 12.6, 149.0)
  var made = Scene()
  made.add_leak(shift_ms)
  (top, found_ms) = curve_of(made).top()
  expect found_ms.is_near(shift_ms, 0.1) and top.clarity > 10.0
}

test "the same sound at both sensors has a strength of 1, whatever its shift, gain or sign" {
  var made = Scene(hiss: 0.001)  // With none, and no shift, one would be a copy of the other.
  made.add_leak(each(0.0, -450.0), low_hz: 0.0, high_hz: 2000.0)
  gain = each(1000.0, -0.001)
  for edit sample in made.second { sample *= gain }
  expect curve_of(made).top().0.strength.is_near(1.0, 0.05)
}

test "sound that's half shared has a strength of one half" {
  var made = Scene()
  made.add_leak(20.0, low_hz: 0.0, high_hz: 2000.0)
  expect curve_of(made).top().0.strength.is_near(0.5, 0.05)
}

test "unrelated noise has no clear point" {
  expect curve_of(Scene(seed: each(0..10))).points.all(point => point.clarity < 3.0)
}

test "a sensor that goes dead partway gives no clear point" {
  var made = Scene()
  made.add_leak(20.0)
  made.first[8000..].fill(0.0)
  expect curve_of(made).points.all(point => point.clarity == 0.0 and point.strength.is_finite())
}

test "a band with no weight isn't heard" {
  var made = Scene()
  made.add_leak(-40.0, low_hz: 100.0, high_hz: 400.0)
  made.add_leak(25.0, low_hz: 900.0, high_hz: 1900.0)
  spectra = spectra_of(made)
  count = spectra.plan.bands.size
  (heard, shift_ms) = each((2, -40.0), (count - 2, 25.0))
  weights = List.filled_by(count, number => if number == heard { 3.0 } else { 0.0 })
  (top, found_ms) = spectra.curve(weights).top()
  expect found_ms.is_near(shift_ms, 2.0) and 0.5 < top.strength < 1.0
}

test "a sound has an equal part in each block while it lasts, and none afterward" {
  var made = Scene(seconds: 16, hiss: 0.1)
  shift_ms = each(-1900.0, 0.0, 37.3)
  made.add_leak(shift_ms, low_hz: 0.0, high_hz: 2000.0)

  // The middle piece is from 6.3 s to 9.7 s. From halfway through it, the sensors share nothing.
  made.first[32_000..].reverse()
  spectra = spectra_of(made)
  parts = spectra.sounds(List.filled(spectra.plan.bands.size, 1.0))
    .map(piece => piece.blocks_at(shift_ms / 1000.0, 8).map(block => block.magnitude()))
  whole = math.sum(parts[0]) / 8.0
  expect (parts[0] + parts[1][..4]).all(part => (part / whole).is_near(1.0, 0.15))
  expect (parts[1][4..] + parts[2]).all(part => part / whole < 0.15)
}

test "a steady sound has an equal part in each block of a piece and its padding" {
  var made = Scene(seconds: 16, hiss: 0.1)
  shift_ms = each(-1900.0, 0.0, 1900.0)
  made.add_leak(shift_ms, low_hz: 0.0, high_hz: 2000.0)
  spectra = spectra_of(made)
  sounds = spectra.sounds(List.filled(spectra.plan.bands.size, 1.0))
  (piece, side) = each((0, Side.before), (2, Side.after))
  parts = sounds[piece].blocks_at(shift_ms / 1000.0, 8, side).map(block => block.magnitude())
  expect parts.all(part => (8.0 * part / math.sum(parts)).is_near(1.0, 0.15))
}
