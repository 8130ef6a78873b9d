// Draws steady and unsteady hums.
import ../scene { Scene }
import ./helpers { are_near, distances_in, shift_ms_at }

test "a hum is no location, whatever its waveform and drift" {
  var made = Scene(seed: each(0..12), seconds: each(8, 16))
  hz = made.draw(20.0, 120.0)
  harmonics = made.rng.between(1, 12)
  made.add_buzz(hz, harmonics, level: made.draw(0.1, 500.0), drift_hz: made.draw(0.01, 0.1))
  expect distances_in(made).is_empty()
}

type Unsteadiness = wandering | throbbing | two_pumps

// Adds a hum of any pitch and waveform, from anywhere along the pipe.
fn add_unsteady_hum(edit made: Scene, kind: Unsteadiness, level: F64) {
  hum = scene.Hum {
    hz: made.draw(20.0, 120.0),
    harmonics: min(made.rng.between(1, 12), 8),
    level,
    fall: if made.rng.chance(0.5) { 1.0 } else { 0.0 },
    twist: if made.rng.chance(0.3) { made.draw(0.5, 3.0) } else { 0.0 },
  }

  shift_ms = made.rng.between(-280, 280)
  match kind {
    :wandering => made.add_hum(scene.Hum { ..hum, wander_hz: made.draw(0.1, 0.25) }, shift_ms)
    :throbbing => made.add_hum(scene.Hum { ..hum, throb: made.draw(0.3, 0.6) }, shift_ms)
    :two_pumps => {
      other = scene.Hum {
        ..hum,
        hz: hum.hz - made.draw(0.1, 1.0),
        level: made.draw(0.3, 1.0) * level,
      }

      for pump in [hum, other] { made.add_hum(pump, shift_ms) }
    }
  }
}

test "an unsteady hum is no location, however faint or loud it is" {
  set_time_limit(120s)
  kind = each(Unsteadiness.all)
  var made = Scene(seed: 100 * Int(kind) + each(0..12), seconds: 30)
  add_unsteady_hum(edit made, kind, level: made.draw(0.05, 5000.0))
  expect distances_in(made).is_empty()
}

test "a wide leak is found alone under an unsteady hum" {
  set_time_limit(120s)
  kind = each(Unsteadiness.all)
  var made = Scene(seed: 100 * Int(kind) + each(0..6), seconds: 30)
  low_hz = made.draw(20.0, 200.0)
  rush = scene.Rush { low_hz, high_hz: low_hz + made.draw(250.0, 1300.0), level: 1.0, order: 8 }
  made.add_rush(rush, shift_ms_at(80.0))
  add_unsteady_hum(edit made, kind, level: made.draw(1.0, 100.0))
  expect are_near(distances_in(made), [80.0], tolerance: 0.3)
}
