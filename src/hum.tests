import ./plan { Filter }

// The cells that are silenced in 30 s, if both sensors hear this power at each frequency.
fn silenced(power_at: fn(F64) -> F64) -> List<Int> {
  plan = Plan(30 * 1024, 1024, 0.15, Filter { low_hz: 10, high_hz: 500 })
  pieces = List.filled(piece_count, Profile.of(List.filled_by(500, hz => power_at(F64(hz)))))
  is_hum = find(pieces, pieces, plan)
  List.filled_by(is_hum.size, cell => cell).filter(cell => is_hum[cell])
}

test "a pure tone takes only the cells beside it, however loud it is" {
  power = each(10.0, 1e12)
  expect silenced(hz => if hz == 50.0 { power } else { 1.0 }) == [49, 50, 51]
}

test "a skirt is silenced until it's well below the hiss" {
  // This one has the hiss's power at 8 Hz from its tone, and a sixteenth of it at 16 Hz.
  cells = silenced(hz => 1.0 + (8.0 / max((hz - 200.0).abs(), 0.5)).powi(4))
  expect cells.has(184) and cells.has(216) and cells.all(cell => 175 < cell < 225)
}

test "noise that's 15 Hz wide is no tone, whatever its shape, and nor is an echo's ripple" {
  level = each(3.0, 1e9)
  expect silenced(hz => if 100.0 <= hz < 115.0 { level } else { 1.0 }).is_empty()
  expect silenced(hz => 1.0 + level * 0.5.pow(((hz - 100.0) / 7.5).powi(2))).is_empty()
  expect silenced(hz => 1.0 + level / (1.0 + ((hz - 100.0) / 7.5).powi(2))).is_empty()
  period = each(3.0, 7.0, 12.0)
  expect silenced(hz => 1.0 + level * (1.0 + (math.tau * hz / period).cos())).is_empty()
}

test "a narrow gap between two tones is silenced too" {
  var is_hum = "..###...####....##.".bytes.map(mark => mark == '#')
  close_gaps(edit is_hum)
  expect is_hum == "..##########....##.".bytes.map(mark => mark == '#')
}
