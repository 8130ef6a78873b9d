// Draws signals that reach both channels at once.
import ../scene { Scene }
import ./helpers { distances_in, draw_traffic }

test "crosstalk never gets a position, whatever the sensors hear by themselves" {
  var made = Scene(seed: each(0..20), seconds: 8)
  for gains in [(1.0, 0.0), (0.0, 1.0)] {
    made.add_passing(draw_traffic(edit made), shift_ms: 0.0, start: 0.0, seconds: 8.0, gains)
  }

  (both_ways, polarity) = (made.rng.chance(0.5), if made.rng.chance(0.5) { 1.0 } else { -1.0 })
  share = polarity * made.draw(0.01, 0.3)
  made.add_crosstalk(share, if both_ways { share } else { 0.0 })
  expect distances_in(made).all(distance => distance is none)
}

test "a signal that's in both channels at once is listed with no position, however broad its peak" {
  var made = Scene(seed: each(0..20), seconds: 8)
  made.add_rush(made.draw_rush(max_low_hz: 400.0, clarity: made.draw(6.0, 30.0)), shift_ms: 0.0)
  expect distances_in(made) is [none]
}
