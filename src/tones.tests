test "a sound that crosses a band's edge sets its floor, and a tone doesn't" {
  var powers = List.filled(24, 1.0)
  powers[10] = 1000.0
  expect floor_of_band(powers, Band { start: 8, end: 16 }) == 1.0
  powers[14..19].fill(50.0)
  expect [0, 8, 16].map(start => floor_of_band(powers, Band { start, end: start + 8 }))
    == [1.0, 50.0, 50.0]
}
