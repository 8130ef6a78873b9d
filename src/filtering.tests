test "a leveled band has an average power of 1, unless it's silent" {
  var band = [Complex { re: 30.0, im: 40.0 }, Complex { re: 0.0, im: -50.0 }]
  expect level(edit band).is_near(50.0, 1e-9)
  expect band.all(bin => bin.power().is_near(1.0, 1e-9))

  var silence = [fourier.zero; 2]
  expect level(edit silence) == 0.0
  expect silence == [fourier.zero; 2]
}

test "a sliver of sound in a band isn't raised into a tone" {
  var band = List.filled(100, Complex { re: 0.01, im: 0.0 })
  band[..3].fill(Complex { re: 0.0, im: 50.0 })
  _ = level(edit band)
  expect band[0].power().is_near(4.0, 0.01)
}
