import ./knocks { Limiter }

test "a fade's totals are the sums of its gains" {
  fade = Fade { size: 100, ramp: each(0, 2, 7, 50) }
  gains = List.filled_by(fade.size, index => fade.gain(index))
  expect math.sum(gains).is_near(fade.total_gain(), 1e-9)
  expect math.dot(gains, gains).is_near(fade.total_power(), 1e-9)
}

test "a tone lands in its own bin, and a constant offset is dropped" {
  samples = List.filled_by(64, index => F32(3.0 + (2.0 * pi * 5.0 * F64(index) / 64.0).cos()))
  limiter = Limiter(samples, buzz_period: 16)
  bins = of(Fade { size: 64, ramp: 0 }, 0, 64, index => limiter.apply(samples[index]))
  for frequency, bin in bins[..32] {
    expect bin.magnitude().is_near(if frequency == 5 { 32.0 } else { 0.0 }, 1e-4)
  }
}

test "a leveled band has an average power of 1, unless it's silent" {
  var band = [Complex { re: 30.0, im: 40.0 }, Complex { re: 0.0, im: -50.0 }]
  expect level(edit band).is_near(50.0, 1e-9)
  expect band.all(bin => bin.power().is_near(1.0, 1e-9))

  var silence = [fourier.zero; 2]
  expect level(edit silence) == 0.0
  expect silence == [fourier.zero; 2]
}

test "a sound that crosses a band's edge sets its usual power, and a tone doesn't" {
  var powers = List.filled(24, 1.0)
  powers[10] = 1000.0
  expect usual_power(powers, 8, 16) == 1.0
  powers[14..19].fill(50.0)
  expect [0, 8, 16].map(start => usual_power(powers, start, start + 8)) == [1.0, 50.0, 50.0]
}

test "a sliver of sound in a band isn't raised into a tone" {
  var band = List.filled(100, Complex { re: 0.01, im: 0.0 })
  band[..3].fill(Complex { re: 0.0, im: 50.0 })
  _ = level(edit band)
  expect band[0].power().is_near(4.0, 0.01)
}
