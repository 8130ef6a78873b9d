import ./knocks { Limiter }

test "a fade's totals are the sums of its gains" {
  fade = Fade { size: 100, ramp: each(0, 2, 7, 50) }
  gains = List.filled_by(fade.size, index => fade.gain(index))
  expect math.sum(gains).is_near(fade.total_gain(), 1e-9)
  expect math.dot(gains, gains).is_near(fade.total_power(), 1e-9)
}

test "a tone lands in its own bin, and a constant offset is dropped" {
  samples = List.filled_by(64, index => F32(3.0 + (2.0 * pi * 5.0 * F64(index) / 64.0).cos()))
  limiter = Limiter(samples, buzz_period: 16)
  bins = of(Fade { size: 64, ramp: 0 }, 0, 64, index => limiter.apply(samples[index]))
  for frequency, bin in bins[..32] {
    expect bin.magnitude().is_near(if frequency == 5 { 32.0 } else { 0.0 }, 1e-4)
  }
}
