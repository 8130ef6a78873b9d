test "spikes are limited unless they come in every period" {
  var sizes = List.filled_by(40, index => if index % 10 == 3 { 100.0 } else { 1.0 })
  expect knock_size_of(sizes, buzz_period: 10) > 100.0
  sizes[23] = 1.0
  expect knock_size_of(sizes, buzz_period: 10) == 6.0
}

test "samples are limited only if they have a knock" {
  var samples = List.filled_by(64, index => F32(index % 3 - 1))
  samples[5] = 8.0
  expect Limiter(samples, buzz_period: 16).limit() is none

  samples[5] = 10.0
  limiter = Limiter(samples, buzz_period: 16)
  expect limiter.limit() == 6.0 and limiter.apply(10.0) == 6.0
  expect limiter.sparing(10.0) is some(gentler) and gentler.limit() is none
  expect limiter.sparing(6.0) is none
}
