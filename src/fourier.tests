import random

fn random_values(size: Size) -> List<Complex> {
  var rng = random.new(size), values = List<Complex>()
  for _ in 0..size { values.push(Complex { re: rng.normal(), im: rng.normal() }) }
  values
}

test "the transform matches its definition" {
  signal = random_values(each(1, 2, 4, 8, 256))
  var spectrum = copy signal
  transform(edit spectrum)

  for frequency, bin in spectrum {
    var re = 0.0, im = 0.0
    for time, value in signal {
      angle = tau * F64(frequency * time) / F64(signal.size)
      re += value.re * angle.cos() + value.im * angle.sin()
      im += value.im * angle.cos() - value.re * angle.sin()
    }

    expect bin.re.is_near(re, 1e-9) and bin.im.is_near(im, 1e-9)
  }
}

test "the inverse gives the signal back, times its size" {
  signal = random_values(each(1, 2, 64, 2 * min_parallel_size))
  var values = copy signal
  transform(edit values)
  inverse(edit values)
  for time, value in values {
    expect value.minus(signal[time].scaled(F64(signal.size))).magnitude() < 1e-9
  }
}

expect [0, 1, 2, 3, 1024, 1025].map(count => size_for(count)) == [1, 1, 2, 4, 1024, 2048]
