// The fast Fourier transform, for sizes that are a power of two.
import math { tau }

// A smaller transform is done too soon to be worth a core of its own.
const min_parallel_size = 1 << 16

pub data Complex { re: F64, im: F64 }

pub const zero = Complex { re: 0.0, im: 0.0 }

pub fn Complex.plus(self, other: Complex) -> Complex {
  Complex { re: @re + other.re, im: @im + other.im }
}

pub fn Complex.minus(self, other: Complex) -> Complex {
  Complex { re: @re - other.re, im: @im - other.im }
}

pub fn Complex.times(self, other: Complex) -> Complex {
  Complex { re: @re * other.re - @im * other.im, im: @re * other.im + @im * other.re }
}

pub fn Complex.scaled(self, factor: F64) -> Complex {
  Complex { re: @re * factor, im: @im * factor }
}

pub fn Complex.conjugate(self) -> Complex { Complex { re: @re, im: -@im } }
pub fn Complex.power(self) -> F64 { @re * @re + @im * @im }
pub fn Complex.magnitude(self) -> F64 { @power().sqrt() }

pub fn sum(values: [Complex]) -> Complex {
  var total = zero
  for value in values { total = total.plus(value) }
  total
}

// The smallest size of transform that holds this many values.
pub fn size_for(count: Int) -> Size {
  var size = 1
  while size < count { size *= 2 }
  size
}

// Replaces a signal with its spectrum.
pub fn transform(edit values: [Complex]) {
  require values.size.is_power_of_two()

  reorder_by_reversed_bits(edit values)
  combine_halves(edit values, rotations(values.size))
}

// Replaces a spectrum with its signal. The result isn't divided by the size, so each value is the
// plain sum of the spectrum's waves.
pub fn inverse(edit values: [Complex]) {
  transform(edit values)
  values[1..].reverse()
}

fn reorder_by_reversed_bits(edit values: [Complex]) {
  unused_bits = 65 - values.size.bit_width()
  for index in 1..values.size {
    partner = Int(u64(index).reverse_bits() >> unused_bits)
    if index < partner { values.swap(index, partner) }
  }
}

// The points around half of the unit circle, clockwise.
fn rotations(size: Size) -> List<Complex> {
  List.filled_by(size / 2, index => {
    angle = -tau * F64(index) / F64(size)
    Complex { re: angle.cos(), im: angle.sin() }
  })
}

// Finishing one half before starting the other keeps the small transforms in the cache.
fn combine_halves(edit values: [Complex], rotations: [Complex]) {
  half = values.size / 2
  if half == 0 { return }
  if half >= min_parallel_size {
    values.parallel_chunks(half, (_, edit part) => combine_halves(edit part, rotations))
  } else {
    combine_halves(edit values[..half], rotations)
    combine_halves(edit values[half..], rotations)
  }

  stride = rotations.size / half
  for index in 0..half {
    even = values[index]
    odd = values[half + index].times(rotations[index * stride])
    values[index] = even.plus(odd)
    values[half + index] = even.minus(odd)
  }
}
