// Fades samples in and out, and takes their spectrum.
import math { pi }
import sorted
import ./fourier { Complex }

// How `size` samples fade in and out. An abrupt start would sound like a click.
pub data Fade { size: Size, ramp: Size }

pub fn Fade.gain(self, index: Int) -> F64 {
  from_end = min(index, @size - 1 - index)
  if from_end >= @ramp { return 1.0 }
  0.5 - 0.5 * (pi * (F64(from_end) + 0.5) / F64(@ramp)).cos()
}

// The sums of `gain` and of its square, over all of the samples.
pub fn Fade.total_gain(self) -> F64 { F64(@size) - F64(@ramp) }
pub fn Fade.total_power(self) -> F64 { F64(@size) - 1.25 * F64(@ramp) }

// Returns the spectrum of `size` values that are silent, apart from the faded samples beginning at
// `start`. `sample_at` gives each of those by its index in the fade.
pub fn of(fade: Fade, start: Size, size: Size, sample_at: fn(Size) -> F64) -> List<Complex> {
  require start + fade.size <= size

  var values = List.filled(size, fourier.zero)
  for index in 0..fade.size {
    values[start + index].re = sample_at(index) * fade.gain(index)
  }

  fourier.transform(edit values)
  values
}

// The constant that the samples swing around. It's their median, which a knock doesn't move.
pub fn offset_of(samples: [F32]) -> F64 { median(samples.map(sample => F64(sample))) }

pub fn median(take values: List<F64>) -> F64 {
  require not values.is_empty()

  middle = values.size / 2
  sorted.select_nth(edit values, middle, (a, b) => a < b)
  values[middle]
}
