// Turns a stretch of one sensor's recording into a spectrum, and filters it.
import math { pi }
import ./fourier { Complex }

// How a stretch of `size` samples fades in and out. An abrupt start would sound like a click.
pub data Fade { size: Size, ramp: Size }

pub fn Fade.gain(self, index: Int) -> F64 {
  from_end = min(index, @size - 1 - index)
  if from_end >= @ramp { return 1.0 }
  0.5 - 0.5 * (pi * (F64(from_end) + 0.5) / F64(@ramp)).cos()
}

// The sums of `gain` and of its square, over the stretch.
pub fn Fade.total_gain(self) -> F64 { F64(@size) - F64(@ramp) }
pub fn Fade.total_power(self) -> F64 { F64(@size) - 1.25 * F64(@ramp) }

// Returns the spectrum of `size` samples that are silent, apart from `samples` beginning at
// `start`.
pub fn of(samples: [F32], fade: Fade, start: Size, size: Size) -> List<Complex> {
  require samples.size == fade.size, start + samples.size <= size

  mean = math.sum_of(samples, sample => F64(sample)) / F64(samples.size)
  var values = List.filled(size, fourier.zero)
  for index, sample in samples {
    values[start + index].re = (F64(sample) - mean) * fade.gain(index)
  }

  fourier.transform(edit values)
  values
}

// Scales a band of frequencies to an average power of 1, so that a loud rumble in one band can't
// drown a leak in another. A silent band stays silent.
pub fn level(edit band: [Complex]) {
  power = math.sum_of(band, bin => bin.power()) / F64(band.size)
  if power == 0.0 { return }

  gain = 1.0 / power.sqrt()
  for edit bin in band { bin = bin.scaled(gain) }
}
