// Tells whether two recordings are the same one, with a change of gain, polarity or offset.
//
// Being very much alike isn't enough, since two sensors can share a loud hum, or a leak halfway
// between them. But each has a hiss of its own, and a copy differs only by rounding.
import math

// Rounding and dither move a sample by less than this many of its format's steps.
const max_steps = 2.0
const step_of_8_bits = 1.0 / 128.0

// Floats have no fixed step, and are rounded by less than this share of their size.
const float_error = 5e-7

// Any two recordings that are quiet enough are within a few steps of each other. So they must have
// at least this correlation too.
const min_correlation = 0.95

// The samples must be finite, and neither recording may be silent.
pub fn are_copies(first: [F32], second: [F32]) -> Bool {
  (first_mean, second_mean) = (mean_of(first), mean_of(second))
  first_power = math.sum_of(first, sample => (F64(sample) - first_mean).powi(2))
  second_power = math.sum_of(second, sample => (F64(sample) - second_mean).powi(2))
  shared =
    math.sum_of_pairs(first, second, (a, b) => (F64(a) - first_mean) * (F64(b) - second_mean))
  if shared.abs() < min_correlation * (first_power * second_power).sqrt() { return false }

  gain = (second_power / first_power).sqrt() * if shared < 0.0 { -1.0 } else { 1.0 }
  offset = second_mean - gain * first_mean
  rounding = max_steps * max(gain.abs() * step_of(first), step_of(second))
  offset_error = float_error * second_power.sqrt() / F64(second.size)
  for index, sample in first {
    (scaled, other) = (gain * F64(sample), F64(second[index]))
    limit = rounding + offset_error + float_error * (scaled.abs() + other.abs())
    if (scaled + offset - other).abs() > limit { return false }
  }

  true
}

fn mean_of(samples: [F32]) -> F64 {
  math.sum_of(samples, sample => F64(sample)) / F64(samples.size)
}

// Samples of PCM are whole multiples of a power of two, which is its step. For floats, that's tiny.
fn step_of(samples: [F32]) -> F64 {
  var step = step_of_8_bits
  for sample in samples {
    while (F64(sample) / step).floor() * step != F64(sample) { step /= 2.0 }
  }

  step
}
