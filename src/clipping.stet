// Tells whether a recorder was overloaded all through a recording, or by a hum.
//
// Clipping turns a hum into thousands of tones, which together pass for a leak. A passing noise may
// be clipped, since it's cut out or ignored, and so may a leak's few loudest samples.
import math
import parallel
import ./fourier
import ./spectrum { Fade }

// A noise that lasts for half of the recording leaves one of this many parts alone.
const part_count = 4

// This is the owner's limit. It goes for leaks too, since recording again is cheaper than digging.
const max_clipped_percent = 1

// Even with no clipping, some sample is the highest and another is the lowest.
const unclipped_extremes = 2

// Clipping makes a peak only if there's little else but tones to hear. The rest has to have under
// this share of the power, or under this many times the share of samples that are clipped.
const faint_share = 0.001
const share_for_clipping = 0.1

// A tone fills under half of a band that's this wide, and a leak fills some band. A sound that's
// below the first one may be just a sensor's drift.
const band_hz = 20
const lowest_hz = 10

// The recording's own extremes stand for full scale, since its gain may have been changed since.
pub fn is_clipped(samples: [F32]) -> Bool {
  lowest = samples.min() else return false
  highest = samples.max() else return false
  for number in 0..part_count {
    part = samples[samples.size * number / part_count..samples.size * (number + 1) / part_count]
    clipped = part.count(sample => sample == lowest or sample == highest)
    if 100 * clipped <= max_clipped_percent * part.size { return false }
  }

  true
}

// Whether over a quarter of the seconds are nearly all hum, and are clipped, however slightly. A
// passing noise of 5 s is in a fifth of the seconds of 30.
pub fn is_clipped_hum(samples: [F32], sample_rate: Size) -> Bool {
  lowest = samples.min() else return false
  highest = samples.max() else return false
  seconds = samples.chunks(sample_rate).list()
  are_hums = parallel.map(seconds, second => {
    clipped = second.count(sample => sample == lowest or sample == highest)
    limit = max(faint_share, share_for_clipping * F64(clipped) / F64(second.size))
    clipped > unclipped_extremes and is_all_tones(second, except_share: limit)
  })

  4 * are_hums.count(is_hum => is_hum) > seconds.size
}

// Whether the sound between the tones has under this share of a second's power. A second that's
// cut short is heard as if it were slowed down to fill one.
fn is_all_tones(second: [F32], except_share: F64) -> Bool {
  if second.size <= 2 * lowest_hz { return false }

  size = fourier.size_for(second.size)
  fade = Fade { size: second.size, ramp: second.size / 2 }
  offset = spectrum.offset_of(second)
  bins = spectrum.of(fade, start: 0, size, index => F64(second[index]) - offset)
  powers = bins[lowest_hz * size / second.size..size / 2].map(bin => bin.power())

  // Noise has a median power of ln 2 times its average, and tones don't change that.
  bands = powers.chunks(band_hz * size / second.size).list()
  rest = math.sum_of(bands, band => F64(band.size) * spectrum.median(copy band) / 2.0.ln())
  rest < except_share * math.sum(powers)
}
