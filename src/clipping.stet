// Tells whether a recorder was overloaded all through a recording.
//
// Clipping turns a hum into thousands of tones, which together pass for a leak. A passing noise may
// be clipped, since it's cut out or ignored, and so may a leak's few loudest samples.

// A noise that lasts for half of the recording leaves one of this many parts alone.
const part_count = 4

// This is the owner's limit. It goes for leaks too, since recording again is cheaper than digging.
const max_clipped_percent = 1

// The recording's own extremes stand for full scale, since its gain may have been changed since.
pub fn is_clipped(samples: [F32]) -> Bool {
  lowest = samples.min() else return false
  highest = samples.max() else return false
  for number in 0..part_count {
    part = samples[samples.size * number / part_count..samples.size * (number + 1) / part_count]
    clipped = part.count(sample => sample == lowest or sample == highest)
    if 100 * clipped <= max_clipped_percent * part.size { return false }
  }

  true
}
