// Finds a passing noise, such as a truck, so that it can be cut out of the recordings.
//
// Each band of each sensor is watched by itself. A rumble can drown a leak in plastic while it
// hardly adds to the recording's loudness.
import math
import parallel
import sorted
import ./fourier
import ./plan
import ./recordings { Recordings }
import ./spectrum { Fade }

// The longest noise that's cut out whole. It's 5 s, and some more for the frames at its two ends.
// In a short recording, it's a share of the length.
const max_seconds = 5.75
const max_share = 0.6

// Loudness is measured in frames of at least this length, which overlap by half.
const frames_per_second = 6
const min_frame_size = 16

// With fewer frames or bins than this, a band's usual loudness can't be measured.
const min_frames = 16
const min_bins = 4

// A frame counts as no more than this many times as loud as usual, so that a long noise outweighs a
// short one that's louder.
const max_ratio = 10.0

// The logarithm of the odds that a burst needs, over the band's being steady.
const min_evidence = 15.0

// The samples from `start` up to `end`.
pub data Span { start: Size, end: Size }

data Burst { span: Span, score: F64 }

// Returns the worst passing noise. It may reach one sensor up to `crossing_seconds` after the
// other.
pub fn find(recordings: Recordings, crossing_seconds: F64) -> Span? {
  rate = F64(recordings.sample_rate)
  longest = min(max_seconds * rate, max_share * F64(recordings.first.size))
  frame_size = fourier.size_for(max(recordings.sample_rate / frames_per_second, min_frame_size))
  var bursts = bursts_in(recordings.first, frame_size, longest)
    + bursts_in(recordings.second, frame_size, longest)
  bursts.sort_by(burst => -burst.score)

  // The bursts that are near enough to the worst one are parts of the same noise.
  var noise = try bursts.first()?.span
  for burst in bursts {
    both = Span { start: min(noise.start, burst.span.start), end: max(noise.end, burst.span.end) }
    if F64(both.end - both.start) <= longest + crossing_seconds * rate { noise = both }
  }

  noise
}

// Returns the worst burst of each band that has one.
fn bursts_in(samples: [F32], frame_size: Size, longest: F64) -> List<Burst> {
  hop = frame_size / 2
  frame_count = samples.size / hop - 1
  if frame_count < min_frames { return [] }

  fade = Fade { size: frame_size, ramp: hop }
  gains = List.filled_by(frame_size, index => fade.gain(index))
  frames = parallel.filled_by(frame_count, frame => powers_of(samples[frame * hop..], gains))
  usual = parallel.filled_by(hop, bin => power_when_quiet(frames.map(powers => powers[bin])))
  plan.half_octaves(0, hop, min_bins).filter_map(band => {
    ratios = frames.map(
      powers => loudness_ratio(powers[band.start..band.end], usual[band.start..band.end])
    )
    burst = worst_burst(ratios, hop, longest)

    // A frame has about one independent frequency for every two bins.
    if burst.score * F64(band.size()) / 2.0 >= min_evidence { burst } else { none }
  })
}

// The spectrum of the frame that these samples begin with, without the bin for a constant offset.
fn powers_of(samples: [F32], gains: [F64]) -> List<F64> {
  var values = List.filled(gains.size, fourier.zero)
  for index, gain in gains { values[index].re = F64(samples[index]) * gain }
  fourier.transform(edit values)
  values[1..gains.size / 2 + 1].map(bin => bin.power())
}

// A bin's average power, judged by the quietest third of the frames. Steady noise is under ln(3/2)
// times its average for that much of the time.
fn power_when_quiet(take powers: List<F64>) -> F64 {
  third = powers.size / 3
  sorted.select_nth(edit powers, third, (a, b) => a < b)
  powers[third] / 1.5.ln()
}

// How many times as loud as usual a band is. Each bin is compared with itself, so that a hum in one
// can't hide a noise in the others. Any sound in a bin that's usually silent gives `max_ratio`.
fn loudness_ratio(powers: [F64], usual: [F64]) -> F64 {
  total = math.sum_of_pairs(powers, usual, (now, then) => if now == 0.0 { 0.0 } else { now / then })
  min(total / F64(powers.size), max_ratio)
}

// Finds the run of frames that's likeliest to be twice as loud as usual. Its score is the logarithm
// of the odds for that, for each independent frequency.
fn worst_burst(ratios: [F64], hop: Size, longest: F64) -> Burst {
  var worst = Burst { span: Span { start: 0, end: 0 }, score: 0.0 }
  for first in 0..ratios.size {
    var score = 0.0
    for last in first..ratios.size {
      span = Span { start: first * hop, end: (last + 2) * hop }
      if F64(span.end - span.start) > longest { break }
      score += ratios[last] / 2.0 - 2.0.ln()
      if score > worst.score { worst = Burst { span, score } }
    }
  }

  worst
}
