// Estimates how far other sounds may have moved a peak.
//
// A sound's correlation has tails, which tilt the peaks beside it. A neighbor that has a peak of
// its own is judged by that. One that's too close for that still puts the peak's frequencies out of
// step.
import math
import ./correlation { Curve, Spectra }
import ./fourier { Complex }
import ./listening { Hearing }
import ./peaks { Peak }
import ./plan { Band, piece_count }
import ./verdict

// An equal neighbor moves a peak by up to this many half widths, times their half width over their
// distance. That's for sheer edges, whose tails are the longest.
const tail_pull = 3.0

// Two peaks that have only just come apart also push each other. This goes with that ratio's
// square.
const close_pull = 20.0

// A sound's own ripples have under this share of its peak's height. Each has a counterpart on the
// other side, with at least the share `likeness` of its own.
const max_ripple = 0.35
const likeness = 0.7

// A block's width in hertz times a peak's half width. That cuts its sound into about eight blocks.
const block_width = 0.045

// A block has some of a peak's sound if it has this many times the power of noise.
const min_block_power = 10.0

// Noise seldom puts the blocks out of step by more than this many times its usual variance.
const noise_variances = 2.0

// A peak may have moved by this many half widths for each radian that its blocks are out of step.
const step_pull = 3.0

// A sound that would be farther than this many half widths from the peak has a peak of its own.
const max_step_pull = 1.5

// Returns seconds. `found` has all of the hearing's peaks.
pub fn pull_on(peak: Peak, found: [Peak], hearing: Hearing, spectra: Spectra) -> F64 {
  half_width = half_width_of(peak, hearing)
  others = found.filter(other => is_neighbor(other, peak, hearing.curve))
  by_peaks = math.sum_of(others, other => {
    distance = (other.shift_seconds() - peak.shift_seconds()).abs()
    other_width = half_width_of(other, hearing)
    tail = min(other_width / distance, 1.0)
    closeness = min(half_width / distance, tail)
    F64(other.strength) / F64(peak.strength) * (tail_pull * tail + close_pull * closeness.powi(2))
  })

  // A strong neighbor puts the blocks out of step from afar, so then they show nothing more.
  if others.any(other => 2 * other.strength >= peak.strength) { return half_width * by_peaks }

  blocks = blocks_of(spectra, hearing.weights, peak.shift_seconds(), block_width / half_width)
  half_width * max(by_peaks, min(step_pull * radians_out_of_step(blocks), max_step_pull))
}

fn is_neighbor(other: Peak, peak: Peak, curve: Curve) -> Bool {
  if other == peak or other.clarity < verdict.audible { return false }
  height = F64(other.strength)
  opposite = curve.strength_at(2.0 * peak.shift_seconds() - other.shift_seconds())
  height > max_ripple * F64(peak.strength) or opposite < likeness * height
}

// That's the peak's spread, unless the hiss of other bands has cut its top into narrow ripples.
fn half_width_of(peak: Peak, hearing: Hearing) -> F64 {
  curve = hearing.curve
  height = F64(peak.strength)
  base = max(height - peaks.hiss_dip * hearing.hiss, height / 2.0)
  var width = 0.0
  for step in [-curve.step, curve.step] {
    var shift = peak.shift_seconds() + step
    while shift.abs() < curve.first_shift.abs() and curve.strength_at(shift) > base {
      width += curve.step
      shift += step
    }
  }

  max(peak.spread_seconds(), width / 2.0)
}

// The correlation in a narrow range of frequencies, where noise has a power of 1, and how much that
// counts in the curve.
data Block { value: Complex, weight: F64 }

// The blocks that have some sound at this shift. Each is up to about `hertz` wide.
fn blocks_of(spectra: Spectra, weights: [F64], shift: F64, hertz: F64) -> List<Block> {
  plan = spectra.plan
  most_bins = max(spectra.bins_in(hertz), plan.tone_spill())
  var blocks = List<Block>()
  for number, band in plan.bands {
    if weights[number] == 0.0 { continue }
    count = band.size().ceil_div(most_bins)
    for index in 0..count {
      part = Band {
        start: band.start + band.size() * index / count,
        end: band.start + band.size() * (index + 1) / count,
      }

      total = fourier.sum(spectra.values_at(shift, part))
      value = total.scaled(1.0 / F64(piece_count).sqrt())
      if value.power() >= min_block_power {
        blocks.push(Block { value, weight: weights[number] * F64(part.size()).sqrt() })
      }
    }
  }

  blocks
}

// At a lone sound's shift, all of its blocks have the same phase. This is the root mean square of
// their differences from it, less what noise explains.
fn radians_out_of_step(blocks: [Block]) -> F64 {
  if blocks.is_empty() { return 0.0 }

  together = fourier.sum(blocks.map(block => block.value.scaled(block.weight))).magnitude()
  apart = math.sum_of(blocks, block => block.weight * block.value.magnitude())

  // Noise gives a block's phase a variance of one half, over its power.
  noise = math.sum_of(blocks, block => block.weight * 0.5 / block.value.magnitude())
  (max(2.0 * (apart - together) - noise_variances * noise, 0.0) / apart).sqrt()
}
