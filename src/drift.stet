// Measures the drift between two recorders' clocks.
//
// If one clock is a little fast, every shift grows all through the recording. That smears a leak's
// peak, which can then split in two. Each piece of the recording has the same peak a little farther
// along, so the drift is the one that brings the pieces back into step.
import ./correlation { Spectra }
import ./fourier
import ./peaks { Peak }
import ./plan { Band, piece_count }
import ./recordings { Recordings }

// The search goes a little beyond what two ordinary clocks can differ by.
const max_drift = 250e-6

// The bins are averaged in blocks, which keeps just the shifts that a peak can be smeared over.
const bins_per_block = 512

// This many drifts are tried for each cycle of the highest frequency.
const tries_per_cycle = 32

// A drift has to improve the pieces' match by this share, and by this many standard deviations of
// what hiss does.
const min_gain = 0.05
const min_deviations = 4.0

// These are in seconds that a peak moves by in each second.
pub data Drift {
  shown: F64? = none,             // It's none if the peak stays put, for all that the sound shows.
  largest: F64 = F64.infinity(),  // The size of the largest drift that the sound doesn't rule out.
}

// Goes by the peak near `shift`.
pub fn find(spectra: Spectra, shift: F64) -> Drift {
  plan = spectra.plan
  first_block = plan.first_bin / bins_per_block
  end_block = (plan.first_bin + plan.bin_count).ceil_div(bins_per_block)

  // This is the spectrum of how well the pieces match, if the peak moves some way in each piece.
  var matches = List.filled(fourier.size_for(end_block * tries_per_cycle), fourier.zero)
  for block in first_block..end_block {
    start = block * bins_per_block - plan.first_bin
    band = Band { start: max(start, 0), end: min(start + bins_per_block, plan.bin_count) }
    values = spectra.values_at(shift, band)
    for later in 1..piece_count {
      for earlier in 0..later {
        // A block's middle is an odd number of half blocks up, and the phase turns with that.
        edit total = matches[(later - earlier) * (2 * block + 1)]
        total = total.plus(values[later].times(values[earlier].conjugate()))
      }
    }
  }

  fourier.inverse(edit matches)
  step = 2.0 * F64(plan.transform_size) / F64(bins_per_block * matches.size) / F64(plan.piece.size)
  reach = (max_drift / step).to_int_clamped(0, matches.size / 4)
  scores =
    List.filled_by(2 * reach + 1, index => matches[(index - reach).floor_mod(matches.size)].re)
  best = scores.find_max_by(score => score) else panic("a drift of 0 is always tried")

  // Hiss adds a variance of one half to each of the two scores, for each pair of pieces and block.
  pairs = piece_count * (piece_count - 1) / 2
  deviation = F64(pairs * (end_block - first_block)).sqrt()
  ruled_out = scores[best] - max(min_gain * scores[best], min_deviations * deviation)
  lowest = scores.find_where(score => score >= ruled_out) else panic("the best isn't ruled out")
  highest = scores.find_last_where(score => score >= ruled_out) else lowest
  steps = max(reach - lowest, highest - reach)
  Drift {
    shown: if scores[reach] < ruled_out { F64(best - reach) * step } else { none },
    largest: if steps < reach { F64(steps + 1) * step } else { F64.infinity() },
  }
}

// How many seconds this peak may have moved by since the recordings began.
pub fn Drift.margin_for(self, peak: Peak, recordings: Recordings) -> F64 {
  drift = min(@largest, recordings.timing.max_drift)
  rate = F64(recordings.sample_rate)
  seconds = F64(recordings.first.size) / rate

  // A peak has the shift of the recordings' middle. But a smeared one may have that of any part.
  is_smeared = @shown is not none and drift * seconds > peak.spread_seconds()
  latest = F64(recordings.timing.skipped) / rate + if is_smeared { seconds } else { seconds / 2.0 }
  drift * (latest + peak.shift_seconds().abs())
}
