// Takes a piece of one sensor's recording to the bins that are correlated: leveled, and with no
// knocks or tones.
import ./fourier { Complex }
import ./plan { Plan }
import ./profile { Profile }
import ./spectrum { Fade }

// A hum's spikes are under this many times its root mean square. Those of sixteen equal tones reach
// 5.7 times that, and a throb can add half.
const max_crest = 10.0

// The filter's bins, and the profile of the spectrum that they're from.
pub data Raw { bins: List<Complex>, profile: Profile }

// The filter's bins, once they're leveled, and how loud each band was before that.
pub data Leveled { bins: List<Complex>, loudness: List<F64> }

// Takes as many samples as the fade has, and puts them at `start` in the transform.
pub fn Raw.new(samples: [F32], fade: Fade, start: Size, plan: Plan) -> Raw {
  (raw, clipped_at) = transformed(samples, fade, start, plan, spared: 0.0)

  // A hum's spikes look like knocks where it swells, or where two hums fall into step. Clipping
  // them would spread it over all frequencies.
  mean_square = 2.0 * raw.profile.power_in_tones() / F64(plan.cell_count) / fade.total_power()
  spikes = max_crest * mean_square.sqrt()
  if clipped_at is some(limit) and limit < spikes {
    return transformed(samples, fade, start, plan, spared: spikes).0
  }

  raw
}

fn transformed(samples: [F32], fade: Fade, start: Size, plan: Plan, spared: F64) -> (Raw, F64?) {
  whole =
    spectrum.of(samples[..fade.size], fade, start, plan.transform_size, plan.buzz_period, spared)
  bins = copy whole.bins[plan.first_bin..plan.first_bin + plan.bin_count]
  (Raw { bins, profile: Profile(whole.bins, plan) }, whole.clipped_at)
}

// `is_hum` says which cells to silence.
pub fn Raw.leveled(self, is_hum: [Bool], plan: Plan) -> Leveled {
  var bins = copy @bins, loudness = List<F64>()
  powers = bins.map(bin => bin.power())
  for band in plan.bands {
    usual = spectrum.usual_power(powers, band.start, band.end)
    spectrum.remove_tones(
      edit bins[band.start..band.end],
      index => @profile.usual_at(plan.cell_of(plan.first_bin + band.start + index), usual, plan),
      plan.tone_spill(),
    )
    for bin in band.start..band.end {
      if is_hum[plan.cell_of(plan.first_bin + bin)] { bins[bin] = fourier.zero }
    }

    loudness.push(spectrum.level(edit bins[band.start..band.end]))
  }

  Leveled { bins, loudness }
}
