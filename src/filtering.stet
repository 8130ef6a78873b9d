// Takes a piece of one sensor's recording to the bins that are correlated: leveled, and with no
// knocks or tones.
import ./fourier { Complex }
import ./hum
import ./knocks { Limiter }
import ./plan { Plan }
import ./profile { Profile }
import ./spectrum { Fade }

// The filter's bins, and the profile of the spectrum that they're from.
pub data Raw { bins: List<Complex>, profile: Profile }

// The filter's bins, once they're leveled, and how loud each band was before that.
pub data Leveled { bins: List<Complex>, loudness: List<F64> }

// Takes as many samples as the fade has, and puts them at `start` in the transform.
pub fn Raw.new(samples: [F32], fade: Fade, start: Size, plan: Plan) -> Raw {
  limiter = Limiter(samples[..fade.size], plan.buzz_period)
  raw = transformed(samples, limiter, fade, start, plan)

  // A hum's spikes look like knocks where it swells, or where two hums fall into step. Limiting
  // them would spread it over all frequencies. It takes a spectrum to tell that there's a hum, so
  // in that case the samples are transformed twice.
  gentler = limiter.sparing(hum.spike_size(raw.profile, fade, plan)) else return raw
  transformed(samples, gentler, fade, start, plan)
}

fn transformed(samples: [F32], limiter: Limiter, fade: Fade, start: Size, plan: Plan) -> Raw {
  whole = spectrum.of(fade, start, plan.transform_size, index => limiter.apply(samples[index]))
  Raw {
    bins: copy whole[plan.first_bin..plan.first_bin + plan.bin_count],
    profile: Profile(whole, plan),
  }
}

// `is_hum` says which cells to silence.
pub fn Raw.leveled(self, is_hum: [Bool], plan: Plan) -> Leveled {
  var bins = copy @bins, loudness = List<F64>()
  powers = bins.map(bin => bin.power())
  for band in plan.bands {
    usual = spectrum.usual_power(powers, band.start, band.end)
    spectrum.remove_tones(
      edit bins[band.start..band.end],
      index => @profile.usual_at(plan.cell_of(plan.first_bin + band.start + index), usual, plan),
      plan.tone_spill(),
    )
    for bin in band.start..band.end {
      if is_hum[plan.cell_of(plan.first_bin + bin)] { bins[bin] = fourier.zero }
    }

    loudness.push(spectrum.level(edit bins[band.start..band.end]))
  }

  Leveled { bins, loudness }
}
