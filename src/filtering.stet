// Takes a piece of one sensor's samples to the bins that are correlated, in these steps:
// 1. `Raw.new` limits any knock (knocks.stet), and takes the spectrum and its profile.
// 2. `hum.find` looks for a hum in the profiles of all the pieces, from both sensors.
// 3. `Raw.leveled` silences pure tones (tones.stet) and that hum (hum.stet), and levels each band.
//
// Tones are silenced in two ways, since each misses some:
// - tones.stet goes by single bins. It misses the faint skirt around a tone that's very loud, or
//   that wanders or throbs.
// - hum.stet goes by cells of 1 Hz, which it compares with those around them. It misses tones that
//   are under about 3 Hz apart, since those raise each other's whole neighborhood.
import math
import ./fourier { Complex }
import ./hum
import ./knocks { Limiter }
import ./plan { Plan }
import ./profile { Profile }
import ./spectrum { Fade }
import ./tones

// The filter's bins, and the profile of the spectrum that they're from.
pub data Raw { bins: List<Complex>, profile: Profile }

// The filter's bins, once they're leveled, and how loud each band was before that.
pub data Leveled { bins: List<Complex>, loudness: List<F64> }

// Takes as many samples as the fade has, and puts them at `start` in the transform.
pub fn Raw.new(samples: [F32], fade: Fade, start: Size, plan: Plan) -> Raw {
  limiter = Limiter(samples[..fade.size], plan.buzz_period)
  raw = transformed(samples, limiter, fade, start, plan)

  // A hum's spikes look like knocks where it swells, or where two hums fall into step. Limiting
  // them would spread it over all frequencies. It takes a spectrum to tell that there's a hum, so
  // in that case the samples are transformed twice.
  gentler = limiter.sparing(hum.spike_size(raw.profile, fade, plan)) else return raw
  transformed(samples, gentler, fade, start, plan)
}

fn transformed(samples: [F32], limiter: Limiter, fade: Fade, start: Size, plan: Plan) -> Raw {
  whole = spectrum.of(fade, start, plan.transform_size, index => limiter.apply(samples[index]))
  Raw {
    bins: copy whole[plan.first_bin..plan.first_bin + plan.bin_count],
    profile: Profile(whole, plan),
  }
}

// `is_hum` says which cells have a hum.
pub fn Raw.leveled(self, is_hum: [Bool], plan: Plan) -> Leveled {
  var bins = copy @bins, loudness = List<F64>()
  tones.silence(edit bins, @profile, plan)
  hum.silence(edit bins, is_hum, plan)
  for band in plan.bands { loudness.push(level(edit bins[band.start..band.end])) }
  Leveled { bins, loudness }
}

// Scales a band of frequencies to an average power of 1, so that a loud rumble in one band can't
// drown a leak in another. Silent bins don't count, or a band that's mostly silenced would have
// its last few bins raised into tones. Returns the size that a bin had before.
fn level(edit band: [Complex]) -> F64 {
  power = math.sum_of(band, bin => bin.power())
  if power == 0.0 { return 0.0 }

  average = power / F64(band.count(bin => bin != fourier.zero))

  // A sound that fills under half of the band isn't raised to make up for the rest, or a sliver of
  // it would become a tone. `loud_average` is the average power of the part that it fills.
  loud_average = math.sum_of(band, bin => bin.power().powi(2)) / power / 2.0
  gain = 1.0 / max(average, loud_average / 2.0).sqrt()
  for edit bin in band { bin = bin.scaled(gain) }
  1.0 / gain
}
