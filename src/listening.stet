// Decides how much each band of frequencies counts.
import ./correlation { Curve, Spectra }

pub fn curve(spectra: Spectra) -> Curve { spectra.curve(broad_weights(spectra)) }

// Two unrelated pieces agree by chance to some degree. Bands that do no better aren't told apart,
// or the weights would make a peak out of noise.
fn broad_weights(spectra: Spectra) -> List<F64> {
  spectra.plan.bands.map(band => {
    chance = 1.0 / spectra.plan.frequencies_in(band).sqrt()
    max(spectra.agreement(band), chance).sqrt()
  })
}
