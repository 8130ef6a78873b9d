// Decides how much each band of frequencies counts.
//
// No one answer suits every recording, so there are up to three ways of listening:
// - To all bands. This finds a faint leak whose sound is spread too thin to show in any one band,
//   and is best at telling two close leaks apart.
// - To the bands that carry a steady sound. This finds a leak whose few bands would be drowned by
//   the hiss of all the others, as happens in plastic.
// - To those same bands, as loud as they were recorded. Leveling favors a leak with a wide range of
//   frequencies, and this gives an equally loud one with a narrow range an equal strength.
import math
import ./correlation { Curve, Spectra }
import ./plan { piece_count }

// A band carries a sound if its curve gets this many times higher than its background, at a point
// with some clarity. Hiss does that in under one band in a thousand.
const min_height = 4.7
const min_clarity = 1.5

pub data Hearing {
  weights: List<F64>,  // How much each band counts.
  curve: Curve,

  // For each point, the strength that it would have if no band canceled another. Where bands beat
  // against each other, this stays smooth.
  outline: List<F64>,

  // The standard deviation of the ripples that bands with no sound put on the others' peaks.
  hiss: F64,
}

pub fn hearings(spectra: Spectra) -> List<Hearing> {
  count = spectra.plan.bands.size
  bands = List.filled_by(count, number => {
    spectra.curve(List.filled_by(count, other => if other == number { 1.0 } else { 0.0 }))
  })

  sounds = bands.map(curve => steady_strength(curve))
  broad = broad_weights(spectra)
  focused = focused_weights(spectra, broad, sounds)
  as_recorded = List.filled_by(count, number => {
    if focused[number] > 0.0 { spectra.loudness(number) } else { 0.0 }
  })

  [broad, focused, as_recorded].filter(weights => has_weight(weights)).map(weights => {
    curve = spectra.curve(weights)
    shares = spectra.shares(weights)
    Hearing {
      weights,
      curve,
      outline: outline_of(curve, bands, shares),
      hiss: hiss_of(spectra.plan, shares, sounds),
    }
  })
}

fn has_weight(weights: [F64]) -> Bool { weights.any(weight => weight > 0.0) }

// The strength of the strongest steady sound in a curve, or 0 if there's none.
fn steady_strength(curve: Curve) -> F64 {
  heights =
    curve.points.map(point => if point.clarity >= min_clarity { point.strength } else { 0.0 })
  top = heights.find_max_by(height => height) else panic("a curve has points")
  stands_out = heights[top] > min_height * correlation.background_of(curve.strengths())
  if stands_out and not correlation.is_near_an_end(top, heights.size) { heights[top] } else { 0.0 }
}

// Two unrelated pieces agree by chance to some degree. Bands that do no better aren't told apart,
// or the weights would make a peak out of noise.
fn broad_weights(spectra: Spectra) -> List<F64> {
  spectra.plan.bands.map(band => {
    chance = 1.0 / spectra.plan.frequencies_in(band).sqrt()
    max(spectra.agreement(band), chance).sqrt()
  })
}

// A band counts for as much as the sound that it carries. Those that show none by themselves get
// another chance together.
fn focused_weights(spectra: Spectra, broad: [F64], sounds: [F64]) -> List<F64> {
  rest =
    List.filled_by(sounds.size, number => if sounds[number] > 0.0 { 0.0 } else { broad[number] })
  shared = if has_weight(rest) { steady_strength(spectra.curve(rest)) } else { 0.0 }
  sounds.map(sound => if sound > 0.0 { sound } else { shared })
}

fn outline_of(curve: Curve, bands: [Curve], shares: [F64]) -> List<F64> {
  List.filled_by(curve.points.size, index => {
    shift = curve.first_shift + F64(index) * curve.step
    math.sum_of_pairs(bands, shares, (band, share) => share * band.strength_at(shift))
  })
}

fn hiss_of(plan: plan.Plan, shares: [F64], sounds: [F64]) -> F64 {
  // If no band stands out, there's no broad peak for the others to put ripples on.
  if not has_weight(sounds) { return 0.0 }

  var power = 0.0
  for number, band in plan.bands {
    if sounds[number] == 0.0 { power += shares[number].powi(2) / plan.frequencies_in(band) }
  }

  // The pieces are averaged, and only half of the noise is in step with a peak.
  (power / F64(2 * piece_count)).sqrt()
}
