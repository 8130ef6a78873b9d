// Cross-correlates the two recordings, to show how alike they are at each shift.
//
// Everything here is the correlation's envelope. The correlation itself swings once for each cycle
// of the sound, and those swings would look like separate peaks. The envelope is also the same if
// one sensor is wired backward.
import math
import ./fourier { Complex }
import ./plan { Plan, piece_count }
import ./recordings { Recordings }
import ./spectrum

// With this many points for each bin of the spectrum, even the narrowest peak has eight across it.
const points_per_bin = 4

// To look for peaks that repeat, the shifts are cut into this many sections. In plain noise, each
// section's highest point is about `usual_crest` times the median.
const section_count = 8
const usual_crest = 2.7

pub data Point {
  // From 0 if the sensors have nothing in common, to about 1 if they hear just the same sound.
  strength: F64,

  // How many times higher this is than the background, in whichever piece of the
  // recording that's least. A leak never stops, but chance and passing noises don't repeat.
  clarity: F64,
}

// Each point's shift is `step` seconds more than the last one's.
pub data Curve { first_shift: F64, step: F64, points: List<Point> }

pub fn correlate(recordings: Recordings, plan: Plan) -> Curve {
  spectra = List.filled_by(piece_count, piece => cross_spectrum(recordings, plan, piece))
  weights = weights_for(spectra, plan)

  // Only the filter's bins are transformed back, which doesn't change the envelope.
  size = fourier.size_for(plan.bin_count * points_per_bin)
  step = F64(plan.transform_size) / F64(size) / F64(recordings.sample_rate)
  steps_each_way = plan.reach * size / plan.transform_size
  pieces = spectra.map(bins => correlation_of(bins, weights, size, steps_each_way))
  Curve { first_shift: -F64(steps_each_way) * step, step, points: combine(pieces) }
}

// The spectrum of one piece's correlation. A bin's average size is 1 if the recordings match.
fn cross_spectrum(recordings: Recordings, plan: Plan, piece: Size) -> List<Complex> {
  start = piece * plan.piece.size
  first = leveled_bins(recordings.first[start + plan.margin..], plan.piece, plan.margin, plan)
  second = leveled_bins(recordings.second[start..], plan.stretch, 0, plan)

  // This makes up for the part of the longer stretch that the piece doesn't overlap.
  scale = (plan.piece.total_power() * plan.stretch.total_power()).sqrt() / plan.piece.total_gain()
  List.filled_by(plan.bin_count, bin => first[bin].times(second[bin].conjugate()).scaled(scale))
}

fn leveled_bins(samples: [F32], fade: spectrum.Fade, start: Size, plan: Plan) -> List<Complex> {
  whole = spectrum.of(samples[..fade.size], fade, start, plan.transform_size)
  var bins = copy whole[plan.first_bin..plan.first_bin + plan.bin_count]
  for band in plan.bands {
    spectrum.remove_tones(edit bins[band.start..band.end], plan.tone_spill())
    spectrum.level(edit bins[band.start..band.end])
  }

  bins
}

// Gives each bin a weight, so that the bands that carry a leak count for more than those that only
// add noise.
fn weights_for(spectra: [List<Complex>], plan: Plan) -> List<F64> {
  var weights = List<F64>()
  for band in plan.bands {
    // Two unrelated pieces agree by chance this much. Bands that do no better aren't told apart, or
    // the weights would make a peak out of noise.
    chance = 1.0 / plan.frequencies_in(band).sqrt()
    weights.grow_by(band.end - band.start, max(agreement(spectra, band), chance).sqrt())
  }

  weights
}

// How well the pieces' spectra match each other in a band, from about 0 for noise to about 1.
fn agreement(spectra: [List<Complex>], band: plan.Band) -> F64 {
  var total = 0.0
  for number, bins in spectra {
    next = spectra[(number + 1) % spectra.size]
    for bin in band.start..band.end { total += bins[bin].times(next[bin].conjugate()).re }
  }

  total / F64(spectra.size * (band.end - band.start))
}

// Returns one piece's correlation, from the most negative shift to the most positive.
fn correlation_of(
  bins: [Complex],
  weights: [F64],
  size: Size,
  steps_each_way: Size,
) -> List<Complex> {
  total_weight = math.sum(weights)
  var values = List.filled(size, fourier.zero)
  for index, bin in bins { values[index] = bin.scaled(weights[index] / total_weight) }
  fourier.inverse(edit values)
  values[size - steps_each_way..] + values[..steps_each_way + 1]
}

fn combine(pieces: [List<Complex>]) -> List<Point> {
  backgrounds = pieces.map(piece => background_of(piece.map(value => value.magnitude())))
  List.filled_by(pieces[0].size, index => {
    var total = fourier.zero, clarity = F64.infinity()
    for number, piece in pieces {
      total = total.plus(piece[index])

      // A piece in which a sensor was silent is no evidence of anything.
      background = backgrounds[number]
      clarity =
        min(clarity, if background > 0.0 { piece[index].magnitude() / background } else { 0.0 })
    }

    Point { strength: total.magnitude() / F64(pieces.size), clarity }
  })
}

// The height of the noise, which is usually the median. But what's left of a hum makes a row of
// peaks across all shifts, with little between them. So a height that every section reaches is
// noise too.
fn background_of(heights: [F64]) -> F64 {
  var lowest_crest = F64.infinity()
  for section in 0..section_count {
    start = heights.size * section / section_count
    end = heights.size * (section + 1) / section_count
    crest = heights[start..end].max() else panic("a plan has many shifts in each section")
    lowest_crest = min(lowest_crest, crest)
  }

  max(spectrum.median(heights), lowest_crest / usual_crest)
}
