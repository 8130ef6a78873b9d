// Cross-correlates the two recordings, to show how alike they are at each shift.
//
// A `Curve` is the correlation's envelope. The correlation itself swings once for each cycle of the
// sound, and those swings would look like separate peaks. The envelope is also the same if one
// sensor is wired backward.
//
// `Spectra.values_at` and `Sounds.blocks_at` keep the phase, which shows whether pieces, bands or
// moments are in step with each other.
import math
import parallel
import ./filtering { Leveled, Raw }
import ./fourier { Complex }
import ./hum
import ./plan { Band, Plan, piece_count }
import ./recordings { Recordings }
import ./spectrum { Fade }

// With this many points for each bin of the spectrum, even the narrowest peak has eight across it.
const points_per_bin = 4

// With this many, lining up two sounds to the nearest point loses a tenth of their peak at most.
const sound_points_per_bin = 2

// A block with fewer points than this would follow a steady sound's own swings.
const min_block_points = 8

// To look for peaks that repeat, the shifts are cut into this many sections. In plain noise, each
// section's highest point is about `usual_crest` times the median.
const section_count = 8
const usual_crest = 2.7

// What's left of a very loud hum rises toward both ends of the shifts, where the recordings' fades
// nearly line up. One point in this many is near each end, and those are always beyond the pipe.
const points_per_end_point = 12

pub data Point {
  // From 0 if the sensors have nothing in common, to about 1 if they hear just the same sound.
  strength: F64,

  // How many times higher this is than the background, in whichever piece of the
  // recording that's least. A leak never stops, but chance and passing noises don't repeat.
  clarity: F64,
}

// Each point's shift is `step` seconds more than the last one's.
pub data Curve { first_shift: F64, step: F64, points: List<Point> }

pub fn Curve.strengths(self) -> List<F64> { @points.map(point => point.strength) }

// The strength at any shift. Beyond the first or the last point, it's that point's.
pub fn Curve.strength_at(self, shift: F64) -> F64 {
  place = ((shift - @first_shift) / @step).clamp(0.0, F64(@points.size - 1))
  index = place.to_int_clamped(0, @points.size - 2)
  before = @points[index].strength
  before + (place - F64(index)) * (@points[index + 1].strength - before)
}

// The leveled bins of each sensor's padded piece, and those of the piece's correlation.
data Piece { first: List<Complex>, second: List<Complex>, bins: List<Complex>, loudness: List<F64> }

// The spectra of each piece.
pub type Spectra { pub readonly plan: Plan, sample_rate: Int, pieces: List<Piece> }

pub fn Spectra.new(recordings: Recordings, plan: Plan) -> Spectra {
  first_padded = padded_pieces_of(recordings.first, plan)
  second_padded = padded_pieces_of(recordings.second, plan)
  is_hum =
    hum.find(first_padded.map(raw => raw.profile), second_padded.map(raw => raw.profile), plan)

  pieces = List.filled_by(piece_count, piece => {
    start = piece * plan.piece.size + plan.padding
    first = Raw(recordings.first[start..], plan.piece, plan.padding, plan)
    cross_spectrum(
      first.leveled(is_hum, plan),
      first_padded[piece].leveled(is_hum, plan),
      second_padded[piece].leveled(is_hum, plan),
      plan,
    )
  })

  Spectra { plan, sample_rate: recordings.sample_rate, pieces }
}

fn padded_pieces_of(samples: [F32], plan: Plan) -> List<Raw> {
  List.filled_by(
    piece_count,
    piece => Raw(samples[piece * plan.piece.size..], plan.padded_piece, 0, plan),
  )
}

// A bin's average size is 1 if the recordings match.
fn cross_spectrum(
  first: Leveled,
  take first_padded: Leveled,
  take second: Leveled,
  plan: Plan,
) -> Piece {
  // This makes up for the part of the padded piece that the bare one doesn't overlap.
  scale =
    (plan.piece.total_power() * plan.padded_piece.total_power()).sqrt() / plan.piece.total_gain()
  bins = List.filled_by(
    plan.bin_count,
    bin => first.bins[bin].times(second.bins[bin].conjugate()).scaled(scale),
  )
  loudness = List.filled_by(plan.bands.size, band => first.loudness[band] * second.loudness[band])
  Piece { first: first_padded.bins, second: second.bins, bins, loudness }
}

// How well the pieces' spectra match each other in a band, from about 0 for noise to about 1.
pub fn Spectra.agreement(self, band: Band) -> F64 {
  var total = 0.0
  for number, piece in @pieces {
    next = @pieces[(number + 1) % @pieces.size]
    for bin in band.start..band.end {
      total += piece.bins[bin].times(next.bins[bin].conjugate()).re
    }
  }

  total / F64(@pieces.size * band.size())
}

// Each piece's correlation at a shift, in just one band. It's scaled so that noise has a power
// of 1.
pub fn Spectra.values_at(self, shift: F64, band: Band) -> List<Complex> {
  radians_per_bin = math.tau * shift * F64(@sample_rate) / F64(@plan.transform_size)
  var totals = List.filled(@pieces.size, fourier.zero)
  for bin in band.start..band.end {
    angle = radians_per_bin * F64(bin)
    turn = Complex { re: angle.cos(), im: angle.sin() }
    for number, piece in @pieces {
      totals[number] = totals[number].plus(piece.bins[bin].times(turn))
    }
  }

  totals.map(total => total.scaled(@plan.frequencies_in(band).sqrt() / F64(band.size())))
}

// How many bins this many hertz span, up to all of the filter's.
pub fn Spectra.bins_in(self, hertz: F64) -> Size {
  (hertz * F64(@plan.transform_size) / F64(@sample_rate)).to_int_clamped(0, @plan.bin_count)
}

// The weight that undoes the leveling of the band with this number.
pub fn Spectra.loudness(self, number: Size) -> F64 {
  spectrum.median(@pieces.map(piece => piece.loudness[number]))
}

// How much of a curve each band makes up, given the weight of each band's bins.
pub fn Spectra.shares(self, weights: [F64]) -> List<F64> {
  parts = List.filled_by(weights.size, number => weights[number] * F64(@plan.bands[number].size()))
  total = math.sum(parts)
  parts.map(part => part / total)
}

// Takes a weight for each band, at least one of which is above 0.
pub fn Spectra.curve(self, weights: [F64]) -> Curve {
  size = @size_for(weights, points_per_bin)
  step = @step_for(size)
  steps_each_way = @plan.reach * size / @plan.transform_size
  shares = @shares(weights)
  gains = List.filled_by(shares.size, number => shares[number] / F64(@plan.bands[number].size()))
  pieces = parallel.map(@pieces, piece => {
    values = @transformed_back(piece.bins, gains, size)
    values[size - steps_each_way..] + values[..steps_each_way + 1]
  })

  Curve { first_shift: -F64(steps_each_way) * step, step, points: combine(pieces) }
}

// The bins from the lowest band that has a weight to the highest.
fn Spectra.heard(self, weights: [F64]) -> Band {
  lowest = weights.find_where(weight => weight > 0.0) else panic("some band has a weight")
  highest = weights.find_last_where(weight => weight > 0.0) else lowest
  Band { start: @plan.bands[lowest].start, end: @plan.bands[highest].end }
}

// However few bins are heard, each section of the shifts needs some points.
fn Spectra.size_for(self, weights: [F64], per_bin: Int) -> Size {
  fourier.size_for(
    max(@heard(weights).size() * per_bin, section_count * @plan.transform_size / @plan.reach)
  )
}

fn Spectra.step_for(self, size: Size) -> F64 {
  F64(@plan.transform_size) / F64(size) / F64(@sample_rate)
}

// Only the bins that are heard are transformed back, which doesn't change the envelope.
fn Spectra.transformed_back(self, bins: [Complex], gains: [F64], size: Size) -> List<Complex> {
  start = @heard(gains).start
  var values = List.filled(size, fourier.zero)
  for number, band in @plan.bands {
    if gains[number] == 0.0 { continue }
    for bin in band.start..band.end { values[bin - start] = bins[bin].scaled(gains[number]) }
  }

  fourier.inverse(edit values)
  values
}

// What each sensor heard during one padded piece, with a point every `step` seconds. The padding
// has this many points on each side.
pub type Sounds {
  first: List<Complex>,
  second: List<Complex>,
  step: F64,
  padded_piece: Fade,
  padding: Size,
}

// The sounds around each piece, as the curve that has these weights hears them.
pub fn Spectra.sounds(self, weights: [F64]) -> List<Sounds> {
  size = @size_for(weights, sound_points_per_bin)
  gains = weights.map(weight => weight.sqrt())
  parallel.map(@pieces, piece => Sounds {
    first: @transformed_back(piece.first, gains, size),
    second: @transformed_back(piece.second, gains, size),
    step: @step_for(size),
    padded_piece: Fade {
      size: @plan.padded_piece.size * size / @plan.transform_size,
      ramp: @plan.padded_piece.ramp * size / @plan.transform_size,
    },
    padding: @plan.padding * size / @plan.transform_size,
  })
}

// Which side of a piece's padding is heard with it.
pub type Side = neither | before | after

pub fn Sounds.max_blocks(self) -> Size { (@padded_piece.size - 2 * @padding) / min_block_points }

// Splits the correlation at a shift by when the sound was heard. It leaves out the part of the
// padding in which either sensor is faded, so a steady sound has an equal part in each block.
pub fn Sounds.blocks_at(self, shift: F64, count: Size, side: Side = :neither) -> List<Complex> {
  lag = (shift / @step).round().to_int() else panic("a shift is shorter than the recordings")
  start = if side is :before { @padded_piece.ramp + max(lag, 0) } else { @padding }
  end = @padded_piece.size
    - if side is :after { @padded_piece.ramp + max(-lag, 0) } else { @padding }
  var blocks = List.filled(count, fourier.zero)
  for at in start..end {
    edit block = blocks[(at - start) * count / (end - start)]
    block = block.plus(@first[at].times(@second[at - lag].conjugate()))
  }

  blocks
}

fn combine(pieces: [List<Complex>]) -> List<Point> {
  heights = pieces.map(piece => piece.map(value => value.magnitude()))
  usual = heights.map(piece => background_of(piece))
  at_ends = List.filled_by(
    usual.size,
    number => max(usual[number], crest_at_ends(heights[number]) / usual_crest),
  )
  List.filled_by(pieces[0].size, index => {
    var total = fourier.zero, clarity = F64.infinity()
    for number, piece in pieces {
      total = total.plus(piece[index])

      // A piece in which a sensor was silent is no evidence of anything.
      background = if is_near_an_end(index, piece.size) { at_ends[number] } else { usual[number] }
      clarity =
        min(clarity, if background > 0.0 { heights[number][index] / background } else { 0.0 })
    }

    Point { strength: total.magnitude() / F64(pieces.size), clarity }
  })
}

// The height of the noise, which is usually the median. But what's left of a hum makes a row of
// peaks across all shifts, with little between them. So a height that every section reaches is
// noise too.
pub fn background_of(heights: [F64]) -> F64 {
  var lowest_crest = F64.infinity()
  for section in 0..section_count {
    start = heights.size * section / section_count
    end = heights.size * (section + 1) / section_count
    crest = heights[start..end].max() else panic("a plan has many shifts in each section")
    lowest_crest = min(lowest_crest, crest)
  }

  max(spectrum.median(heights), lowest_crest / usual_crest)
}

pub fn is_near_an_end(index: Size, size: Size) -> Bool {
  min(index, size - 1 - index) < size / points_per_end_point
}

// The height that both ends reach. A source's peak is at only one of them.
fn crest_at_ends(heights: [F64]) -> F64 {
  count = heights.size / points_per_end_point
  min(heights.first_items(count).max() else 0.0, heights.last_items(count).max() else 0.0)
}
