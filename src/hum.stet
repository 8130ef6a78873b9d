// Finds the frequencies that belong to a hum, even if its pitch wanders or it throbs.
// filtering.stet says why tones.stet is needed too.
//
// Such a hum's tones are a few hertz wide. Each also has a skirt, of faint noise that comes from
// the same place and would pass for a leak. A tone is told from a leak by its width, which is less
// than a third of a cell's neighborhood.
import math
import ./fourier { Complex }
import ./plan { Plan, piece_count }
import ./profile { Cell, Profile }
import ./spectrum { Fade }

// A faint tone is looked for in this many cells together.
const tone_cells = 3

// The top of a narrow leak stands out too, but by under this many times the slope around it.
const slope_factor = 1.5

// What stands out below this cell may be just a sensor's drift.
const lowest_cell = 10

// A skirt is silenced until it has this share of the power around it, if a piece lasts one second.
// A longer piece would hear a fainter one.
const faint_skirt = 0.4

// The gap between two tones is heard only if it's this many times as wide as they are. Heard
// through narrower gaps, one leak would make a row of peaks.
const min_gap = 1.25

// A cell with this many times its `high` is surely a tone's.
const sure_tone = 10.0

// A hum's spikes are under this many times its root mean square. Those of sixteen equal tones reach
// 5.7 times that, and a throb can add half.
const max_crest = 10.0

// How large a hum's spikes could be, in the samples that gave this profile with this fade.
pub fn spike_size(shape: Profile, fade: Fade, plan: Plan) -> F64 {
  in_tones = math.sum_of(shape.cells, cell => max(cell.power - sure_tone * cell.high, 0.0))
  mean_square = 2.0 * in_tones / F64(plan.cell_count) / fade.total_power()
  max_crest * mean_square.sqrt()
}

// Says which cells to silence. Takes a profile of each padded piece, for each sensor.
pub fn find(first: [Profile], second: [Profile], plan: Plan) -> List<Bool> {
  var is_hum = List.filled(first[0].cells.size, false)
  for pieces in [first, second] { mark_tones(edit is_hum, Profile.pooled(pieces).cells, plan) }
  close_gaps(edit is_hum)
  is_hum
}

// Takes the filter's bins, and what `find` returned.
pub fn silence(edit bins: [Complex], is_hum: [Bool], plan: Plan) {
  for bin in 0..bins.size {
    if is_hum[plan.cell_of(plan.first_bin + bin)] { bins[bin] = fourier.zero }
  }
}

fn mark_tones(edit is_hum: [Bool], cells: [Cell], plan: Plan) {
  sample_count = piece_count * plan.piece.size + 2 * plan.padding
  chance = profile.chance_factor(F64(tone_cells) * plan.frequencies_per_cell(sample_count))

  limits = cells.map(cell => chance * cell.high + slope_factor * (cell.high - cell.low))
  faint = faint_skirt / plan.frequencies_per_cell(plan.piece.size).sqrt()
  var start = lowest_cell
  while start < cells.size {
    var end = start, is_tone = false
    while end < cells.size and cells[end].power > limits[end] {
      together = profile.around(cells, end, tone_cells / 2)
      if math.sum_of(together, cell => cell.power) > F64(together.size) * limits[end] {
        is_tone = true
      }

      end += 1
    }

    if is_tone {
      middle = F64(start + end - 1) / 2.0
      below = past_skirt(cells, middle, start - 1, step: -1, faint)
      above = past_skirt(cells, middle, end, step: 1, faint)
      is_hum[below + 1..above].fill(true)
    }

    start = end + 1
  }
}

// Goes outward from `first`, to the cell where the skirt of a tone at `middle` has become faint. A
// skirt falls at least with the cube of the distance, so each cell limits it in all those beyond,
// where it may be hidden by the hiss.
fn past_skirt(cells: [Cell], middle: F64, first: Int, step: Int, faint: F64) -> Int {
  var index = first, scale = F64.infinity()
  while cells.get(index) is some(cell) {
    fall = (F64(index) - middle).abs().powi(3)
    scale = min(scale, cell.power * fall)
    if scale / fall <= faint * cell.low { break }
    index += step
  }

  index
}

fn close_gaps(edit is_hum: [Bool]) {
  sizes = is_hum.chunks_by(is_silenced => is_silenced).map(run => run.size)
  var start = 0
  for number, size in sizes {
    // Every other run is silenced already, and filling one of those changes nothing.
    beside = min(sizes.get(number - 1) else 0, sizes.get(number + 1) else 0)
    if F64(size) < min_gap * F64(beside) { is_hum[start..start + size].fill(true) }
    start += size
  }
}
