// Gives the shape of a spectrum, by averaging its bins into cells of 1 Hz.
import math
import ./fourier { Complex }
import ./plan { Plan }

// A cell's neighborhood has this many cells to each side.
const reach = 12
pub const neighborhood_size = 2 * reach + 1

// A power has to stand out by this many standard deviations.
const min_deviations = 4.0

// The fades leave about this share of a piece's independent frequencies.
const faded_share = 0.85

// A third of the cell's neighborhood has less power than `low`, and a third has more than `high`.
// `median` is the neighborhood's too.
pub data Cell { power: F64, low: F64, median: F64, high: F64 }

pub data Profile { cells: List<Cell> }

// Takes a whole spectrum. It goes well beyond the filter, since a tone out there can reach into it.
pub fn Profile.new(bins: [Complex], plan: Plan) -> Profile {
  last_bin = min(2 * (plan.first_bin + plan.bin_count), bins.size / 2)
  Profile.of(List.filled_by(plan.cell_of(last_bin) + 1, cell => {
    part = bins[plan.start_of(cell)..plan.start_of(cell + 1)]
    math.sum_of(part, bin => bin.power()) / F64(part.size)
  }))
}

pub fn Profile.of(powers: [F64]) -> Profile {
  cells = List.filled_by(powers.size, index => {
    near = around(powers, index, reach).sorted_by(power => power)
    Cell {
      power: powers[index],
      low: near[near.size / 3],
      median: near[near.size / 2],
      high: near[near.size * 2 / 3],
    }
  })

  Profile { cells }
}

// Averages the pieces. A piece counts for less where it's noisier, and for nothing where it's
// silent.
pub fn Profile.pooled(pieces: [Profile]) -> Profile {
  Profile.of(List.filled_by(pieces[0].cells.size, index => {
    heard = pieces.map(piece => piece.cells[index]).filter(cell => cell.high > 0.0)
    if heard.is_empty() { return 0.0 }
    math.sum_of(heard, cell => cell.power / cell.high) / math.sum_of(heard, cell => 1.0 / cell.high)
  }))
}

// Chance almost never raises the average power of this many frequencies by more than this factor.
pub fn chance_factor(frequencies: F64) -> F64 {
  (1.0 + min_deviations / 3.0 / (faded_share * frequencies).sqrt()).powi(3)
}

// The items that are no farther than `distance` from this one.
pub fn around<T>(items: [T], index: Size, distance: Size) -> [T] {
  items[max(index - distance, 0)..min(index + distance + 1, items.size)]
}
