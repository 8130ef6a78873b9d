// Silences pure tones, such as those of a pump or the mains, bin by bin. filtering.stet says why
// hum.stet is needed too.
//
// A tone matches itself once in each cycle, so it says nothing about where it comes from. It's a
// bin that stands out from the floor, which is the power of the noise around it.
import ./fourier { Complex }
import ./plan { Band, Plan }
import ./profile { Profile }
import ./spectrum { median }

// A bin with this many times the floor's power is taken for a tone. A leak's own noise is that far
// above its median in one bin out of 1,024.
const tone_over_floor = 10.0

// Takes the filter's bins, and the profile of their spectrum. A tone spills into the bins beside
// it, so those in its band are silenced too.
pub fn silence(edit bins: [Complex], shape: Profile, plan: Plan) {
  powers = bins.map(bin => bin.power())
  spill = plan.tone_spill()
  for band in plan.bands {
    band_floor = floor_of_band(powers, band)
    for bin in band.start..band.end {
      cell = shape.cells[plan.cell_of(plan.first_bin + bin)]
      if powers[bin] > tone_over_floor * floor_in_cell(cell, band_floor, plan) {
        bins[max(bin - spill, band.start)..min(bin + spill + 1, band.end)].fill(fourier.zero)
      }
    }
  }
}

// That's the band's median, or the median around one of its edges if that's higher. Otherwise a
// leak that reaches only a little way into the band would be taken for tones there.
fn floor_of_band(powers: [F64], band: Band) -> F64 {
  half = band.size() / 2
  below = median(copy powers[max(band.start - half, 0)..band.end - half])
  above = median(copy powers[band.start + half..min(band.end + half, powers.size)])
  max(median(copy powers[band.start..band.end]), max(below, above))
}

// That's the band's floor, unless the cell's neighborhood is louder than chance makes it. A leak
// that's too narrow to raise its band's median is still wide enough to raise its neighborhood's. In
// even noise, the median bin has ln 2 times a cell's power.
fn floor_in_cell(cell: profile.Cell, band_floor: F64, plan: Plan) -> F64 {
  frequencies = F64(profile.neighborhood_size) * plan.frequencies_per_cell(plan.piece.size)
  is_louder = cell.median * 2.0.ln() > profile.chance_factor(frequencies) * band_floor
  if is_louder { cell.median } else { band_floor }
}
