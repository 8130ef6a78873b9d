// Turns a part of one sensor's recording into a spectrum, and filters it.
import math { pi }
import sorted
import ./fourier { Complex }

// A bin with this many times the usual power around it is taken for a tone. A leak's own noise is
// that far above its median in one bin out of 1,024.
const tone_power = 10.0

// How `size` samples fade in and out. An abrupt start would sound like a click.
pub data Fade { size: Size, ramp: Size }

pub fn Fade.gain(self, index: Int) -> F64 {
  from_end = min(index, @size - 1 - index)
  if from_end >= @ramp { return 1.0 }
  0.5 - 0.5 * (pi * (F64(from_end) + 0.5) / F64(@ramp)).cos()
}

// The sums of `gain` and of its square, over all of the samples.
pub fn Fade.total_gain(self) -> F64 { F64(@size) - F64(@ramp) }
pub fn Fade.total_power(self) -> F64 { F64(@size) - 1.25 * F64(@ramp) }

// Returns the spectrum of `size` values that are silent, apart from the faded samples beginning at
// `start`. `sample_at` gives each of those by its index in the fade.
pub fn of(fade: Fade, start: Size, size: Size, sample_at: fn(Size) -> F64) -> List<Complex> {
  require start + fade.size <= size

  var values = List.filled(size, fourier.zero)
  for index in 0..fade.size {
    values[start + index].re = sample_at(index) * fade.gain(index)
  }

  fourier.transform(edit values)
  values
}

// The constant that the samples swing around. It's their median, which a knock doesn't move.
pub fn offset_of(samples: [F32]) -> F64 { median(samples.map(sample => F64(sample))) }

// The power that a tone has to stand out from, in the band from `start` up to `end`. That's the
// band's median, or the median around one of its edges if that's higher. Otherwise a leak that
// reaches only a little way into the band would be taken for tones there.
pub fn usual_power(powers: [F64], start: Size, end: Size) -> F64 {
  half = (end - start) / 2
  below = median(copy powers[max(start - half, 0)..end - half])
  above = median(copy powers[start + half..min(end + half, powers.size)])
  max(median(copy powers[start..end]), max(below, above))
}

// Silences pure tones, such as the hum of a pump or the mains. A tone matches itself once in each
// cycle, so it says nothing about where it comes from. It also spills into the bins beside it, so
// `spill` of those are silenced on each side.
pub fn remove_tones(edit band: [Complex], usual_at: fn(Size) -> F64, spill: Size) {
  powers = band.map(bin => bin.power())
  for index, power in powers {
    if power > tone_power * usual_at(index) {
      band[max(index - spill, 0)..min(index + spill + 1, band.size)].fill(fourier.zero)
    }
  }
}

// Scales a band of frequencies to an average power of 1, so that a loud rumble in one band can't
// drown a leak in another. Silent bins don't count, or a band that's mostly silenced would have
// its last few bins raised into tones. Returns the size that a bin had before.
pub fn level(edit band: [Complex]) -> F64 {
  power = math.sum_of(band, bin => bin.power())
  if power == 0.0 { return 0.0 }

  average = power / F64(band.count(bin => bin != fourier.zero))

  // A sound that fills under half of the band isn't raised to make up for the rest, or a sliver of
  // it would become a tone. `loud_average` is the average power of the part that it fills.
  loud_average = math.sum_of(band, bin => bin.power().powi(2)) / power / 2.0
  gain = 1.0 / max(average, loud_average / 2.0).sqrt()
  for edit bin in band { bin = bin.scaled(gain) }
  1.0 / gain
}

pub fn median(take values: List<F64>) -> F64 {
  require not values.is_empty()

  middle = values.size / 2
  sorted.select_nth(edit values, middle, (a, b) => a < b)
  values[middle]
}
