// Decides which samples, shifts and frequencies a correlation compares.
//
// The first recording is cut into three pieces. Each slides along the same piece of the second,
// which is padded on both sides with more of that recording. So every shift has the same overlap,
// and peaks at different shifts can be compared fairly.
//
//     first           |  piece  |
//     second  |padding|  piece  |padding|
import ./fourier
import ./spectrum { Fade }

pub const piece_count = 3

// A recording must last this many times as long as sound takes to cross the pipe.
const min_crossings = 8.0

// With fewer independent frequencies than this, a band's level can't be measured.
const min_frequencies = 64.0

// Shifts are searched well beyond what the pipe can explain, so that a peak out there is noticed.
const min_reach_in_crossings = 1.25
const usual_reach_seconds = 2.0

// Spikes that come less often than this are knocks.
const lowest_buzz_hz = 10

// The frequencies to listen to.
pub data Filter { low_hz: Int, high_hz: Int } where 0 < low_hz < high_hz

// The bins of a spectrum from `start` up to `end`, counted from `Plan.first_bin`.
pub data Band { start: Size, end: Size }

pub fn Band.size(self) -> Size { @end - @start }

pub data Plan {
  reach: Size,    // The largest shift that's searched, in samples.
  padding: Size,  // How many samples a padded piece has on each side.
  piece: Fade,
  padded_piece: Fade,
  transform_size: Size,
  filter: Filter,  // What was asked for, less any frequencies that the recordings can't hold.
  first_bin: Size,
  bin_count: Size,
  bands: List<Band>,
  cell_count: Size,   // A whole spectrum has a cell for each hertz, unless its bins are wider.
  buzz_period: Size,  // The most samples that a buzz takes to repeat.
}

pub type Problem = too_short_for_pipe(needed_seconds: F64) | too_short_for_filter | rate_too_low

pub fn Problem.message(self) -> Text {
  match self {
    :too_short_for_pipe(needed_seconds) => {
      rounded_up = (needed_seconds * 10.0).ceil() / 10.0
      "the recordings are too short for this pipe, which needs {rounded_up.to_fixed(1)} s or more"
    }
    :too_short_for_filter => "the recordings are too short for such a narrow range of frequencies"
    :rate_too_low => "the sample rate is too low to hold any of the frequencies asked for"
  }
}

pub fn Plan.new(
  sample_count: Size,
  sample_rate: Int,
  crossing_seconds: F64,
  asked: Filter,
) -> Plan {
  rate = F64(sample_rate)
  seconds = F64(sample_count) / rate
  needed_seconds = min_crossings * crossing_seconds
  if seconds < needed_seconds { fail Problem.too_short_for_pipe(needed_seconds) }
  if asked.low_hz >= sample_rate / 2 { fail Problem.rate_too_low }
  filter = Filter { ..asked, high_hz: min(asked.high_hz, sample_rate / 2) }

  reach = round_up(
    rate * max(min_reach_in_crossings * crossing_seconds, min(usual_reach_seconds, seconds / 8.0))
  )

  // The two recordings' fades resemble each other where they line up. This padding puts that beyond
  // the shifts that are searched.
  ramp = reach / 4
  padding = reach + 2 * ramp
  piece_size = (sample_count - 2 * padding) / piece_count

  piece_seconds = F64(piece_size) / rate
  if F64(filter.high_hz - filter.low_hz) * piece_seconds < min_frequencies {
    fail Problem.too_short_for_filter
  }

  transform_size = fourier.size_for(piece_size + 2 * padding)
  bins_per_hz = F64(transform_size) / rate
  first_bin = round_up(F64(filter.low_hz) * bins_per_hz)
  bin_count = round_up(F64(filter.high_hz) * bins_per_hz) - first_bin
  Plan {
    reach,
    padding,
    piece: Fade { size: piece_size, ramp: piece_size / 8 },
    padded_piece: Fade { size: piece_size + 2 * padding, ramp },
    transform_size,
    filter,
    first_bin,
    bin_count,
    bands: half_octaves(
      first_bin,
      bin_count,
      round_up(min_frequencies / piece_seconds * bins_per_hz),
    ),
    cell_count: min(sample_rate, transform_size),
    buzz_period: sample_rate.ceil_div(lowest_buzz_hz),
  }
}

// How many independent frequencies a piece has in this band. That's fewer than the band's bins,
// since the rest of its transform is silence.
pub fn Plan.frequencies_in(self, band: Band) -> F64 {
  F64(band.size()) * F64(@piece.size) / F64(@transform_size)
}

// How many bins to each side a tone spills into, which is two of a piece's independent frequencies.
pub fn Plan.tone_spill(self) -> Size { 2 * @transform_size / @piece.size }

// These count bins from the start of the whole spectrum, and not from `first_bin`.
pub fn Plan.cell_of(self, bin: Size) -> Size { bin * @cell_count / @transform_size }
pub fn Plan.start_of(self, cell: Size) -> Size { (cell * @transform_size).ceil_div(@cell_count) }

// How many independent frequencies this many samples have in a cell.
pub fn Plan.frequencies_per_cell(self, sample_count: Size) -> F64 {
  F64(sample_count) / F64(@cell_count)
}

// Whether a sound that lasts from sample `start` up to `end` is heard in every piece.
pub fn Plan.is_spanned_by(self, start: Size, end: Size) -> Bool {
  start < @padding + @piece.size and end > @padding + (piece_count - 1) * @piece.size
}

// Splits the bins into bands of about half an octave, or wider where that's under `min_bins`.
pub fn half_octaves(first_bin: Size, bin_count: Size, min_bins: Size) -> List<Band> {
  var bands = List<Band>(), start = 0
  while start < bin_count {
    next = start + max(min_bins, (first_bin + start) * 2 / 5)
    end = if bin_count - next < min_bins { bin_count } else { next }
    bands.push(Band { start, end })
    start = end
  }

  bands
}

fn round_up(count: F64) -> Size {
  count.ceil().to_int() else panic("a count of samples or bins is about a recording's size at most")
}
