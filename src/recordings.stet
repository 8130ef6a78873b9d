// Checks that the two sensors' recordings belong together.
import math { pi }
import parallel
import ./clipping { is_clipped, is_clipped_hum }
import ./copies { are_copies }
import ./spectrum { Fade }
import ./wav

// A value between two samples is made from this many around it, at one of this many fractions.
const taps = 32
const fractions = 1024

// Two ordinary clocks are within 200 parts in a million of each other.
const max_clock_difference = 200e-6

pub data Timing {
  // The most that the shifts can grow or shrink by in each second. It's 0 if there's one clock.
  max_drift: F64 = 0.0,

  // Editing has moved no sample toward the start by more than this many.
  skipped: Size = 0,
}

pub type Recordings {
  pub readonly sample_rate: wav.SampleRate,
  pub readonly first: List<F32>,
  pub readonly second: List<F32>,
  pub readonly timing: Timing = Timing {},
}
  claim @first.size == @second.size

pub table Problem   | message: Str {
  wrong_channels    | "give two mono recordings, or one stereo recording"
  different_rates   | "the recordings have different sample rates"
  different_lengths | "the recordings have different lengths, so they may not have begun together"
  first_silent      | "the first sensor's recording is silent"
  second_silent     | "the second sensor's recording is silent"
  first_clipped     | "the first sensor's recording is clipped, so check its gain and record again"
  second_clipped    | "the second sensor's recording is clipped, so check its gain and record again"
  identical         | "the recordings are identical, so they aren't from two sensors"
  copied            | "one recording is a copy of the other, so they aren't from two sensors"
}

spec fn channels_of(sounds: [wav.Sound]) -> [List<F32>] { sounds.flat_map(sound => sound.channels) }

spec fn varies(samples: [F32]) -> Bool {
  any sample in samples { sample != samples[0] }
}

// Whether these are two live sensors, which were recorded at the same rate and for as long.
pub spec fn belong_together(sounds: [wav.Sound]) -> Bool {
  channels = channels_of(sounds)
  channels.size == 2
    and (every sound in sounds { sound.sample_rate == sounds[0].sample_rate })
    and channels[0].size == channels[1].size
    and varies(channels[0])
    and varies(channels[1])
    and not is_clipped(channels[0])
    and not is_clipped(channels[1])
    and channels[0] != channels[1]
    and not are_copies(channels[0], channels[1])
}

// Takes one stereo sound, with the first sensor on the left, or a mono sound for each sensor.
pub fn Recordings.of(take sounds: List<wav.Sound>) -> Recordings {
  claim succeeds == belong_together(old sounds)

  // The sensors aren't swapped, which would mirror the place to dig.
  claim if succeeds {
    identical(channels_of(old sounds), [result.first, result.second])
      and result.sample_rate == (old sounds)[0].sample_rate
  }

  sample_rate = sounds.first()?.sample_rate else fail Problem.wrong_channels
  if sounds.any(sound => sound.sample_rate != sample_rate) { fail Problem.different_rates }

  timing = Timing { max_drift: if sounds.size == 1 { 0.0 } else { max_clock_difference } }
  var channels = List<List<F32>>()
  for sound in take sounds { channels.append(take sound.channels) }
  if channels.size != 2 { fail Problem.wrong_channels }
  second = channels.remove(1)
  first = channels.remove(0)

  if first.size != second.size { fail Problem.different_lengths }
  if is_silent(first) { fail Problem.first_silent }
  if is_silent(second) { fail Problem.second_silent }
  if is_clipped(first) { fail Problem.first_clipped }
  if is_clipped(second) { fail Problem.second_clipped }

  // One recording given twice would match itself perfectly, like a leak halfway along.
  if first == second { fail Problem.identical }
  if are_copies(first, second) { fail Problem.copied }
  Recordings { timing, sample_rate, first, second }
}

fn is_silent(samples: [F32]) -> Bool { samples.all(sample => sample == samples[0]) }

// Fails if a peak could have been made by clipping that's too slight or too brief for `of` to
// refuse.
pub fn Recordings.refuse_clipped_hum(self) {
  if is_clipped_hum(@first, @sample_rate) { fail Problem.first_clipped }
  if is_clipped_hum(@second, @sample_rate) { fail Problem.second_clipped }
}

// Leaves out the samples from `start` up to `end`.
pub fn Recordings.without(self, start: Size, end: Size, blend: Size) -> Recordings {
  Recordings {
    timing: Timing { ..@timing, skipped: @timing.skipped + end - start + blend },
    sample_rate: @sample_rate,
    first: joined(@first[..start], @first[end..], blend),
    second: joined(@second[..start], @second[end..], blend),
  }
}

// Begins with the sample at `start`, and moves those before it to the end.
pub fn Recordings.rotated(self, start: Size, blend: Size) -> Recordings {
  Recordings {
    timing: Timing { ..@timing, skipped: @timing.skipped + start },
    sample_rate: @sample_rate,
    first: joined(@first[start..], @first[..start], blend),
    second: joined(@second[start..], @second[..start], blend),
  }
}

// Undoes a drift, which is how many seconds the shifts grow by in each second. The two recordings
// begin together, so the start stays where it is.
pub fn Recordings.retimed(self, drift: F64) -> Recordings {
  filters = List.filled_by(fractions, fraction => filter_for(F64(fraction) / F64(fractions)))
  last = @second.size - 1
  second = parallel.filled_by(@second.size, index => {
    place = (F64(index * fractions) * (1.0 - drift)).round().to_int() else panic("a drift is small")
    start = place / fractions + 1 - taps / 2

    // Beyond its two ends, the recording stays as it is there.
    var total = 0.0
    for tap, weight in filters[place % fractions] {
      total += weight * F64(@second[(start + tap).clamp(0, last)])
    }

    F32(total.clamp(-F64(F32.max_value()), F64(F32.max_value())))
  })

  // A drift that was measured wrongly adds to the true one.
  max_drift = if @timing.max_drift == 0.0 { 0.0 } else { @timing.max_drift + drift.abs() }
  Recordings {
    timing: Timing { ..@timing, max_drift },
    sample_rate: @sample_rate,
    first: @first,
    second,
  }
}

// A windowed sinc, which gives the value that's this fraction of the way to the next sample.
fn filter_for(fraction: F64) -> List<F64> {
  weights = List.filled_by(taps, tap => {
    angle = pi * (F64(tap + 1 - taps / 2) - fraction)
    if angle == 0.0 { 1.0 } else { angle.sin() / angle * (angle / F64(taps)).cos().powi(2) }
  })

  total = math.sum(weights)
  weights.map(weight => weight / total)
}

// The two sides overlap by up to `blend` samples, since a sudden jump in a hum would be a click.
fn joined(before: [F32], after: [F32], blend: Size) -> List<F32> {
  claim result.size == before.size + after.size - min(blend, min(before.size, after.size))

  ramp = min(blend, min(before.size, after.size))
  fade_in = Fade { size: 2 * ramp, ramp }
  start = before.size - ramp
  List.filled_by(start + after.size, index => {
    if index < start { return before[index] }
    if index >= before.size { return after[index - start] }
    gain = fade_in.gain(index - start)
    F32((1.0 - gain) * F64(before[index]) + gain * F64(after[index - start]))
  })
}
