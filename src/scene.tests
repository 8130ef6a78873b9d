// Makes up what two sensors hear. It shares only the Fourier transform with the analysis.
//
// For a leak:
// - `add_leak` is the plain one, for when its sound hardly matters. It's 100 Hz wide or more.
// - `add_rush` is for one that's low or narrow, or whose edges matter. `draw_rush` draws one.
//
// For a hum:
// - `add_tone` is one pure tone that never changes.
// - `add_buzz` has equal harmonics and a smooth drift, and leaves nothing to chance. It suits
//   clipping.
// - `add_hum` is for one that wanders at random or throbs, or whose waveform matters.
//
// None can stand in for another in an existing test, since each gives other samples for a seed.
import math { pi }
import random
import ./fourier { Complex }
import ./recordings { Recordings }
import ./wav

pub const sample_rate = 4000

pub data Scene { first: List<F64>, second: List<F64>, rng: random.Rng }

// Each sensor begins with a hiss of its own. Levels are root mean squares.
pub fn Scene.new(seed: Int = 1, seconds: Int = 4, hiss: F64 = 1.0) -> Scene {
  var rng = random.new(seed)
  first = white_noise(edit rng, seconds * sample_rate, hiss)
  second = white_noise(edit rng, seconds * sample_rate, hiss)
  Scene { first, second, rng }
}

// Adds steady, even noise that reaches the first sensor `shift_ms` later than the second.
pub fn Scene.add_leak(
  edit self,
  shift_ms: F64,
  level: F64 = 1.0,
  low_hz: F64 = 100.0,
  high_hz: F64 = 1500.0,
) {
  delay = shift_ms * F64(sample_rate) / 1000.0
  whole_delay = delay.floor().to_int() else panic("the shift is small")
  lead = whole_delay.abs()
  source = white_noise(edit @rng, @first.size + 2 * lead + taps, level)
  add_filtered(
    edit @first,
    source[lead - whole_delay..],
    band_pass(low_hz, high_hz, delay - delay.floor()),
  )
  add_filtered(edit @second, source[lead..], band_pass(low_hz, high_hz, 0.0))
}

// A sound that's shaped in frequency, so that it can be narrower than `add_leak` allows. Beyond
// each edge, it falls by 6 dB an octave for each `order`.
// A resonant one has half its power at its edges, and falls the faster the closer they are.
pub data Rush { low_hz: F64, high_hz: F64, level: F64, order: Int = 2, is_resonant: Bool = false }

// How many times less power it has at this frequency than at its loudest.
fn Rush.loss_at(self, hz: F64) -> F64 {
  if @is_resonant {
    off = (hz - @low_hz * @high_hz / hz) / (@high_hz - @low_hz)
    return 1.0 + off.powi(2 * @order)
  }

  (1.0 + (@low_hz / hz).powi(2 * @order)) * (1.0 + (hz / @high_hz).powi(2 * @order))
}

// Adds a steady rush that reaches the first sensor `shift_ms` later than the second.
pub fn Scene.add_rush(edit self, rush: Rush, shift_ms: F64) {
  for index, pair in @rush_pairs(rush, shift_ms) {
    @first[index] += pair.re
    @second[index] += pair.im
  }
}

// How a passing noise's loudness goes, from its start to its end.
pub type Course = even | swelling | pulsing

// Adds a rush that lasts for `seconds`. It reaches the second sensor `start` seconds in, and the
// first `shift_ms` later. `gains` says how well each sensor hears it.
pub fn Scene.add_passing(
  edit self,
  rush: Rush,
  shift_ms: F64,
  start: F64,
  seconds: F64,
  gains: (F64, F64) = (1.0, 1.0),
  course: Course = :even,
) {
  for index, pair in @rush_pairs(rush, shift_ms) {
    time = F64(index) / F64(sample_rate) - start
    @first[index] += gains.0 * course.gain((time - shift_ms / 1000.0) / seconds) * pair.re
    @second[index] += gains.1 * course.gain(time / seconds) * pair.im
  }
}

// Adds a rush that comes `per_second` times a second, and is heard for this share of the time.
pub fn Scene.add_hammering(edit self, rush: Rush, shift_ms: F64, per_second: F64, share: F64) {
  for index, pair in @rush_pairs(rush, shift_ms) {
    time = F64(index) / F64(sample_rate)
    (first, second) = (per_second * (time - shift_ms / 1000.0), per_second * time)
    if first - first.floor() < share { @first[index] += pair.re }
    if second - second.floor() < share { @second[index] += pair.im }
  }
}

fn Course.gain(self, progress: F64) -> F64 {
  if progress < 0.0 or progress >= 1.0 { return 0.0 }
  match self {
    :even => 1.0
    :swelling => (pi * progress).sin().powi(2)
    :pulsing => if (9.0 * pi * progress).sin() > 0.0 { 1.0 } else { 0.0 }
  }
}

// The first sensor's samples are the real parts, and the second's are the imaginary ones.
fn Scene.rush_pairs(edit self, rush: Rush, shift_ms: F64) -> List<Complex> {
  size = fourier.size_for(@first.size)
  var values = List.filled(size, fourier.zero), power = 0.0
  for bin in 1..size / 2 {
    hz = F64(bin * sample_rate) / F64(size)
    loss = rush.loss_at(hz)
    second = Complex { re: @rng.normal(), im: @rng.normal() }.scaled(1.0 / loss.sqrt())
    angle = -2.0 * pi * hz * shift_ms / 1000.0
    first = second.times(Complex { re: angle.cos(), im: angle.sin() })
    values[bin] = Complex { re: first.re - second.im, im: first.im + second.re }
    values[size - bin] = Complex { re: first.re + second.im, im: second.re - first.im }
    power += 2.0 * second.power()
  }

  fourier.inverse(edit values)
  values[..@first.size].map(pair => pair.scaled(rush.level / power.sqrt()))
}

// Draws a number, with each doubling from `low` to `high` as likely as any other.
pub fn Scene.draw(edit self, low: F64, high: F64) -> F64 { low * (high / low).pow(@rng.float()) }

// Draws a leak of one or two octaves that begins at up to `max_low_hz`. It's loud enough for about
// this clarity over a hiss of 1, if nothing but its own frequencies is heard.
pub fn Scene.draw_rush(edit self, max_low_hz: F64, clarity: F64) -> Rush {
  low_hz = @draw(15.0, max_low_hz)
  width = max(low_hz * @draw(1.0, 3.0), 30.0)
  seconds = F64(@first.size) / F64(sample_rate)
  piece_seconds = (seconds - min(6.0, 0.375 * seconds)) / 3.0

  // The soft edges spread the sound over more hiss than the width alone holds.
  shared = min(1.3 * clarity / (width * piece_seconds).sqrt(), 0.85)
  level = (shared / (1.0 - shared) * width / F64(sample_rate / 2)).sqrt()
  Rush { low_hz, high_hz: low_hz + width, level }
}

// Adds a pure tone, such as mains hum, that reaches the first sensor `shift_ms` later.
pub fn Scene.add_tone(edit self, hz: F64, shift_ms: F64, level: F64) {
  for index in 0..@first.size {
    seconds = F64(index) / F64(sample_rate)
    @first[index] += level * 2.0.sqrt() * (2.0 * pi * hz * (seconds - shift_ms / 1000.0)).sin()
    @second[index] += level * 2.0.sqrt() * (2.0 * pi * hz * seconds).sin()
  }
}

// Adds a hum that reaches the first sensor `shift_ms` later. Its harmonics are equally loud and in
// step, so it has a spike in each cycle, and its frequency drifts up and down by `drift_hz`.
pub fn Scene.add_buzz(
  edit self,
  hz: F64,
  harmonics: Int,
  level: F64,
  drift_hz: F64,
  shift_ms: F64 = 0.0,
) {
  for index in 0..@first.size {
    seconds = F64(index) / F64(sample_rate)
    @first[index] += level * buzz_at(seconds - shift_ms / 1000.0, hz, harmonics, drift_hz)
    @second[index] += level * buzz_at(seconds, hz, harmonics, drift_hz)
  }
}

fn buzz_at(seconds: F64, hz: F64, harmonics: Int, drift_hz: F64) -> F64 {
  angle = 2.0 * pi * (hz * seconds + drift_hz * seconds.sin())
  var sample = 0.0
  for harmonic in 1..=harmonics { sample += (F64(harmonic) * angle).sin() }
  sample
}

// A machine's hum. Its pitch strays at random by about `wander_hz` in the course of some 5 s, and
// its loudness swells and fades by the share `throb` every 2.5 s. Its harmonics are in step, which
// gives it a spike in each cycle, unless it has a `twist`. With a `fall` of 1 they get quieter in
// turn.
pub data Hum {
  hz: F64,
  harmonics: Int,
  level: F64,
  fall: F64 = 1.0,
  twist: F64 = 0.0,
  wander_hz: F64 = 0.0,
  throb: F64 = 0.0,
}

// Adds a hum that reaches the first sensor `shift_ms` later, which is under a second.
pub fn Scene.add_hum(edit self, hum: Hum, shift_ms: Int) {
  rate = F64(sample_rate)
  levels = List.filled_by(hum.harmonics, index => hum.level / F64(index + 1).pow(hum.fall))
  var source = List<F64>(), turns = 0.0, off_hz = hum.wander_hz * @rng.normal()
  for index in 0..@first.size + 2 * sample_rate {
    off_hz += hum.wander_hz * (0.4 / rate).sqrt() * @rng.normal() - 0.2 * off_hz / rate
    turns += (hum.hz + off_hz) / rate
    var sample = 0.0
    for number, level in levels {
      sample += level
        * (2.0 * pi * F64(number + 1) * turns + hum.twist * F64(number * number)).cos()
    }

    source.push(sample * (1.0 + hum.throb * (0.8 * pi * F64(index) / rate).sin()))
  }

  for index in 0..@first.size {
    @first[index] += source[sample_rate + index - shift_ms * sample_rate / 1000]
    @second[index] += source[sample_rate + index]
  }
}

// Makes all that's heard `gain` times as loud, in the course of half a second from `start`.
pub fn Scene.turn_up(edit self, start: F64, gain: F64) {
  for index in 0..@first.size {
    progress = ((F64(index) / F64(sample_rate) - start) / 0.5).clamp(0.0, 1.0)
    factor = 1.0 + (gain - 1.0) * (0.5 * pi * progress).sin().powi(2)
    @first[index] *= factor
    @second[index] *= factor
  }
}

// Has each channel pick up this share of the other.
pub fn Scene.add_crosstalk(edit self, first_share: F64, second_share: F64) {
  for index in 0..@first.size {
    (first, second) = (@first[index], @second[index])
    @first[index] += first_share * second
    @second[index] += second_share * first
  }
}

// Adds a burst of 50 ms that reaches the second sensor at `at_ms`, and the first `shift_ms` later.
pub fn Scene.add_knock(edit self, at_ms: Int, shift_ms: Int, level: F64) {
  for index, sample in white_noise(edit @rng, sample_rate / 20, level) {
    @first[(at_ms + shift_ms) * sample_rate / 1000 + index] += sample
    @second[at_ms * sample_rate / 1000 + index] += sample
  }
}

// Gives the second recorder a clock that's slow by this many parts in a million, so that every
// shift grows as time goes on. A negative number makes them shrink.
pub fn Scene.add_drift(edit self, ppm: F64) {
  lead = taps + @second.size / 1000
  source = List.filled(lead, 0.0) + @second + List.filled(lead, 0.0)
  for start in 0..@second.size by 50 {
    delay = -ppm * 1e-6 * F64(start + 25)
    whole_delay = delay.floor().to_int() else panic("the drift is small")
    filter = band_pass(0.0, F64(sample_rate / 2), delay - delay.floor())
    edit part = @second[start..start + 50]
    part.fill(0.0)
    add_filtered(edit part, source[lead + start - whole_delay - taps / 2..], filter)
  }
}

// Sends all that the second sensor has heard through a link with this delay, or the first's if it's
// negative. What's pushed off the end fills the gap at the start.
pub fn Scene.hold_back(edit self, delay_ms: Int) {
  edit samples = if delay_ms >= 0 { @second } else { @first }
  late = samples.split_off(samples.size - delay_ms.abs() * sample_rate / 1000)
  samples = late + samples
}

// Gives each recorder a full scale, beyond which its samples are clipped.
pub fn Scene.clip(edit self, first_limit: F64, second_limit: F64) {
  for edit sample in @first { sample = sample.clamp(-first_limit, first_limit) }
  for edit sample in @second { sample = sample.clamp(-second_limit, second_limit) }
}

// Gives each recorder the full scale that clips this share of its samples.
pub fn Scene.clip_share(edit self, share: F64) {
  @clip(size_reached_by(@first, share), size_reached_by(@second, share))
}

fn size_reached_by(samples: [F64], share: F64) -> F64 {
  sizes = samples.map(sample => sample.abs()).sorted_by(size => -size)
  sizes[(share * F64(sizes.size)).to_int() else panic("the share is below 1")]
}

pub fn Scene.channels(self) -> List<List<F32>> {
  [@first.map(sample => F32(sample)), @second.map(sample => F32(sample))]
}

pub fn Scene.recordings(self) -> Recordings {
  Recordings.of([wav.Sound { sample_rate, channels: @channels() }])
}

// The same, from a recorder for each sensor.
pub fn Scene.two_files(self) -> Recordings {
  Recordings.of(@channels().map(samples => wav.Sound { sample_rate, channels: [samples] }))
}

fn white_noise(edit rng: random.Rng, count: Size, level: F64) -> List<F64> {
  var samples = List<F64>()
  for _ in 0..count { samples.push(level * rng.normal()) }
  samples
}

const taps = 128

// A windowed sinc filter that keeps white noise's level, and delays it by a fraction of a sample.
fn band_pass(low_hz: F64, high_hz: F64, delay: F64) -> List<F64> {
  low = 2.0 * low_hz / F64(sample_rate)
  high = 2.0 * high_hz / F64(sample_rate)
  List.filled_by(taps, tap => {
    time = F64(tap - taps / 2) + delay
    ideal = if time == 0.0 {
      high - low
    } else {
      ((pi * high * time).sin() - (pi * low * time).sin()) / (pi * time)
    }

    ideal * (pi * time / F64(taps)).cos().powi(2) / (high - low).sqrt()
  })
}

fn add_filtered(edit samples: [F64], source: [F64], filter: [F64]) {
  for index in 0..samples.size {
    samples[index] += math.dot(source[index..index + taps], filter)
  }
}
