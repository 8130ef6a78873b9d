// Runs the whole analysis, from the recordings to a verdict.
import ./clipping { is_clipped_hum }
import ./correlation { Spectra }
import ./drift { Drift }
import ./listening
import ./measure { Measurement }
import ./neighbors
import ./passing
import ./peaks { Clarity, Peak }
import ./pipe { Nanoseconds, Pipe, nanoseconds_per_second }
import ./plan { Filter, Plan }
import ./recordings { Recordings }
import ./steady
import ./verdict { Tie, Verdict, is_valid }

// The verdict, and what it was based on.
pub data Survey {
  verdict: Verdict,
  measurement: Measurement? = none,  // Only if one was asked for, and the verdict isn't ambiguous.
  seconds: F64,
  filter: Filter,
  reach_seconds: F64,
  delay: Nanoseconds = 0,
}

// A verdict, and the plan that led to it. The clarity and the drift are those of the clearest peak,
// even if it isn't steady, since a drift can make a leak seem to come and go.
data Analysis { verdict: Verdict, plan: Plan, clarity: Clarity = 0, drift: F64? = none }

// Cutting out a noise makes a drift seem larger, so undoing it can take a few tries.
const max_retimings = 3

// Whether every row's shift has had this delay added, and its place goes by that shift.
spec fn is_valid_with_delay(pipe: Pipe, found: Verdict, delay: Int) -> Bool {
  is_valid(pipe, found) and every row in found.findings() { row.peak.delay == delay }
}

// `measured` is the index of a segment whose speed is wanted. `delay` is how long a radio link
// holds back the second sensor's sound, or the first's if it's negative.
pub fn run(
  pipe: Pipe,
  recordings: Recordings,
  filter: Filter,
  tie: Tie,
  measured: Size? = none,
  delay: Nanoseconds = 0,
) -> Survey {
  claim if succeeds {
    is_valid_with_delay(pipe, result.verdict, delay) and result.delay == delay
  }

  claim if succeeds {
    match measured {
      some(index) => result.measurement == measure.of(pipe, index, result.verdict)
      none => result.measurement is none
    }
  }

  // Every analysis has the options that were asked for, however the recordings were edited for it.
  claim before verdict.on_all(_, _, used) { used == tie }
  claim before Spectra.new(_, used) {
    used.filter.low_hz == filter.low_hz
      and used.filter.high_hz == min(filter.high_hz, recordings.sample_rate / 2)
  }

  // Nobody is given a place to dig, or a speed, from a recording that's found to be a clipped hum.
  claim if succeeds
      and (result.measurement is some(:speed(_, _))
        or any row in result.verdict.findings() { row.place is :in_pipe(_) }) {
    not is_clipped_hum(recordings.first, recordings.sample_rate)
      and not is_clipped_hum(recordings.second, recordings.sample_rate)
  }

  plan = plan_for(pipe, recordings, filter, delay)
  result = analyze_without_drift(pipe, recordings, plan, tie, delay)
  measurement = if measured is some(index) { measure.of(pipe, index, result.verdict) } else { none }
  has_position = result.verdict.findings().any(row => row.place is :in_pipe(_))
  if has_position or measurement is some(:speed(_, _)) { recordings.refuse_clipped_hum() }

  rate = F64(recordings.sample_rate)
  Survey {
    verdict: result.verdict,
    measurement,
    seconds: F64(recordings.first.size) / rate,
    filter: result.plan.filter,
    reach_seconds: F64(result.plan.reach) / rate,
    delay,
  }
}

// The analysis has to allow for the lowest speeds, and for the link on top of those.
fn crossing_seconds(pipe: Pipe, delay: Nanoseconds) -> F64 {
  F64(pipe.longest_crossing() + delay.abs()) / F64(nanoseconds_per_second)
}

fn plan_for(pipe: Pipe, recordings: Recordings, filter: Filter, delay: Nanoseconds) -> Plan {
  Plan(recordings.first.size, recordings.sample_rate, crossing_seconds(pipe, delay), filter)
}

// Undoes any drift between the recorders' clocks, as long as that makes the result clearer.
fn analyze_without_drift(
  pipe: Pipe,
  recordings: Recordings,
  plan: Plan,
  tie: Tie,
  delay: Nanoseconds,
) -> Analysis {
  claim is_valid_with_delay(pipe, result.verdict, delay)

  var best = analyze_around_noise(pipe, recordings, plan, tie, delay), total = 0.0
  for _ in 0..max_retimings {
    total += best.drift else break
    again = analyze_around_noise(pipe, recordings.retimed(total), plan, tie, delay)
    if again.clarity <= best.clarity { break }
    best = again
  }

  best
}

// Cuts out any passing noise first.
fn analyze_around_noise(
  pipe: Pipe,
  recordings: Recordings,
  plan: Plan,
  tie: Tie,
  delay: Nanoseconds,
) -> Analysis {
  claim is_valid_with_delay(pipe, result.verdict, delay)

  if passing.find(recordings, crossing_seconds(pipe, delay)) is some(noise) {
    blend = plan.padded_piece.ramp
    if analyze_edited(
      pipe,
      recordings.without(noise.start, noise.end, blend),
      plan.filter,
      tie,
      delay,
    ) is some(found) {
      return found
    }

    // A faint leak may need the whole recording. But a noise that's in every piece would pass for a
    // leak, so then it's moved to the two ends, which leaves the middle piece without it.
    if plan.is_spanned_by(noise.start, noise.end) {
      rotated = recordings.rotated((noise.start + noise.end) / 2, blend)
      return analyze_edited(pipe, rotated, plan.filter, tie, delay)
        else Analysis { verdict: :no_clear_peak, plan }
    }
  }

  analyze(pipe, recordings, plan, tie, delay)
}

// Returns none if no peak is clear, or if these edited recordings are too short to tell.
fn analyze_edited(
  pipe: Pipe,
  edited: Recordings,
  filter: Filter,
  tie: Tie,
  delay: Nanoseconds,
) -> Analysis? {
  claim if result is some(found) { is_valid_with_delay(pipe, found.verdict, delay) }

  plan = plan_for(pipe, edited, filter, delay) catch _ { return none }
  result = analyze(pipe, edited, plan, tie, delay)
  if result.clarity == 0 { none } else { result }
}

// Listens in each way, and combines the verdicts. The peaks stay where they were recorded for as
// long as the sound at their shifts is looked at. Only then is the delay added.
fn analyze(
  pipe: Pipe,
  recordings: Recordings,
  plan: Plan,
  tie: Tie,
  delay: Nanoseconds,
) -> Analysis {
  claim is_valid_with_delay(pipe, result.verdict, delay)

  // Each row is a peak of these recordings, with the delay added once. Nothing else has changed,
  // except that its margin of error may have grown.
  claim every row in result.verdict.findings() {
    any hearing in listening.hearings(Spectra(recordings, plan)) {
      any peak in peaks.find(hearing) {
        row.peak.margin >= peak.margin
          and is_corrected(Peak { ..row.peak, margin: peak.margin }, peak, delay)
      }
    }
  }

  spectra = Spectra(recordings, plan)
  hearings = listening.hearings(spectra)
  ways = hearings.map(hearing => peaks.find(hearing))
  heard = verdict.on_all(pipe, ways, tie)
  clocks = drift_of(spectra, heard)
  steady_ways = List.filled_by(ways.size, way => {
    steady_among(ways[way], spectra, hearings[way].weights).map(peak => {
      pull = neighbors.pull_on(peak, ways[way], hearings[way], spectra)
      peak.widened(pull + clocks.margin_for(peak, recordings))
    })
  })

  Analysis {
    verdict: corrected_verdict(pipe, steady_ways, tie, delay),
    plan,
    clarity: heard.clarity(),
    drift: clocks.shown,
  }
}

// Takes the peaks from each way of listening, as they were recorded.
fn corrected_verdict(pipe: Pipe, ways: [List<Peak>], tie: Tie, delay: Nanoseconds) -> Verdict {
  proved require every found in ways {
    every peak in found { peak.delay == 0 }
  }

  claim is_valid_with_delay(pipe, result, delay)
  claim every row in result.findings() {
    any found in ways {
      any peak in found { is_corrected(row.peak, peak, delay) }
    }
  }

  verdict.on_all(pipe, ways.map(found => found.map(peak => peak.allowing_for(delay))), tie)
}

spec fn is_corrected(peak: Peak, recorded: Peak, delay: Int) -> Bool {
  peak.shift == recorded.shift + delay
    and Peak { ..peak, shift: recorded.shift, delay: 0 } == recorded
}

// Only the peaks that a verdict could list are worth checking.
fn steady_among(found: [Peak], spectra: Spectra, weights: [F64]) -> List<Peak> {
  claim every peak in found {
    if peak.clarity >= 3.0 and steady.is_steady(peak, spectra.sounds(weights)) { result.has(peak) }
  }

  claim every peak in result { found.has(peak) }

  sounds = spectra.sounds(weights)
  found.filter(peak => peak.clarity >= verdict.audible and steady.is_steady(peak, sounds))
}

fn drift_of(spectra: Spectra, result: Verdict) -> Drift {
  findings = result.findings()
  clearest = findings.max_by(finding => finding.peak.clarity) else return Drift {}
  drift.find(spectra, clearest.peak.shift_seconds())
}
