// Takes the recordings to a verdict, and to a speed if one is wanted.
//
// They may be edited and analyzed several times on the way. `undoing_drift` tries one timing after
// another, and for each of those, `avoiding_noise` tries to leave out a passing noise.
import ./analysis { Analysis, Setup, is_valid_with_delay }
import ./clipping { is_clipped_hum }
import ./correlation { Spectra }
import ./measure { Measurement }
import ./passing
import ./pipe { Nanoseconds, Pipe }
import ./plan { Filter, Plan }
import ./recordings { Recordings }
import ./verdict { Tie, Verdict }

// The verdict, and what it was based on.
pub data Survey {
  verdict: Verdict,
  measurement: Measurement? = none,  // Only if one was asked for, and the verdict isn't ambiguous.
  seconds: F64,
  filter: Filter,
  reach_seconds: F64,
  delay: Nanoseconds = 0,
}

// Cutting out a noise makes a drift seem larger, so undoing it can take a few tries.
const max_retimings = 3

// `measured` is the index of a segment whose speed is wanted. `delay` is how long a radio link
// holds back the second sensor's sound, or the first's if it's negative.
pub fn run(
  pipe: Pipe,
  recordings: Recordings,
  filter: Filter,
  tie: Tie,
  measured: Size? = none,
  delay: Nanoseconds = 0,
) -> Survey {
  claim if succeeds {
    is_valid_with_delay(pipe, result.verdict, delay) and result.delay == delay
  }

  claim if succeeds {
    match measured {
      some(index) => result.measurement == measure.of(pipe, index, result.verdict)
      none => result.measurement is none
    }
  }

  // Every analysis has the options that were asked for, however the recordings were edited for it.
  claim before verdict.on_all(_, _, used) { used == tie }
  claim before Spectra.new(_, used) {
    used.filter.low_hz == filter.low_hz
      and used.filter.high_hz == min(filter.high_hz, recordings.sample_rate / 2)
  }

  // Nobody is given a place to dig, or a speed, from a recording that's found to be a clipped hum.
  claim if succeeds
      and (result.measurement is some(:speed(_, _))
        or any row in result.verdict.findings() { row.place is :in_pipe(_) }) {
    not is_clipped_hum(recordings.first, recordings.sample_rate)
      and not is_clipped_hum(recordings.second, recordings.sample_rate)
  }

  setup = Setup { pipe, filter, tie, delay }
  result = undoing_drift(setup, recordings, setup.plan_for(recordings))
  measurement = if measured is some(index) { measure.of(pipe, index, result.verdict) } else { none }
  has_position = result.verdict.findings().any(row => row.place is :in_pipe(_))
  if has_position or measurement is some(:speed(_, _)) { recordings.refuse_clipped_hum() }

  rate = F64(recordings.sample_rate)
  Survey {
    verdict: result.verdict,
    measurement,
    seconds: F64(recordings.first.size) / rate,
    filter: result.plan.filter,
    reach_seconds: F64(result.plan.reach) / rate,
    delay,
  }
}

// Undoes any drift between the recorders' clocks, as long as that makes the result clearer.
fn undoing_drift(setup: Setup, recordings: Recordings, plan: Plan) -> Analysis {
  claim is_valid_with_delay(setup.pipe, result.verdict, setup.delay)

  var best = avoiding_noise(setup, recordings, plan), total = 0.0
  for _ in 0..max_retimings {
    total += best.drift else break
    again = avoiding_noise(setup, recordings.retimed(total), plan)
    if again.clarity <= best.clarity { break }
    best = again
  }

  best
}

// Cuts out any passing noise, as long as that leaves a clear peak.
fn avoiding_noise(setup: Setup, recordings: Recordings, plan: Plan) -> Analysis {
  claim is_valid_with_delay(setup.pipe, result.verdict, setup.delay)

  if passing.find(recordings, setup.crossing_seconds()) is some(noise) {
    blend = plan.padded_piece.ramp
    if try_edit(setup, recordings.without(noise.start, noise.end, blend)) is some(found) {
      return found
    }

    // A faint leak may need the whole recording. But a noise that's in every piece would pass for a
    // leak, so then it's moved to the two ends, which leaves the middle piece without it.
    if plan.is_spanned_by(noise.start, noise.end) {
      rotated = recordings.rotated((noise.start + noise.end) / 2, blend)
      return try_edit(setup, rotated) else Analysis { verdict: :no_clear_peak, plan }
    }
  }

  analysis.of(setup, recordings, plan)
}

// Returns none if no peak is clear, or if these edited recordings are too short to tell.
fn try_edit(setup: Setup, edited: Recordings) -> Analysis? {
  claim if result is some(found) { is_valid_with_delay(setup.pipe, found.verdict, setup.delay) }

  plan = setup.plan_for(edited) catch _ { return none }
  result = analysis.of(setup, edited, plan)
  if result.clarity == 0 { none } else { result }
}
