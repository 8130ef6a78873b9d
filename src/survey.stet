// Runs the whole analysis, from the recordings to a verdict.
import ./correlation { Spectra }
import ./listening
import ./passing
import ./peaks
import ./pipe { Pipe, nanoseconds_per_second }
import ./plan { Filter, Plan }
import ./recordings { Recordings }
import ./verdict { Tie, Verdict }

// The verdict, and what it was based on.
pub data Survey { verdict: Verdict, seconds: F64, filter: Filter, reach_seconds: F64 }

pub fn run(pipe: Pipe, recordings: Recordings, filter: Filter, tie: Tie) -> Survey {
  plan = plan_for(pipe, recordings, filter)
  (result, used) = verdict_around_noise(pipe, recordings, plan, tie)

  rate = F64(recordings.sample_rate)
  Survey {
    verdict: result,
    seconds: F64(recordings.first.size) / rate,
    filter: used.filter,
    reach_seconds: F64(used.reach) / rate,
  }
}

fn crossing_seconds(pipe: Pipe) -> F64 { F64(pipe.crossing_time()) / F64(nanoseconds_per_second) }

fn plan_for(pipe: Pipe, recordings: Recordings, filter: Filter) -> Plan {
  Plan(recordings.first.size, recordings.sample_rate, crossing_seconds(pipe), filter)
}

// Cuts out any passing noise first. Returns the verdict, and the plan that led to it.
fn verdict_around_noise(
  pipe: Pipe,
  recordings: Recordings,
  plan: Plan,
  tie: Tie,
) -> (Verdict, Plan) {
  if passing.find(recordings, crossing_seconds(pipe)) is some(noise) {
    blend = plan.stretch.ramp
    if clear_verdict(pipe, recordings.without(noise.start, noise.end, blend), plan.filter, tie)
        is some(found) {
      return found
    }

    // A faint leak may need the whole recording. But a noise that's in every piece would pass for a
    // leak, so then it's moved to the two ends, which leaves the middle piece without it.
    if plan.is_spanned_by(noise.start, noise.end) {
      rotated = recordings.rotated((noise.start + noise.end) / 2, blend)
      return clear_verdict(pipe, rotated, plan.filter, tie) else (:no_clear_peak, plan)
    }
  }

  (best_verdict(pipe, recordings, plan, tie), plan)
}

// Returns none if no peak is clear, or if these edited recordings are too short to tell.
fn clear_verdict(pipe: Pipe, edited: Recordings, filter: Filter, tie: Tie) -> (Verdict, Plan)? {
  plan = plan_for(pipe, edited, filter) catch _ { return none }
  result = best_verdict(pipe, edited, plan, tie)
  if result is :no_clear_peak { none } else { (result, plan) }
}

// Listens in each way, and combines the verdicts.
fn best_verdict(pipe: Pipe, recordings: Recordings, plan: Plan, tie: Tie) -> Verdict {
  hearings = listening.hearings(Spectra(recordings, plan))
  verdict.combined(hearings.map(hearing => verdict.judge(pipe, peaks.find(hearing), tie)))
}
