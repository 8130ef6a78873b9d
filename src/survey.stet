// Runs the whole analysis, from the recordings to a verdict.
import ./correlation { Spectra }
import ./listening
import ./peaks
import ./pipe { Pipe, nanoseconds_per_second }
import ./plan { Filter, Plan }
import ./recordings { Recordings }
import ./verdict { Tie, Verdict }

// The verdict, and what it was based on.
pub data Survey { verdict: Verdict, seconds: F64, filter: Filter, reach_seconds: F64 }

pub fn run(pipe: Pipe, recordings: Recordings, filter: Filter, tie: Tie) -> Survey {
  crossing_seconds = F64(pipe.crossing_time()) / F64(nanoseconds_per_second)
  plan = Plan(recordings.first.size, recordings.sample_rate, crossing_seconds, filter)

  rate = F64(recordings.sample_rate)
  Survey {
    verdict: best_verdict(pipe, recordings, plan, tie),
    seconds: F64(recordings.first.size) / rate,
    filter: plan.filter,
    reach_seconds: F64(plan.reach) / rate,
  }
}

// Listens in each way, and takes the fullest verdict.
fn best_verdict(pipe: Pipe, recordings: Recordings, plan: Plan, tie: Tie) -> Verdict {
  hearings = listening.hearings(Spectra(recordings, plan))
  verdict.fullest(hearings.map(hearing => verdict.judge(pipe, peaks.find(hearing), tie)))
}
