// Takes one pair of recordings, just as they are, to a verdict.
//
// The peaks stay where they were recorded for as long as the sound at their shifts is looked at.
// The delay is added only for the verdict.
import ./correlation { Spectra }
import ./drift { Drift }
import ./listening { Hearing }
import ./neighbors
import ./peaks { Clarity, Margin, Peak }
import ./pipe { Nanoseconds, Pipe, nanoseconds_per_second }
import ./plan { Filter, Plan }
import ./recordings { Recordings }
import ./steady
import ./verdict { Tie, Verdict, is_valid }

// What the user gave, which is the same for every analysis in a survey.
pub data Setup { pipe: read Pipe, filter: Filter, tie: Tie, delay: Nanoseconds }

// An analysis has to allow for the lowest speeds, and for the link on top of those.
pub fn Setup.crossing_seconds(self) -> F64 {
  F64(@pipe.longest_crossing() + @delay.abs()) / F64(nanoseconds_per_second)
}

pub fn Setup.plan_for(self, recordings: Recordings) -> Plan {
  Plan(recordings.first.size, recordings.sample_rate, @crossing_seconds(), @filter)
}

// A verdict, and the plan that led to it. The clarity and the drift are those of the clearest peak,
// even if it isn't steady, since a drift can make a leak seem to come and go.
pub data Analysis { verdict: Verdict, plan: Plan, clarity: Clarity = 0, drift: F64? = none }

// One way of listening, and all the peaks that it finds.
data Way { hearing: Hearing, found: List<Peak> }

// Whether every row's shift has had this delay added, and its place goes by that shift.
pub spec fn is_valid_with_delay(pipe: Pipe, found: Verdict, delay: Int) -> Bool {
  is_valid(pipe, found) and every row in found.findings() { row.peak.delay == delay }
}

spec fn is_widened(peak: Peak, found: Peak) -> Bool {
  peak.margin >= found.margin and Peak { ..peak, margin: found.margin } == found
}

spec fn is_corrected(peak: Peak, recorded: Peak, delay: Int) -> Bool {
  peak.shift == recorded.shift + delay
    and Peak { ..peak, shift: recorded.shift, delay: 0 } == recorded
}

pub fn of(setup: Setup, recordings: Recordings, plan: Plan) -> Analysis {
  claim is_valid_with_delay(setup.pipe, result.verdict, setup.delay)

  // Each row is a peak of these recordings, with the delay added once. Nothing else has changed,
  // except that its margin of error may have grown.
  claim every row in result.verdict.findings() {
    any hearing in listening.hearings(Spectra(recordings, plan)) {
      any peak in peaks.find(hearing) {
        row.peak.margin >= peak.margin
          and is_corrected(Peak { ..row.peak, margin: peak.margin }, peak, setup.delay)
      }
    }
  }

  spectra = Spectra(recordings, plan)
  ways = ways_of_listening(spectra)
  clearest = clearest_peak(setup, ways)
  clocks = if clearest is some(peak) { drift.find(spectra, peak.shift_seconds()) } else { Drift {} }
  candidates = ways.map(way => candidates_in(way, spectra, clocks, recordings))
  Analysis {
    verdict: corrected_verdict(setup, candidates),
    plan,
    clarity: clearest?.clarity else 0,
    drift: clocks.shown,
  }
}

fn ways_of_listening(spectra: Spectra) -> List<Way> {
  claim every way in result {
    any hearing in listening.hearings(spectra) { way.found == peaks.find(hearing) }
  }

  var ways = List<Way>()
  for hearing in take listening.hearings(spectra) {
    ways.push(Way { found: peaks.find(hearing), hearing })
  }

  ways
}

// The clearest of the peaks that would be listed if all of them were steady.
fn clearest_peak(setup: Setup, ways: [Way]) -> Peak? {
  rows = verdict.on_all(setup.pipe, ways.map(way => way.found), setup.tie).findings()
  rows.max_by(row => row.peak.clarity)?.peak
}

// The peaks that a verdict is made from, which are the steady ones with their whole margins.
fn candidates_in(way: Way, spectra: Spectra, clocks: Drift, recordings: Recordings) -> List<Peak> {
  claim every candidate in result {
    any peak in way.found { is_widened(candidate, peak) }
  }

  steady_among(way.found, spectra, way.hearing.weights)
    .map(peak => with_whole_margin(peak, way, spectra, clocks, recordings))
}

// Only the peaks that a verdict could list are worth checking.
fn steady_among(found: [Peak], spectra: Spectra, weights: [F64]) -> List<Peak> {
  claim every peak in found {
    if peak.clarity >= 3.0 and steady.is_steady(peak, spectra.sounds(weights)) { result.has(peak) }
  }

  claim every peak in result { found.has(peak) }

  sounds = spectra.sounds(weights)
  found.filter(peak => peak.clarity >= verdict.audible and steady.is_steady(peak, sounds))
}

// A margin of error has three parts: for hiss, for neighboring sounds, and for the recorders'
// clocks. A peak is found with just the first.
fn with_whole_margin(
  peak: Peak,
  way: Way,
  spectra: Spectra,
  clocks: Drift,
  recordings: Recordings,
) -> Peak {
  claim is_widened(result, peak)

  for_hiss = peak.margin
  for_neighbors = neighbors.pull_on(peak, way.found, way.hearing, spectra)
  for_clocks = clocks.margin_for(peak, recordings)
  added: Margin = peaks.nanoseconds(for_neighbors + for_clocks)
  Peak { ..peak, margin: for_hiss + added }
}

// Takes the peaks from each way of listening, as they were recorded.
fn corrected_verdict(setup: Setup, ways: [List<Peak>]) -> Verdict {
  proved require every found in ways {
    every peak in found { peak.delay == 0 }
  }

  claim is_valid_with_delay(setup.pipe, result, setup.delay)
  claim every row in result.findings() {
    any found in ways {
      any peak in found { is_corrected(row.peak, peak, setup.delay) }
    }
  }

  corrected = ways.map(found => found.map(peak => peak.allowing_for(setup.delay)))
  verdict.on_all(setup.pipe, corrected, setup.tie)
}
