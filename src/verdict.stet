// Decides what the peaks mean: one place to dig, several, or none.
import ./peaks { Clarity, Peak, Strength }
import ./pipe { Pipe, Spot, explains, time_through }

// Chance alone almost never reaches this clarity. Only a peak that does gets a position.
const clear: Clarity = 4.0

// A peak from here up to `clear` is too faint to dig for, but can still make a result ambiguous.
const audible: Clarity = 3.0

// A peak is about as strong as another if it has at least this percentage of its strength.
pub type Tie = Int where 1 <= it <= 100

pub type Place = in_pipe(Spot) | at_first_sensor | at_second_sensor | too_large | too_faint

pub data Finding { peak: Peak, place: Place }

pub type Verdict = no_clear_peak | single(Finding) | ambiguous(List<Finding>)

pub fn Verdict.findings(self) -> List<Finding> {
  match self {
    :no_clear_peak => []
    :single(finding) => [finding]
    :ambiguous(findings) => findings
  }
}

// Whether the report has to mention this peak.
spec fn counts(peak: Peak, peaks: [Peak], tie: Int) -> Bool {
  peak.clarity >= 3.0 and (any other in peaks { other.clarity >= 4.0 }) and every other in peaks {
    if other.clarity >= 4.0 { 100 * peak.strength.units >= tie * other.strength.units }
  }
}

// A peak gets a position if it's clear and its shift is under 99% of the crossing time, and only
// then.
spec fn is_placed_right(pipe: Pipe, peak: Peak, place: Place) -> Bool {
  fits = 100 * peak.shift.abs() < 99 * time_through(pipe.segments)
  match place {
    :in_pipe(spot) => peak.clarity >= 4.0 and fits and explains(pipe.segments, spot, peak.shift)
    else => peak.clarity < 4.0 or not fits
  }
}

pub fn judge(pipe: Pipe, peaks: [Peak], tie: Tie) -> Verdict {
  spec counted = peaks.filter(peak => counts(peak, peaks, tie))
  claim match result {
    :no_clear_peak => every peak in peaks { peak.clarity < 4.0 }
    :single(finding) =>
      counted == [finding.peak] and is_placed_right(pipe, finding.peak, finding.place)
    :ambiguous(findings) => findings.size >= 2
      and findings.map(finding => finding.peak) == counted
      and every finding in findings { is_placed_right(pipe, finding.peak, finding.place) }
  }

  // Nobody is sent to one place while a clear peak elsewhere is at least as strong.
  claim if result is :single(finding) {
    every peak in peaks {
      if peak.clarity >= 4.0 and peak != finding.peak { peak.strength < finding.peak.strength }
    }
  }

  best = best_clear_strength(peaks) else return :no_clear_peak
  contenders = peaks.filter(peak => peak.clarity >= audible and peak.strength * 100 >= best * tie)
  findings = contenders.map(peak => Finding { peak, place: place_of(pipe, peak) })
  if findings.size == 1 { :single(findings[0]) } else { :ambiguous(findings) }
}

// Whether a row stands for this peak, since they're no farther apart than they spread.
pub spec fn shows(rows: [Finding], peak: Peak) -> Bool {
  any row in rows {
    (row.peak.shift - peak.shift).abs() <= row.peak.spread + peak.spread
  }
}

// Makes one verdict out of those from several ways of listening. It's the fullest one, and any peak
// that only another one shows.
pub fn combined(verdicts: [Verdict]) -> Verdict {
  require not verdicts.is_empty()

  // Nobody is sent to one place while some way of listening shows another, or shows more.
  claim every other in verdicts {
    other.findings().size <= result.findings().size
      and every finding in other.findings() { shows(result.findings(), finding.peak) }
  }

  // No row is made up.
  claim every row in result.findings() {
    any other in verdicts { other.findings().has(row) }
  }

  // Ways of listening that agree don't turn one leak into two.
  claim if (every one in verdicts {
    every other in verdicts {
      if not other.findings().is_empty() {
        every finding in one.findings() { shows(other.findings(), finding.peak) }
      }
    }
  }) {
    verdicts.has(result)
  }

  best = fullest(verdicts)
  var rows = best.findings()
  for finding in verdicts.flat_map(other => other.findings()) {
    if not rows.any(row => overlap(row.peak, finding.peak)) { rows.push(finding) }
  }

  if rows.size == best.findings().size { return best }
  :ambiguous(rows.sorted_by(row => row.peak.shift))
}

fn overlap(a: Peak, b: Peak) -> Bool {
  a.shift - a.spread <= b.shift + b.spread and b.shift - b.spread <= a.shift + a.spread
}

// The verdict with the most peaks, and among those the one with the clearest peak.
fn fullest(verdicts: [Verdict]) -> Verdict {
  require not verdicts.is_empty()
  claim verdicts.has(result)
  claim every other in verdicts { other.findings().size <= result.findings().size }

  verdicts.max_by(one => (one.findings().size, one.clarity())) else panic("there's a verdict")
}

fn Verdict.clarity(self) -> Clarity {
  @findings().map(finding => finding.peak.clarity).max() else 0
}

fn best_clear_strength(peaks: [Peak]) -> Strength? {
  peaks.filter(peak => peak.clarity >= clear).max_by(peak => peak.strength)?.strength
}

fn place_of(pipe: Pipe, peak: Peak) -> Place {
  claim is_placed_right(pipe, peak, result)

  if peak.clarity < clear { return :too_faint }

  // Any sound from behind a sensor has a shift of the whole crossing time, give or take an error of
  // measurement. So within 1% of that, there's no telling where it comes from.
  crossing = pipe.crossing_time()
  size = peak.shift.abs()
  if 100 * size > 101 * crossing { return :too_large }
  if 100 * size >= 99 * crossing {
    return if peak.shift < 0 { :at_first_sensor } else { :at_second_sensor }
  }

  :in_pipe(pipe.spot_for(peak.shift) else panic("the shift is less than the crossing time"))
}
