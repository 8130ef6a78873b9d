// Decides what the peaks mean: one place to dig, several, or none.
import ./peaks { Clarity, Peak, Strength }
import ./pipe {
  Nanoseconds, Pipe, Sensor, Spot, are_allowed, bound_times, explains, longest_through,
  shortest_through,
}

// Chance alone almost never reaches this clarity. Only a peak that does gets a position.
const clear: Clarity = 4.0

// A peak from here up to `clear` is too faint to dig for, but can still make a result ambiguous.
pub const audible: Clarity = 3.0

// A shift that's no larger than this is as good as none, however sharp its peak.
const negligible_shift: Nanoseconds = 100_000

// A peak is about as strong as another if it has at least this percentage of its strength.
pub type Tie = Int where 1 <= it <= 100

pub type Place =
  | in_pipe(Spot)
  | no_shift
  | maybe_outside
  | at_sensor(Sensor)
  | too_large
  | too_faint

pub data Finding { peak: Peak, place: Place }

pub type Verdict = no_clear_peak | single(Finding) | ambiguous(List<Finding>)

pub fn Verdict.findings(self) -> List<Finding> {
  match self {
    :no_clear_peak => []
    :single(finding) => [finding]
    :ambiguous(findings) => findings
  }
}

// Whether the report has to mention this peak.
spec fn counts(peak: Peak, peaks: [Peak], tie: Int) -> Bool {
  peak.clarity >= 3.0 and (any other in peaks { other.clarity >= 4.0 }) and every other in peaks {
    if other.clarity >= 4.0 { 100 * peak.strength.units >= tie * other.strength.units }
  }
}

// A peak gets a position if it's clear, its shift is under 99% of the shortest crossing time and
// short of that time by more than its margin, and with or without the delay it's farther from zero
// than both 0.1 ms and that margin, and only then. Otherwise there's just one right reason. A sound
// at the first sensor reaches it a whole crossing time early, and one at the second that much late.
pub spec fn is_placed_right(pipe: Pipe, peak: Peak, place: Place) -> Bool {
  shortest = shortest_through(pipe.segments)
  longest = longest_through(pipe.segments)
  is_clear = peak.clarity >= 4.0
  from_zero = min(peak.shift.abs(), (peak.shift - peak.delay).abs())
  match place {
    :in_pipe(spot) => is_clear
      and 100 * peak.shift.abs() < 99 * shortest
      and peak.shift.abs() + peak.margin < shortest
      and from_zero > max(100_000, peak.margin)
      and explains(pipe.segments, spot, peak.shift)
    :no_shift => is_clear
      and 100 * peak.shift.abs() < 99 * shortest
      and peak.shift.abs() + peak.margin < shortest
      and from_zero <= max(100_000, peak.margin)
    :maybe_outside => is_clear
      and 100 * peak.shift.abs() < 99 * shortest
      and peak.shift.abs() + peak.margin >= shortest
    :at_sensor(:first) => is_clear and 99 * shortest <= -100 * peak.shift <= 101 * longest
    :at_sensor(:second) => is_clear and 99 * shortest <= 100 * peak.shift <= 101 * longest
    :too_large => is_clear and 100 * peak.shift.abs() > 101 * longest
    :too_faint => not is_clear
  }
}

// A sound from behind a sensor has a shift of the whole true crossing time. Whichever of the
// allowed speeds are the true ones, that's beyond the margin of error of any place to dig.
pub proof fn no_digging_for_a_sound_behind(pipe: Pipe, finding: Finding, times: [Int]) {
  require is_placed_right(pipe, finding.peak, finding.place) and finding.place is :in_pipe(_)
  require are_allowed(pipe.segments, times)
  claim finding.peak.shift.abs() + finding.peak.margin < times.sum()

  bound_times(pipe.segments, times, 0, times.size)
}

// What's true of any verdict on this pipe, whichever peaks it came from.
pub spec fn is_valid(pipe: Pipe, verdict: Verdict) -> Bool {
  match verdict {
    :no_clear_peak => true
    :single(finding) =>
      finding.peak.clarity >= 4.0 and is_placed_right(pipe, finding.peak, finding.place)
    :ambiguous(findings) => findings.size >= 2
      and every finding in findings { is_placed_right(pipe, finding.peak, finding.place) }
  }
}

pub fn judge(pipe: Pipe, peaks: [Peak], tie: Tie) -> Verdict {
  claim is_valid(pipe, result)

  spec counted = peaks.filter(peak => counts(peak, peaks, tie))
  claim match result {
    :no_clear_peak => every peak in peaks { peak.clarity < 4.0 }
    :single(finding) =>
      counted == [finding.peak] and is_placed_right(pipe, finding.peak, finding.place)
    :ambiguous(findings) => findings.size >= 2
      and findings.map(finding => finding.peak) == counted
      and every finding in findings { is_placed_right(pipe, finding.peak, finding.place) }
  }

  // Nobody is sent to one place while a clear peak elsewhere is at least as strong.
  claim if result is :single(finding) {
    every peak in peaks {
      if peak.clarity >= 4.0 and peak != finding.peak { peak.strength < finding.peak.strength }
    }
  }

  best = best_clear_strength(peaks) else return :no_clear_peak
  contenders = peaks.filter(peak => peak.clarity >= audible and peak.strength * 100 >= best * tie)

  // The strongest clear peak is a contender, so an ambiguous verdict has two or more.
  prove any peak in peaks {
    peak.clarity >= 4.0 and peak.strength == best and contenders.has(peak)
  }

  prove contenders.size >= 1

  findings = contenders.map(peak => Finding { peak, place: place_of(pipe, peak) })
  if findings.size == 1 { :single(findings[0]) } else { :ambiguous(findings) }
}

// Takes the peaks from each way of listening.
pub fn on_all(pipe: Pipe, ways: [List<Peak>], tie: Tie) -> Verdict {
  require not ways.is_empty()
  claim is_valid(pipe, result)

  // Nobody is sent to one place while a clear peak elsewhere is the strongest in some way.
  claim every peaks in ways {
    every peak in peaks {
      if counts(peak, peaks, tie) {
        any row in result.findings() { are_one(row.peak, peak) }
      }
    }
  }

  // A peak that's listed as clear in some way is never passed off as too close to the noise.
  claim every peaks in ways {
    every peak in peaks {
      if counts(peak, peaks, tie) and peak.clarity >= 4.0 {
        any row in result.findings() { are_one(row.peak, peak) and row.place is not :too_faint }
      }
    }
  }

  // No row is made up, or is for a peak that's too weak or too faint to list.
  claim every row in result.findings() {
    any peaks in ways { peaks.has(row.peak) and counts(row.peak, peaks, tie) }
  }

  verdicts = ways.map(peaks => judge(pipe, peaks, tie))
  prove every way, peaks in ways {
    every peak in peaks {
      if counts(peak, peaks, tie) {
        any finding in verdicts[way].findings() { finding.peak == peak }
      }
    }
  }

  found = combined(verdicts)
  prove every row in found.findings() { (row.place is :too_faint) == (row.peak.clarity < 4.0) }
  found
}

// Two peaks are the same one if they're no farther apart than they spread.
spec fn are_one(a: Peak, b: Peak) -> Bool { (a.shift - b.shift).abs() <= a.spread + b.spread }

spec fn shows_all(rows: [Finding], findings: [Finding]) -> Bool {
  every finding in findings {
    any row in rows { are_one(row.peak, finding.peak) }
  }
}

spec fn shows_clearly(rows: [Finding], findings: [Finding]) -> Bool {
  every finding in findings {
    if finding.peak.clarity >= 4.0 {
      any row in rows { row.peak.clarity >= 4.0 and are_one(row.peak, finding.peak) }
    }
  }
}

spec fn are_clear(findings: [Finding]) -> Bool {
  every finding in findings { finding.peak.clarity >= 4.0 }
}

// Whether each verdict that has any peaks shows those of all the others.
spec fn agree(verdicts: [Verdict]) -> Bool {
  every one in verdicts {
    one.findings().is_empty()
      or every other in verdicts { shows_all(one.findings(), other.findings()) }
  }
}

// Makes one verdict out of those from several ways of listening. It's the fullest one, and any peak
// that only another one shows, or shows clearly.
fn combined(verdicts: [Verdict]) -> Verdict {
  require not verdicts.is_empty()
  proved require every one in verdicts { one.findings().size >= 2 or are_clear(one.findings()) }

  // Nobody is sent to one place while some way of listening shows another, or shows more.
  claim every other in verdicts { shows_all(result.findings(), other.findings()) }
  claim every other in verdicts { shows_clearly(result.findings(), other.findings()) }
  claim every other in verdicts { other.findings().size <= result.findings().size }

  // No row is made up, and a lone one is some way's own verdict.
  claim every row in result.findings() {
    any other in verdicts { other.findings().has(row) }
  }

  claim verdicts.has(result) or (result is :ambiguous(listed) and listed.size >= 2)

  // Ways of listening that agree on clear peaks don't turn one leak into two.
  spec all_agree = agree(verdicts) and every one in verdicts { are_clear(one.findings()) }
  claim if all_agree { verdicts.has(result) }

  best = fullest(verdicts)
  shown = best.findings()
  var rows = copy shown
  for done, other in verdicts {
    invariant rows.size >= shown.size and (rows.size >= 2 or rows == shown)
    invariant every one in verdicts[..done] { shows_clearly(rows, one.findings()) }
    invariant if all_agree { rows == shown }

    rows = with_clear(rows, other.findings())
  }

  // The faint peaks come last, so that none can keep a clear one from having a row.
  for done, other in verdicts {
    invariant rows.size >= shown.size and (rows.size >= 2 or rows == shown)
    invariant every one in verdicts { shows_clearly(rows, one.findings()) }
    invariant every one in verdicts[..done] { shows_all(rows, one.findings()) }
    invariant every row in rows {
      any one in verdicts { one.findings().has(row) }
    }

    invariant if all_agree { rows == shown }

    rows = with_missing(rows, other.findings())
  }

  if rows == shown { return best }
  :ambiguous(in_order(rows))
}

// Gives a clear row to each clear finding that has none. It takes the place of a faint one there.
fn with_clear(rows: [Finding], findings: [Finding]) -> List<Finding> {
  claim shows_clearly(result, findings)
  claim result.size >= rows.size
  claim every index, row in rows {
    if row.peak.clarity >= 4.0 { result[index] == row }
  }

  claim every row in result { rows.has(row) or findings.has(row) }
  claim if shows_clearly(rows, findings) { result == rows }

  var listed = copy rows
  for finding in findings {
    if finding.peak.clarity < clear { continue }
    if listed.any(row => row.peak.clarity >= clear and overlap(row.peak, finding.peak)) { continue }
    if listed.find_where(row => overlap(row.peak, finding.peak)) is some(faint) {
      listed[faint] = finding
    } else {
      listed.push(finding)
    }
  }

  listed
}

// Adds a row for each finding that has none.
fn with_missing(rows: [Finding], findings: [Finding]) -> List<Finding> {
  claim shows_all(result, findings)
  claim result.size >= rows.size and result[..rows.size] == rows
  claim every row in result { rows.has(row) or findings.has(row) }
  claim if shows_all(rows, findings) { result == rows }

  rows + findings.filter(finding => not rows.any(row => overlap(row.peak, finding.peak)))
}

fn in_order(rows: [Finding]) -> List<Finding> {
  claim result.size == rows.size
  claim (every row in rows { result.has(row) }) and every row in result { rows.has(row) }

  rows.sorted_by(row => row.peak.shift)
}

fn overlap(a: Peak, b: Peak) -> Bool {
  a.shift - a.spread <= b.shift + b.spread and b.shift - b.spread <= a.shift + a.spread
}

// The verdict with the most peaks, and among those the one with the clearest peak.
fn fullest(verdicts: [Verdict]) -> Verdict {
  require not verdicts.is_empty()
  claim verdicts.has(result)
  claim every other in verdicts { other.findings().size <= result.findings().size }

  verdicts.max_by(one => (one.findings().size, one.clarity())) else panic("there's a verdict")
}

fn Verdict.clarity(self) -> Clarity {
  @findings().map(finding => finding.peak.clarity).max() else 0
}

fn best_clear_strength(peaks: [Peak]) -> Strength? {
  peaks.filter(peak => peak.clarity >= clear).max_by(peak => peak.strength)?.strength
}

fn place_of(pipe: Pipe, peak: Peak) -> Place {
  claim is_placed_right(pipe, peak, result)

  // Nobody is told to move the sensor that the sound reached last.
  claim if result is :at_sensor(:first) { peak.shift < 0 }
  claim if result is :at_sensor(:second) { peak.shift > 0 }

  // Nobody is sent to dig for a sound that could be from behind a sensor, for all that's measured.
  claim if result is :in_pipe(_) {
    every true_shift: Int {
      if (true_shift - peak.shift).abs() <= peak.margin {
        true_shift.abs() < pipe.shortest_crossing()
      }
    }
  }

  // Nor for a signal that could have reached both channels at once, as an electrical one does,
  // whether that's at the sensors or at the recorder.
  claim if result is :in_pipe(_) {
    every true_shift: Int {
      if (true_shift - peak.shift).abs() <= peak.margin {
        true_shift != 0 and true_shift != peak.delay
      }
    }
  }

  if peak.clarity < clear { return :too_faint }

  // Any sound from behind a sensor has a shift of the whole crossing time, give or take an error of
  // measurement. So within 1% of any time that the tolerances allow, there's no telling where it
  // comes from.
  shortest = pipe.shortest_crossing()
  size = peak.shift.abs()
  if 100 * size > 101 * pipe.longest_crossing() { return :too_large }
  if 100 * size >= 99 * shortest {
    return :at_sensor(if peak.shift < 0 { :first } else { :second })
  }

  // A broad or faint peak's margin can be more than that.
  if size + peak.margin >= shortest { return :maybe_outside }

  if may_be_electrical(peak) { return :no_shift }
  :in_pipe(pipe.spot_for(peak.shift) else panic("the shift is less than the crossing time"))
}

// Electrical interference reaches both channels at once. A link delays what's picked up at its
// sensor, but not what's picked up at the recorder.
pub fn may_be_electrical(peak: Peak) -> Bool {
  min(peak.shift.abs(), peak.recorded_shift().abs()) <= max(negligible_shift, peak.margin)
}
