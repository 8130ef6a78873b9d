// Words a survey's result for the technician.
import printf
import unicode
import ./measure { Measurement }
import ./peaks { Clarity, Peak }
import ./pipe { Meters, Nanoseconds, Pipe, Sensor, Spot, Tolerance }
import ./stretch
import ./survey { Survey }
import ./verdict { Finding, Verdict }

// Most of the sounds that come and go and still pass for a leak are below this. Some are far above.
const warning_clarity: Clarity = 7.0

const faint_warning: Str =
  "\nThe peak is faint, and may be a sound that comes and goes. Record again before digging."

// Whether a report begins with the right words for its verdict.
pub spec fn announces(report: [u8], pipe: Pipe, result: Verdict) -> Bool {
  match result {
    :no_clear_peak => report.starts_with("NO LOCATION: no steady peak")
    :ambiguous(_) => report.starts_with("AMBIGUOUS: ")
    :single(finding) => match finding.place {
      :in_pipe(spot) => report.starts_with("LEAK at {meters(spot.distance)} from the first sensor.")
      :no_shift => report.starts_with("NO LOCATION: the peak has no shift")
      :maybe_outside => report.starts_with("NO LOCATION: the peak is too broad")
      :at_sensor(:first) if pipe.has_tolerance() => report.starts_with(
        "NO LOCATION: allowing for the speeds, the sound may come from behind the first "
      )
      :at_sensor(:second) if pipe.has_tolerance() => report.starts_with(
        "NO LOCATION: allowing for the speeds, the sound may come from behind the second "
      )
      :at_sensor(:first) => report.starts_with("NO LOCATION: the sound comes from the first ")
      :at_sensor(:second) => report.starts_with("NO LOCATION: the sound comes from the second ")
      :too_large => report.starts_with("NO LOCATION: the peak's shift is too large")
      :too_faint => false
    }
  }
}

// Whether a LEAK's first line is followed by the warning if its clarity is under 7, and otherwise
// by its stretch, or with no tolerance by the blank line above the table.
spec fn warns_if_faint(report: [u8], pipe: Pipe, result: Verdict) -> Bool {
  :single(finding) = result else return true
  :in_pipe(spot) = finding.place else return true
  if finding.peak.clarity < 7.0 {
    report.starts_with("LEAK at {meters(spot.distance)} from the first sensor.\nThe peak is faint")
  } else if pipe.has_tolerance() {
    report.starts_with("LEAK at {meters(spot.distance)} from the first sensor.\nAllowing for ")
  } else {
    report.starts_with("LEAK at {meters(spot.distance)} from the first sensor.\n\n")
  }
}

// Whether a LEAK on a pipe with a tolerance has its own peak's stretch, after any warning.
spec fn gives_stretch(report: [u8], pipe: Pipe, result: Verdict) -> Bool {
  :single(finding) = result else return true
  :in_pipe(spot) = finding.place else return true
  if not pipe.has_tolerance() { return true }
  warning = if finding.peak.clarity < 7.0 { faint_warning } else { "" }
  report.starts_with(
    "LEAK at {meters(spot.distance)} from the first sensor.{warning}\nAllowing for the speeds, it's {between(pipe, finding.peak)}."
  )
}

// Whether a report begins with the right words for its measurement, and with its own figures and
// sensor.
pub spec fn announces_speed(report: [u8], pipe: Pipe, measurement: Measurement) -> Bool {
  match measurement {
    :speed(figures, behind) => report.starts_with(
      "SPEED: {figures.speed.units / 1000} m/s in {measured_segment(pipe, figures.segment)}, give or take {percent(figures.tolerance)}.\nThis assumes a sound from behind the {behind.name} sensor."
    )
    :too_uncertain => report.starts_with("NO SPEED: this segment's speed would be too uncertain.")
    :no_shift => report.starts_with("NO SPEED: the peak has no shift")
    :nothing_behind => report.starts_with("NO SPEED: no clear sound ")
  }
}

// Whether a report's last line gives the delay's size and its sensor, or with no delay, is
// Searched.
spec fn ends_with_delay(report: [u8], delay: Int) -> Bool {
  if delay > 0 {
    report.ends_with(
      "\nDelay: allowed for {milliseconds(delay)} ms in the second sensor's sound.\n"
    )
  } else if delay < 0 {
    report.ends_with(
      "\nDelay: allowed for {milliseconds(-delay)} ms in the first sensor's sound.\n"
    )
  } else {
    report.ends_with(" either way.\n")
  }
}

pub fn text(pipe: Pipe, survey: Survey) -> Text {
  claim if survey.measurement is none { announces(result.bytes, pipe, survey.verdict) }
  claim if survey.measurement is none { warns_if_faint(result.bytes, pipe, survey.verdict) }
  claim if survey.measurement is none { gives_stretch(result.bytes, pipe, survey.verdict) }
  claim if survey.measurement is some(measurement) {
    announces_speed(result.bytes, pipe, measurement)
  }

  claim ends_with_delay(result.bytes, survey.delay)

  top = match survey.measurement {
    some(measurement) => speed_headline(pipe, measurement)
    none => headline(pipe, survey.verdict)
  }

  findings = survey.verdict.findings()
  peaks = if findings.is_empty() { "" } else { "{peak_table(pipe, findings)}\n\n" }
  "{top}\n\n{peaks}{basis(pipe, survey)}\n{delay_line(survey.delay)}"
}

fn speed_headline(pipe: Pipe, measurement: Measurement) -> Text {
  claim announces_speed(result.bytes, pipe, measurement)

  match measurement {
    :speed(figures, behind) => {
      speed = "{figures.speed.units / 1000} m/s in {measured_segment(pipe, figures.segment)}"
      """
        SPEED: {speed}, give or take {percent(figures.tolerance)}.
        This assumes a sound from behind the {behind.name} sensor. Check that the peak goes when the hydrant is shut.
        """
    }
    :too_uncertain => """
      NO SPEED: this segment's speed would be too uncertain.
      Put the sensors at its two ends, and record again.
      """
    :no_shift => """
      NO SPEED: the peak has no shift as recorded, so it may be electrical interference.
      Check the cables. If it stays, move one sensor and record again.
      """
    :nothing_behind => """
      NO SPEED: no clear sound seems to come from behind a sensor.
      Make a steady noise behind one and record again, or widen the tolerances.
      """
  }
}

// People count segments from 1.
fn segment_named(index: Size, material: Str) -> Text { "segment {index + 1} ({material})" }

// A material's name mustn't add lines to the report. In a row, the table sees to that.
fn measured_segment(pipe: Pipe, index: Size) -> Text {
  claim result.starts_with("segment {index + 1} (")

  segment_named(index, printf.replace_control_chars(pipe.segments[index].material))
}

fn headline(pipe: Pipe, verdict: Verdict) -> Text {
  claim announces(result.bytes, pipe, verdict)

  match verdict {
    :no_clear_peak => """
      NO LOCATION: no steady peak stands out from the noise.
      Record for longer, check that both sensors touch the pipe, or try other frequencies.
      """
    :single(finding) => headline_for(pipe, finding)
    :ambiguous(findings) => """
      AMBIGUOUS: {findings.size} separate peaks are about equally strong.
      There may be several sources, or echoes. Move a sensor and record again before digging.
      """
  }
}

fn headline_for(pipe: Pipe, finding: Finding) -> Text {
  match finding.place {
    :in_pipe(spot) => leak_at(pipe, finding.peak, spot)
    :no_shift => """
      NO LOCATION: the peak has no shift, so it may be electrical interference.
      Check the cables. If it stays, move one sensor and record again.
      """
    :maybe_outside => """
      NO LOCATION: the peak is too broad to tell whether the sound comes from between the sensors.
      Move the sensors farther apart, or record for longer.
      """
    :at_sensor(sensor) => from_behind(pipe, sensor)
    :too_large => """
      NO LOCATION: the peak's shift is too large for this pipe to explain.
      Check the lengths and speeds, and that the recordings began together.
      """
    :too_faint => panic("a lone finding is the strongest clear peak")
  }
}

fn leak_at(pipe: Pipe, peak: Peak, spot: Spot) -> Text {
  var lines = "LEAK at {meters(spot.distance)} from the first sensor."
  if peak.clarity < warning_clarity { lines += faint_warning }
  if pipe.has_tolerance() {
    lines += "\nAllowing for the speeds, it's {between(pipe, peak)}."
  }

  lines
}

fn between(pipe: Pipe, peak: Peak) -> Text {
  spec right = stretch.around(pipe, peak.shift, peak.margin)
  claim result == "between {meters(right.nearest)} and {meters(right.farthest)}"

  ends = stretch.around(pipe, peak.shift, peak.margin)
  "between {meters(ends.nearest)} and {meters(ends.farthest)}"
}

fn from_behind(pipe: Pipe, sensor: Sensor) -> Text {
  if pipe.has_tolerance() {
    return """
      NO LOCATION: allowing for the speeds, the sound may come from behind the {sensor.name} sensor.
      Move that sensor farther out and record again, or measure the speeds.
      """
  }

  """
    NO LOCATION: the sound comes from the {sensor.name} sensor's position, or from behind it.
    Move that sensor farther out and record again.
    """
}

fn peak_table(pipe: Pipe, findings: [Finding]) -> Text {
  unicode.format_table(table_rows(pipe, findings), [:right, :right, :right, :left]).trim_end()
}

fn table_rows(pipe: Pipe, findings: [Finding]) -> List<List<Text>> {
  // Below the headings, each finding has a row that ends with its own place.
  claim result.size == findings.size + 1
  claim every index, finding in findings {
    result[index + 1].size == 4 and describes(result[index + 1][3].bytes, pipe, finding)
  }

  headings: List<Text> = ["Shift", "Strength", "Clarity", "Distance from the first sensor"]
  List.filled(1, headings) + findings.map(finding => row_for(pipe, finding))
}

fn row_for(pipe: Pipe, finding: Finding) -> List<Text> {
  claim result.size == 4 and describes(result[3].bytes, pipe, finding)

  peak = finding.peak
  strength = F64(peak.strength).to_fixed(3)
  ["{milliseconds(peak.shift)} ms", strength, "{peak.clarity}", position(pipe, finding)]
}

// A cell has a distance just if there's a place to dig. People count segments from 1.
spec fn describes(cell: [u8], pipe: Pipe, finding: Finding) -> Bool {
  match finding.place {
    :in_pipe(spot) => cell.starts_with(
      "{meters(spot.distance)}, which is {meters(spot.offset)} into segment {spot.segment + 1} ("
    )
      and if pipe.has_tolerance() {
        cell.ends_with("; {between(pipe, finding.peak)}")
      } else {
        cell.ends_with(")")
      }
    :no_shift => cell == "none: no shift, so it may be electrical".bytes
    :maybe_outside => cell == "none: it may be outside the sensors".bytes
    :at_sensor(:first) if pipe.has_tolerance() =>
      cell == "none: it may be at or behind the first sensor".bytes
    :at_sensor(:second) if pipe.has_tolerance() =>
      cell == "none: it may be at or behind the second sensor".bytes
    :at_sensor(:first) => cell == "none: at or behind the first sensor".bytes
    :at_sensor(:second) => cell == "none: at or behind the second sensor".bytes
    :too_large => cell.starts_with("none: the shift is too large")
    :too_faint => cell.starts_with("none: too close to the noise")
  }
}

fn position(pipe: Pipe, finding: Finding) -> Text {
  claim describes(result.bytes, pipe, finding)

  match finding.place {
    :in_pipe(spot) => {
      segment = segment_named(spot.segment, pipe.segments[spot.segment].material)
      ends = if pipe.has_tolerance() { "; {between(pipe, finding.peak)}" } else { "" }
      "{meters(spot.distance)}, which is {meters(spot.offset)} into {segment}{ends}"
    }
    :no_shift => "none: no shift, so it may be electrical"
    :maybe_outside => "none: it may be outside the sensors"
    :at_sensor(sensor) => at_sensor(pipe, sensor)
    :too_large => "none: the shift is too large for this pipe"
    :too_faint => "none: too close to the noise"
  }
}

fn at_sensor(pipe: Pipe, sensor: Sensor) -> Text {
  if pipe.has_tolerance() {
    return "none: it may be at or behind the {sensor.name} sensor"
  }

  "none: at or behind the {sensor.name} sensor"
}

fn basis(pipe: Pipe, survey: Survey) -> Text {
  segments = pipe.segments.size.with_noun("segment", "segments")
  crossing = crossing_times(pipe)
  frequencies = "{survey.filter.low_hz} to {survey.filter.high_hz} Hz"
  reach = "{(survey.reach_seconds * 1000.0).to_fixed(0)} ms"
  """
    Pipe: {meters(pipe.length())} in {segments}, which sound crosses in {crossing}.
    Searched: {survey.seconds.to_fixed(1)} s of sound, {frequencies}, shifts up to {reach} either way.
    """
}

fn delay_line(delay: Nanoseconds) -> Text {
  if delay == 0 { return "" }
  sensor: Sensor = if delay < 0 { :first } else { :second }
  "Delay: allowed for {milliseconds(delay.abs())} ms in the {sensor.name} sensor's sound.\n"
}

fn crossing_times(pipe: Pipe) -> Text {
  given = "{milliseconds(pipe.crossing_time())} ms"
  if not pipe.has_tolerance() { return given }
  "{given} ({milliseconds(pipe.shortest_crossing())} to {milliseconds(pipe.longest_crossing())} ms)"
}

// The place is known to a few centimeters at best.
fn meters(length: Meters) -> Text {
  claim if length >= 0 {
    any whole: Int {
      any digit in 0..10 {
        result == "{whole}.{digit} m" and (1000 * whole + 100 * digit - length.units).abs() <= 50
      }
    }
  }

  tenths = (length.units + 50) / 100
  "{tenths / 10}.{tenths % 10} m"
}

fn percent(tolerance: Tolerance) -> Text {
  claim if tolerance.units % 100 == 0 {
    any whole: Int {
      any digit in 0..10 {
        result == "{whole}.{digit}%" and 1000 * whole + 100 * digit == tolerance.units
      }
    }
  }

  tenths = tolerance.units / 100
  "{tenths / 10}.{tenths % 10}%"
}

fn milliseconds(time: Nanoseconds) -> Text { (F64(time) / 1e6).to_fixed(2) }
