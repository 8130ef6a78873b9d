// Words a survey's result for the technician.
import unicode
import ./pipe { Meters, Nanoseconds, Pipe }
import ./survey { Survey }
import ./verdict { Finding, Place, Verdict }

pub fn text(pipe: Pipe, survey: Survey) -> Text {
  findings = survey.verdict.findings()
  var sections: List<Text> = [headline(survey.verdict)]
  if not findings.is_empty() { sections.push(peak_table(pipe, findings)) }
  sections.push(basis(pipe, survey))
  sections.join("\n\n") + "\n"
}

fn headline(result: Verdict) -> Text {
  match result {
    :no_clear_peak => """
      NO LOCATION: no steady peak stands out from the noise.
      Record for longer, check that both sensors touch the pipe, or try other frequencies.
      """
    :single(finding) => headline_for(finding.place)
    :ambiguous(findings) => """
      AMBIGUOUS: {findings.size} separate peaks are about equally strong.
      There may be several sources, or echoes. Move a sensor and record again before digging.
      """
  }
}

fn headline_for(place: Place) -> Text {
  match place {
    :in_pipe(spot) => "LEAK at {meters(spot.distance)} from the first sensor."
    :at_first_sensor => from_behind("first")
    :at_second_sensor => from_behind("second")
    :too_large => """
      NO LOCATION: the peak's shift is too large for this pipe to explain.
      Check the lengths and speeds, and that the recordings began together.
      """
    :too_faint => panic("a lone finding is the strongest clear peak")
  }
}

fn from_behind(sensor: Str) -> Text {
  """
    NO LOCATION: the sound comes from the {sensor} sensor's position, or from behind it.
    Move that sensor farther out and record again.
    """
}

fn peak_table(pipe: Pipe, findings: [Finding]) -> Text {
  var rows: List<List<Text>> = [["Shift", "Strength", "Clarity", "Distance from the first sensor"]]
  for finding in findings {
    peak = finding.peak
    strength = F64(peak.strength).to_fixed(3)
    rows.push([milliseconds(peak.shift), strength, "{peak.clarity}", position(pipe, finding.place)])
  }

  unicode.format_table(rows, [:right, :right, :right, :left]).trim_end()
}

fn position(pipe: Pipe, place: Place) -> Text {
  match place {
    :in_pipe(spot) => {
      segment = "segment {spot.segment + 1} ({pipe.segments[spot.segment].material})"
      "{meters(spot.distance)}, which is {meters(spot.offset)} into {segment}"
    }
    :at_first_sensor => "none: at or behind the first sensor"
    :at_second_sensor => "none: at or behind the second sensor"
    :too_large => "none: the shift is too large for this pipe"
    :too_faint => "none: too close to the noise"
  }
}

fn basis(pipe: Pipe, survey: Survey) -> Text {
  segments = pipe.segments.size.with_noun("segment", "segments")
  crossing = milliseconds(pipe.crossing_time())
  frequencies = "{survey.filter.low_hz} to {survey.filter.high_hz} Hz"
  reach = "{(survey.reach_seconds * 1000.0).to_fixed(0)} ms"
  """
    Pipe: {meters(pipe.length())} in {segments}, which sound crosses in {crossing}.
    Searched: {survey.seconds.to_fixed(1)} s of sound, {frequencies}, shifts up to {reach} either way.
    """
}

// The place is known to a few centimeters at best.
fn meters(length: Meters) -> Text { "{F64(length).to_fixed(1)} m" }

fn milliseconds(time: Nanoseconds) -> Text { "{(F64(time) / 1e6).to_fixed(2)} ms" }
