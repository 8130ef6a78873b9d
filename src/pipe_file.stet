// Reads the description of a pipe, which is a CSV file with a row for each segment.
import csv
import ./pipe { Pipe, Segment }

data Row {
  material: Text,
  length_m: pipe.Length,
  speed_m_s: pipe.Speed,
  tolerance_percent: pipe.Tolerance?,
}

Row is csv.Csv

const tolerance_heading: Str = "tolerance_percent"

// What the CSV library trims from a heading.
const blanks = ascii_set(" \t")

pub type Problem = bad_table(Text) | misspelled_tolerance(heading: Text) | no_segments | too_long

pub fn Problem.message(self) -> Text {
  match self {
    :bad_table(reason) => reason
    :misspelled_tolerance(heading) => "the heading \"{heading}\" should be \"{tolerance_heading}\""
    :no_segments => "the pipe has no segments"
    :too_long => "the pipe is longer than {pipe.max_length.to_int(:down)} m"
  }
}

pub fn parse(text: Str) -> Pipe {
  // Each row of a well-formed table is a segment, in order, with its own three figures.
  claim if succeeds {
    any csv.decode<Row>(source, _, _) returned rows {
      source == text and rows.size == result.segments.size and every index, row in rows {
        result.segments[index].length == row.length_m
          and result.segments[index].speed == row.speed_m_s
          and result.segments[index].tolerance == (row.tolerance_percent else 0)
      }
    }
  }

  options = csv.RecordOptions { trim_cells: true, allow_missing: [tolerance_heading] }
  rows = csv.decode<Row>(text, ',', options) catch e { fail Problem.bad_table("{e}") }
  refuse_misspelled_tolerance(text)

  if rows.is_empty() { fail Problem.no_segments }
  segments = rows.map(row => Segment {
    material: row.material,
    length: row.length_m,
    speed: row.speed_m_s,
    tolerance: row.tolerance_percent else 0,
  })

  Pipe.of(segments) else fail Problem.too_long
}

// The column may be left out, so one that's misspelled would pass for tolerances of 0.
fn refuse_misspelled_tolerance(text: Str) {
  reader = csv.named_reader(text, ',') catch e { fail Problem.bad_table("{e}") }
  headings = reader.names.map(name => name.trim_chars(blanks))
  if headings.has(tolerance_heading) { return }
  if headings.first_where(name => name.lower_ascii().starts_with("tol")) is some(heading) {
    fail Problem.misspelled_tolerance(heading)
  }
}
