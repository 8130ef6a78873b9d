const header = "material,length_m,speed_m_s\n"

fn refusal(text: Str) -> Text {
  _ = parse(text) catch problem { return problem.message() }
  "accepted"
}

test "each row is a segment, in order" {
  expect parse("{header}cast iron,60,1200\r\n\nPVC, 40.25, 400.5\n").segments == [
    Segment { material: "cast iron", length: 60, speed: 1200 },
    Segment { material: "PVC", length: 40.25, speed: 400.5 },
  ]
}

test "columns are found by name" {
  expect parse("speed_m_s,material,length_m\n400,PVC,40\n").segments
    == [Segment { material: "PVC", length: 40, speed: 400 }]
}

test "a pipe needs segments, and its length is limited" {
  expect refusal(header) == "the pipe has no segments"
  expect refusal("{header}a,60000,400\nb,40000,400\n") == "accepted"
  expect refusal("{header}a,60000,400\nb,40000.001,400\n") == "the pipe is longer than 100000 m"
}

test "a bad length or speed is refused, with its line and column" {
  bad = each("0", "-5", "", "fast", "NaN", "100001", "1.0001")
  length = refusal("{header}iron,60,1200\nPVC,{bad},400\n")
  speed = refusal("{header}iron,60,1200\nPVC,40,{bad}\n")
  expect length.contains("line 3") and length.contains("length_m")
  expect speed.contains("line 3") and speed.contains("speed_m_s")
}

test "a row or a header with a missing or extra cell is refused" {
  text = each("", "iron,60,1200\n", "{header}iron,60\n", "{header}iron,60,5,1200\n")
  expect refusal(text) != "accepted"
}

const tolerant_header = "material,length_m,speed_m_s,tolerance_percent\n"

test "a tolerance is from 0 to 50, and an empty cell is 0" {
  rows = ["0", "", " ", "0.001", " 2.5", "50"].map(cell => "PVC,40,400,{cell}\n")
  expect parse(tolerant_header + rows.join("")).segments.map(segment => segment.tolerance.units)
    == [0, 0, 0, 1, 2500, 50_000]
}

test "any other tolerance is refused, with its line and column" {
  bad = each("-0.001", "50.001", "1.0001", "5%", "some", "NaN", "inf", "-", "\"2,5\"", "1e30")
  message = refusal("{tolerant_header}iron,60,1200,5\nPVC,40,400,{bad}\n")
  expect message.contains("line 3") and message.contains("tolerance_percent")
}

// The figure 15 is under this heading, which is in any column, and may have spaces or quotes.
fn pipe_with(heading: Str) -> Text {
  cell = each("{heading}", " {heading}\t", "\"{heading}\"")
  each(
    "{cell},material,length_m,speed_m_s\n15,PVC,40,400\n",
    "\u{feff}{cell},material,length_m,speed_m_s\r\n15,PVC,40,400\r\n",
    "\nmaterial,length_m,note,speed_m_s,{cell}\nPVC,40,,400,15\n",
  )
}

test "a tolerance is never taken for 0, however its heading goes on from \"tol\"" {
  start = each("t", "T") + each("o", "O") + each("l", "L")
  heading = start + each("", ".", "erance", "erance %", "erance_percent", "erance_percents", "é")
  text = pipe_with(heading)
  if heading == "tolerance_percent" {
    expect parse(text).segments[0].tolerance == 15
  } else {
    expect refusal(text) == "the heading \"{heading}\" should be \"tolerance_percent\""
  }
}

test "other columns are ignored, and so is any beside the right tolerance column" {
  expect parse(pipe_with(each("", "to", "total", "atoll", "speed_tolerance"))).segments
    == [Segment { material: "PVC", length: 40, speed: 400 }]

  both = "Tol,material,length_m,speed_m_s, tolerance_percent\n30,PVC,40,400,15\n"
  expect parse(both).segments[0].tolerance == 15
}
