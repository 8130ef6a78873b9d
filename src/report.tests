import ./fixtures { mixed_pipe, peak }
import ./plan { Filter }

// Its clarity has a digit after the point, for the table to show.
fn clear_peak(shift_ms: Int, strength: peaks.Strength = 0.5) -> Peak {
  peak(shift_ms, strength, clarity: 12.5)
}

fn report_on(
  found: [Peak],
  material: Str = "PVC",
  tolerance: pipe.Tolerance = 0,
  measured: Size? = none,
) -> Text {
  mixed = mixed_pipe(plastic_tolerance: tolerance, plastic_name: material)
  filter = Filter { low_hz: 10, high_hz: 2000 }
  result = verdict.judge(mixed, found, 70)
  measurement = if measured is some(index) { measure.of(mixed, index, result) } else { none }
  text(mixed, Survey { verdict: result, measurement, seconds: 4.0, filter, reach_seconds: 0.5 })
}

test "a leak's report" {
  expect report_on([clear_peak(10)]) == """
    LEAK at 72.0 m from the first sensor.

       Shift  Strength  Clarity  Distance from the first sensor
    10.00 ms     0.500     12.5  72.0 m, which is 12.0 m into segment 2 (PVC)

    Pipe: 100.0 m in 2 segments, which sound crosses in 150.00 ms.
    Searched: 4.0 s of sound, 10 to 2000 Hz, shifts up to 500 ms either way.

    """
}

test "an ambiguous report gives every peak, and a position for those that have one" {
  found = [
    clear_peak(-150),
    clear_peak(-100, 0.45),
    clear_peak(0),
    clear_peak(10),
    peak(20, 0.4, 3.5),
    clear_peak(150),
    clear_peak(200),
  ]
  expect report_on(found).starts_with("""
    AMBIGUOUS: 7 separate peaks are about equally strong.
    There may be several sources, or echoes. Move a sensor and record again before digging.

         Shift  Strength  Clarity  Distance from the first sensor
    -150.00 ms     0.500     12.5  none: at or behind the first sensor
    -100.00 ms     0.450     12.5  30.0 m, which is 30.0 m into segment 1 (iron)
       0.00 ms     0.500     12.5  none: no shift, so it may be electrical
      10.00 ms     0.500     12.5  72.0 m, which is 12.0 m into segment 2 (PVC)
      20.00 ms     0.400      3.5  none: too close to the noise
     150.00 ms     0.500     12.5  none: at or behind the second sensor
     200.00 ms     0.500     12.5  none: the shift is too large for this pipe

    """)
}

test "a report with no location says why, and names no place" {
  (found, reason) = each(
    (peak(0, clarity: 3.9), "no steady peak"),
    (clear_peak(0), "the peak has no shift"),
    (clear_peak(200), "the peak's shift is too large"),
    (Peak { ..clear_peak(-140), margin: 10_000_000 }, "the peak is too broad"),
    (clear_peak(-150), "the sound comes from the first sensor's"),
    (clear_peak(150), "the sound comes from the second sensor's"),
  )
  report = report_on([found])
  expect report.starts_with("NO LOCATION: {reason}")
  expect report.count(" m ") == 1 and not report.contains(" m,")  // That's the pipe's length.
}

test "with a tolerance, a sound only may be from behind a sensor" {
  (shift_ms, sensor) = each((-140, "first"), (-150, "first"), (150, "second"), (165, "second"))
  report = report_on([clear_peak(shift_ms)], tolerance: 15)
  expect report.lines()[0]
    == "NO LOCATION: allowing for the speeds, the sound may come from behind the {sensor} sensor."
  expect report.lines()[4].ends_with("  none: it may be at or behind the {sensor} sensor")
}

test "a report has the warning just if it's a LEAK with a clarity under 7" {
  clarity: peaks.Clarity = each(4.0, 6.9, 7.0, 100.0)
  is_faint = clarity <= 6.9
  warning =
    "The peak is faint, and may be a sound that comes and goes. Record again before digging."
  leak = report_on([peak(10, clarity: clarity)])
  expect leak.lines()[1] == if is_faint { warning } else { "" }
  expect leak.count("is faint") == if is_faint { 1 } else { 0 }

  shifts: List<Int> = each([], [0], [150], [200], [-100, 10])
  expect not report_on(shifts.map(shift => peak(shift, clarity: clarity))).contains("is faint")
}

test "only a position has a stretch, and only if some tolerance is above 0" {
  found = [clear_peak(-150), clear_peak(0), clear_peak(10), peak(20, 0.4, 3.5), clear_peak(200)]
  expect report_on(found, tolerance: 0.001).count("between") == 1
  expect report_on([clear_peak(10)], tolerance: 0.001).count("between 71.9 m and 72.1 m") == 2
  expect not report_on(found).contains("between")
}

test "a material's name can't add lines to the report" {
  expect report_on([clear_peak(10)], "a\nLEAK").lines().size
    == report_on([clear_peak(10)]).lines().size
}

test "a material's name can't add lines above a speed's table" {
  expect report_on([clear_peak(150)], "a\n\nLEAK", measured: 1).lines()[..3] == [
    "SPEED: 400 m/s in segment 2 (a\u{fffd}\u{fffd}LEAK), give or take 0.0%.",
    "This assumes a sound from behind the second sensor. Check that the peak goes when the hydrant is shut.",
    "",
  ]
}

test "a direction mark in a material's name is left out of a row, and replaced in a speed's line" {
  lines = report_on([clear_peak(10)], "P\u{200e}VC").lines()
  expect lines[3].ends_with("into segment 2 (PVC)")
  expect report_on([clear_peak(150)], "P\u{200e}VC", measured: 1)
    .contains("segment 2 (P\u{fffd}VC)")
}

test "a speed that may be from interference is withheld, with that reason" {
  report = report_on([clear_peak(0).allowing_for(150_000_000)], measured: 1)
  expect report.starts_with("NO SPEED: the peak has no shift as recorded, so it may be electrical")
}

test "measuring changes only the lines above the first blank one" {
  shifts: List<Int> = each([], [0], [10], [-134], [150], [200])
  found = shifts.map(shift => peak(shift, clarity: 6.0))
  tolerance: pipe.Tolerance = each(0, 25)
  (top, rest) = report_on(found, tolerance: tolerance, measured: each(0, 1)).cut_text("\n\n")
  expect rest == report_on(found, tolerance: tolerance).cut_text("\n\n").1
  expect (top.starts_with("SPEED: ") or top.starts_with("NO SPEED: ")) and top.lines().size == 2
}

test meters {
  0       => "0.0 m"
  0.049   => "0.0 m"
  0.05    => "0.1 m"
  29.95   => "30.0 m"
  100_000 => "100000.0 m"
}
