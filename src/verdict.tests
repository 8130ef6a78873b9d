import ./fixtures { peak, pipe_of }
import ./pipe { Segment }

// Sound crosses this in 100 ms, so each millisecond of shift is half a meter.
fn iron_pipe() -> Pipe {
  pipe_of([Segment { material: "iron", length: 100, speed: 1000 }])
}

fn Finding.summary(self) -> Text {
  match @place {
    :in_pipe(spot) => "{spot.distance.to_int(:down)} m"
    else => "{@place}"
  }
}

fn summary_of(found: [Peak], tie: Tie = 70) -> Text {
  match judge(iron_pipe(), found, tie) {
    :no_clear_peak => "nothing"
    :single(finding) => finding.summary()
    :ambiguous(findings) => findings.map(finding => finding.summary()).join(" or ")
  }
}

test "a lone clear peak is the leak" {
  expect summary_of([peak(-40)]) == "30 m"
  expect summary_of([peak(-40, clarity: 4.0)]) == "30 m"
}

test "a peak lost in the noise is nowhere, however strong" {
  expect summary_of([]) == "nothing"
  expect summary_of([peak(-40, 0.9, clarity: 3.9), peak(0, 0.9, clarity: 3.9)]) == "nothing"
  expect summary_of([peak(-40, 0.1), peak(0, 0.9, clarity: 2.9)]) == "30 m"
}

test "peaks that are about equally strong are all given" {
  expect summary_of([peak(-40), peak(0, 0.1), peak(20), peak(60, 0.4)]) == "30 m or 60 m or 80 m"
  expect summary_of([peak(-40, 0.35), peak(20, 0.5)]) == "30 m or 60 m"
  expect summary_of([peak(-40, 0.349_999), peak(20, 0.5)]) == "60 m"
  expect summary_of([peak(-40, 0.25), peak(20, 0.5)], tie: 50) == "30 m or 60 m"
  expect summary_of([peak(-40), peak(20)], tie: 100) == "30 m or 60 m"
}

test "a rival that's just too faint makes the result ambiguous, but gets no position" {
  expect summary_of([peak(-40, 0.05, clarity: 4.1), peak(20, 0.048, clarity: 3.9)])
    == "30 m or too_faint"
}

test "a shift near the crossing time is at a sensor, and a larger one is nowhere" {
  shifts = [-102, -101, -99, -98, 98, 99, 101, 102]
  expect shifts.map(shift => summary_of([peak(shift)])).join(", ")
    == "too_large, at_sensor(first), at_sensor(first), 1 m, "
      + "99 m, at_sensor(second), at_sensor(second), too_large"
}

test "a shift whose margin reaches a sensor is nowhere" {
  shifts = [-100, -95, -94, 94, 95, 100]
  expect shifts.map(shift => summary_of([Peak { ..peak(shift), margin: 5_000_000 }])).join(", ")
    == "at_sensor(first), maybe_outside, 3 m, 97 m, maybe_outside, at_sensor(second)"
}

// Sound crosses this in 80 to 133.333_333 ms.
fn place_with_tolerance(shift: Nanoseconds, margin: peaks.Margin = 0) -> Place {
  uncertain = pipe_of([Segment { material: "iron", length: 100, speed: 1000, tolerance: 25 }])
  place_of(uncertain, Peak { ..peak(0), shift, margin })
}

test "a sensor has the shifts from 99% of the shortest crossing time to 101% of the longest" {
  (side, sensor) = each((-1, Place.at_sensor(:first)), (1, Place.at_sensor(:second)))
  expect place_with_tolerance(side * 79_199_999) is :in_pipe(_)
  expect place_with_tolerance(side * each(79_200_000, 100_000_000, 134_666_666)) == sensor
  expect place_with_tolerance(side * 134_666_667) is :too_large
}

test "a shift whose margin reaches the shortest crossing time is nowhere" {
  shift = each(-75_000_000, 75_000_000)
  expect place_with_tolerance(shift, margin: 4_999_999) is :in_pipe(_)
  expect place_with_tolerance(shift, margin: 5_000_000) is :maybe_outside
}

test "a position goes by the given speeds, whatever the tolerance" {
  expect place_with_tolerance(-40_000_000) == place_of(iron_pipe(), peak(-40))
}

test "a shift within 0.1 ms of zero, or within its margin, is nowhere" {
  side = each(-1, 1)
  (limit, margin) = each((100_000, 0), (100_000, 99_999), (3_000_000, 3_000_000))
  expect summary_of([Peak { ..peak(0), shift: side * limit, margin }]) == "no_shift"
  expect summary_of([Peak { ..peak(0), shift: side * (limit + 1), margin }]).ends_with(" m")
}

test "a peak with no shift keeps any other reason for having no position" {
  expect summary_of([Peak { ..peak(0), margin: 100_000_000 }]) == "maybe_outside"
  expect summary_of([peak(-40), peak(0, clarity: 3.9)]) == "30 m or too_faint"
}

test "a peak's place goes by its corrected shift" {
  expect summary_of([peak(-80).allowing_for(40_000_000)]) == "30 m"
  expect summary_of([peak(500).allowing_for(-480_000_000)]) == "60 m"
  expect summary_of([peak(60).allowing_for(40_000_000)]) == "at_sensor(second)"
  expect summary_of([peak(70).allowing_for(40_000_000)]) == "too_large"
}

test "with a delay, a peak with no shift is nowhere, as recorded or as corrected" {
  (side, delay) = (each(-1, 1), each(-40_000_000, 40_000_000))
  (limit, margin) = each((100_000, 0), (3_000_000, 3_000_000))
  zero = each(0, -delay)
  at_limit = Peak { ..peak(0), shift: zero + side * limit, margin }
  beyond = Peak { ..at_limit, shift: at_limit.shift + side }
  expect summary_of([at_limit.allowing_for(delay)]) == "no_shift"
  expect summary_of([beyond.allowing_for(delay)]).ends_with(" m")
}

test "a peak with no shift as recorded keeps any other reason for having no position" {
  expect summary_of([peak(0).allowing_for(-100_000_000)]) == "at_sensor(first)"
  expect summary_of([peak(0).allowing_for(200_000_000)]) == "too_large"
}

test "a peak with no shift still competes with the others" {
  expect summary_of([peak(-40), peak(0)]) == "30 m or no_shift"
  expect summary_of([peak(-40, 0.1), peak(0)]) == "no_shift"
  expect summary_of([peak(-40), peak(0, 0.1)]) == "30 m"
}

test "a shift that's too large still competes with the others" {
  expect summary_of([peak(-40), peak(300)]) == "30 m or too_large"
  expect summary_of([peak(-40, 0.1), peak(300)]) == "too_large"
  expect summary_of([peak(-40), peak(300, 0.1)]) == "30 m"
}

test "the verdict with the most peaks is chosen, and then the clearest" {
  nothing = judge(iron_pipe(), [], 70)
  faint = judge(iron_pipe(), [peak(-41, clarity: 5.0)], 70)
  plain = judge(iron_pipe(), [peak(-40, clarity: 9.0)], 70)
  two = judge(iron_pipe(), [peak(-40, clarity: 4.0), peak(20, clarity: 4.0)], 70)
  expect fullest([nothing, faint]) == faint and fullest([nothing]) == nothing
  expect fullest([faint, plain]) == plain and fullest([plain, faint]) == plain
  expect fullest([plain, two]) == two and fullest([two, plain]) == two
}

test "a peak that only one way of listening shows gets a row, in order" {
  near = judge(iron_pipe(), [peak(-40, clarity: 5.0)], 70)
  far = judge(iron_pipe(), [peak(20, clarity: 30.0)], 70)
  both = Verdict.ambiguous(near.findings() + far.findings())
  expect combined([near, far]) == both and combined([far, :no_clear_peak, near, near]) == both

  others = judge(iron_pipe(), [peak(-41), peak(60)], 70)
  expect combined([both, others]).findings().map(row => row.summary()) == ["30 m", "60 m", "80 m"]
}

test "peaks from two ways of listening are one row if they overlap" {
  clearest = judge(iron_pipe(), [peak(0, clarity: 30.0)], 70)
  side = each(-1, 1)
  expect combined([judge(iron_pipe(), [peak(2 * side)], 70), clearest]) == clearest
  expect combined([judge(iron_pipe(), [peak(3 * side)], 70), clearest]) is :ambiguous([_, _])
}

test "a peak that's faint in the fullest way gets its position from one in which it's clear" {
  fuller = judge(iron_pipe(), [peak(-41, clarity: 3.5), peak(20, clarity: 7.0)], 70)
  clearer = judge(iron_pipe(), [peak(-40, clarity: 30.0)], 70)
  verdicts = each([fuller, clearer], [clearer, fuller])
  expect combined(verdicts).findings().map(row => row.summary()) == ["30 m", "60 m"]
}
