import ./fixtures { millisecond, mixed_pipe, pipe_of }
import ./pipe { Segment }
import ./scene { Scene }
import ./wav

// The shift of a leak this far along the mixed pipe.
fn shift_ms_at(meters: F64) -> F64 {
  to_first = if meters <= 60.0 { meters / 1.2 } else { 50.0 + (meters - 60.0) / 0.4 }
  to_first - (150.0 - to_first)
}

fn verdict_on(
  made: Scene,
  low_hz: Int = 10,
  high_hz: Int = 3000,
  tie: Tie = 70,
  delay_ms: Int = 0,
) -> Verdict {
  filter = Filter { low_hz, high_hz }
  run(mixed_pipe(), made.recordings(), filter, tie, delay: delay_ms * millisecond).verdict
}

fn is_near(finding: verdict.Finding, meters: F64, tolerance: F64 = 0.1) -> Bool {
  finding.place is :in_pipe(spot) and F64(spot.distance).is_near(meters, tolerance)
}

test "a leak in either material is found to within 10 cm" {
  meters = each(2.0, 31.7, 59.5, 60.0, 60.5, 69.9, 70.1, 99.0)
  var made = Scene()
  made.add_leak(shift_ms_at(meters))
  expect verdict_on(made) is :single(finding) and is_near(finding, meters)
}

test "a leak that's the same time from each sensor is no location" {
  var made = Scene()
  made.add_leak(shift_ms_at(70.0))
  expect verdict_on(made) is :single(finding) and finding.place is :no_shift
}

test "a leak that's quieter than the hiss is found" {
  var made = Scene(seed: each(0..5))
  made.add_leak(shift_ms_at(25.0), level: 0.5)
  expect verdict_on(made) is :single(finding) and is_near(finding, 25.0)
}

test "the swings of a narrow-band leak's correlation aren't separate peaks" {
  var made = Scene(seed: each(0..5), seconds: 8)
  made.add_leak(shift_ms_at(80.0), low_hz: 600.0, high_hz: 900.0)
  expect verdict_on(made) is :single(finding) and is_near(finding, 80.0)
}

test "a low rumble in plastic is found, though most bands hold only hiss" {
  var made = Scene(seed: each(0..5), seconds: 10)
  made.add_leak(shift_ms_at(80.0), level: 0.5, low_hz: 30.0, high_hz: 150.0)
  expect verdict_on(made) is :single(finding) and is_near(finding, 80.0, tolerance: 0.3)
}

test "a loud leak that lies across the edge of a band isn't taken for tones" {
  var made = Scene(seconds: 20)
  made.add_rush(
    scene.Rush { low_hz: 17.0, high_hz: 30.0, level: 3.0, order: 40 },
    shift_ms_at(75.0),
  )
  expect verdict_on(made) is :single(finding) and is_near(finding, 75.0, tolerance: 1.0)
}

test "a leak that's loud in two ranges of frequencies is one leak" {
  var made = Scene(seconds: 8)
  made.add_leak(shift_ms_at(25.0), low_hz: 100.0, high_hz: 200.0)
  made.add_leak(shift_ms_at(25.0), low_hz: 600.0, high_hz: 700.0)
  expect verdict_on(made) is :single(finding) and is_near(finding, 25.0)
}

test "a leak whose peak is smeared by the recorders' clocks is one leak, at its true place" {
  var made = Scene(seconds: 64)
  made.add_rush(scene.Rush { low_hz: 20.0, high_hz: 900.0, level: 1.0 }, shift_ms_at(25.0))
  made.add_drift(ppm: each(50.0, -50.0))
  expect verdict_on(made) is :single(finding) and is_near(finding, 25.0)
}

test "two leaks that are about equally loud are both given" {
  var made = Scene(seed: each(0..3))
  far = each(22.0, 85.0)
  made.add_leak(shift_ms_at(20.0))
  made.add_leak(shift_ms_at(far), level: 0.95)
  expect verdict_on(made) is :ambiguous([a, b]) and is_near(a, 20.0) and is_near(b, far)
}

test "a low leak in plastic is given beside an equally loud, wide one in iron" {
  var made = Scene(seconds: 16)
  made.add_leak(shift_ms_at(20.0))
  made.add_rush(scene.Rush { low_hz: 15.0, high_hz: 45.0, level: 1.0 }, shift_ms_at(80.0))
  expect verdict_on(made) is :ambiguous([a, b]) and is_near(a, 20.0) and is_near(b, 80.0, 1.0)
}

test "a low leak is given beside a wide one, however much louder it is" {
  var made = Scene(seconds: 16)
  made.add_leak(shift_ms_at(25.0), low_hz: 300.0, high_hz: 1500.0)
  low = scene.Rush { low_hz: 20.0, high_hz: 150.0, level: each(1.0, 1.3, 2.0, 10.0), order: 8 }
  made.add_rush(low, shift_ms_at(80.0))
  expect verdict_on(made) is :ambiguous([a, b]) and is_near(a, 25.0) and is_near(b, 80.0)
}

test "a clear, wide leak has a position beside a low one that's as loud" {
  var made = Scene(seed: 6, seconds: 8)
  made.add_rush(scene.Rush { low_hz: 200.0, high_hz: 1500.0, level: 1.7 }, shift_ms_at(20.0))
  made.add_rush(scene.Rush { low_hz: 15.0, high_hz: 30.0, level: 2.0, order: 4 }, shift_ms_at(80.0))
  expect verdict_on(made).findings().any(finding => is_near(finding, 20.0, tolerance: 0.5))
}

test "a much quieter second source doesn't make the result ambiguous" {
  var made = Scene()
  made.add_leak(shift_ms_at(20.0))
  made.add_leak(shift_ms_at(85.0), level: 0.6)
  expect verdict_on(made) is :single(finding) and is_near(finding, 20.0)
}

test "a shift too large for the pipe is no location" {
  var made = Scene(hiss: each(0.0, 1.0))
  made.add_leak(each(-450.0, -153.0, 153.0, 300.0))
  expect verdict_on(made) is :single(finding) and finding.place is :too_large
}

test "a shift beyond the search doesn't wrap around into the pipe" {
  var made = Scene(hiss: 0.0)
  made.add_leak(each(-1.0, 1.0) * each(700.0, 1024.0, 1500.0, 2048.0, 3000.0, 4096.0))
  expect verdict_on(made) is :no_clear_peak
}

test "a pump behind a sensor is no location" {
  var made = Scene()
  made.add_leak(-150.0)
  expect verdict_on(made) is :single(finding) and finding.place is :at_sensor(:first)
}

test "a low rumble from behind a sensor is no location, though its peak is broad" {
  var made = Scene(seed: each(0..12), seconds: 10)
  made.add_rush(scene.Rush { low_hz: 15.0, high_hz: 40.0, level: 0.17 }, -150.0)
  expect verdict_on(made).findings().all(finding => finding.place is not :in_pipe(_))
}

test "hiss alone, or a leak that's lost in it, is no location" {
  var made = Scene(seed: each(0..20))
  made.add_leak(shift_ms_at(25.0), level: each(0.0, 0.1))
  expect verdict_on(made) is :no_clear_peak
}

test "a hum alone is no location, however loud" {
  var made = Scene(seed: each(0..3))
  made.add_tone(each(50.0, 60.0, 437.3), shift_ms: each(0.0, 3.0), level: each(0.3, 10.0, 1e4))
  expect verdict_on(made) is :no_clear_peak
}

test "a hum with many harmonics is no location" {
  var made = Scene(seed: each(0..3))
  level = each(0.01, 0.03, 0.05, 0.1, 1.0, 100.0)
  for harmonic in 1..=30 { made.add_tone(50.0 * F64(harmonic), shift_ms: 1.0, level) }
  expect verdict_on(made) is :no_clear_peak
}

// These are too close together for hum.stet, so it's tones.stet that silences them.
test "eight tones that are under 3 Hz apart are no location" {
  var made = Scene(seed: each(0..3), seconds: 8)
  for number in 0..8 {
    made.add_tone(100.0 + 1.7 * F64(number), shift_ms: -100.0, level: 0.3)
  }

  expect verdict_on(made) is :no_clear_peak
}

test "a loud buzz whose frequency drifts is no location" {
  var made = Scene(seconds: 16)
  made.add_buzz(50.0, harmonics: 10, level: 100.0, drift_hz: 0.1)
  expect verdict_on(made) is :no_clear_peak
}

test "a leak is found under a much louder hum" {
  var made = Scene()
  made.add_leak(shift_ms_at(25.0))
  for harmonic in 1..=30 {
    made.add_tone(50.0 * F64(harmonic), shift_ms: 0.0, level: 5.0)
  }

  expect verdict_on(made) is :single(finding) and is_near(finding, 25.0)
}

test "a knock on the pipe is no location, whenever it comes" {
  var made = Scene()
  made.add_knock(at_ms: 25 * each(0..155), shift_ms: 20, level: each(5.0, 1000.0))
  expect verdict_on(made) is :no_clear_peak
}

test "a truck that's in every piece of a short recording is no location" {
  var made = Scene(seconds: 10)
  truck = scene.Rush { low_hz: 20.0, high_hz: 1000.0, level: 20.0 }
  made.add_passing(truck, shift_ms: 20.0, start: 2.5, seconds: 5.0)
  expect verdict_on(made) is :no_clear_peak
}

test "a quiet truck in the middle of a short recording is no location" {
  var made = Scene(seconds: 10)
  truck = scene.Rush { low_hz: 50.0, high_hz: 1500.0, level: 0.5 }
  made.add_passing(truck, shift_ms_at(30.0), start: 2.5, seconds: 5.0)
  expect verdict_on(made) is :no_clear_peak
}

test "two trucks that together reach every piece are no location" {
  var made = Scene(seconds: 30)
  truck = scene.Rush { low_hz: 20.0, high_hz: 800.0, level: 10.0 }
  for start in [9.0, 21.0] {
    made.add_passing(truck, shift_ms_at(30.0), start, seconds: 4.0)
  }

  expect verdict_on(made) is :no_clear_peak
}

test "a tap that runs for 14 s of 30 is no location" {
  var made = Scene(seconds: 30)
  tap = scene.Rush { low_hz: 20.0, high_hz: 800.0, level: 3.0 }
  made.add_passing(tap, shift_ms_at(30.0), start: 8.0, seconds: 14.0)
  expect verdict_on(made) is :no_clear_peak
}

test "a few knocks in one place are no location" {
  var made = Scene(seconds: 30)
  for at_ms in [4000, 6500, 9100, 12_800, 16_000, 17_700, 22_400, 25_000] {
    made.add_knock(at_ms, shift_ms: 20, level: 20.0)
  }

  expect verdict_on(made) is :no_clear_peak
}

test "a road drill is no location" {
  var made = Scene(seconds: 30)
  drill = scene.Rush { low_hz: 100.0, high_hz: 1500.0, level: 10.0 }
  made.add_hammering(drill, shift_ms_at(30.0), per_second: 8.0, share: 0.2)
  expect verdict_on(made) is :no_clear_peak
}

test "a leak is found in spite of a loud knock" {
  var made = Scene()
  made.add_leak(shift_ms_at(25.0))
  made.add_knock(at_ms: each(1000, 2000, 3000), shift_ms: 20, level: 1000.0)
  expect verdict_on(made) is :single(finding) and is_near(finding, 25.0)
}

test "a strong echo makes the result ambiguous" {
  var made = Scene(hiss: each(0.0, 1.0))
  made.add_leak(shift_ms_at(72.0))
  direct = copy made.first
  for index in 200..direct.size { made.first[index] += 0.9 * direct[index - 200] }
  expect verdict_on(made) is :ambiguous([a, b]) and is_near(a, 72.0) and is_near(b, 82.0)
}

// Each of these has the recordings edited, and then analyzed again.
type Trouble = truck | drift | both

// A drift that's left in moves a leak in the plastic by 30 cm.
fn add_trouble(edit made: Scene, trouble: Trouble) {
  if trouble is :truck | :both {
    truck = scene.Rush { low_hz: 20.0, high_hz: 1500.0, level: 100.0 }
    made.add_passing(truck, shift_ms: 20.0, start: 12.0, seconds: 5.0)
  }

  if trouble is :drift | :both { made.add_drift(ppm: -100.0) }
}

test "a lower or a higher tie holds when a noise is cut out or a drift is undone" {
  var made = Scene(seconds: 30)
  for (meters, level) in [(65.0, 1.0), (80.0, 0.92), (95.0, 0.72)] {
    made.add_leak(shift_ms_at(meters), level)
  }

  add_trouble(edit made, each(Trouble.all))
  expect verdict_on(made, tie: 40) is :ambiguous([a, b, c])
    and is_near(a, 65.0)
    and is_near(b, 80.0)
    and is_near(c, 95.0)
  expect verdict_on(made, tie: 95) is :single(finding) and is_near(finding, 65.0)
}

test "the filter holds when a noise is cut out or a drift is undone" {
  var made = Scene(seconds: 30)
  made.add_leak(shift_ms_at(65.0), level: 2.0, low_hz: 100.0, high_hz: 500.0)
  made.add_leak(shift_ms_at(80.0), level: 1.0, low_hz: 700.0, high_hz: 1100.0)
  made.add_leak(shift_ms_at(95.0), level: 2.0, low_hz: 1300.0, high_hz: 1700.0)
  add_trouble(edit made, each(Trouble.all))
  expect verdict_on(made, low_hz: 600, high_hz: 1200) is :single(finding) and is_near(finding, 80.0)
}

test "a faint rival makes the result ambiguous when a noise is cut out or a drift is undone" {
  var made = Scene(seconds: 30)
  made.add_rush(scene.Rush { low_hz: 100.0, high_hz: 1500.0, level: 0.7 }, shift_ms_at(65.0))

  // Each level gives a clarity of about 3.3.
  (trouble, level) = each((Trouble.truck, 0.25), (Trouble.drift, 0.23), (Trouble.both, 0.27))
  made.add_leak(shift_ms_at(80.0), level)
  add_trouble(edit made, trouble)
  expect verdict_on(made, tie: 10) is :ambiguous([a, b])
    and is_near(a, 65.0)
    and b.place is :too_faint
}

test "a leak is found to within 10 cm through a link, up to the longest delay on either sensor" {
  (meters, delay_ms) = (each(2.0, 99.0), each(-1000, -40, 40, 1000))
  var made = Scene(seconds: 10)
  made.add_leak(shift_ms_at(meters))
  made.hold_back(delay_ms)
  expect verdict_on(made, delay_ms: delay_ms) is :single(finding) and is_near(finding, meters)
}

test "a pump behind a sensor is no location, though a link makes its shift fit the pipe" {
  var made = Scene()
  made.add_leak(150.0)
  made.hold_back(40)
  expect verdict_on(made, delay_ms: 40) is :single(finding) and finding.place is :at_sensor(:second)
}

test "interference is no location, whether it's picked up before a link or after it" {
  var made = Scene()
  made.add_leak(0.0)
  delay_ms = each(-40, 40)
  if each(false, true) { made.hold_back(delay_ms) }
  expect verdict_on(made, delay_ms: delay_ms) is :single(finding) and finding.place is :no_shift
}

test "the delay holds when a noise is cut out or a drift is undone" {
  var made = Scene(seconds: 30)
  made.add_leak(shift_ms_at(80.0))
  add_trouble(edit made, each(Trouble.all))
  made.hold_back(-400)
  expect verdict_on(made, delay_ms: -400) is :single(finding) and is_near(finding, 80.0)
}

test "a truck is cut out of both recordings, though a link holds one back by a second" {
  var made = Scene(seconds: 30)
  made.add_leak(shift_ms_at(25.0), level: 0.5)
  truck = scene.Rush { low_hz: 20.0, high_hz: 1500.0, level: 1000.0 }
  made.add_passing(truck, shift_ms: 0.0, start: each(5.0, 12.0, 18.0), seconds: 5.0)
  delay_ms = each(-1000, 1000)
  made.hold_back(delay_ms)
  expect verdict_on(made, delay_ms: delay_ms) is :single(finding) and is_near(finding, 25.0)
}

// The samples repeat a short pattern, at the extremes of loudness, length and sample rate.
test "odd recordings are refused or judged, and never cause a panic" (
  first: List<i8>,
  second: List<i8>,
  size: u16,
  rate: u32,
  low: u8,
  width: u32,
  exponent: i8,
) {
  scale = F32(1.0.ldexp(min(Int(exponent), 120)))
  channels = [first, second].map(pattern => List.filled_by(Int(size) % 3000, index => {
    if index % (pattern.size + 1) == 0 { 0.0 } else { F32(pattern[index % pattern.size]) * scale }
  }))

  sound = wav.Sound { sample_rate: max(Int(rate), 1), channels }
  filter = Filter { low_hz: Int(low) + 1, high_hz: Int(low) + Int(width) + 2 }
  short_pipe = pipe_of([Segment { material: "", length: 0.001, speed: each(1, 100_000) }])
  _ = run(short_pipe, Recordings.of([sound]), filter, 70) catch _ {}
}
