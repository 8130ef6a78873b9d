// The tests in this folder draw whole kinds of recordings, and expect the leaks that were put in
// them, and nothing else. Each file has one subject, and this one has what they share.
import ../fixtures { default_filter, millisecond, pipe_of }
import ../pipe { Segment }
import ../scene { Scene }
import ../survey

// Most of the recordings are on 100 m of PE, which has this speed.
pub const speed = 350.0

// The shift of a leak this far along the plastic pipe.
pub fn shift_ms_at(meters: F64, length: F64 = 100.0) -> F64 {
  (2.0 * meters - length) / speed * 1000.0
}

// The distance in each row of the verdict, with the default options, or none if it has no position.
pub fn distances_in(made: Scene, length: pipe.Length = 100, delay_ms: Int = 0) -> List<F64?> {
  plastic = pipe_of([Segment { material: "PE", length, speed: 350 }])
  result = survey.run(plastic, made.recordings(), default_filter, 70, delay: delay_ms * millisecond)
  result.verdict.findings().map(finding => {
    if finding.place is :in_pipe(spot) { F64(spot.distance) } else { none }
  })
}

// Whether each row has a position, which is near its own leak.
pub fn are_near(found: [F64?], leaks: [F64], tolerance: F64 = 1.0) -> Bool {
  if found.size != leaks.size { return false }
  for row, leak in leaks {
    if not (found[row] is some(distance) and (distance - leak).abs() <= tolerance) { return false }
  }

  true
}

// Adds a noise of any frequencies and loudness, at any time, which one sensor hears or both.
pub fn add_truck(edit made: Scene, shift_ms: F64, seconds: F64, min_level: F64) {
  low_hz = made.draw(5.0, 100.0)
  level = made.draw(min_level, made.rng.choice([10.0, 1e6]) else panic("there's a choice"))
  rush = scene.Rush { low_hz, high_hz: low_hz * made.draw(2.0, 200.0), level }
  start = made.rng.float() * (F64(made.first.size / scene.sample_rate) - seconds)
  gains =
    made.rng.choice([(1.0, 0.0), (0.0, 1.0), (1.0, 1.0), (1.0, 0.3)]) else panic("there's a choice")
  course = made.rng.choice(scene.Course.all) else panic("there's a choice")
  made.add_passing(rush, shift_ms, start, seconds, gains, course)
}

pub fn draw_traffic(edit made: Scene) -> scene.Rush {
  low_hz = made.draw(15.0, 200.0)
  scene.Rush { low_hz, high_hz: low_hz * made.draw(4.0, 40.0), level: made.draw(1.0, 100.0) }
}
