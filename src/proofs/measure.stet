// Proves that a measured speed's percentage covers the true speed.
part of measure

// The true time through all but one segment is between its two extremes.
proof fn bound_others(segments: [Segment], times: [Int], index: Int) {
  require are_allowed(segments, times) and 0 <= index < segments.size

  spec own = segments[index]
  claim shortest_through(segments) - own.shortest_time() <= times.sum() - times[index]
  claim times.sum() - times[index]
    <= segments.sum(segment => segment.longest_time(:ceiling)) - own.longest_time(:ceiling)

  bound_times(segments, times, 0, index)
  bound_times(segments, times, index + 1, segments.size)
}

// Figures that reach two speeds cover any speed between them.
proof fn covers_between(figures: Figures, length: Int, time: Int, lowest: Int, highest: Int) {
  spec speed = figures.speed.units

  require time > 0 and lowest * time <= length * 1_000_000_000 <= highest * time
  require 100_000 * max(highest - speed, speed - lowest) <= speed * figures.tolerance.units

  claim covers(figures, length, time)
}
