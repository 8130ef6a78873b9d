// Proves that no allowed speeds put a leak beyond either end of its stretch.
part of stretch

// The shift of a leak at the start of this segment, if these are the true travel times.
spec fn true_shift_at(times: [Int], index: Int) -> Int {
  if not (0 <= index <= times.size) { return 0 }
  times[..index].sum() - times[index..].sum()
}

// Compares a leak with the spot in each of three cases: it's in an earlier segment, a later one, or
// the same one.
proof fn none_is_beyond(
  end: End,
  segments: [Segment],
  times: [Int],
  leak: Spot,
  least: Int,
  most: Int,
  spot: Spot,
) {
  spec shift = if end is :nearest { least } else { most }

  require is_end(end, segments, shift, spot)
  require are_allowed(segments, times) and causes(segments, times, leak, least, most)

  claim if end is :nearest {
    spot.distance <= leak.distance
  } else {
    leak.distance <= spot.distance
  }

  here = segments[spot.segment]
  time = times[leak.segment]
  own = shift - true_shift_at(times, leak.segment) - time
  added = shift - shift_at_joint(end, segments, spot.segment) - end.time_after(here)
  across(end, segments, times, leak.segment)
  across(end, segments, times, spot.segment)
  at_joint(segments, times, spot.segment)
  at_joint(segments, times, spot.segment + 1)
  own_share(segments[leak.segment].length.units, leak.offset.units, time, own)
  prove if end is :nearest {
    own <= time
  } else {
    own > -time or (own == -time and leak.offset == 0)
  }

  if leak.segment < spot.segment {
    joints_in_order(segments, times, leak.segment + 1, spot.segment)
    prove end is :farthest
  } else if leak.segment > spot.segment {
    joints_in_order(segments, times, spot.segment + 1, leak.segment)

    // A leak that's in a later segment than the farthest spot is at their joint, and so is the
    // spot.
    if end is :farthest {
      prove leak.segment == spot.segment + 1 and leak.offset == 0 and added == end.time_before(here)
      prove spot.offset == here.length
    }
  } else {
    beside(end, segments, times, spot.segment)
    prove if end is :nearest { added <= own } else { added >= own }
    offset_is_outermost(end, here, added, own, time, leak.offset.units)
  }
}

// What changes from the start of a segment to its end.
proof fn across(end: End, segments: [Segment], times: [Int], index: Int) {
  require are_allowed(segments, times) and 0 <= index < segments.size

  spec here = segments[index]
  claim 0 < here.shortest_time() <= times[index] <= here.longest_time(:ceiling)
  claim millimeters_in(segments[..index + 1])
    == millimeters_in(segments[..index]) + here.length.units
  claim true_shift_at(times, index + 1) == true_shift_at(times, index) + 2 * times[index]
  claim true_shift_at(times, index) + times[index]
    == times[..index].sum() - times[index + 1..].sum()
  claim shift_at_joint(end, segments, index + 1)
    == shift_at_joint(end, segments, index) + end.time_before(here) + end.time_after(here)
}

// A joint's true shift is between those that the two ends give it.
proof fn at_joint(segments: [Segment], times: [Int], index: Int) {
  require are_allowed(segments, times) and 0 <= index <= segments.size
  claim shift_at_joint(:farthest, segments, index)
    <= true_shift_at(times, index)
    <= shift_at_joint(:nearest, segments, index)

  bound_times(segments, times, 0, index)
  bound_times(segments, times, index, segments.size)
}

// What the other segments add to a leak's true shift is within what an end has them add.
proof fn beside(end: End, segments: [Segment], times: [Int], index: Int) {
  require are_allowed(segments, times) and 0 <= index < segments.size

  spec extreme = shift_at_joint(end, segments, index) + end.time_after(segments[index])
  spec others = times[..index].sum() - times[index + 1..].sum()
  claim if end is :nearest { others <= extreme } else { others >= extreme }

  bound_times(segments, times, 0, index)
  bound_times(segments, times, index + 1, segments.size)
  prove segments[index..].sum(segment => end.time_after(segment))
    == end.time_after(segments[index])
      + segments[index + 1..].sum(segment => end.time_after(segment))
  if end is :nearest {
    prove times[..index].sum() <= segments[..index].sum(segment => End.nearest.time_before(segment))
    prove times[index + 1..].sum()
      >= segments[index + 1..].sum(segment => End.nearest.time_after(segment))
  } else {
    prove times[..index].sum()
      >= segments[..index].sum(segment => End.farthest.time_before(segment))
    prove times[index + 1..].sum()
      <= segments[index + 1..].sum(segment => End.farthest.time_after(segment))
  }
}

// A later joint is farther along, and sound takes longer to get from it to the first sensor.
proof fn joints_in_order(segments: [Segment], times: [Int], early: Int, late: Int) {
  require are_allowed(segments, times) and 0 <= early <= late <= segments.size
  claim millimeters_in(segments[..early]) <= millimeters_in(segments[..late])
  claim true_shift_at(times, early) + (late - early) <= true_shift_at(times, late)

  if early < late { joints_in_order(segments, times, early, late - 1) }
}

// A leak's own segment adds at most its whole time to the shift, and takes that away only at its
// start.
proof fn own_share(length: Int, offset: Int, time: Int, own: Int) {
  require 0 <= offset <= length and length > 0 and time > 0
  claim if own * length <= (2 * offset - length) * time { own <= time }
  claim if (2 * offset - length) * time <= own * length {
    own > -time or (own == -time and offset == 0)
  }
}

// No allowed time for a leak's own segment puts it beyond `offset_in`.
proof fn offset_is_outermost(
  end: End,
  segment: Segment,
  added: Int,
  own: Int,
  time: Int,
  offset: Int,
) {
  spec length = segment.length.units

  require segment.shortest_time() <= time <= segment.longest_time(:ceiling)
  require -end.time_after(segment) < added <= end.time_before(segment)
  require if end is :nearest {
    added <= own and own * length <= (2 * offset - length) * time
  } else {
    added >= own and own * length >= (2 * offset - length) * time
  }

  claim if end is :nearest {
    offset_in(end, segment, added) <= offset
  } else {
    offset_in(end, segment, added) >= offset
  }

  used = if added >= 0 { end.time_before(segment) } else { end.time_after(segment) }
  if end is :nearest {
    prove added * length <= (2 * offset - length) * used
  } else {
    prove added * length >= (2 * offset - length) * used
  }
}
