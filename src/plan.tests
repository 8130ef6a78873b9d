const wide = Filter { low_hz: 10, high_hz: 3000 }

test "frequencies above half the sample rate are left out" {
  expect Plan(8000, 4000, 0.1, wide).filter == Filter { low_hz: 10, high_hz: 2000 }
  expect Plan(8000, 4000, 0.1, Filter { low_hz: 2000, high_hz: 3000 }) fails :rate_too_low
}

test "recordings that are too short are refused" {
  expect Plan(8000, 4000, 0.25, wide).reach == 1250
  expect Plan(7999, 4000, 0.25, wide) fails :too_short_for_pipe(_)
  expect Plan(8000, 4000, 0.1, Filter { low_hz: 100, high_hz: 200 }) fails :too_short_for_filter
  expect Plan(each(1..100), 4000, 1e-6, wide) fails :too_short_for_filter
}

test "a plan fits its recordings, and reaches beyond the pipe" (
  size: u16,
  rate: u16,
  crossing_ms: u8,
  low: u8,
  width: u16,
) {
  sample_count = 1000 + 10 * Int(size)
  sample_rate = 1000 + Int(rate)
  crossing = F64(Int(crossing_ms) + 1) / 1000.0
  filter = Filter { low_hz: Int(low) + 1, high_hz: Int(low) + 500 + Int(width) }
  plan = Plan(sample_count, sample_rate, crossing, filter) catch _ { return }

  expect F64(plan.reach) / F64(sample_rate) > 1.2 * crossing
  expect piece_count * plan.piece.size + 2 * plan.padding <= sample_count
  expect plan.padding - plan.padded_piece.ramp >= plan.reach
  expect plan.first_bin + plan.bin_count <= plan.transform_size / 2 + 1

  var covered = 0
  for band in plan.bands {
    expect band.start == covered and band.end - band.start >= 63
    covered = band.end
  }

  expect covered == plan.bin_count
}
