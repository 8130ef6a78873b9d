fn hearing_of(heights: [F64]) -> Hearing {
  points = heights.map(height => correlation.Point { strength: height, clarity: 10.0 * height })
  Hearing {
    weights: [],
    curve: Curve { first_shift: -0.002, step: 0.001, points },
    outline: heights,
    hiss: 0.0,
  }
}

test "a ripple on a peak isn't a second peak" {
  expect summits([0.1, 0.9, 0.8, 1.0, 0.85, 0.95, 0.1]) == [3]
}

test "summits with a dip between them are separate" {
  expect summits([0.1, 0.9, 0.7, 1.0, 0.1]) == [1, 3]
}

test "a dip that hiss could have made doesn't separate summits" {
  hearing = hearing_of([0.1, 0.9, 0.6, 1.0, 0.1])
  expect find(Hearing { ..hearing, hiss: 0.04 }).size == 2
  expect find(Hearing { ..hearing, hiss: 0.06 }).map(peak => peak.strength) == [1.0]
}

// The strengths of the peaks among these summits, which all lie under one broad hill.
fn peaks_under_a_hill(tops: [F64]) -> List<F64> {
  heights = tops.flat_map(top => List.filled(3, 0.0) + [top]) + List.filled(3, 0.0)
  hearing = Hearing { ..hearing_of(heights), outline: List.filled(heights.size, 1.0) }
  find(hearing).map(peak => F64(peak.strength))
}

test "a row of beats is one peak, at its middle" {
  expect peaks_under_a_hill([0.5, 0.75, 1.0, 0.75, 0.5]) == [1.0]

  // Noise can make the beat beside the middle the highest.
  expect peaks_under_a_hill([0.5, 0.625, 0.875, 1.0, 0.9375, 0.9375, 0.875, 0.625, 0.5]) == [0.9375]
}

test "two or three leaks aren't beats, and nor are peaks on separate hills" {
  expect peaks_under_a_hill([0.0, 0.875, 1.0, 0.0]) == [0.875, 1.0]
  expect peaks_under_a_hill([0.0, 0.875, 1.0, 0.875, 0.0]) == [0.875, 1.0, 0.875]
  expect find(hearing_of([0.5, 0.0, 0.75, 0.0, 1.0, 0.0, 0.75, 0.0, 0.5])).size == 5
}

test "a summit is dropped only for one that's about as strong" (levels: List<u8>) {
  tops = levels.map(level => F64(level % 16))
  expect (peaks_under_a_hill(tops).max() else 0.0) >= 0.8 * (tops.max() else 0.0)
}

test "a flat top is one peak, and an end can be a peak" {
  expect summits([0.1, 0.5, 0.5, 0.5, 0.1]) == [1]
  expect summits([1.0, 0.1, 1.0]) == [0, 2]
  expect summits([0.0, 0.0]).is_empty() and summits([]).is_empty()
}

test "a peak's shift can fall between points" {
  expect find(hearing_of([0.0, 0.2, 0.5, 0.2, 0.0]))
    == [Peak { shift: 0, spread: 500_000, margin: 250_000, strength: 0.5, clarity: 5.0 }]
  expect find(hearing_of([0.0, 0.5, 0.5, 0.0, 0.0])).map(peak => peak.shift) == [-500_000]
}

test "a peak spreads over its cap, and over the tall beats that were dropped for it" {
  expect find(hearing_of([0.0, 0.7, 0.9, 1.0, 0.9, 0.7])).map(peak => peak.spread) == [1_500_000]

  heights = [0.5, 0.9, 1.0, 0.9, 0.5].flat_map(top => List.filled(3, 0.0) + [top]) + [0.0, 0.0, 0.0]
  beats = Hearing { ..hearing_of(heights), outline: List.filled(heights.size, 1.0) }
  expect find(beats).map(peak => peak.spread) == [4_500_000]
}

test "a ripple hardly moves a broad peak" {
  [peak] = find(hearing_of([0.0, 1.0, 0.99, 0.99, 0.99, 0.99, 0.0])) else panic("there's one peak")
  expect (peak.shift - 1_000_000).abs() < 50_000
}

// This states the rule for each point by itself: the curve must dip before it gets any higher.
test "the summits are the points that stand apart from all higher ones" (levels: List<u8>) {
  heights = levels.map(level => F64(level % 16))
  expected = List.filled_by(heights.size, index => index).filter(index => {
    height = heights[index]
    left = heights[..index].last_where(other => other >= height or other < dip * height)
    right = heights[index + 1..].first_where(other => other > height or other < dip * height)
    height > 0.0 and (left else 0.0) < height and (right else 0.0) < height
  })

  expect summits(heights) == expected
  expect find(hearing_of(heights)).map(peak => peak.shift).is_sorted()
}
