// Finds the separate peaks of a correlation.
import ./correlation { Curve }
import ./listening { Hearing }
import ./pipe { Nanoseconds }

// Two summits are separate if the curve between them dips below this share of the lower one.
const dip = 0.8

// The dip must also be deeper than hiss makes by itself, which is this many standard deviations.
pub const hiss_dip = 6.0

// Noise may leave a beat's counterparts with as little as this share of their height.
const likeness = 0.7

// Hiss moves a peak by about 0.6 times its spread over its clarity, as a standard deviation. Its
// margin allows for four of those.
const margin_factor = 2.5

// These are exact versions of a `correlation.Point`'s measures.
pub type Millionths = Decimal(6)
pub type Strength = Millionths where it >= 0
pub type Clarity = Decimal(1)

pub data Peak {
  // How much later the sound reached the first sensor than the second.
  shift: Nanoseconds,

  // How much of `shift` was added to allow for a radio link.
  delay: Nanoseconds = 0,

  // How far to each side of `shift` the peak is nearly at its full height.
  spread: Spread,

  // The margin of error, which is how far `shift` may be from the sound's true one. `find` allows
  // for just the hiss.
  margin: Margin,

  strength: Strength,
  clarity: Clarity,
}

pub type Spread = Nanoseconds where it >= 0
pub type Margin = Nanoseconds where it >= 0

// Where the peak is in the recordings as they are.
pub fn Peak.recorded_shift(self) -> Nanoseconds { @shift - @delay }

// Corrects the shift for a link that holds the second sensor's sound back by `delay`, or the
// first's if it's negative.
pub fn Peak.allowing_for(self, delay: Nanoseconds) -> Peak {
  Peak { ..self, shift: @recorded_shift() + delay, delay }
}

pub fn Peak.shift_seconds(self) -> F64 { F64(@shift) / F64(pipe.nanoseconds_per_second) }
pub fn Peak.spread_seconds(self) -> F64 { F64(@spread) / F64(pipe.nanoseconds_per_second) }

// A separate summit, and how many points away its farthest tall beat is.
data Top { index: Size, beats: Size = 0 }

// Returns every peak, however faint, in order of shift.
pub fn find(hearing: Hearing) -> List<Peak> {
  claim every peak in result { peak.delay == 0 }

  heights = hearing.curve.strengths()
  tops = summits(heights, hiss_dip * hearing.hiss)
  without_beats(tops, heights, hearing.outline).map(top => peak_at(hearing.curve, heights, top))
}

// Returns the index of each separate summit. A curve that's still rising at one end has one there.
fn summits(heights: [F64], min_depth: F64 = 0.0) -> List<Size> {
  var found = List<Size>(), summit: Size? = none, valley = 0.0
  for index, height in heights {
    if summit is some(top) {
      if height > heights[top] {
        summit = index
      } else if is_dip(height, heights[top], min_depth) {
        found.push(top)
        summit = none
        valley = height
      }
    } else if is_dip(valley, height, min_depth) {
      summit = index
    } else {
      valley = min(valley, height)
    }
  }

  if summit is some(top) { found.push(top) }
  found
}

fn is_dip(valley: F64, summit: F64, min_depth: F64) -> Bool {
  valley < dip * summit and valley < summit - min_depth
}

// A leak that's loud in two ranges of frequencies has a row of summits, where those beat against
// each other. They all lie under one hill of the outline, and only the middle one is kept.
fn without_beats(tops: [Size], heights: [F64], outline: [F64]) -> List<Top> {
  var kept = List<Top>(), first = 0
  hills = summits(outline)
  for number, hill in hills {
    end = if hills.get(number + 1) is some(next) {
      hill + (outline[hill..next].find_min_by(height => height) else panic("hills are apart"))
    } else {
      outline.size
    }

    row = tops[first..tops.partition_point(top => top < end)]
    first += row.size
    highest = row.map(top => heights[top]).max() else continue
    tall = row.filter(top => heights[top] >= dip * highest)
    center = center_of(outline, hill)
    middle = tall.min_by(top => (F64(top) - center).abs()) else panic("the highest one is tall")
    beats = tall.filter(top => is_beat(heights, middle, top)).map(top => (top - middle).abs())
    for top in row {
      if top == middle {
        kept.push(Top { index: top, beats: beats.max() else 0 })
      } else if not is_beat(heights, middle, top) {
        kept.push(Top { index: top })
      }
    }
  }

  kept
}

// Whether one source at `middle` could have made the summit at `top`. Whatever its frequencies, its
// curve is the same on both sides, which isn't so for two leaks. And if the curve is still high at
// some distance, it can't be low at twice that distance, which it is for three leaks in a row.
fn is_beat(heights: [F64], middle: Size, top: Size) -> Bool {
  distance = top - middle
  share = heights[top] / heights[middle]
  farther = max(height_near(heights, middle - 2 * distance), height_near(heights, top + distance))
  height_near(heights, middle - distance) >= likeness * heights[top]
    and farther >= likeness * (2.0 * share * share - 1.0) * heights[middle]
}

// A summit can fall between points, so this looks one to each side. It's 0 beyond the curve.
fn height_near(heights: [F64], index: Int) -> F64 {
  [index - 1, index, index + 1].filter_map(near => heights.get(near)).max() else 0.0
}

fn peak_at(curve: Curve, heights: [F64], top: Top) -> Peak {
  point = curve.points[top.index]
  shift = nanoseconds(curve.first_shift + center_of(heights, top.index) * curve.step)
  (start, end) = cap_of(heights, top.index)
  spread = (F64(end - start) / 2.0 + F64(top.beats)) * curve.step
  margin = nanoseconds(margin_factor * spread / max(point.clarity, 1.0))
  strength = Millionths.from_float(point.strength, :half_even) else panic("a strength is finite")
  clarity = Clarity.from_float(point.clarity, :down) else panic("a clarity is finite")
  Peak { shift, spread: nanoseconds(spread), margin, strength, clarity }
}

pub fn nanoseconds(seconds: F64) -> Nanoseconds {
  (seconds * F64(pipe.nanoseconds_per_second)).round().to_int()
    else panic("a shift is shorter than the recordings")
}

// A peak's cap is the points around its summit that don't dip. Returns their start and end.
fn cap_of(heights: [F64], summit: Size) -> (Size, Size) {
  base = dip * heights[summit]
  var start = summit, end = summit + 1
  while start > 0 and heights[start - 1] > base { start -= 1 }
  while end < heights.size and heights[end] > base { end += 1 }
  (start, end)
}

// Returns the center of mass of a peak's cap, as an index with a fraction. The summit itself is a
// worse guide, since a small ripple can move it a long way on a broad peak.
fn center_of(heights: [F64], summit: Size) -> F64 {
  base = dip * heights[summit]
  (start, end) = cap_of(heights, summit)
  var mass = 0.0, moment = 0.0
  for index in start..end {
    mass += heights[index] - base
    moment += (heights[index] - base) * F64(index - summit)
  }

  F64(summit) + moment / mass
}
