// Finds the separate peaks of a correlation.
import ./correlation { Curve, Point }
import ./pipe { Nanoseconds }

// Two summits are separate if the curve between them dips below this share of the lower one.
const dip = 0.8

// These are exact versions of a `correlation.Point`'s measures.
pub type Millionths = Decimal(6)
pub type Strength = Millionths where it >= 0
pub type Clarity = Decimal(1)

// `shift` is how much later the sound reached the first sensor than the second.
pub data Peak { shift: Nanoseconds, strength: Strength, clarity: Clarity }

// Returns every peak, however faint, in order of shift.
pub fn find(curve: Curve) -> List<Peak> {
  summits(curve.points.map(point => point.strength)).map(index => peak_at(curve, index))
}

// Returns the index of each separate summit. A curve that's still rising at one end has one there.
fn summits(heights: [F64]) -> List<Size> {
  var found = List<Size>(), summit: Size? = none, valley = 0.0
  for index, height in heights {
    if summit is some(top) {
      if height > heights[top] {
        summit = index
      } else if height < dip * heights[top] {
        found.push(top)
        summit = none
        valley = height
      }
    } else if valley < dip * height {
      summit = index
    } else {
      valley = min(valley, height)
    }
  }

  if summit is some(top) { found.push(top) }
  found
}

fn peak_at(curve: Curve, index: Size) -> Peak {
  point = curve.points[index]
  seconds = curve.first_shift + center_of(curve.points, index) * curve.step
  shift = (seconds * F64(pipe.nanoseconds_per_second)).round().to_int()
    else panic("a shift is shorter than the recordings")
  strength = Millionths.from_float(point.strength, :half_even) else panic("a strength is finite")
  clarity = Clarity.from_float(point.clarity, :down) else panic("a clarity is finite")
  Peak { shift, strength, clarity }
}

// Returns the center of mass of a peak's cap, as an index with a fraction. The summit itself is a
// worse guide, since a small ripple can move it a long way on a broad peak.
fn center_of(points: [Point], summit: Size) -> F64 {
  base = dip * points[summit].strength
  var start = summit, end = summit + 1
  while start > 0 and points[start - 1].strength > base { start -= 1 }
  while end < points.size and points[end].strength > base { end += 1 }

  var mass = 0.0, moment = 0.0
  for index in start..end {
    mass += points[index].strength - base
    moment += (points[index].strength - base) * F64(index - summit)
  }

  F64(summit) + moment / mass
}
