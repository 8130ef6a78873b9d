// Finds the separate peaks of a correlation.
import ./correlation { Curve, Point }
import ./pipe { Nanoseconds }

// Two summits are separate if the curve between them dips below this share of the lower one.
const dip = 0.8

// These are exact versions of a `correlation.Point`'s measures.
pub type Millionths = Decimal(6)
pub type Strength = Millionths where it >= 0
pub type Clarity = Decimal(1)

// `shift` is how much later the sound reached the first sensor than the second.
pub data Peak { shift: Nanoseconds, strength: Strength, clarity: Clarity }

// Returns every peak, however faint, in order of shift.
pub fn find(curve: Curve) -> List<Peak> {
  summits(curve.points.map(point => point.strength)).map(index => peak_at(curve, index))
}

// Returns the index of each separate summit. A curve that's still rising at one end has one there.
fn summits(heights: [F64]) -> List<Size> {
  var found = List<Size>(), summit: Size? = none, valley = 0.0
  for index, height in heights {
    if summit is some(top) {
      if height > heights[top] {
        summit = index
      } else if height < dip * heights[top] {
        found.push(top)
        summit = none
        valley = height
      }
    } else if valley < dip * height {
      summit = index
    } else {
      valley = min(valley, height)
    }
  }

  if summit is some(top) { found.push(top) }
  found
}

fn peak_at(curve: Curve, index: Size) -> Peak {
  point = curve.points[index]
  seconds = curve.first_shift + (F64(index) + offset_of_top(curve.points, index)) * curve.step
  shift = (seconds * F64(pipe.nanoseconds_per_second)).round().to_int()
    else panic("a shift is shorter than the recordings")
  strength = Millionths.from_float(point.strength, :half_even) else panic("a strength is finite")
  clarity = Clarity.from_float(point.clarity, :down) else panic("a clarity is finite")
  Peak { shift, strength, clarity }
}

// The true top lies between points. This fits a parabola, and returns its top's offset in steps.
fn offset_of_top(points: [Point], index: Size) -> F64 {
  if index == 0 or index == points.size - 1 { return 0.0 }

  // A summit is higher than the point before it and no lower than the next, so the sum is above 0.
  rise = points[index].strength - points[index - 1].strength
  fall = points[index].strength - points[index + 1].strength
  0.5 * (rise - fall) / (rise + fall)
}
