// Tells a steady sound from one that comes and goes.
//
// A peak is clear if each piece of the recording has some of its sound. But so has a noise that's a
// little longer than a piece, or one that comes several times. So each piece is cut into blocks, to
// see when the peak's sound was heard. A leak is in all of them.
import ./correlation { Sounds }
import ./fourier
import ./peaks { Peak }
import ./pipe { nanoseconds_per_second }

// A block is quiet if it has less than this share of its piece's average.
const quiet_level = 1.0 / 3.0

// The blocks are as short as they can be while a steady sound has about this clarity in each. Then
// chance makes about one in a hundred quiet.
const block_clarity = 3.0

// More blocks than this would add little, and might not have a point each.
const max_blocks = 32

// A sound isn't steady if this share of the blocks are quiet.
const max_quiet_share = 0.25

pub fn is_steady(peak: Peak, pieces: [Sounds]) -> Bool {
  shift = F64(peak.shift) / F64(nanoseconds_per_second)
  count = (F64(peak.clarity) / block_clarity).powi(2).to_int_clamped(2, max_blocks)
  if quiet_share(levels_in(pieces, shift, count)) >= max_quiet_share { return false }

  // A faint peak's blocks are too long to show knocks, or the very end of a noise. Chance makes
  // many of the shortest blocks quiet, but not half of them, and it puts no half of a piece into
  // one.
  shortest = levels_in(pieces, shift, max_blocks)
  quiet_share(shortest) < 0.5 and shortest.all(level => level < F64(max_blocks) / 2.0)
}

fn quiet_share(levels: [F64]) -> F64 {
  F64(levels.count(level => level < quiet_level)) / F64(levels.size)
}

// Each block's share of its piece's average. Only the part that's in step with that counts.
fn levels_in(pieces: [Sounds], shift: F64, count: Size) -> List<F64> {
  pieces.flat_map(piece => {
    blocks = piece.blocks_at(shift, count)
    var total = fourier.zero
    for block in blocks { total = total.plus(block) }
    blocks.map(block => F64(count) * block.times(total.conjugate()).re / total.power())
  })
}
