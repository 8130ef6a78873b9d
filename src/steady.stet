// Tells a steady sound from one that comes and goes.
//
// A peak is clear if each piece of the recording has some of its sound. But so has a noise that's a
// little longer than a piece, or one that comes several times. So each piece is cut into blocks, to
// see when the peak's sound was heard. A leak is in all of them.
import ./correlation { Sounds }
import ./fourier { Complex }
import ./peaks { Peak }
import ./pipe { nanoseconds_per_second }

// A block is quiet if it has less than this share of its piece's average.
const quiet_level = 1.0 / 3.0

// The blocks are as short as they can be while a steady sound has about this clarity in each. Then
// chance makes about one in a hundred quiet.
const block_clarity = 3.0

// More blocks than this would add little, and might not have a point each.
const max_blocks = 32

// A sound isn't steady if this share of the blocks are quiet.
const max_quiet_share = 0.25

pub fn is_steady(peak: Peak, pieces: [Sounds]) -> Bool {
  shift = F64(peak.shift) / F64(nanoseconds_per_second)
  count = (F64(peak.clarity) / block_clarity).powi(2).to_int_clamped(2, max_blocks)

  // A faint peak's blocks are too long to fall between knocks. Chance makes many of the shortest
  // blocks quiet, but not half of them.
  quiet_share(pieces, shift, count) < max_quiet_share
    and quiet_share(pieces, shift, max_blocks) < 0.5
}

fn quiet_share(pieces: [Sounds], shift: F64, count: Size) -> F64 {
  F64(pieces.sum(piece => quiet_count(piece.blocks_at(shift, count)))) / F64(count * pieces.size)
}

// Only the part of a block that's in step with the average counts.
fn quiet_count(blocks: [Complex]) -> Int {
  var total = fourier.zero
  for block in blocks { total = total.plus(block) }
  average = total.scaled(1.0 / F64(blocks.size))
  blocks.count(block => block.times(average.conjugate()).re < quiet_level * average.power())
}
