// Tells a steady sound from one that comes and goes.
//
// A peak is clear if each piece of the recording has some of its sound. But so has a noise that's a
// little longer than a piece, or one that comes several times. So each piece is cut into blocks, to
// see when the peak's sound was heard. A leak is in all of them.
import ./correlation { Sounds }
import ./fourier
import ./peaks { Peak }
import ./pipe { nanoseconds_per_second }

// A block is quiet if it has less than this share of its piece's average.
const quiet_level = 1.0 / 3.0

// A sound isn't steady if this share of the blocks are quiet.
const max_quiet_share = 0.25

// The blocks are as short as they can be while a steady sound has about this clarity in each. Then
// chance makes about one in a hundred quiet.
const block_clarity = 3.0
const min_blocks = 2

// A second look is at shorter blocks, of which chance makes about a quarter quiet, but not half.
const short_block_clarity = 1.0

// A piece has this many moments. Chance puts no half of its sound into one.
const moment_count = 32

pub fn is_steady(peak: Peak, pieces: [Sounds]) -> Bool {
  shift = F64(peak.shift) / F64(nanoseconds_per_second)
  count = max(count_for(peak, pieces, block_clarity), min_blocks)
  if quiet_share(levels_in(pieces, shift, count)) >= max_quiet_share { return false }

  // Those blocks can be too long to show knocks, or the very end of a noise.
  short_count = max(count_for(peak, pieces, short_block_clarity), moment_count)
  quiet_share(levels_in(pieces, shift, short_count)) < 0.5
    and levels_in(pieces, shift, moment_count).all(level => level < F64(moment_count) / 2.0)
}

// How many blocks to cut each piece into, for a steady peak to have this clarity in each.
fn count_for(peak: Peak, pieces: [Sounds], clarity: F64) -> Size {
  most = pieces.map(piece => piece.max_blocks()).min() else panic("there are pieces")
  (F64(peak.clarity) / clarity).powi(2).to_int_clamped(0, most)
}

fn quiet_share(levels: [F64]) -> F64 {
  F64(levels.count(level => level < quiet_level)) / F64(levels.size)
}

// Each block's share of its piece's average. Only the part that's in step with that counts.
fn levels_in(pieces: [Sounds], shift: F64, count: Size) -> List<F64> {
  pieces.flat_map(piece => {
    blocks = piece.blocks_at(shift, count)
    var total = fourier.zero
    for block in blocks { total = total.plus(block) }
    blocks.map(block => F64(count) * block.times(total.conjugate()).re / total.power())
  })
}
