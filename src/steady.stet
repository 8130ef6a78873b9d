// Tells a steady sound from one that comes and goes.
//
// A peak is clear if each piece of the recording has some of its sound. But so has a noise that's a
// little longer than a piece, or one that comes several times. So each piece is cut into blocks, to
// see when the peak's sound was heard. A leak is in all of them.
import ./correlation { Sounds }
import ./fourier { Complex }
import ./peaks { Peak }

// A block is quiet if it has less than this share of its piece's average.
const quiet_level = 1.0 / 3.0

// A sound isn't steady if this share of the blocks are quiet.
const max_quiet_share = 0.25

// The blocks are as short as they can be while a steady sound has about this clarity in each. Then
// chance makes about one in a hundred quiet.
const block_clarity = 3.0
const min_blocks = 2

// A second look is at shorter blocks, of which chance makes about a quarter quiet, but not half.
const short_block_clarity = 1.0

// A piece has this many moments. Chance puts no half of its sound into one.
const moment_count = 32

pub fn is_steady(peak: Peak, pieces: [Sounds]) -> Bool {
  shift = peak.shift_seconds()
  if is_only_in_the_middle(pieces, shift) { return false }

  count = max(count_for(peak, pieces, block_clarity), min_blocks)
  if quiet_share(levels_in(pieces, shift, count)) >= max_quiet_share { return false }

  // Those blocks can be too long to show knocks, or the very end of a noise.
  short_count = max(count_for(peak, pieces, short_block_clarity), moment_count)
  quiet_share(levels_in(pieces, shift, short_count)) < 0.5
    and levels_in(pieces, shift, moment_count).all(level => level < F64(moment_count) / 2.0)
}

// In a short recording, one noise can fill all the pieces. Its pauses are then in the padding at
// the recording's two ends. Together they're longer than a piece and one side of its padding.
fn is_only_in_the_middle(pieces: [Sounds], shift: F64) -> Bool {
  beginning = levels_of(pieces[0].blocks_at(shift, moment_count, :before))
  ending = levels_of(pieces[pieces.size - 1].blocks_at(shift, moment_count, :after))
  quiet_lead(beginning) + quiet_lead(ending.reversed()) >= moment_count
}

// The most blocks from the first one on that are quiet on average. Taken together, they show a
// pause that would be lost in the hiss of each.
fn quiet_lead(levels: [F64]) -> Size {
  var total = 0.0, longest: Size = 0
  for index, level in levels {
    total += level
    if total < quiet_level * F64(index + 1) { longest = index + 1 }
  }

  longest
}

// How many blocks to cut each piece into, for a steady peak to have this clarity in each.
fn count_for(peak: Peak, pieces: [Sounds], clarity: F64) -> Size {
  most = pieces.map(piece => piece.max_blocks()).min() else panic("there are pieces")
  (F64(peak.clarity) / clarity).powi(2).to_int_clamped(0, most)
}

fn quiet_share(levels: [F64]) -> F64 {
  F64(levels.count(level => level < quiet_level)) / F64(levels.size)
}

fn levels_in(pieces: [Sounds], shift: F64, count: Size) -> List<F64> {
  pieces.flat_map(piece => levels_of(piece.blocks_at(shift, count)))
}

// Each block's share of their average. Only the part that's in step with that counts.
fn levels_of(blocks: [Complex]) -> List<F64> {
  total = fourier.sum(blocks)
  blocks.map(block => F64(blocks.size) * block.times(total.conjugate()).re / total.power())
}
