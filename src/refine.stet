// Groups a panel's bulbs by their timing, by partition refinement on bit sets.
//
// All the bulbs start in one block. Each frame then splits every block that it lights only a part
// of, 64 bulbs at a time. A block keeps just its nonzero words, so however many blocks there are, a
// frame never costs more than one word for each bulb.
import bitset { BitSet }

// Has bulb 64 * index + n if bit n is set.
type Word { index: Size, bits: u64 }
type Block = List<Word>

// Returns the sets of bulbs that no frame tells apart, each in order, and in order of their first
// bulbs.
pub fn same_timing(bulb_count: Size, frames: [BitSet]) -> List<List<Size>> {
  require bulb_count > 0

  var blocks: List<Block> = [everything(bulb_count)], alone = List<Block>()
  for frame in frames {
    lit = frame.key()

    // Going backward, this frame never meets a block that it has pushed or moved.
    for at in reverse 0..blocks.size {
      if not is_divided(blocks[at], lit) { continue }
      lit_part = split_off(edit blocks[at], lit)
      if is_single(lit_part) { alone.push(lit_part) } else { blocks.push(lit_part) }
      if is_single(blocks[at]) { alone.push(blocks.swap_remove(at)) }
    }
  }

  blocks.append(alone)
  var groups = blocks.map(block => members(block))
  groups.sort_by(group => group[0])
  groups
}

fn everything(bulb_count: Size) -> Block {
  List.filled_by(bulb_count.ceil_div(64), index => {
    Word { index, bits: u64.max_value() >> (64 - min(bulb_count - 64 * index, 64)) }
  })
}

// A BitSet's key leaves off the words at its end that are zero.
inline fn lit_bits(word: Word, lit: [u64]) -> u64 { word.bits & (lit.get(word.index) else 0) }

inline fn is_divided(block: [Word], lit: [u64]) -> Bool {
  var any_lit: u64 = 0, any_dark: u64 = 0
  for word in block {
    bits = lit_bits(word, lit)
    any_lit |= bits
    any_dark |= word.bits ^ bits
  }

  (any_lit != 0) & (any_dark != 0)
}

// Leaves the dark bulbs in the block, and returns the lit ones.
fn split_off(edit block: Block, lit: [u64]) -> Block {
  var lit_part = List<Word>()
  for edit word in block {
    bits = lit_bits(word, lit)
    if bits != 0 { lit_part.push(Word { index: word.index, bits }) }
    word.bits ^= bits
  }

  block.retain(word => word.bits != 0)
  lit_part
}

// A block of one bulb can't be split, so later frames needn't visit it.
fn is_single(block: [Word]) -> Bool { block.size == 1 and block[0].bits.is_power_of_two() }

fn members(block: [Word]) -> List<Size> {
  var bulbs = List<Size>()
  for word in block {
    var rest = word.bits
    while rest != 0 {
      bulbs.push(64 * word.index + rest.trailing_zeros())
      rest &= rest - 1
    }
  }

  bulbs
}
