// The name and the size of a volume, and regions inside it.
import ./refusal { Refusal }

pub const max_blocks = 1 << 20
pub const max_block_size = 1 << 20

const name_bytes = ascii_set_where(c => c.is_letter() or c.is_digit() or c is '-' | '_' | '.')

pub type Name = Text where 1 <= it.size <= 64 and it.bytes.all(c => name_bytes.has(c))
pub type BlockCount = Int where 1 <= it <= max_blocks
pub type BlockNumber = Int where 0 <= it < max_blocks
pub type BlockSize = Int where 1 <= it <= max_block_size

pub data Shape { blocks: BlockCount, block_size: BlockSize }

// The blocks from `first` up to `end`, which isn't included.
pub data Region { first: BlockNumber, end: BlockCount } where first < end

// The region that `size` bytes cover, if they start at the block `first`.
pub fn Shape.region(self, first: BlockNumber, size: Size) -> Region {
  if size == 0 or size % @block_size != 0 { fail Refusal.unaligned }
  end = first + size / @block_size
  if end > @blocks { fail Refusal.out_of_range }
  Region { first, end }
}
