// The name and the size of a volume, and regions inside it.
import ./refusal { Refusal }

// A block is one row of the store, and so is a map of missing blocks. Both stay under 1 MB.
pub const max_blocks = 1 << 20
pub const max_block_size = 512 << 10

// The most that's saved in one change, be it a piece of a long write or a batch of repair blocks.
pub const max_batch_blocks = 4_096
pub const max_batch_bytes = 4 << 20

// A change holds the blocks that it erases in memory, and a batch's zeros can erase up to 2 GiB.
pub const max_erased_bytes = 32 << 20

const name_bytes = ascii_set_where(c => c.is_letter() or c.is_digit() or c is '-' | '_' | '.')

pub type Name = Text where 1 <= it.size <= 64 and it.bytes.all(c => name_bytes.has(c))
pub type BlockCount = Int where 1 <= it <= max_blocks
pub type BlockNumber = Int where 0 <= it < max_blocks
pub type BlockSize = Int where 1 <= it <= max_block_size
pub type BatchLimit = Int where 1 <= it <= max_batch_blocks

pub data Shape { blocks: BlockCount, block_size: BlockSize }

pub data Block { bytes: List<u8> }

pub spec fn is_cut_from(row: Block?, bytes: [u8], start: Int, size: Int) -> Bool {
  row is some(block)
    and 0 <= start <= start + size <= bytes.size
    and block.bytes == bytes[start..start + size]
}

// The blocks from `first` up to `end`, which isn't included.
pub data Region { first: BlockNumber, end: BlockCount } where first < end

// The region that `size` bytes cover, if they start at the block `first`.
pub fn Shape.region(self, first: Size, size: Size) -> Region {
  if size == 0 or size % @block_size != 0 { fail Refusal.unaligned }
  end = first + size / @block_size
  if end > @blocks { fail Refusal.out_of_range }
  Region { first, end }
}

// How many written blocks fit in a batch, or in a piece of a write.
pub fn Shape.batch_blocks(self, limit: BatchLimit) -> BatchLimit {
  min(limit, max_batch_bytes / @block_size)
}

pub fn parse(blocks: Str, block_size: Str) -> Shape? {
  Shape {
    blocks: try BlockCount.of(try blocks.parse_digits(10)),
    block_size: try BlockSize.of(try block_size.parse_digits(10)),
  }
}
