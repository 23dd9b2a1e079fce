// The name and the size of a volume.

pub const max_blocks = 1 << 20
pub const max_block_size = 1 << 20

const name_bytes = ascii_set_where(c => c.is_letter() or c.is_digit() or c is '-' | '_' | '.')

pub type Name = Text where 1 <= it.size <= 64 and it.bytes.all(c => name_bytes.has(c))
pub type BlockCount = Int where 1 <= it <= max_blocks
pub type BlockSize = Int where 1 <= it <= max_block_size

pub data Shape { blocks: BlockCount, block_size: BlockSize }
