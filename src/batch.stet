// The blocks that cross at once in a repair. All of a batch is read from the source at one moment.
import bitset { BitSet }
import ./block_map
import ./history { History }
import ./shape { Block, is_cut_from, max_batch_blocks, max_batch_bytes, Shape }

pub data Batch {
  history: History,  // the source's history at that moment
  changed: BitSet,   // the blocks that the source wrote since its last batch, or else its report
  blocks: BitSet,    // the blocks that this batch repairs
  zeros: BitSet,     // those of them that are all zeros
  bytes: List<u8>,   // the contents of the others, in order
}

// Where that block's bytes begin.
pub spec fn Batch.offset(self, number: Int, size: Int) -> Int {
  range_list(0, number).sum(earlier => if @has_bytes_for(earlier) { size } else { 0 })
}

spec fn Batch.has_bytes_for(self, number: Int) -> Bool {
  0 <= number <= Int.max_value() and @blocks.has(number) and not @zeros.has(number)
}

// Whether that's what the batch has for one of its blocks. None stands for zeros.
pub spec fn Batch.gives(self, number: Int, block: Block?, size: Int) -> Bool {
  if @zeros.has(number) {
    block is none
  } else {
    is_cut_from(block, @bytes, @offset(number, size), size)
  }
}

// Whether it has no block from `end` on, and no bytes but those of its blocks.
pub spec fn Batch.stops_before(self, end: Int, size: Int) -> Bool {
  end >= 0 and @bytes.size == @offset(end, size) and every number: Int {
    if @blocks.has(number) or @zeros.has(number) { 0 <= number < end }
  }
}

pub fn Batch.add_block(edit self, number: Size, block: Block?) {
  @blocks.add(number)
  match block {
    some(stored) => @bytes.extend(stored.bytes)
    none => _ = @zeros.add(number)
  }
}

pub proof fn offsets_agree(a: Batch, b: Batch, end: Int, size: Int) {
  require every number: Int {
    if number < end { a.has_bytes_for(number) == b.has_bytes_for(number) }
  }

  claim a.offset(end, size) == b.offset(end, size)
}

// ## As a line of text, which the bytes follow

pub fn Batch.header(self) -> Text {
  fields = [
    "history={@history}",
    "changed={block_map.text(@changed)}",
    "blocks={block_map.text(@blocks)}",
    "zeros={block_map.text(@zeros)}",
  ]

  fields.join(" ")
}

// Returns a batch that doesn't have its bytes yet.
pub fn parse_header(header: Str, shape: Shape) -> Batch? {
  [turns, changed, blocks, zeros] = header.words().list() else return none
  batch = Batch {
    history: try history.parse(try turns.strip_prefix("history=")),
    changed: try block_map.parse(try changed.strip_prefix("changed="), shape.blocks),
    blocks: try block_map.parse(try blocks.strip_prefix("blocks="), shape.blocks),
    zeros: try block_map.parse(try zeros.strip_prefix("zeros="), shape.blocks),
    bytes: [],
  }

  if batch.blocks.count() > max_batch_blocks { return none }
  if not batch.blocks.has_all(batch.zeros) { return none }
  if batch.expected_size(shape) > max_batch_bytes { return none }
  batch
}

pub fn Batch.expected_size(self, shape: Shape) -> Int {
  (@blocks.count() - @zeros.count()) * shape.block_size
}

test "a header reads back, unless it's too large or its zeros aren't among its blocks" {
  shape = Shape { blocks: 5_000, block_size: 1 << 19 }
  header = "history=a:2 changed=7 blocks=0-8 zeros=2"
  expect parse_header(header, shape)?.header() == header
  expect parse_header(header, shape)?.expected_size(shape) == 4 << 20
  expect parse_header(header.replace("0-8", each("0-9", "0-1")), shape) is none
  expect parse_header("history=- changed=- blocks=0-4096 zeros=0-4096", shape) is none
}
