// Sets of blocks. As text, a set is ascending ranges such as "0-3,7", or "-" if it's empty.
import bitset { BitSet }
import ./shape { BlockCount }

// Unlike with BitSet's own is_empty, a proof knows what this returns.
pub fn is_empty(blocks: BitSet) -> Bool {
  claim result == every block: Size { not blocks.has(block) }

  blocks.first_from(0) is none
}

pub fn text(blocks: BitSet) -> Text {
  var ranges = ""
  var from = 0
  while blocks.first_from(from) is some(first) {
    var last: Int = first
    while blocks.has(last + 1) { last += 1 }

    if not ranges.is_empty() { ranges.push(',') }
    ranges.add(if last == first { "{first}" } else { "{first}-{last}" })
    from = last + 1
  }

  if ranges.is_empty() { "-" } else { ranges }
}

// Ranges may not overlap, so a short text can't cause more than one pass over the volume.
pub fn parse(ranges: Str, block_count: BlockCount) -> BitSet? {
  var blocks = BitSet.new(), from = 0
  if ranges == "-" { return blocks }
  for range in ranges.split(',') {
    (start, end) = range.cut('-')
    first = try Size.of(try start.parse_digits(10))
    last = try Size.of(try (end else start).parse_digits(10))
    if not (from <= first <= last < block_count) { return none }
    _ = blocks.add_range(first, last + 1)
    from = last + 1
  }

  blocks
}

expect text(BitSet.of([0, 1, 2, 3, 7])) == "0-3,7"
expect parse(each("", "8", "0-8", "3-2", "2,1", "0-3,3", "1,", "-1", "1-2-3"), 8) is none

test "a map reads back" (blocks: List<u8>) {
  written = BitSet.of(blocks.map(block => Size(block)))
  expect parse(text(written), 256)?.list() == written.list()
}
