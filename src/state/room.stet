// Room on the disk.
part of state

// ## What has been freed
//
// The sweeper reads this count to know when to have the store give room back.

// At most this much is stored with a block, besides its bytes.
const row_overhead = 100

// A change counts the rows of `blocks` and `kept` as it removes them, and then passes that here.
fn State.count_freed(edit self, volume: Name, shape: Shape, rows: Int) {
  if rows <= 0 { return }
  @freed.put(volume, (@freed.get(volume) else 0) + rows * (shape.block_size + row_overhead))
}

pub fn State.freed_bytes(self) -> Int { @freed.all().values().sum() }

// ## A full disk

// Whether `repair_step` may remove a row. On a full disk, the store lets any such change use the
// room that it holds back.
pub fn State.may_remove_rows(self, volume: Name, step: Batch) -> Bool {
  not step.zeros.is_empty()
    or @writing.count_under(volume) > 0
    or @inherited.has(volume)
    or step.blocks.list().any(number => @stamps.has((volume, number)))
}

// A small write that alters nothing. The store has no call that says whether its disk is full, and
// it accepts a change that writes no row.
pub fn State.probe_disk(edit self, volume: Name) { @mirrors.put(volume, @mirror(volume)) }
