// The stored data, and the changes that commands make to it.
part fallback, repair, store_rules

import bitset { BitSet }
import server/saved_state
import server/store
import ./batch { Batch }
import ./block_map
import ./history { History, TurnId, Version, WriteNumber }
import ./mirror { Mark, Mirror }
import ./refusal { Refusal }
import ./report { Report }
import ./shape {
  BatchLimit, Block, BlockNumber, is_cut_from, max_batch_bytes, max_blocks, Name, Region, Shape,
}

const max_volumes = 10_000

// A change may write 64 MiB, and a mirror's row takes up to about 140 KB.
const max_mirrors_per_change = 256

type BlockKey = (Name, Int)

// The number of the live write that last changed a block or a region.
data Stamp { write: WriteNumber }
data StampIndexes { by_write: store.Index<(Name, Int)> }

StampIndexes is store.Indexes<BlockKey, Stamp> {
  fn add_keys(edit self, key: BlockKey, stamp: Stamp) { @by_write.add((key.0, stamp.write)) }
}

pub type State {
  mirrors: store.Table<Name, Mirror> = store.Table(max_rows: max_volumes),
  // A block that has no row is all zeros.
  blocks: store.Table<BlockKey, Block, store.OnDisk> = store.Table(),
  stamps: store.Table<BlockKey, Stamp, store.OnDisk, StampIndexes> = store.Table(),
  // The regions, by their first block and their end, of writes that have begun and not finished.
  writing: store.Table<(Name, Int, Int), Stamp> = store.Table(),
  // The other copy's crash regions, which a REVERT has left this one to report. They're a map, and
  // not rows of `writing`, since a plan may have half a million ranges.
  inherited: store.Table<Name, Inherited> = store.Table(),
  fallbacks: store.Table<Name, Fallback> = store.Table(),
  // The blocks that fallbacks have set aside. A replaced block that has no row here was all zeros.
  kept: store.Table<KeptKey, Kept, store.OnDisk> = store.Table(),
  // The fallbacks, by volume and id, that have ended and may still have rows in `kept`.
  leftovers: store.Table<(Name, Int), Leftovers> = store.Table(),
  // The room of the blocks that each volume has removed since the server started. It isn't saved,
  // since the store gives back all such room soon after a start.
  freed: store.Table<Name, Int, store.Unsaved> = store.Table(),
}

pub State is store.Tables

pub const database = saved_state.Database<State>.new()

// ## Volumes

pub fn State.mirror(self, volume: Name) -> Mirror {
  @mirrors.get(volume) else fail Refusal.no_volume
}

fn State.whole_mirror(self, volume: Name) -> Mirror {
  mirror = @mirror(volume)
  if not mirror.is_whole() { fail Refusal.half_repaired }
  mirror
}

pub fn State.create(edit self, volume: Name, shape: Shape) {
  if @mirrors.has(volume) { fail Refusal.exists }
  if @mirrors.size() >= max_volumes { fail Refusal.too_many }
  @mirrors.insert(volume, Mirror(shape))
}

fn State.update(edit self, volume: Name, change: fn(edit Mirror) fails Refusal) {
  var mirror = @mirror(volume)
  change(edit mirror)
  @mirrors.put(volume, mirror)
}

pub fn State.promote(edit self, volume: Name, new_turn: TurnId) {
  @update(volume, mirror => mirror.promote(new_turn))
}

pub fn State.demote(edit self, volume: Name) { @update(volume, mirror => mirror.demote()) }

pub fn State.discard(edit self, volume: Name, seen: Version, winner: Version) {
  @update(volume, mirror => mirror.discard(seen, winner))
}

pub fn State.keep(edit self, volume: Name) { @update(volume, mirror => mirror.keep()) }

// No turn outlasts a restart. The other copy may have taken over meanwhile, and a copy that was
// restored from a backup would give the turn's numbers to different writes.
//
// Ends up to `limit` turns, and returns whether that was all of them.
pub fn State.end_turns(edit self, limit: Size = max_mirrors_per_change) -> Bool {
  claim if succeeds and result {
    every name: Name {
      if @mirrors.row(name) is some(mirror) { not mirror.is_active() }
    }
  }

  var room = limit
  volumes = @mirrors.all().keys()
  for done, volume in volumes {
    invariant every name: Name {
      (was, now) = ((old @mirrors).row(name), @mirrors.row(name))
      now?.history == was?.history
        and now?.shape == was?.shape
        and identical(now?.missing, was?.missing)
    }

    invariant every i in 0..done {
      if @mirrors.row(volumes[i]) is some(mirror) { not mirror.is_active() }
    }

    if @mirrors.read(volume, mirror => mirror.is_active()) != true { continue }
    if room == 0 { return false }
    room -= 1
    @demote(volume)
  }

  true
}

// ## Live reads and writes

spec fn State.block_bytes(self, volume: Name, number: Int, shape: Shape) -> [u8] {
  if 0 <= number < max_blocks and @blocks.row((volume, number)) is some(block) {
    block.bytes
  } else {
    repeated_byte(0, shape.block_size)
  }
}

pub fn State.read_blocks(self, volume: Name, first: Size, size: Size) -> List<u8> {
  claim if succeeds { @mirrors.row(volume) is some(source) and source.is_whole() }

  // It returns the blocks that were asked for, as they're stored.
  claim if succeeds and @mirrors.row(volume) is some(source) {
    result == range_list(first, first + size / source.shape.block_size)
      .flat_map(number => @block_bytes(volume, number, source.shape))
  }

  mirror = @whole_mirror(volume)
  region = mirror.shape.region(first, size)
  var bytes = List<u8>()
  for number in region.first..region.end {
    invariant bytes
      == range_list(first, number).flat_map(done => @block_bytes(volume, done, mirror.shape))

    match @blocks.get((volume, number)) {
      some(block) => bytes.extend(block.bytes)
      none => bytes.grow_by(mirror.shape.block_size, 0)
    }
  }

  bytes
}

// Saves one piece of a write to `region` that began in `turn`. The region is remembered until its
// last piece is saved.
pub fn State.write_piece(
  edit self,
  volume: Name,
  turn: TurnId,
  region: Region,
  first: BlockNumber,
  bytes: [u8],
) {
  // Every live write moves the copy's mark, so no batch that was planned before it can land on it.
  claim if succeeds {
    (old @mirrors).row(volume) is some(was)
      and @mirrors.row(volume) is some(now)
      and was.turn == some(turn)
      and now.history.latest().write > was.history.latest().write
  }

  // Each of its blocks gets its own bytes and the write's number, and no other block is touched.
  claim if succeeds and @mirrors.row(volume) is some(now) {
    @has_written(old self, volume, first, bytes.size / now.shape.block_size, bytes)
  }

  // Its region is on record exactly if a piece is still to come.
  claim if succeeds and @mirrors.row(volume) is some(now) {
    key: (Name, Int, Int) = (volume, region.first, region.end)
    @writing.differs_only_at(old @writing, key)
      and (@writing.row(key) is not none)
        == (first + bytes.size / now.shape.block_size < region.end)
  }

  shape = @mirror(volume).shape
  piece = shape.region(first, bytes.size)
  @update(volume, mirror => mirror.count_write(turn))
  stamp = Stamp { write: @mirror(volume).history.latest().write }
  for number in piece.first..piece.end {
    invariant @has_written(old self, volume, first, number - first, bytes)

    start = (number - first) * shape.block_size
    @blocks.put((volume, number), Block { bytes: bytes[start..start + shape.block_size] })
    @stamps.put((volume, number), stamp)
  }

  key: (Name, Int, Int) = (volume, region.first, region.end)
  if piece.end < region.end { @writing.put(key, stamp) } else { @writing.remove(key) }
}

spec fn State.has_written(
  self,
  before: State,
  volume: Name,
  first: Int,
  count: Int,
  bytes: [u8],
) -> Bool {
  mirror = @mirrors.row(volume) else return false
  size = mirror.shape.block_size
  every key: BlockKey {
    if key.0 == volume and first <= key.1 < first + count {
      is_cut_from(@blocks.row(key), bytes, (key.1 - first) * size, size)
        and @stamps.row(key)?.write == mirror.history.latest().write
    } else {
      @blocks.row(key) == before.blocks.row(key) and @stamps.row(key) == before.stamps.row(key)
    }
  }
}

// ## Trims
//
// A trim records no region as a write does. Each piece marks the blocks that it frees, and a repair
// would have to send the whole of a region, however little it held.

// Frees the first piece of what's left of a trim that began in `turn`, and returns the rest.
pub fn State.trim_piece(
  edit self,
  volume: Name,
  turn: TurnId,
  left: Region,
  limit: BatchLimit,
) -> Region? {
  // It's accepted exactly when a write would be, and moves the copy's mark as one does.
  claim succeeds
    == ((old @mirrors).row(volume) is some(was)
      and was.turn == some(turn)
      and was.history.latest().write < 1 << 62)
  claim if succeeds {
    (old @mirrors).row(volume) is some(was)
      and @mirrors.row(volume) is some(now)
      and now.history.latest().write > was.history.latest().write
  }

  // The rest is a shorter end of the range. All that comes before it is free, and no other block is
  // touched.
  claim if succeeds and result is some(rest) { left.first < rest.first and rest.end == left.end }
  claim if succeeds {
    end = result?.first else left.end
    every key: BlockKey {
      if key.0 == volume and left.first <= key.1 < end {
        @blocks.row(key) is none
      } else {
        @blocks.row(key) == (old @blocks).row(key)
      }
    }
  }

  // Each block that it frees gets this write's number, so it crosses again if it already has.
  claim if succeeds and @mirrors.row(volume) is some(now) {
    every key: BlockKey {
      if @blocks.row(key) != (old @blocks).row(key) {
        @stamps.row(key)?.write == now.history.latest().write
      }
    }
  }

  // If it marks a block that it didn't free, it marks no other.
  claim if succeeds {
    every spare: BlockKey {
      if @is_stamped_anew(old self, spare) and @blocks.row(spare) == (old @blocks).row(spare) {
        every key: BlockKey { key == spare or not @is_stamped_anew(old self, key) }
      }
    }
  }

  piece = @plan_trim(volume, left, limit)
  @update(volume, mirror => mirror.count_write(turn))
  removed = @blocks.remove_range(:between((volume, left.first), (volume, piece.end)))
  @count_freed(volume, @mirror(volume).shape, removed.size)
  stamp = Stamp { write: @mirror(volume).history.latest().write }
  for done, number in piece.marked {
    invariant every key: BlockKey {
      if key.0 == volume and piece.marked[..done].has(key.1) {
        @stamps.row(key) == some(stamp)
      } else {
        @stamps.row(key) == (old @stamps).row(key)
      }
    }

    @stamps.put((volume, number), stamp)
  }

  if piece.end < left.end { Region { first: piece.end, end: left.end } } else { none }
}

spec fn State.is_stamped_anew(self, before: State, key: BlockKey) -> Bool {
  @stamps.row(key) != before.stamps.row(key)
}

// A piece has up to a batch of stored blocks, and any number of free ones. It marks the stored
// ones.
//
// One that has none still counts as a write, or a repair could fill its blocks with the other
// copy's older data. It marks a spare block, since a report that has a new write has to list one.
pub data TrimPiece { end: Int, marked: List<Int> }

pub fn State.plan_trim(self, volume: Name, left: Region, limit: BatchLimit) -> TrimPiece {
  claim succeeds == (@mirrors.row(volume) is not none)
  claim if succeeds { left.first < result.end <= left.end }
  claim if succeeds {
    every number in left.first..result.end {
      if @blocks.row((volume, number)) is not none { result.marked.has(number) }
    }
  }

  claim if succeeds and result.marked.size > 1 {
    every number in result.marked {
      left.first <= number < result.end and @blocks.row((volume, number)) is not none
    }
  }

  most = @mirror(volume).shape.batch_blocks(limit)
  in_range = @blocks.all().from((volume, left.first)).before((volume, left.end))
  keys = in_range.limit(most + 1).keys()
  prove every i in 0..keys.size {
    keys[i].0 == volume and left.first <= keys[i].1 < left.end and @blocks.row(keys[i]) is not none
  }

  prove if keys.size > most {
    every i in 0..most { keys[i].1 < keys[most].1 }
  }

  if keys.is_empty() {
    return TrimPiece { end: left.end, marked: [@spare_block(volume, left)] }
  }

  TrimPiece {
    end: keys.get(most)?.1 else left.end,
    marked: keys.first_items(most).map(key => key.1),
  }
}

// It's one that the map already has if possible, so that many such trims add one block in all.
fn State.spare_block(self, volume: Name, region: Region) -> Int {
  since = @mirror(volume).agreed.write
  in_map = @stamps.all_by(it => it.by_write).under(volume).from((volume, since + 1))
  in_map.reversed().limit(1).keys().first()?.1 else region.first
}

// ## Room that has been freed

// At most this much is stored with a block, besides its bytes.
const row_overhead = 100

fn State.count_freed(edit self, volume: Name, shape: Shape, blocks: Int) {
  if blocks <= 0 { return }
  @freed.put(volume, (@freed.get(volume) else 0) + blocks * (shape.block_size + row_overhead))
}

pub fn State.freed_bytes(self) -> Int { @freed.all().values().sum() }

// ## Reports

pub fn State.report(self, volume: Name) -> Report {
  claim succeeds == (@mirrors.row(volume) is not none)
  claim if succeeds and @mirrors.row(volume) is some(stored) {
    result.shape == stored.shape
      and result.is_active == (stored.turn is not none)
      and result.yields_to == stored.yields_to
      and result.history == stored.history
      and result.agreed == stored.agreed
      and identical(result.missing, stored.missing)
  }

  // A proof can't tell which rows an index on disk gives, so `changed_since` is only tested. So
  // is `writing`, since it can't tell what `add_range` adds.
  claim if succeeds {
    any State.changed_since(_, name, since) returned changed {
      name == volume and since == result.agreed and identical(changed, result.changed)
    }
  }

  claim if succeeds { result.could_be_true() }

  mirror = @mirror(volume)
  var writing = @inherited.get(volume)?.blocks else BitSet.new()
  for (_, first, end) in @writing.all().under(volume).keys() { _ = writing.add_range(first, end) }

  Report {
    shape: mirror.shape,
    is_active: mirror.is_active(),
    yields_to: mirror.yields_to,
    history: mirror.history,
    agreed: mirror.agreed,
    changed: @changed_since(volume, mirror.agreed),
    writing,
    missing: mirror.missing,
  }
}

fn State.changed_since(self, volume: Name, version: Version) -> BitSet {
  var changed = BitSet.new()
  for row in @stamps.all_by(it => it.by_write).under(volume).from((volume, version.write + 1)) {
    changed.add(row.key().1)
  }

  changed
}
