// The stored tables. The parts in state/ read and change them, and none of those uses the network.
part state/volumes, state/blocks, state/trims, state/reports
part state/repair, state/fallback, state/room, state/store_rules

import bitset { BitSet }
import server/saved_state
import server/store
import ./batch { Batch }
import ./block_map
import ./history { History, TurnId, Version, WriteNumber }
import ./mirror { Mark, Mirror }
import ./refusal { Refusal }
import ./report { Report }
import ./shape {
  BatchLimit, Block, BlockNumber, is_cut_from, max_batch_bytes, max_blocks, Name, Region, Shape,
}

const max_volumes = 10_000

type BlockKey = (Name, Int)

// The number of the live write that last changed a block or a region.
data Stamp { write: WriteNumber }
data StampIndexes { by_write: store.Index<(Name, Int)> }

StampIndexes is store.Indexes<BlockKey, Stamp> {
  fn add_keys(edit self, key: BlockKey, stamp: Stamp) { @by_write.add((key.0, stamp.write)) }
}

pub type State {
  mirrors: store.Table<Name, Mirror> = store.Table(max_rows: max_volumes),
  // A block that has no row is all zeros.
  blocks: store.Table<BlockKey, Block, store.OnDisk> = store.Table(),
  stamps: store.Table<BlockKey, Stamp, store.OnDisk, StampIndexes> = store.Table(),
  // The regions, by their first block and their end, of writes that have begun and not finished.
  writing: store.Table<(Name, Int, Int), Stamp> = store.Table(),
  // The other copy's crash regions, which a REVERT has left this one to report. They're a map, and
  // not rows of `writing`, since a plan may have half a million ranges.
  inherited: store.Table<Name, Inherited> = store.Table(),
  fallbacks: store.Table<Name, Fallback> = store.Table(),
  // The blocks that fallbacks have set aside. A replaced block that has no row here was all zeros.
  kept: store.Table<KeptKey, Kept, store.OnDisk> = store.Table(),
  // The fallbacks, by volume and id, that have ended and may still have rows in `kept`.
  leftovers: store.Table<(Name, Int), Leftovers> = store.Table(),
  // The room of the blocks that each volume has removed since the server started. It isn't saved,
  // since the store gives back all such room soon after a start.
  freed: store.Table<Name, Int, store.Unsaved> = store.Table(),
}

pub State is store.Tables

pub const database = saved_state.Database<State>.new()
