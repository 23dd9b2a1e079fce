// Slows a volume's writes while a repair isn't gaining on them.
//
// A repair's backlog is the blocks that it has yet to send. For every two blocks that it sends,
// writes may add one. A piece that would add more waits for the repair to make room.
import bitset { BitSet }
import tasks
import ./shape { BatchLimit, Name, Region }

// No piece may be held for over 2 s. The rest is a margin, since a busy server wakes it late.
const max_hold = 1.5s

// How far writes may fall behind that pace, or run ahead of it, before the rest is forgotten. So a
// short burst isn't held, and neither a quiet spell nor a stall counts for long afterward.
const leeway_batches = 2

// The blocks that one piece marks as changed. A trim's may be scattered.
pub type Piece = write(Region) | trim(blocks: List<Int>)

fn Piece.count_outside(self, backlog: BitSet) -> Int {
  match self {
    :write(region) => region.end - region.first - backlog.count_in(region.first, region.end)
    :trim(blocks) => blocks.count(block => not backlog.has(block))
  }
}

fn Piece.add_to(self, edit backlog: BitSet) {
  match self {
    :write(region) => _ = backlog.add_range(region.first, region.end)
    :trim(blocks) => for block in blocks { backlog.add(block) }
  }
}

type Pace {
  volume: Name,
  batch_blocks: BatchLimit,
  backlog: BitSet = BitSet.new(),
  // How many more blocks the repair should have to send. Writes may fill the backlog to half that.
  budget: Int = Int.max_value(),
}

fn Pace.count_batch(edit self, sent: Size, take backlog: BitSet) {
  (left, leeway) = (backlog.count(), leeway_batches * @batch_blocks)
  @budget = (@budget - sent).clamp(2 * (left - leeway), 2 * (left + leeway))
  @backlog = backlog
}

fn Pace.has_room_for(self, piece: Piece) -> Bool {
  left = @backlog.count() + piece.count_outside(@backlog)

  // A backlog that fits in one batch ends the repair, whatever the budget.
  left <= @batch_blocks or 2 * left <= @budget
}

// ## Shared by all meetings and writes

const made_room = tasks.Notify.new()

pub shared port Paces = Repairs { count_batch, finish, admit }

// The repairs that this server is the source of. A volume may have several.
pub type Repairs { paces: Map<tasks.Notify, Pace> = Map() }

pub fn new() -> Repairs { Repairs {} }

fn Repairs.count_batch(
  edit self,
  key: tasks.Notify,
  volume: Name,
  batch_blocks: BatchLimit,
  sent: Size,
  take backlog: BitSet,
) {
  @paces.get_or_insert(key, Pace { volume, batch_blocks }).count_batch(sent, backlog)
  made_room.wake_all()
}

fn Repairs.finish(edit self, key: tasks.Notify) {
  @paces.swap_remove(key)
  made_room.wake_all()
}

// Adds the piece to the volume's backlogs if they all have room, or if it can't wait any longer.
fn Repairs.admit(edit self, volume: Name, piece: Piece, is_overdue: Bool) -> Bool {
  // Only a repair of its own volume can hold a piece.
  claim if every _, pace in old @paces { pace.volume != volume } { result }

  has_room = @paces.all((_, pace) => pace.volume != volume or pace.has_room_for(piece))
  if not (has_room or is_overdue) { return false }
  for _, edit pace in @paces {
    if pace.volume == volume { piece.add_to(edit pace.backlog) }
  }

  true
}

// ## For the source

// One repair's hold on its volume's writes, which ends when this is dropped.
pub unique type Pacer { key: tasks.Notify, volume: Name, batch_blocks: BatchLimit }
  cleanup Paces.finish(key)

pub fn Pacer.new(volume: Name, batch_blocks: BatchLimit) -> Pacer {
  Pacer { key: tasks.Notify.new(), volume, batch_blocks }
}

// Call this as a batch sets out, with the blocks that are left after it.
pub fn Pacer.count_batch(self, sent: Size, backlog: BitSet) {
  // No write can prolong a repair whose last batch has been read.
  if backlog.is_empty() { return Paces.finish(@key) }
  Paces.count_batch(@key, @volume, @batch_blocks, sent, backlog)
}

// ## For a write or a trim

// Returns whether the piece may be saved at once. If not, call `hold` first.
pub fn try_admit(volume: Name, piece: Piece) -> Bool {
  Paces.admit(volume, piece, is_overdue: false)
}

pub fn hold(volume: Name, piece: Piece) {
  was_admitted = made_room.wait_until(max_hold, () => try_admit(volume, piece))
  if not was_admitted { _ = Paces.admit(volume, piece, is_overdue: true) }
}
