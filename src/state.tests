// These tests repair one State from another, with no network or disk.
import ./block_map
import ./plan

// Six blocks of one byte.
fn new_copy() -> State {
  var state = State {}
  state.create("web", Shape { blocks: 6, block_size: 1 })
  state
}

fn State.write(edit self, first: BlockNumber, bytes: [u8]) {
  @write_piece("web", Region { first, end: first + bytes.size }, first, bytes)
}

fn State.contents(self) -> Text { @read_blocks("web", 0, 6).utf8_lossy().replace("\0", ".") }

fn State.missing(self) -> Text { block_map.text(@report("web").missing) }

// An active copy that wrote "abcd", and a blank one.
fn ahead_and_behind() -> (State, State) {
  var ahead = new_copy()
  ahead.promote("web", "a")
  ahead.write(0, "abcd")
  (ahead, new_copy())
}

type Link { sender: Sender, receiver: Receiver }

fn Link.new(source: State, target: State, planned: BitSet) -> Link {
  Link {
    sender: Sender("web", source.mirror("web").mark(), planned),
    receiver: Receiver("web", target.mirror("web").mark(), planned),
  }
}

fn meet(source: State, target: State) -> Link {
  chosen = plan.decide(source.report("web"), target.report("web")) else panic("they're the same")
  expect chosen.source == :server
  Link(source, target, chosen.blocks)
}

fn Link.send_two_blocks(edit self, edit source: State, edit target: State) {
  sent = source.next_batch(@sender, 2)
  @receiver = target.take_batch(@receiver, sent)
  @sender.confirm(sent)
  source.agree("web", sent.history.latest())
}

test "a repair resumes, and a block that's written after it crossed is sent again" {
  var (source, target) = ahead_and_behind()
  var link = meet(source, target)
  link.send_two_blocks(edit source, edit target)
  expect target.missing() == "2-3"

  source.write(0, "X")
  link = meet(source, target)
  expect block_map.text(link.sender.pending) == "0,2-3"
  link.send_two_blocks(edit source, edit target)
  source.write(2, "Y")
  link.send_two_blocks(edit source, edit target)
  expect target.contents() == "XbYd.."
  expect plan.decide(source.report("web"), target.report("web")) is none
}

test "a half-repaired copy can't be read, promoted or copied from" {
  var (source, target) = ahead_and_behind()
  var link = meet(source, target)
  link.send_two_blocks(edit source, edit target)

  expect target.contents() fails :half_repaired
  expect target.promote("web", "b") fails :half_repaired
  expect target.next_batch(Link(target, source, BitSet.of([0])).sender, 2) fails :half_repaired
}

test "a delayed batch doesn't replace a newer write that came in another meeting" {
  var (source, target) = ahead_and_behind()
  slow = meet(source, target)
  delayed = source.next_batch(slow.sender, 2)

  source.write(0, "X")
  var fast = meet(source, target)
  for _ in 0..2 { fast.send_two_blocks(edit source, edit target) }
  expect target.take_batch(slow.receiver, delayed) fails :stale
  expect target.contents() == "Xbcd.."
}

test "a delayed batch doesn't replace a write that the target took meanwhile" {
  var (source, target) = ahead_and_behind()
  link = meet(source, target)
  delayed = source.next_batch(link.sender, 2)

  target.promote("web", "b")
  expect target.take_batch(link.receiver, delayed) fails :active
  target.write(0, "X")
  target.demote("web")
  expect target.take_batch(link.receiver, delayed) fails :stale
  expect target.contents() == "X....."
}
