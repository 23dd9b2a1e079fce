// These tests repair one State from another, with no network or disk.
import random
import ./gate
import ./plan

// Six blocks of one byte.
fn new_copy() -> State {
  var state = State {}
  state.create("web", Shape { blocks: 6, block_size: 1 })
  state
}

// Saves a piece in the copy's present turn.
fn State.write_now(edit self, volume: Name, region: Region, first: BlockNumber, bytes: [u8]) {
  turn = @mirror(volume).turn else fail Refusal.standby
  @write_piece(volume, turn, region, first, bytes)
}

fn State.write(edit self, first: BlockNumber, bytes: [u8]) {
  @write_now("web", Region { first, end: first + bytes.size }, first, bytes)
}

// Frees two blocks at a time, in the copy's present turn.
fn State.trim(edit self, first: BlockNumber, end: Int) {
  turn = @mirror("web").turn else fail Refusal.standby
  var left: Region? = Region { first, end }
  while left is some(region) { left = @trim_piece("web", turn, region, 2) }
}

fn State.agree_now(edit self, version: Version) { @agree("web", version, @mirror("web").mark()) }

fn State.contents(self) -> Text { @read_blocks("web", 0, 6).utf8_lossy().replace("\0", ".") }

fn State.latest(self) -> Version { @mirror("web").history.latest() }

fn State.missing(self) -> Text { block_map.text(@report("web").missing) }

fn State.changed(self) -> Text { block_map.text(@report("web").changed) }

fn State.report_reads_back(self) -> Bool {
  line = @report("web").line()
  report.parse(line.words().list())?.line() == line
}

// An active copy that wrote "abcd", and a blank one.
fn ahead_and_behind() -> (State, State) {
  var ahead = new_copy()
  ahead.promote("web", "a")
  ahead.write(0, "abcd")
  (ahead, new_copy())
}

type Link { sender: Sender, receiver: Receiver }

fn Link.new(source: State, target: State, planned: BitSet) -> Link {
  Link {
    sender: source.begin_sending("web", source.mirror("web").mark(), planned),
    receiver: Receiver("web", target.mirror("web").mark(), planned),
  }
}

fn meet(source: State, target: State) -> Link {
  chosen = plan.decide(source.report("web"), target.report("web")) else panic("they're the same")
  expect chosen.source == :server
  Link(source, target, chosen.blocks)
}

fn Link.send_two_blocks(edit self, edit source: State, edit target: State) {
  sent = send_one_batch(source, edit @sender, edit target, edit @receiver, 2)
  source.agree("web", sent.history.latest(), @sender.mark)
}

test "a repair resumes, and a block that's written after it crossed is sent again" {
  var (source, target) = ahead_and_behind()
  var link = meet(source, target)
  link.send_two_blocks(edit source, edit target)
  expect target.missing() == "2-3"

  source.write(0, "X")
  link = meet(source, target)
  expect block_map.text(link.sender.pending) == "0,2-3"
  link.send_two_blocks(edit source, edit target)
  source.write(2, "Y")
  link.send_two_blocks(edit source, edit target)
  expect target.contents() == "XbYd.."
  expect plan.decide(source.report("web"), target.report("web")) is none
}

test "a repair finishes though its first blocks are written again after every batch" {
  var (source, target) = ahead_and_behind()
  var link = meet(source, target)
  for _ in 0..3 {
    source.write(0, "XY")
    link.send_two_blocks(edit source, edit target)
  }

  expect target.missing() == "-" and target.contents() == "XYcd.."
}

test "whichever blocks are busy, one pass sends them all, and one more batch can finish" (
  is_busy: [Bool; 6],
) {
  var (source, target) = ahead_and_behind()
  source.write(4, "ef")
  var link = meet(source, target), crossed = BitSet.new()
  for done in 0..4 {
    if link.sender.pending.is_empty() { break }
    if done == 3 { expect crossed.count() == 6 }
    for block, busy in is_busy {
      if busy { source.write(block, "{done}") }
    }

    sent = send_one_batch(source, edit link.sender, edit target, edit link.receiver, 2)
    crossed.add_all(sent.blocks)
  }

  if is_busy.count(busy => busy) <= 2 { expect target.contents() == source.contents() }
}

test "a batch's steps do what it does, and each erases little and lists what's left" (
  sent: [Bool; 6],
  held: [Bool; 6],
) {
  var source = new_copy(), target = new_copy()
  source.promote("web", "a")
  target.promote("web", "b")
  for block in 0..6 {
    if sent[block] { source.write(block, "s") }
    if held[block] { target.write(block, "t") }
  }

  target.demote("web")
  target.discard("web", target.latest(), source.latest())
  var link = Link(source, target, BitSet.new().complement(6))
  max_erased = each(1, 2, 6)
  numbers = List.filled_by(6, block => Size(block))
  var left: Batch? = source.next_batch(link.sender, 6), steps = 0
  while left is some(unsaved) {
    (step, rest) = target.split_batch("web", unsaved, max_erased)
    left = rest
    steps += 1
    expect step.zeros.list().count(block => held[block]) <= max_erased
    link.receiver = target.repair_step(link.receiver, step)
    differing = numbers.filter(block => {
      target.blocks.get(("web", block)) != source.blocks.get(("web", block))
    })

    // It hasn't looked at the zeros after the first block that still differs.
    unseen = numbers.filter(block => not sent[block] and block >= (differing.first() else 6))
    expect target.report("web").missing.list() == unseen
      and differing.all(block => unseen.has(block))
  }

  erasures = numbers.count(block => held[block] and not sent[block])
  expect steps == max(1, erasures.ceil_div(max_erased))
  expect target.contents() == source.contents()
}

test "a half-repaired copy can't be read, promoted or copied from" {
  var (source, target) = ahead_and_behind()
  var link = meet(source, target)
  link.send_two_blocks(edit source, edit target)

  expect target.contents() fails :half_repaired
  expect target.promote("web", "b") fails :half_repaired
  backward = Link(target, source, BitSet.of([0]))
  expect target.next_batch(backward.sender, 2) fails :half_repaired
}

test "a delayed batch doesn't replace a newer write that came in another meeting" {
  var (source, target) = ahead_and_behind()
  slow = meet(source, target)
  delayed = source.next_batch(slow.sender, 2)

  source.write(0, "X")
  var fast = meet(source, target)
  for _ in 0..2 { fast.send_two_blocks(edit source, edit target) }
  expect target.repair_step(slow.receiver, delayed) fails :stale
  expect target.contents() == "Xbcd.."
}

test "a delayed batch doesn't replace a write that the target took meanwhile" {
  var (source, target) = ahead_and_behind()
  link = meet(source, target)
  delayed = source.next_batch(link.sender, 2)

  target.promote("web", "b")
  expect target.repair_step(link.receiver, delayed) fails :active
  target.write(0, "X")
  target.demote("web")
  expect target.repair_step(link.receiver, delayed) fails :stale
  expect target.contents() == "X....."
}

test "a delayed batch doesn't land once the choice to discard is taken back or replaced" {
  var (source, target) = ahead_and_behind()
  target.promote("web", "b")
  target.write(0, "X")
  target.demote("web")
  target.discard("web", target.latest(), source.latest())
  link = meet(source, target)
  delayed = source.next_batch(link.sender, 2)

  if each(true, false) {
    target.keep("web")
  } else {
    target.discard("web", target.latest(), Version { turn: "c", write: 1 })
  }

  expect target.repair_step(link.receiver, delayed) fails :conflict
  expect target.contents() == "X....."
}

test "once a source has itself been repaired, its old meeting sends and settles nothing" {
  var (east, west) = ahead_and_behind()
  var link = meet(east, west)
  slow = meet(east, west)
  for _ in 0..2 { link.send_two_blocks(edit east, edit west) }

  east.demote("web")
  west.promote("web", "b")
  west.write(5, "X")
  link = meet(west, east)
  link.send_two_blocks(edit west, edit east)

  expect east.next_batch(slow.sender, 2) fails :stale
  east.agree("web", Version { turn: "a", write: 1 }, slow.sender.mark)
  expect east.report("web").agreed == Version { turn: "b", write: 2 }
}

test "a repair leaves no changed blocks, crash regions or choice behind on either copy" {
  var (east, west) = ahead_and_behind()
  west.promote("web", "b")
  for _ in 0..3 { west.write_now("web", Region { first: 4, end: 6 }, 4, "X") }
  east.write_now("web", Region { first: 0, end: 2 }, 0, "Y")
  west.demote("web")
  west.discard("web", west.latest(), east.latest())

  var link = meet(east, west)
  for _ in 0..3 { link.send_two_blocks(edit east, edit west) }
  settled = "discards=false history=a:2 agreed=a:2 changed=- writing=- missing=-"
  expect east.report("web").line().ends_with(settled)
  expect west.report("web").line().ends_with(settled) and west.contents() == "Ybcd.."
}

test "a report has the region of every write that's unfinished" {
  var (east, _) = ahead_and_behind()
  for (first, end) in [(0, 2), (1, 3), (2, 4), (4, 6)] {
    east.write_now("web", Region { first, end }, first, "X")
  }

  east.write_now("web", Region { first: 2, end: 4 }, 3, "X")
  expect block_map.text(east.report("web").writing) == "0-2,4-5"
}

test "a crash region stays until the other copy is known to have its write" {
  var (east, _) = ahead_and_behind()
  east.write_now("web", Region { first: 4, end: 6 }, 4, "X")
  east.agree_now(each(Version { turn: "a", write: 1 }, Version { turn: "discarded", write: 9 }))
  expect block_map.text(east.report("web").writing) == "4-5"

  east.agree_now(Version { turn: "a", write: 2 })
  expect east.report("web").writing.is_empty()
}

test "the volumes on either side of one that's repaired take no part in it" {
  var (east, west) = ahead_and_behind()
  other: Name = each("we", "web2")
  east.add_crashed_volume(other)
  west.add_crashed_volume(other)
  before = east.report(other).line()
  expect before.ends_with("changed=3-4 writing=3-5 missing=-")

  var link = meet(east, west)
  expect block_map.text(link.sender.pending) == "0-3"
  for _ in 0..2 { link.send_two_blocks(edit east, edit west) }
  for state in [east, west] {
    expect state.contents() == "abcd.."
    expect state.report(other).line() == before and state.read_blocks(other, 3, 2) == "XY"
  }
}

fn State.add_crashed_volume(edit self, volume: Name) {
  @create(volume, Shape { blocks: 6, block_size: 1 })
  @promote(volume, "b")
  @write_now(volume, Region { first: 3, end: 6 }, 3, "XY")
}

test "the store refuses a change that drops a write, unless it's for the chosen winner" {
  var (before, _) = ahead_and_behind()
  choice: Version? = each(none, some(history.blank), some(Version { turn: "b", write: 1 }))
  before.demote("web")
  if choice is some(winner) { before.discard("web", before.latest(), winner) }

  var after = copy before, tx = saved_state.fake_tx("", Moment.epoch())
  after.mirrors.put("web", new_copy().mirror("web"))
  saved_state.run_rules(before, after, edit tx)
  expect (tx.broken_rule is none) == (choice == history.blank)
}

test "a report reads back, however many turns came before and after the last agreement" {
  var state = new_copy()
  agreed_turn = each(0, 1, 255, 256, 257)
  for turn in 1..=520 {
    state.promote("web", "t{turn}")
    for _ in 0..2 { state.write(turn % 6, "X") }
    if turn == agreed_turn {
      state.agree_now(Version { turn: "t{turn}", write: 2 * turn - 1 })
    }

    state.demote("web")
    if turn - agreed_turn is 254..=258 { expect state.report_reads_back() }
  }
}

test "turns are ended a few at a time, until none is left" {
  var state = State {}
  volumes: List<Name> = ["a", "b", "c", "d", "e"]
  for volume in volumes {
    state.create(volume, Shape { blocks: 6, block_size: 1 })
    if volume != "b" { state.promote(volume, "turn") }
  }

  expect not state.end_turns(3)
  expect volumes.filter(volume => state.report(volume).is_active) == ["e"]
  expect state.end_turns(3)
  expect not state.report("e").is_active
}

// ## Trims

test "a trim frees and marks just the stored blocks of its range, a piece at a time" (
  is_stored: [Bool; 6],
) {
  var state = new_copy()
  state.promote("web", "a")
  for block in 0..6 {
    if is_stored[block] { state.write(block, "x") }
  }

  neighbors: List<Name> = ["we", "web2"]
  for other in neighbors { state.add_crashed_volume(other) }
  state.agree_now(state.latest())
  before = copy state
  first = each(0..6)
  end = each(first + 1..7)
  state.trim(first, end)

  numbers = List.filled_by(6, block => Size(block))
  freed = numbers.filter(block => is_stored[block] and first <= block < end)
  for block in numbers {
    expect state.blocks.has(("web", block)) == (is_stored[block] and not freed.has(block))
  }

  expect state.report("web").changed.list() == if freed.is_empty() { [Size(first)] } else { freed }
  expect state.latest().write - before.latest().write == max(1, freed.size.ceil_div(2))
  expect state.report("web").writing.is_empty() and state.report_reads_back()
  for other in neighbors {
    expect state.report(other).line() == before.report(other).line()
    expect state.read_blocks(other, 3, 2) == "XY"
  }
}

test "however many trims free nothing, they add one block to the map in all" {
  var (east, _) = ahead_and_behind()
  east.trim(0, 2)
  is_synced = each(false, true)
  if is_synced { east.agree_now(east.latest()) }
  for block in [4, 5, 0, 1] {
    // The map has a block for the latest write, even if the other copy has all the earlier ones.
    var confirmed = copy east
    confirmed.trim(block, block + 1)
    confirmed.agree_now(east.latest())
    expect confirmed.report_reads_back()
    east.trim(block, block + 1)
  }

  expect east.changed() == (if is_synced { "4" } else { "0-3" }) and east.contents() == "..cd.."
}

test "the other copy's data doesn't fill a range that was trimmed while it was free" {
  var (east, west) = ahead_and_behind()
  link = meet(east, west)
  delayed = east.next_batch(link.sender, 2)
  west.promote("web", "b")
  west.trim(0, 6)
  west.demote("web")
  expect west.repair_step(link.receiver, delayed) fails :stale
  expect plan.decide(east.report("web"), west.report("web")) fails :conflict
}

// ## Fallbacks

// The target has "abcd", and the source has since written all six blocks.
fn synced_and_rewritten() -> (State, State) {
  var (source, target) = ahead_and_behind()
  var link = meet(source, target)
  for _ in 0..2 { link.send_two_blocks(edit source, edit target) }
  source.write(0, "UVWXYZ")
  (source, target)
}

fn State.kept_bytes(self) -> List<u8> {
  @kept.all().map(row => row.value().block?.bytes else panic("no block")).join("".bytes)
}

test "only the stored blocks that were replaced take room, and the last batch sets none aside" {
  var (source, target) = synced_and_rewritten()
  expect target.kept.size() == 0
  var link = meet(source, target)
  link.send_two_blocks(edit source, edit target)
  expect target.kept.size() == 2

  source.write(0, "!")
  link.send_two_blocks(edit source, edit target)
  link.send_two_blocks(edit source, edit target)
  expect target.missing() == "0" and target.fallback_summary("web")?.replaced == 6
  link.send_two_blocks(edit source, edit target)
  expect target.kept_bytes() == "abcd".bytes
}

test "an ended fallback's blocks are freed a few at a time, and a later one's are spared" {
  var (source, target) = synced_and_rewritten()
  var link = meet(source, target)
  for _ in 0..3 { link.send_two_blocks(edit source, edit target) }
  source.write(0, "123")
  link = meet(source, target)
  link.send_two_blocks(edit source, edit target)
  expect target.kept.size() == 6

  limit = each(1, 2, 3, 5)
  while target.has_leftovers() {
    before = target.kept.size()
    target.free_leftovers(limit)
    expect before - target.kept.size() <= limit
  }

  expect target.kept_bytes() == "UV".bytes
}

test "a copy that an older build left half-repaired gets no fallback for that repair" {
  var (source, target) = synced_and_rewritten()
  var link = meet(source, target)
  link.send_two_blocks(edit source, edit target)
  target.fallbacks.clear()
  target.kept.clear()

  link.send_two_blocks(edit source, edit target)
  expect target.fallback_summary("web") is none and target.kept.size() == 0
}

fn State.revert(edit self) {
  version = @fallback_summary("web")?.version else panic("no fallback")
  while not @revert_step("web", version, 2) {}
}

// A copy that another program keeps may have bytes in a crash region that its history doesn't
// count.
fn State.tear(edit self, region: Region, junk: u8) {
  for number in region.first..region.end { @blocks.put(("web", number), Block { bytes: [junk] }) }
  @writing.put(("web", region.first, region.end), Stamp { write: @latest().write })
}

fn repair(edit source: State, edit target: State) {
  var link = meet(source, target)
  while not link.sender.pending.is_empty() { link.send_two_blocks(edit source, edit target) }
}

test "a reverted copy keeps the source's crash regions until a later meeting has them" {
  var (source, target) = ahead_and_behind()
  repair(edit source, edit target)
  earlier = target.mirror("web").mark()
  source.tear(Region { first: 2, end: 6 }, '?')
  var link = meet(source, target)
  link.send_two_blocks(edit source, edit target)
  target.revert()
  expect source.report("web").writing.is_empty() and target.contents() == "abcd.."

  // Neither the end of an earlier meeting loses them, nor a second repair that's reverted.
  target.agree("web", target.latest(), earlier)
  expect block_map.text(target.report("web").writing) == "2-5"
  var ahead = copy source
  ahead.write(0, "X")
  link = meet(ahead, target)
  link.send_two_blocks(edit ahead, edit target)
  target.revert()
  expect block_map.text(target.report("web").writing) == "2-5"

  if each(false, true) {
    repair(edit source, edit target)
  } else {
    source.demote("web")
    target.promote("web", "b")
    repair(edit target, edit source)
  }

  expect target.contents() == source.contents()
  expect plan.decide(source.report("web"), target.report("web")) is none
}

fn begin_discarding(edit source: State, edit target: State) {
  target.discard("web", target.latest(), source.latest())
  var link = meet(source, target)
  link.send_two_blocks(edit source, edit target)
}

test "a reverted copy also keeps the crash regions of a source that's behind it" {
  var (ahead, target) = ahead_and_behind()
  repair(edit ahead, edit target)
  var behind = copy ahead
  behind.demote("web")
  behind.tear(Region { first: 2, end: 6 }, '?')

  // The target takes a write, and then loses a conflict. The winner is restored from a backup.
  target.promote("web", "b")
  target.write(0, "X")
  target.demote("web")
  ahead.write(0, "UVWXYZ")
  begin_discarding(edit ahead, edit target)
  begin_discarding(edit behind, edit target)
  expect behind.report("web").writing.is_empty()

  target.revert()
  repair(edit target, edit behind)
  expect behind.contents() == "Xbcd.."
}

test "a reverted copy lists the blocks that it had trimmed, so that they still cross" {
  var (east, west) = ahead_and_behind()
  repair(edit east, edit west)
  west.promote("web", "b")
  west.trim(0, 3)
  west.demote("web")
  before = west.report("web").line()

  var lost = copy east
  lost.write(1, "XYZ")
  begin_discarding(edit lost, edit west)
  west.revert()
  expect west.report("web").line() == before and west.contents() == "...d.."
  expect west.blocks.size() == 1 and west.kept.size() == 0

  east.demote("web")
  repair(edit west, edit east)
  expect east.contents() == "...d.."
}

test "trimmed blocks that the other copy has freed too take no room in a fallback" {
  var (east, west) = ahead_and_behind()
  east.trim(0, 6)
  repair(edit east, edit west)
  east.demote("web")
  west.promote("web", "b")
  west.write(0, "XYZ")
  var link = meet(west, east)
  link.send_two_blocks(edit west, edit east)
  expect east.fallback_summary("web")?.replaced == 2 and east.kept.size() == 0

  east.revert()
  expect east.contents() == "......" and east.changed() == "-"
}

// ## Long random stories, checked against a model
//
// The model knows nothing of turns, maps or marks. For each copy it keeps every write that the copy
// should hold, in order.

// A trim of a block that's free already marks a spare one in its place.
data ModelWrite { id: Int, block: Int, is_trim: Bool = false, spare: Int? = none }

fn ModelWrite.marked(self) -> Size { @spare else @block }

type Machine {
  state: State,
  gates: gate.ByVolume = gate.new(),
  log: List<ModelWrite> = [],
  given_up_to: List<ModelWrite>? = none,  // the log that an operator preferred to this one
  last_whole: ModelCopy? = none,          // what it was before a repair, unless that was released
  is_reverting: Bool = false,
}

data ModelCopy { log: List<ModelWrite>, report: Report }

fn letter(id: Int) -> u8 { u8('A' + id % 50) }

fn begins_with(log: [ModelWrite], start: [ModelWrite]) -> Bool {
  log.first_items(start.size) == start
}

fn Machine.is_whole(self) -> Bool { @state.mirror("web").is_whole() }

fn Machine.may_replace(self, target: Machine) -> Bool {
  is_winner = target.given_up_to is some(chosen) and begins_with(@log, chosen)
  @is_whole() and @given_up_to is none and (begins_with(@log, target.log) or is_winner)
}

fn Machine.holds_its_log(self) -> Bool {
  var expected = List.filled(6, u8(0))
  for write in @log {
    expected[write.block] = if write.is_trim { 0 } else { letter(write.id) }
  }

  @state.read_blocks("web", 0, 6) == expected
}

// A write's number is its place in the log, so the map is the blocks of the log's last writes.
fn Machine.maps_its_log(self) -> Bool {
  own = @state.report("web")
  blocks = @log[own.agreed.write..].map(write => write.marked())
  own.changed.list() == BitSet.of(blocks).list()
}

fn Machine.trim(edit self, id: Int, block: BlockNumber) {
  is_free = @log.last_where(write => write.block == block)?.is_trim != false
  latest_in_map = @log[@state.report("web").agreed.write..].last()?.marked()
  @state.trim(block, block + 1)
  @log.push(ModelWrite {
    id,
    block,
    is_trim: true,
    spare: if is_free { latest_in_map } else { none },
  })
}

fn Machine.has_its_fallback(self) -> Bool {
  @state.fallback_summary("web")?.version.write == @last_whole?.log.size
}

// A REVERT's steps are separate too. One that's cut off ends early.
fn Machine.revert_a_little(edit self, is_cut_off: Bool) {
  was = copy @last_whole else return
  version = @state.fallback_summary("web")?.version else panic("no fallback")
  if not @is_reverting { @gates.begin_revert("web") }
  is_done = @state.revert_step("web", version, 1)
  @is_reverting = not (is_done or is_cut_off)
  if not @is_reverting { @gates.end_revert("web") }
  if not is_done { return }

  expect @state.report("web").line() == Report { ..was.report, yields_to: none }.line()
  @log = was.log
  @given_up_to = none
  @last_whole = none
}

fn Machine.release(edit self) {
  version = @state.fallback_summary("web")?.version else return
  if @is_reverting { return }
  @state.release("web", version)
  @last_whole = none
}

// Call this after a batch from a source with that log, with the machine as it was before.
fn Machine.model_fallback(edit self, before: Machine, source: [ModelWrite], planned: BitSet) {
  if before.is_whole() {
    @last_whole = ModelCopy { log: before.log, report: before.state.report("web") }
  }

  if @is_whole() { @last_whole = none }
  edit was = @last_whole else return
  if begins_with(was.log, source) and source.size >= was.report.agreed.write {
    was.report.writing.add_all(planned)
  }
}

fn Machine.restart(edit self) {
  expect @state.end_turns()
  @gates = gate.new()
  @is_reverting = false
}

// A repair begins, and each batch is read, saved and confirmed, in separate steps. So anything can
// happen between them.
type Transit =
  | planned(reported: Mark)
  | idle(Sender)
  | read(Sender, Batch, List<ModelWrite>)
  | saved(Sender, Batch)

type Meeting { source: Int, receiver: Receiver, times_outdated: Int, transit: Transit }
type Story { machines: List<Machine>, backups: List<Machine>, meetings: List<Meeting> = [] }

fn Story.give_up(edit self, at: Int) {
  winner = copy @machines[1 - at]
  edit loser = @machines[at]
  loser.state.discard("web", loser.state.latest(), winner.state.latest())
  loser.given_up_to = winner.log
}

fn Story.meet(edit self, server: Int) {
  ours = @machines[server]
  theirs = @machines[1 - server]
  decision = plan.decide(ours.state.report("web"), theirs.state.report("web")) catch :conflict {
    expect not ours.may_replace(theirs) and not theirs.may_replace(ours)
    return
  }

  chosen = decision else {
    expect ours.log == theirs.log and ours.is_whole() and theirs.is_whole()
    return
  }

  source = if chosen.source is :server { server } else { 1 - server }
  expect @machines[source].may_replace(@machines[1 - source])
  marks = @machines.map(machine => machine.state.mirror("web").mark())
  receiver = Receiver("web", marks[1 - source], chosen.blocks)
  times_outdated = @machines[1 - source].gates.get("web").times_outdated
  @meetings.push(Meeting { source, receiver, times_outdated, transit: :planned(marks[source]) })
}

// Takes a meeting's next step. A refusal ends the meeting.
fn Story.advance(edit self, which: Int) {
  var meeting = @meetings.remove(which)
  match copy meeting.transit {
    :planned(reported) => {
      edit source = @machines[meeting.source]
      source.gates.outdate_plans("web")
      meeting.transit = :idle(source.state.begin_sending("web", reported, meeting.receiver.pending))
    }
    :idle(sender) => {
      source = @machines[meeting.source]
      meeting.transit = :read(sender, source.state.next_batch(sender, 2), source.log)
      expect source.given_up_to is none
    }
    :read(sender, sent, log) => {
      edit target = @machines[1 - meeting.source]
      target.gates.begin_step("web", meeting.times_outdated)
      (before, planned) = (copy target, copy meeting.receiver.pending)
      meeting.receiver = target.state.repair_step(meeting.receiver, sent)
      target.model_fallback(before, log, planned)
      expect begins_with(log, target.log)
        or (target.given_up_to is some(chosen) and begins_with(log, chosen))
      target.log = log
      target.given_up_to = none
      expect @machines[meeting.source].is_whole()  // Or nothing could finish this repair.
      meeting.transit = :saved(sender, sent)
    }
    :saved(unconfirmed, sent) => {
      @machines[meeting.source].state.agree("web", sent.history.latest(), unconfirmed.mark)
      var sender = copy unconfirmed
      sender.confirm(sent)
      expect sender.pending.list() == meeting.receiver.pending.list()
      if sender.pending.is_empty() { return }
      meeting.transit = :idle(sender)
    }
  }

  @meetings.push(meeting)
}

fn Story.take_step(edit self, id: Int, at: Int, edit rng: random.Rng) {
  edit machine = @machines[at]
  match rng.below(50) {
    0..=2 => {
      machine.state.promote("web", "turn{id}")
      machine.given_up_to = none
    }
    3..=5 => machine.state.demote("web")
    6..=13 => {
      // If the region is longer than this piece, the write is never finished.
      block = rng.below(6)
      region = Region { first: block, end: if rng.below(4) == 0 { 6 } else { block + 1 } }
      machine.state.write_now("web", region, block, [letter(id)])
      machine.log.push(ModelWrite { id, block })
    }
    14..=15 => @give_up(at)
    16 => @backups[at] = copy machine
    17 => {
      // The machine starts again from a backup of either copy, which may be blank.
      machine = copy @backups[rng.below(2)]
      machine.restart()
      @meetings.clear()
    }
    18 => _ = @meetings.pop()
    19..=22 => @meet(at)
    23..=25 => machine.revert_a_little(is_cut_off: rng.below(4) == 0)
    26 => if rng.below(4) == 0 { machine.release() } else { machine.state.free_leftovers(1) }
    27..=30 => machine.trim(id, rng.below(6))
    else => if not @meetings.is_empty() { @advance(rng.below(@meetings.size)) }
  }
}

test "no story loses a write that wasn't given up, and the copies can always be reunited" (
  seed: Int,
) {
  blanks = List.filled(2, Machine { state: new_copy() })
  var story = Story { machines: copy blanks, backups: blanks }, rng = random.new(seed)
  for id in 0..500 {
    story.take_step(id, rng.below(2), edit rng) catch Refusal(_) {}
    for machine in story.machines {
      if machine.is_whole() { expect machine.holds_its_log() and machine.maps_its_log() }
      expect machine.state.report_reads_back() and machine.has_its_fallback()
    }
  }

  // Only a restored backup can leave both copies half-repaired.
  winner = story.machines.find_where(machine => machine.is_whole()) else return
  log = story.machines[winner].log
  story.meetings.clear()
  for edit machine in story.machines { machine.restart() }
  story.machines[winner].state.keep("web")
  story.machines[winner].given_up_to = none
  story.give_up(1 - winner)
  story.meet(winner)
  while not story.meetings.is_empty() { story.advance(0) }

  for machine in story.machines { expect machine.log == log and machine.holds_its_log() }
}

// A copy on standby that took one write, to the first block of that region.
fn machine_that_wrote(id: Int, region: Region) -> Machine {
  var machine = Machine { state: new_copy(), log: [ModelWrite { id, block: region.first }] }
  machine.state.promote("web", "turn{id}")
  machine.state.write_now("web", region, region.first, [letter(id)])
  machine.state.demote("web")
  machine
}

// In the stories above, a choice seldom stands for long.
test "whatever becomes of the winner, the loser yields only to it or a later state of it" (
  seed: Int,
) {
  var story = Story {
    machines: List.filled_by(2, id => machine_that_wrote(id, Region { first: 0, end: 1 })),
    backups: List.filled(2, Machine { state: new_copy() }),
  }

  var rng = random.new(seed)
  story.give_up(1)
  for id in 2..125 {
    story.take_step(id, 0, edit rng) catch Refusal(_) {}
  }
}

// With equal histories either copy can be the source, which the stories above seldom come to.
test "however meetings between equals overlap, one copy is always whole" (seed: Int) {
  crashed = machine_that_wrote(0, Region { first: 0, end: 6 })
  var story = Story { machines: List.filled(2, crashed), backups: [] }, rng = random.new(seed)
  for id in 1..=40 {
    at = rng.below(2)
    {
      match rng.below(10) {
        0 => story.machines[at].state.promote("web", "turn{id}")
        1 => story.machines[at].state.demote("web")
        2..=4 => story.meet(at)
        else => if not story.meetings.is_empty() { story.advance(rng.below(story.meetings.size)) }
      }
    } catch Refusal(_) {}

    expect story.machines.any(machine => machine.is_whole())
  }
}

// In the stories above, few repairs are reverted, and no crash region has bytes of its own.
test "however repairs are cut and reverted, the next that finishes leaves both copies the same" (
  seed: Int,
) {
  var rng = random.new(seed), copies = [new_copy(), new_copy()]
  for id in 0..66 {
    at = rng.below(2)
    copies.edit_two(at, 1 - at, (own, other) => {
      own.take_rough_step(edit other, id, edit rng) catch Refusal(_) {}
    })
  }
}

fn State.take_rough_step(edit self, edit other: State, id: Int, edit rng: random.Rng) {
  match rng.below(11) {
    0..=1 => {
      // This copy takes over, so it's the source even if it only crashes.
      other.demote("web")
      @promote("web", "turn{id}")
      if rng.below(2) == 0 {
        @write(rng.below(4), [letter(id); 3])
      } else {
        @tear(Region { first: rng.below(3), end: 6 }, letter(id))
      }
    }
    2 => @discard("web", @latest(), other.latest())
    3..=5 => if @fallback_summary("web") is some(summary) {
      _ = @revert_step("web", summary.version, 2)
    }
    6 => {
      // The other copy may be active too, and a trim may be cut off after its first piece.
      @promote("web", "turn{id}")
      first = rng.below(6)
      turn = @mirror("web").turn else panic("not active")
      _ = @trim_piece("web", turn, Region { first, end: 6 }, 1 + rng.below(6))
      if rng.below(2) == 0 { @demote("web") }
    }
    else => {
      chosen = plan.decide(@report("web"), other.report("web")) else {
        expect @contents() == other.contents()
        return
      }

      if chosen.source is :caller { return }
      var link = Link(self, other, chosen.blocks)
      for _ in 0..=rng.below(3) {
        if not link.sender.pending.is_empty() { link.send_two_blocks(edit self, edit other) }
      }

      if link.sender.pending.is_empty() { expect @contents() == other.contents() }
    }
  }
}
