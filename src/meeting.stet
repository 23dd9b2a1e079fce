// The conversation between two mirrors. The caller presents its report, and the server answers with
// a plan. Then the source, whichever that is, sends batches, and the target confirms each one.
import bitset { BitSet }
import codec
import error
import server/listener
import server/store
import ./arrivals
import ./batch
import ./changes { change_even_if_full }
import ./direction
import ./gate { Gates }
import ./history { Version }
import ./intake { Intake }
import ./mirror { Mark }
import ./pace { Pacer }
import ./plan { Plan, Scope }
import ./refusal { Refusal }
import ./report { Report }
import ./shape { BatchLimit, max_batch_bytes, Name }
import ./state { database, Receiver, State }

// This server's copy, as it was when the meeting began.
type OwnCopy { volume: Name, report: Report, mark: Mark, times_outdated: Int }
  claim @mark.version == @report.history.latest()

fn OwnCopy.new(volume: Name) -> OwnCopy {
  times_outdated = Gates.get(volume).times_outdated
  store.read_state(database.state(), state => {
    OwnCopy {
      volume,
      report: state.report(volume),
      mark: state.mirror(volume).mark(),
      times_outdated,
    }
  })
}

spec fn OwnCopy.is_covered_by(self, planned: BitSet) -> Bool {
  every block in 0..@report.shape.blocks {
    if plan.mentions(@report, block) { planned.has(block) }
  }
}

// Either of these ends a choice to discard.
spec fn has_recorded_meeting() -> Bool { State.conclude returned _ or State.repair_step returned _ }

// Answers a caller's MEET.
pub fn answer(
  edit connection: listener.Connection,
  volume: Name,
  caller: Report,
  caller_id: Text?,
  limit: BatchLimit,
) {
  claim if succeeds { has_recorded_meeting() }

  // Without sending a batch, it never takes the caller to have a write that it didn't report.
  claim before State.agree(_, _, version, _) {
    caller.history.includes(version) or State.next_batch returned _
  }

  caller_waits = says_it_waits(caller_id)
  arrivals.wait_until_saved(volume, () => ask_to_wait(edit connection, caller_waits))
  own = OwnCopy(volume)
  var decision = plan.decide(own.report, caller) catch reason { stop_for_operator(volume, reason) }

  // This server always waits, but only a caller that does too can read a plan that says so.
  if edit decision is some(chosen) { chosen.source_waits = caller_waits }
  connection.send("OK {plan.line(decision)}\n")
  chosen = decision else return conclude(own, own.report.history.latest())
  _ = match chosen.source {
    :server => send_batches(edit connection, own, chosen.blocks, limit)
    :caller => receive_batches(edit connection, own, chosen)
  }
}

fn stop_for_operator(volume: Name, reason: Refusal) -> never {
  Log.line("volume {volume} needs an operator: {reason.name}")
  fail reason
}

pub type Outcome = same | sent(blocks: Int, scope: Scope) | received(blocks: Int, scope: Scope)

// Sends a MEET to the other mirror, and sees its plan through.
pub fn call(
  edit connection: listener.Connection,
  volume: Name,
  limit: BatchLimit,
  own_id: Str,
) -> Outcome {
  claim if succeeds { has_recorded_meeting() }

  own = OwnCopy(volume)
  connection.send("MEET {volume} {own.report.line()} server={own_id}\n")
  reply = read_message(edit connection, "OK")
  if reply == "same" {
    if not own.report.is_intact() { fail Refusal.malformed }
    conclude(own, own.report.history.latest())
    return :same
  }

  chosen = plan.parse(reply, own.report.shape) else fail Refusal.malformed
  if not chosen.blocks.has_all(own.report.suspect_blocks()) { fail Refusal.malformed }
  match chosen.source {
    :caller => :sent(send_batches(edit connection, own, chosen.blocks, limit), chosen.scope)
    :server => :received(receive_batches(edit connection, own, chosen), chosen.scope)
  }
}

// Returns how many blocks crossed.
fn send_batches(
  edit connection: listener.Connection,
  own: OwnCopy,
  planned: BitSet,
  limit: BatchLimit,
) -> Int {
  proved require own.is_covered_by(planned)
  claim before State.next_batch { direction.become_source(own.volume, _) returned _ }

  // A meeting that began while this copy's choice stood never makes it the source.
  claim before direction.become_source { own.report.yields_to is none }

  if own.report.yields_to is not none { stop_for_operator(own.volume, :conflict) }
  direction.become_source(own.volume, own.mark)
  var sender = database.state().begin_sending(own.volume, own.mark, planned), crossed = 0
  pacer = Pacer(own.volume, own.report.shape.batch_blocks(limit))
  loop {
    connection.reserve_memory(3 * max_batch_bytes)
    next = store.read_state(database.state(), state => state.next_batch(sender, limit))
    pacer.count_batch(next.blocks.count(), sender.pending_after(next))
    connection.send(concat(["BATCH {next.header()}\n", next.bytes]))
    if read_message(edit connection, "OK") != "" { fail Refusal.malformed }

    sender.confirm(next)
    crossed += next.blocks.count()
    if sender.pending.is_empty() {
      conclude(own, next.history.latest())
      return crossed
    }

    // This only shortens the map, which isn't worth leaving the target half-repaired for.
    agree(own, next.history.latest()) catch error.Error(_) {}
  }
}

// Returns how many blocks crossed.
fn receive_batches(edit connection: listener.Connection, own: OwnCopy, chosen: Plan) -> Int {
  proved require own.is_covered_by(chosen.blocks)

  shape = own.report.shape
  receiver = Receiver(own.volume, own.mark, chosen.blocks)
  var intake = Intake { receiver, shape, times_outdated: own.times_outdated }, crossed = 0
  loop {
    header = read_message(edit connection, "BATCH")
    var next = batch.parse_header(header, shape) else fail Refusal.malformed
    next.bytes = connection.read_exact(next.expected_size(shape))
    crossed += next.blocks.count()
    intake.save_batch(next, () => ask_to_wait(edit connection, chosen.source_waits))
    connection.send("OK\n")
    connection.flush()
    if intake.receiver.pending.is_empty() { return crossed }
  }
}

fn agree(own: OwnCopy, version: Version) {
  change_even_if_full((state, _) => state.agree(own.volume, version, own.mark))
}

fn conclude(own: OwnCopy, version: Version) {
  change_even_if_full((state, _) => state.conclude(own.volume, version, own.mark))
}

// Reads a line that has to begin with the word `expected`, and returns the rest of it. If the
// other mirror sent a refusal instead, this fails with that.
pub fn read_message(edit connection: listener.Connection, expected: Str) -> Text {
  var bytes = connection.read_line(report.max_line_size)
  while bytes == "WAIT" { bytes = connection.read_line(report.max_line_size) }

  line = bytes.into_text() else fail Refusal.malformed
  (word, rest) = line.cut(' ')
  if word == "ERR" { fail Refusal.from_name(rest else "") else Refusal.malformed }
  if word != expected { fail Refusal.malformed }
  rest else ""
}

// ## WAIT
//
// A batch's zeros can take minutes to save, so the target sends WAIT between steps, if the other
// side has said that it can read that.

// A caller says so in its id, since an older build would refuse another field.
const waiting_id_prefix = "waits_"

pub fn new_server_id() -> Text { waiting_id_prefix + codec.hex(Random.bytes(16)) }

fn says_it_waits(caller_id: Text?) -> Bool { caller_id?.starts_with(waiting_id_prefix) == true }

// A batch that has arrived is saved even if its connection has broken, and the next reply finds
// that out.
fn ask_to_wait(edit connection: listener.Connection, peer_waits: Bool) {
  if not peer_waits { return }
  {
    connection.send("WAIT\n")
    connection.flush()
  } catch listener.EndReason(_) {}
}
