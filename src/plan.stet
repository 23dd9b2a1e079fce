// Compares two copies' reports, and decides which way to copy and which blocks.
import bitset { BitSet }
import ./block_map
import ./refusal { Refusal }
import ./report { Report }
import ./shape { Shape }

pub type Side = server | caller
pub type Scope = partial | full

pub data Plan {
  source: Side,
  scope: Scope,
  blocks: BitSet,
  source_waits: Bool = false,  // whether the target may send WAIT while it saves a batch
}

// Returns none if there's nothing to copy, and fails if an operator has to step in.
pub fn decide(server: Report, caller: Report) -> Plan? fails Refusal {
  claim if succeeds and result is some(plan) {
    source = if plan.source is :server { server } else { caller }
    target = if plan.source is :server { caller } else { server }
    does_no_harm(source, target) and lists_what_may_differ(plan, source, target)
  }

  // A copy that's chosen to lose is never the source.
  claim if succeeds and result is some(plan) {
    (if plan.source is :server { server.yields_to } else { caller.yields_to }) is none
  }

  // A conflict stops, unless an operator has chosen exactly one copy to lose to the other.
  claim if not has_reached(server, caller) and not has_reached(caller, server) {
    fails or is_chosen_loss(server, caller) or is_chosen_loss(caller, server)
  }

  // Nothing else stops a copy that does no harm.
  claim if does_no_harm(server, caller) or does_no_harm(caller, server) { succeeds }
  claim (succeeds and result is none) == have_nothing_to_copy(server, caller)

  if server.shape != caller.shape { fail Refusal.other_shape }
  if are_same(server, caller) { return none }

  source = choose_source(server, caller)
  if maps_reach_back(server, caller) {
    var blocks = server.suspect_blocks()
    blocks.add_all(caller.suspect_blocks())
    Plan { source, scope: :partial, blocks }
  } else {
    Plan { source, scope: :full, blocks: BitSet.new().complement(server.shape.blocks) }
  }
}

// These spec functions call none of the helpers that `decide` does, so that a slip in one of those
// can't change the claims too. `History.includes` and `History.latest` have claims of their own.
spec fn has_reached(ahead: Report, behind: Report) -> Bool {
  ahead.history.includes(behind.history.latest())
}

spec fn lacks_no_block(report: Report) -> Bool {
  every block: Size { not report.missing.has(block) }
}

spec fn have_nothing_to_copy(a: Report, b: Report) -> Bool {
  a.shape == b.shape
    and has_reached(a, b)
    and has_reached(b, a)
    and lacks_no_block(a)
    and lacks_no_block(b)
    and every block: Size { not a.writing.has(block) and not b.writing.has(block) }
}

spec fn does_no_harm(source: Report, target: Report) -> Bool {
  source.shape == target.shape
    and lacks_no_block(source)
    and source.yields_to is none
    and not target.is_active
    and (has_reached(source, target) or is_chosen_loss(source, target))
}

// An operator chose the target to lose to this source.
spec fn is_chosen_loss(source: Report, target: Report) -> Bool {
  target.yields_to is some(winner) and source.history.includes(winner) and source.yields_to is none
}

spec fn lists_what_may_differ(plan: Plan, a: Report, b: Report) -> Bool {
  if a.history.includes(b.agreed) and b.history.includes(a.agreed) {
    plan.scope is :partial and every block: Int {
      plan.blocks.has(block) == (mentions(a, block) or mentions(b, block))
    }
  } else {
    plan.scope is :full
      and every block: Int { plan.blocks.has(block) == (0 <= block < a.shape.blocks) }
  }
}

pub spec fn mentions(report: Report, block: Int) -> Bool {
  report.changed.has(block) or report.writing.has(block) or report.missing.has(block)
}

fn are_same(a: Report, b: Report) -> Bool {
  a.has_writes_of(b) and b.has_writes_of(a) and a.is_intact() and b.is_intact()
}

// Whether `source` is fit to replace `target`, once that's on standby.
fn can_replace(source: Report, target: Report) -> Bool {
  is_winner = target.yields_to is some(winner) and source.history.includes(winner)
  source.is_whole() and source.yields_to is none and (source.has_writes_of(target) or is_winner)
}

fn choose_source(server: Report, caller: Report) -> Side {
  source: Side = match (can_replace(server, caller), can_replace(caller, server)) {
    (true, false) => :server
    (false, true) => :caller
    (true, true) => break_tie(server, caller)
    _ if server.is_whole() and caller.is_whole() => fail Refusal.conflict
    else => fail Refusal.half_repaired
  }

  target_is_active = if source is :server { caller.is_active } else { server.is_active }
  if target_is_active { fail Refusal.active }
  source
}

// Both copies have every confirmed write, and they may differ only where one was cut off.
fn break_tie(server: Report, caller: Report) -> Side {
  if caller.is_active or (caller.is_intact() and not server.is_active) { :caller } else { :server }
}

// A map lists the changes since its copy's agreed version. So the two maps cover every difference
// only if both copies have been through both of those versions. A blank disk or an old backup
// hasn't.
fn maps_reach_back(a: Report, b: Report) -> Bool {
  a.history.includes(b.agreed) and b.history.includes(a.agreed)
}

// ## As text

// Only a server adds this, since a caller that's the source has said so in its id.
const waits_field = " waits=true"

pub fn line(decision: Plan?) -> Text {
  plan = decision else return "same"
  waits = if plan.source is :server and plan.source_waits { waits_field } else { "" }
  "source={plan.source.name} copy={plan.scope.name} blocks={block_map.text(plan.blocks)}{waits}"
}

// Reads any line but "same".
pub fn parse(text: Str, shape: Shape) -> Plan? {
  [source, scope, blocks] = text.trim_suffix(waits_field).words().list() else return none
  Plan {
    source: try Side.from_name(try source.strip_prefix("source=")),
    scope: try Scope.from_name(try scope.strip_prefix("copy=")),
    blocks: try block_map.parse(try blocks.strip_prefix("blocks="), shape.blocks),
    source_waits: text.ends_with(waits_field),
  }
}
