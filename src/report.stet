// What a copy presents about itself when the two meet.
import bitset { BitSet }
import ./block_map
import ./history { History, Version }
import ./shape { Shape }

pub data Report {
  shape: Shape,
  is_active: Bool,
  yields_to: Version?,  // the winner that an operator chose to give up its writes to
  history: History,
  agreed: Version,  // the latest version that the other copy is known to have reached
  changed: BitSet,  // the blocks that were written since then
  writing: BitSet,  // the regions of writes that never finished, as after a crash
  missing: BitSet,  // the blocks that a repair has yet to bring
}

// Whether it isn't partway through a repair.
pub fn Report.is_whole(self) -> Bool { block_map.is_empty(@missing) }

// Whether every block is as its history says.
pub fn Report.is_intact(self) -> Bool { @is_whole() and block_map.is_empty(@writing) }

pub fn Report.has_writes_of(self, other: Report) -> Bool {
  @history.includes(other.history.latest())
}

// The blocks that may not be as they were in the agreed version.
pub fn Report.suspect_blocks(self) -> BitSet {
  var blocks = @changed
  blocks.add_all(@writing)
  blocks.add_all(@missing)
  blocks
}

// A mirror reads no other report.
pub fn Report.could_be_true(self) -> Bool {
  @history.may_have_seen(@agreed) and (@is_whole() or not @is_active)
}

// The history decides whether a copy has new writes, and the maps where they are. If only one of
// them showed a write, it could be lost unnoticed.
fn Report.maps_fit_history(self) -> Bool {
  if @history.latest() != @agreed { return not @suspect_blocks().is_empty() }

  var unsettled = @writing
  unsettled.add_all(@missing)
  unsettled.has_all(@changed)
}

// ## As text

// The longest line that mirrors exchange. It has a history and three maps, and a map takes under
// six bytes a block.
pub const max_line_size = 64 * history.max_turns + 3 * 6 * shape.max_blocks

pub fn Report.line(self) -> Text {
  fields = [
    "blocks={@shape.blocks}",
    "block_size={@shape.block_size}",
    "active={@is_active}",
    "discards={choice_text(@yields_to)}",
    "history={@history}",
    "agreed={@agreed}",
    "changed={block_map.text(@changed)}",
    "writing={block_map.text(@writing)}",
    "missing={block_map.text(@missing)}",
  ]

  fields.join(" ")
}

fn choice_text(yields_to: Version?) -> Text {
  if yields_to is some(winner) { "{winner}" } else { "false" }
}

pub fn parse(words: [Str]) -> Report? {
  [blocks, block_size, active, discards, turns, agreed, changed, writing, missing] =
    words else return none
  size =
    try shape.parse(try blocks.strip_prefix("blocks="), try block_size.strip_prefix("block_size="))
  choice = try discards.strip_prefix("discards=")
  report = Report {
    shape: size,
    is_active: try parse_bool(try active.strip_prefix("active=")),
    yields_to: if choice == "false" { none } else { try history.parse_version(choice) },
    history: try history.parse(try turns.strip_prefix("history=")),
    agreed: try history.parse_version(try agreed.strip_prefix("agreed=")),
    changed: try block_map.parse(try changed.strip_prefix("changed="), size.blocks),
    writing: try block_map.parse(try writing.strip_prefix("writing="), size.blocks),
    missing: try block_map.parse(try missing.strip_prefix("missing="), size.blocks),
  }

  if not (report.could_be_true() and report.maps_fit_history()) { return none }
  report
}

table parse_bool(word: Str) -> Bool? {
  "true"  => true
  "false" => false
  else    => none
}
