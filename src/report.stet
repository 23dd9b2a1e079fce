// What a copy presents about itself when the two meet.
import bitset { BitSet }
import ./block_map
import ./history { History, Version }
import ./shape { Shape }

pub data Report {
  shape: Shape,
  is_active: Bool,
  history: History,
  agreed: Version,  // the latest version that the other copy is known to have reached
  changed: BitSet,  // the blocks that were written since then
  writing: BitSet,  // the regions of writes that never finished, as after a crash
}

pub fn Report.line(self) -> Text {
  fields = [
    "blocks={@shape.blocks}",
    "block_size={@shape.block_size}",
    "active={@is_active}",
    "history={@history}",
    "agreed={@agreed}",
    "changed={block_map.text(@changed)}",
    "writing={block_map.text(@writing)}",
  ]

  fields.join(" ")
}
