// One step of a repair. All of a batch is read from the source at one moment.
import bitset { BitSet }
import ./history { History }

pub data Batch {
  history: History,  // the source's history at that moment
  changed: BitSet,   // the blocks that the source wrote since its last batch, or else its report
  blocks: BitSet,    // the blocks that this batch repairs
  zeros: BitSet,     // those of them that are all zeros
  bytes: List<u8>,   // the contents of the others, in order
}
