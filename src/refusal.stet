// Why a request wasn't carried out. The reply is `ERR` and the name of the case.
pub type Refusal =
  | malformed  // The line isn't part of the protocol.
  | denied  // The token is wrong, or its role may not do this.
  | no_volume  // No volume has that name.
  | exists  // A volume already has that name.
  | too_many  // The server has as many volumes as it may, or the volume as many writes.
  | unaligned  // The size isn't a whole number of blocks.
  | out_of_range  // A block is past the end of the volume.
  | too_large  // A read asks for more than a batch of bytes.
  | standby  // Only the active copy takes writes, and only in the turn that they began in.
  | other_shape  // The two copies differ in their number of blocks or in their block size.
  | conflict  // Each copy either lacks the other's writes, or is chosen to lose.
  | half_repaired  // A copy that's partway through a repair can't be used.
  | active  // The copy that would be overwritten is taking writes.
  | stale  // The copy has changed since the plan or the choice was made, or is being reverted.
  | no_fallback  // The copy is whole, or kept nothing to go back to.
  | no_peer  // The server was started without --peer.
  | self_peer  // The call to the other mirror came back to the server that made it.
  | peer_failed  // The call to the other mirror failed, perhaps partway. The log says why.
  | down  // The server is overloaded, or its disk failed or is damaged. A change may be saved.
