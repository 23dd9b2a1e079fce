// What this server knows about its copy of one volume, and the rules for changing it. Other modules
// can't write its fields, and each method makes its own checks.
import server/store
import ./history { blank, History, TurnId, Version }
import ./refusal { Refusal }
import ./shape { Shape }

pub type Mirror {
  pub readonly shape: Shape,
  pub readonly history: History = History(),
  // The latest version that the other copy is known to have reached.
  pub readonly agreed: Version = blank,
  // The turn that it's taking as the active copy, or none if it's on standby.
  pub readonly turn: TurnId? = none,
}

pub Mirror is store.Row

pub fn Mirror.new(shape: Shape) -> Mirror { Mirror { shape } }

pub fn Mirror.is_active(self) -> Bool { @turn is not none }

// ## Live writes

pub fn Mirror.promote(edit self, new_turn: TurnId) {
  if not @is_active() { @turn = new_turn }
}

pub fn Mirror.demote(edit self) { @turn = none }

pub fn Mirror.count_write(edit self) {
  // Only the active copy takes writes, and its history counts every one.
  claim succeeds == old @is_active()
  claim if succeeds { @history.latest().write == old @history.latest().write + 1 }

  turn = @turn else fail Refusal.standby
  @history.add_write(turn)
}
