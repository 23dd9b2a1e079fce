// Each volume's record, and what an operator may do to it.
part of state

// A change may write 64 MiB, and a mirror's row takes up to about 140 KB.
const max_mirrors_per_change = 256

pub fn State.mirror(self, volume: Name) -> Mirror {
  @mirrors.get(volume) else fail Refusal.no_volume
}

fn State.whole_mirror(self, volume: Name) -> Mirror {
  mirror = @mirror(volume)
  if not mirror.is_whole() { fail Refusal.half_repaired }
  mirror
}

pub fn State.create(edit self, volume: Name, shape: Shape) {
  if @mirrors.has(volume) { fail Refusal.exists }
  if @mirrors.size() >= max_volumes { fail Refusal.too_many }
  @mirrors.insert(volume, Mirror(shape))
}

fn State.update(edit self, volume: Name, change: fn(edit Mirror) fails Refusal) {
  var mirror = @mirror(volume)
  change(edit mirror)
  @mirrors.put(volume, mirror)
}

pub fn State.promote(edit self, volume: Name, new_turn: TurnId) {
  @update(volume, mirror => mirror.promote(new_turn))
}

pub fn State.demote(edit self, volume: Name) { @update(volume, mirror => mirror.demote()) }

pub fn State.discard(edit self, volume: Name, seen: Version, winner: Version) {
  @update(volume, mirror => mirror.discard(seen, winner))
}

pub fn State.keep(edit self, volume: Name) { @update(volume, mirror => mirror.keep()) }

// No turn outlasts a restart. The other copy may have taken over meanwhile, and a copy that was
// restored from a backup would give the turn's numbers to different writes.
//
// Ends up to `limit` turns, and returns whether that was all of them.
pub fn State.end_turns(edit self, limit: Size = max_mirrors_per_change) -> Bool {
  claim if succeeds and result {
    every name: Name {
      if @mirrors.row(name) is some(mirror) { not mirror.is_active() }
    }
  }

  var room = limit
  volumes = @mirrors.all().keys()
  for done, volume in volumes {
    invariant every name: Name {
      (was, now) = ((old @mirrors).row(name), @mirrors.row(name))
      now?.history == was?.history
        and now?.shape == was?.shape
        and identical(now?.missing, was?.missing)
    }

    invariant every i in 0..done {
      if @mirrors.row(volumes[i]) is some(mirror) { not mirror.is_active() }
    }

    if @mirrors.read(volume, mirror => mirror.is_active()) != true { continue }
    if room == 0 { return false }
    room -= 1
    @demote(volume)
  }

  true
}
