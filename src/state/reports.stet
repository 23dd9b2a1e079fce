// Gathers a copy's report from the tables.
part of state

pub fn State.report(self, volume: Name) -> Report {
  claim succeeds == (@mirrors.row(volume) is not none)
  claim if succeeds and @mirrors.row(volume) is some(stored) {
    result.shape == stored.shape
      and result.is_active == (stored.turn is not none)
      and result.yields_to == stored.yields_to
      and result.history == stored.history
      and result.agreed == stored.agreed
      and identical(result.missing, stored.missing)
  }

  // A proof can't tell which rows an index on disk gives, so `changed_since` is only tested. So
  // is `writing`, since it can't tell what `add_range` adds.
  claim if succeeds {
    any State.changed_since(_, name, since) returned changed {
      name == volume and since == result.agreed and identical(changed, result.changed)
    }
  }

  claim if succeeds { result.could_be_true() }

  mirror = @mirror(volume)
  var writing = @inherited.get(volume)?.blocks else BitSet.new()
  for (_, first, end) in @writing.all().under(volume).keys() { _ = writing.add_range(first, end) }

  Report {
    shape: mirror.shape,
    is_active: mirror.is_active(),
    yields_to: mirror.yields_to,
    history: mirror.history,
    agreed: mirror.agreed,
    changed: @changed_since(volume, mirror.agreed),
    writing,
    missing: mirror.missing,
  }
}

fn State.changed_since(self, volume: Name, version: Version) -> BitSet {
  var changed = BitSet.new()
  for row in @stamps.all_by(it => it.by_write).under(volume).from((volume, version.write + 1)) {
    changed.add(row.key().1)
  }

  changed
}
