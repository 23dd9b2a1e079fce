// A copy's history of turns as the active copy.
//
// A volume's writes are numbered from 1, and the numbers go on from one turn to the next. Only one
// copy writes in a turn, and no turn's id is used twice, so an id and a number name one state of
// the volume wherever they're seen.
import server/store

// An older turn is forgotten. A copy that is that far behind then counts as being in conflict.
pub const max_turns = 256

// No larger number is read from outside, so no write may be given one.
pub const max_write = 1 << 62

pub type TurnId = Text where 1 <= it.size <= 32 and it.bytes.all(c => c.is_letter() or c.is_digit())
pub type WriteNumber = Int where it >= 0

// The volume as it was just after one write.
pub data Version { turn: TurnId, write: WriteNumber }

pub Version is store.Row

// A new volume, which is all zeros.
pub const blank: Version = Version { turn: "blank", write: 0 }

pub type History {
  // The last version of each turn that had a write, oldest first.
  pub readonly turns: List<Version> = [],
}
  claim @turns.size <= max_turns
  claim every i in 1..@turns.size { @turns[i - 1].write < @turns[i].write }

pub History is store.Row

pub fn History.new() -> History { History {} }

pub fn History.latest(self) -> Version {
  claim if @turns.is_empty() { result == blank } else { result == @turns[@turns.size - 1] }

  @turns.last() else blank
}

// Whether this copy has been through that version, and so has all the writes that led to it.
pub fn History.includes(self, version: Version) -> Bool {
  claim result
    == (version == blank
      or any last in @turns { last.turn == version.turn and last.write >= version.write })

  version == blank or @turns.any(last => last.turn == version.turn and last.write >= version.write)
}

// Whether it includes that version, or the version is older than any turn that it has room for.
pub fn History.may_have_seen(self, version: Version) -> Bool {
  @includes(version) or (@turns.size == max_turns and version.write < @turns[0].write)
}

pub proof fn latest_is_greatest(history: History) {
  claim every last in history.turns { last.write <= history.latest().write }
}

pub fn History.add_write(edit self, turn: TurnId) {
  claim @latest().turn == turn and @latest().write == old @latest().write + 1
  claim @includes(old @latest())

  next = Version { turn, write: @latest().write + 1 }
  if @turns.last()?.turn == turn { _ = @turns.pop() }
  if @turns.size >= max_turns { _ = @turns.remove(0) }
  @turns.push(next)
}

// ## As text, such as "a:3,b:7"

pub Version is Shown {
  fn text(self) -> Text { "{@turn}:{@write}" }
}

pub History is Shown {
  fn text(self) -> Text {
    if @turns.is_empty() { "-" } else { @turns.map(last => "{last}").join(",") }
  }
}

pub fn parse_version(text: Str) -> Version? {
  (turn, digits) = text.cut(':')
  write = try WriteNumber.of(try (try digits).parse_digits(10))
  if write > max_write { return none }
  Version { turn: try TurnId.of(turn), write }
}

pub fn parse(text: Str) -> History? {
  var history = History()
  if text == "-" { return history }
  for part in text.split(',') {
    last = try parse_version(part)
    if history.turns.size >= max_turns or last.write <= history.latest().write { return none }
    if history.turns.any(earlier => earlier.turn == last.turn) { return none }
    history.turns.push(last)
  }

  history
}
