type Turn = a | b | c

fn history_of(turns: [Str]) -> History {
  var history = History()
  for turn in turns { history.add_write(turn) }
  history
}

expect "{history_of([])}" == "-"
expect "{history_of(["a", "a", "b"])}" == "a:2,b:3"
expect parse_version(each("a", ":1", "a:-1", "a b:1", "a:{Int.max_value()}")) is none

test "a history includes another's latest version exactly when its writes begin with the other's" {
  // Each copy saw some of turn a, and then had a turn of its own.
  ours = List.filled(each(0..3), Turn.a) + List.filled(each(0..3), Turn.b)
  theirs = List.filled(each(0..3), Turn.a) + List.filled(each(0..3), Turn.c)
  their_version = history_of(theirs.map(turn => turn.name)).latest()
  expect history_of(ours.map(turn => turn.name)).includes(their_version)
    == (ours.first_items(theirs.size) == theirs)
}

test "a forgotten turn isn't taken to be included" {
  var history = History()
  for turn in 0..=max_turns { history.add_write("t{turn}") }
  expect history.turns.size == max_turns
  expect not history.includes(Version { turn: "t0", write: 1 })
  expect history.includes(Version { turn: "t1", write: 2 })
}
