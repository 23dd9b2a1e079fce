import ./block_map

// The report of a blank copy on standby, but for these fields.
fn parse_copy(fields: Str) -> Report? {
  defaults = "blocks=8 block_size=2 active=false discards=false "
    + "history=- agreed=blank:0 changed=- writing=- missing=-"
  words = defaults.words().map(default => {
    fields.words().first_where(field => field.cut('=').0 == default.cut('=').0) else default
  })

  report.parse(words)
}

fn copy_with(fields: Str) -> Report {
  parse_copy(fields) else panic("the test's report is malformed")
}

fn outcome(server: Str, caller: Str) -> Text {
  decision = decide(copy_with(server), copy_with(caller)) catch reason { return reason.name }
  plan = decision else return "same"
  "{plan.source.name} {plan.scope.name} {block_map.text(plan.blocks)}"
}

const behind = "history=a:2 agreed=a:2"
const ahead = "history=a:5 agreed=a:2 changed=1,3"
const forked = "history=a:2,b:5 agreed=a:2 changed=3,6"

test "copies with the same writes need nothing" {
  expect outcome("", "") == "same"
  expect outcome("{behind} active=true", behind) == "same"
  expect outcome(ahead, "history=a:5 agreed=a:5") == "same"  // The last reply was lost.
}

test "the copy that's ahead sends what it changed" {
  expect outcome(ahead, behind) == "server partial 1,3"
  expect outcome(behind, "{forked} active=true") == "caller partial 3,6"
}

test "the regions that either copy was writing are copied too" {
  expect outcome("{ahead} writing=0-1", "{behind} writing=6-7") == "server partial 0-1,3,6-7"
}

test "between equals, the active copy is the source, or else the one that didn't crash" {
  crashed = "{behind} writing=4-5"
  expect outcome(crashed, behind) == "caller partial 4-5"
  expect outcome(behind, crashed) == "server partial 4-5"
  expect outcome("{crashed} active=true", behind) == "server partial 4-5"
  expect outcome(behind, "{crashed} active=true") == "caller partial 4-5"
}

test "a blank disk or an old backup gets a full copy" {
  expect outcome(ahead, "") == "server full 0-7"
  expect outcome("history=a:1 agreed=a:1", ahead) == "caller full 0-7"
}

test "writes on both copies are a conflict, however many there are and wherever they went" {
  expect outcome(ahead, forked) == "conflict"
  expect outcome("history=a:3 agreed=a:2 changed=0", forked) == "conflict"
  expect outcome(ahead, "history=unrelated:1 changed=7") == "conflict"
}

test "a half-repaired copy is never the source, even if it's ahead" {
  half = "history=a:5 agreed=a:5 missing=3"
  expect outcome(half, "history=a:5 agreed=a:5") == "caller partial 3"
  expect outcome(half, each(behind, forked, half, "")) == "half_repaired"
}

test "an active copy isn't overwritten, and nor is one of another size" {
  expect outcome(ahead, "{behind} active=true") == "active"
  expect outcome(ahead, each("blocks=9", "block_size=4")) == "other_shape"
}

test "an operator's choice settles a conflict, and the loser's own changes are undone" {
  expect outcome(ahead, "{forked} discards=a:5") == "server partial 1,3,6"
  expect outcome("{ahead} discards=b:5", forked) == "caller partial 1,3,6"
  expect outcome("{ahead} discards=c:1", "history=c:1 changed=7") == "caller full 0-7"
}

test "a choice yields to any history that includes its winner" {
  chosen = "{ahead} discards={each("b:3", "a:2", "blank:0")}"
  expect outcome(chosen, forked) == "caller partial 1,3,6"
  expect outcome(forked, chosen) == "server partial 1,3,6"
}

test "against any other history, a choice only stops its copy from being the source" {
  loser = each(ahead, behind, "history=a:5 agreed=a:5 missing=3")
  other = each(ahead, behind, forked, "{forked} missing=3", "")
  chosen = "{loser} discards={each("b:6", "c:1", "blank:1")}"
  (as_server, as_caller) = (outcome(loser, other), outcome(other, loser))
  expect outcome(chosen, other)
    == if as_server.starts_with("server") { "conflict" } else { as_server }
  expect outcome(other, chosen)
    == if as_caller.starts_with("caller") { "conflict" } else { as_caller }
}

test "two chosen copies in conflict stop, whatever they name" {
  (ours, theirs) = (each("b:5", "c:1", "blank:0"), each("a:5", "c:1", "blank:0"))
  expect outcome("{ahead} discards={ours}", "{forked} discards={theirs}") == "conflict"
}

test "a choice gives up its writes to a winner that's only behind" {
  expect outcome("{ahead} discards=a:2", behind) == "caller partial 1,3"
  expect outcome("{behind} active=true", "{ahead} discards=a:2") == "server partial 1,3"
  expect outcome("{ahead} discards=a:2", "{behind} missing=3") == "half_repaired"
}

test "between equals, a chosen copy is the target even if only the other crashed" {
  (chosen, crashed) = ("{behind} discards=c:1", "{behind} writing=4-5")
  expect outcome(chosen, crashed) == "caller partial 4-5"
  expect outcome(crashed, chosen) == "server partial 4-5"
  expect outcome(chosen, "{crashed} discards=c:1") == "conflict"
  expect outcome(chosen, each(behind, chosen)) == "same"
}

test "a half-repaired copy can be given up, but no choice makes it the source" {
  half = "history=a:5 agreed=a:5 missing=3"
  expect outcome("{half} discards=a:2", behind) == "caller full 0-7"
  expect outcome(half, "{behind} discards=a:5") == "half_repaired"
}

test "no sign of a write in a report that's read is passed over" {
  history = each("a:2", "a:2,b:3")
  (changed, writing) = (each("-", "3", "3-4"), each("-", "3", "6"))
  caller = "history={history} agreed=a:2 changed={changed} writing={writing}"
  has_counted = history != "a:2"
  has_finished = changed != "-" and changed != writing

  // A crash can come between counting a write and marking it, but then its region is listed.
  if parse_copy(caller) is none {
    expect has_counted != has_finished and not (has_counted and writing != "-")
    return
  }

  if has_counted or has_finished {
    expect outcome(ahead, caller) == "conflict"
    expect outcome(behind, caller).starts_with("caller")
      and not outcome(behind, caller).ends_with("-")
  }
}

test "a plan reads back, unless it lacks a field or goes past the volume's end" {
  shape = Shape { blocks: 8, block_size: 2 }
  text = "source=caller copy=partial blocks=1,6-7"
  expect line(parse(text, shape)) == text
  expect parse(each(text.replace("6-7", "6-8"), text.replace("copy=partial", "")), shape) is none
}

test "a plan says that its source waits only if that's the server" {
  source = each(Side.all)
  text = line(Plan { source, scope: :full, blocks: BitSet.of([0]), source_waits: true })
  expect text.ends_with("blocks=0 waits=true") == (source is :server)
  expect parse(text, Shape { blocks: 1, block_size: 2 })?.source_waits == (source is :server)
}
