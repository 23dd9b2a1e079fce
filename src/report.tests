const sample: Text = "blocks=8 block_size=2 active=true discards=false "
  + "history=a:2,b:5 agreed=b:3 changed=1,3 writing=4-7 missing=-"

expect parse(sample.words().list())?.line() == sample

test "a choice reads back with its winner" {
  line = sample.replace("active=true discards=false", "active=false discards=c:4")
  expect parse(line.words().list())?.line() == line
}

test "a report that can't be true is malformed" {
  (right, wrong) = each(
    ("a:2,b:5", "a:5,b:5"),
    ("a:2,b:5", "b:2,b:5"),
    ("a:2,b:5", "a:0,b:5"),
    ("agreed=b:3", "agreed=b:6"),
    ("agreed=b:3", "agreed=c:3"),
    ("4-7", "4-8"),
    ("missing=-", "missing=0"),
    ("missing=-", ""),
    ("changed", "writing"),
    ("true", "yes"),
    ("discards=false", "discards=true"),
    ("discards=false", "discards=a"),
  )
  expect parse(sample.replace(right, wrong).words().list()) is none
}

test "only a full history may have forgotten the agreed version, and only if that's older" {
  (turn_count, agreed_write) = (each(255, 256), each(9, 10))
  turns = List.filled_by(turn_count, i => "t{i}:{10 + i}").join(",")
  line = sample.replace("a:2,b:5", turns).replace("b:3", "gone:{agreed_write}")
  expect (parse(line.words().list()) is not none) == (turn_count == 256 and agreed_write == 9)
}
