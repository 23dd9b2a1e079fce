// Parses the line that begins a request.
import ./history { Version }
import ./report { Report }
import ./shape { Name, Shape }

pub const max_line_size = 4_096

pub type Command =
  | create(Shape)
  | status
  | promote
  | demote
  | sync
  | discard(seen: Version, winner: Version)
  | keep
  | fallback
  | revert(Version)
  | release(Version)
  | read(first: Size, size: Size)
  | write(first: Size, size: Size)
  | trim(first: Size, size: Size)
  | meet(caller: Report, caller_id: Text?)

pub data Request { volume: Name, command: Command }

pub fn parse(line: [u8]) -> Request? {
  words = (try line.utf8()).words().list()
  [verb, volume, ..] = words else return none
  Request { volume: try Name.of(volume), command: try parse_command(verb, words[2..]) }
}

fn parse_command(verb: Str, arguments: [Str]) -> Command? {
  match (verb, arguments) {
    ("CREATE", [blocks, block_size]) => :create(try shape.parse(blocks, block_size))
    ("STATUS", []) => :status
    ("PROMOTE", []) => :promote
    ("DEMOTE", []) => :demote
    ("SYNC", []) => :sync
    ("DISCARD", [seen, winner]) =>
      :discard(try history.parse_version(seen), try history.parse_version(winner))
    ("KEEP", []) => :keep
    ("FALLBACK", []) => :fallback
    ("REVERT", [version]) => :revert(try history.parse_version(version))
    ("RELEASE", [version]) => :release(try history.parse_version(version))
    ("READ", [first, size]) => :read(try parse_size(first), try parse_size(size))
    ("WRITE", [first, size]) => :write(try parse_size(first), try parse_size(size))
    ("TRIM", [first, size]) => :trim(try parse_size(first), try parse_size(size))
    ("MEET", _) => parse_meet(arguments)
    else => none
  }
}

// The caller's id may follow its report.
fn parse_meet(arguments: [Str]) -> Command? {
  match (try arguments.last()).strip_prefix("server=") {
    some(id) => :meet(try report.parse(arguments[..arguments.size - 1]), id)
    none => :meet(try report.parse(arguments), none)
  }
}

fn parse_size(word: Str) -> Size? { Size.of(try word.parse_digits(10)) }

expect parse("CREATE web 1048576 524288") is not none
expect parse("CREATE web 8 524289") is none
expect parse("CREATE web 1048577 512") is none
expect parse("CREATE web 8 0") is none
expect parse("STATUS a/b") is none
