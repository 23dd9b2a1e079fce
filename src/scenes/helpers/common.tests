// What the tests of one server and of two both use.
import random
import system
import server/scenarios { TestHost }

// Each role's token is its name and this ending.
pub const token_ending = "-0123456789abcdef"

pub const tokens: Text =
  "TOKENS=operator-ann:operator{token_ending},client:client{token_ending},peer:peer{token_ending}"

// Returns one field of a reply to STATUS, or the whole reply if it has no such field.
pub fn field_of(reply: Str, field: Str) -> Text {
  word = reply.words().first_where(word => word.starts_with("{field}=")) else return reply
  word.trim_prefix("{field}=")
}

pub type Files = Map<Text, List<u8>>

// Stops the machine's server for long enough to copy its files.
pub fn back_up(machine: TestHost) -> Files {
  machine.send_sigterm()
  files = machine.edit_disk(disk => copy disk.files)
  machine.start()
  files
}

// Kills the machine's server, and starts it on a new disk that has just those files.
pub fn replace_disk(machine: TestHost, files: Files = Map()) {
  machine.kill()
  machine.edit_disk(disk => {
    disk = system.FakeDisk.new()
    disk.files = files
  })

  machine.start()
}

// Only the room that the store holds back is left, though the store hasn't found that out yet.
pub fn take_free_space(machine: TestHost) { machine.edit_disk(disk => disk.free_bytes = 0) }

// The size of the largest block.
pub const large = 512 << 10

// The store gives a block of this size a checksum of its own.
pub const page = 8_192

// Letters that the store can't compress, and that are on its disk only as that block.
pub fn noise(seed: Int) -> Text {
  var rng = random.new(seed)
  List.filled_by(page, _ => u8('0' + rng.below(75))).utf8_lossy()
}

pub fn noises(first: Int, end: Int) -> Text {
  List.filled_by(end - first, i => noise(first + i)).join("")
}
