// What the tests of one server and of two both use.

// Each role's token is its name and this ending.
pub const token_ending = "-0123456789abcdef"

pub const tokens: Text =
  "TOKENS=operator-ann:operator{token_ending},client:client{token_ending},peer:peer{token_ending}"

// Returns one field of a reply to STATUS, or the whole reply if it has no such field.
pub fn field_of(reply: Str, field: Str) -> Text {
  word = reply.words().first_where(word => word.starts_with("{field}=")) else return reply
  word.trim_prefix("{field}=")
}
