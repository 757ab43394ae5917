// Puts a checksum in a JSON object, as its first member. Nothing else could show that a save has
// lost a report or an open visit, since what's left is a village that could have been saved.
import codec
import crc

const opening = `{"checksum":"`
const closing = `",`

// `object` is JSON with at least one member, and no space before it.
pub fn add(object: Str) -> Text {
  require object.starts_with("\{")
  claim remove(result) == object

  members = object[1..]
  "{opening}{digits_for(members)}{closing}{members}"
}

// Returns the object that `add` was given, or none unless `text` is just as `add` would write it.
pub fn remove(text: Str) -> Text? {
  rest = try text.strip_prefix(opening)
  digits = try rest.slice(0, 8)
  members = try rest[8..].strip_prefix(closing)
  if digits == digits_for(members) { "\{{members}" } else { none }
}

fn digits_for(members: Str) -> Text { codec.hex(crc.crc32(0, members).be_bytes()) }
