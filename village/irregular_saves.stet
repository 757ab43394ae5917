// Reads a save that isn't just as `save` writes it. It may be damaged, laid out differently, or
// from before saves had a checksum.
part of revisit

// Some editors put this at the start of a file.
const byte_order_mark = "\u{feff}"

fn read_irregular_save(saved: Str) -> Village fails Unreadable {
  village = json.decode<Village>(saved) catch error { fail Unreadable { reason: "{error}" } }

  // The reader gives a missing field its default, so the text has to say all that this village
  // would write.
  text = saved.trim_prefix(byte_order_mark)
  if json.equals(text, village.save()) or json.equals(text, json.encode(village)) { return village }
  fail Unreadable { reason: "part of it is missing or has been changed" }
}
