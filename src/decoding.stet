// Turns a file's bytes into text, so that a name reads the same in any common encoding.

// Reads UTF-16 if there's a byte-order mark for it, and otherwise UTF-8, in which any invalid byte
// is taken as Latin-1. Every line ending becomes a line feed.
pub fn decode(bytes: [u8]) -> Text {
  text = if is_utf16(bytes) { from_utf16(bytes) } else { from_utf8_or_latin1(bytes) }
  text.trim_prefix("\u{feff}").replace("\r\n", "\n").replace("\r", "\n")
}

pub fn is_binary(bytes: [u8]) -> Bool { bytes.has(0) and not is_utf16(bytes) }

fn is_utf16(bytes: [u8]) -> Bool { bytes.be16(0) is some(0xfeff | 0xfffe) }

fn from_utf16(bytes: [u8]) -> Text {
  is_big_endian = bytes[0] == 0xfe
  units =
    bytes.chunks(2).filter_map(pair => if is_big_endian { pair.be16(0) } else { pair.le16(0) })
  Text.from_utf16(units)
}

fn from_utf8_or_latin1(bytes: [u8]) -> Text {
  if bytes.utf8() is some(valid) { return valid }
  var text = "", at = 0
  while at < bytes.size {
    (char, size) = bytes.decode_char(at) else (Char(bytes[at]), 1)
    text.push_char(char)
    at += size
  }

  text
}
