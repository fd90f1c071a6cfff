// Turns a file's bytes into text. Most BeerXML files are in ISO-8859-1 or UTF-8.

// Windows-1252's characters for the bytes 0x80 to 0x9f, where ISO-8859-1 has only control codes.
const windows_chars: List<Char> =
  "€\u{81}‚ƒ„…†‡ˆ‰Š‹Œ\u{8d}Ž\u{8f}\u{90}‘’“”•–—˜™š›œ\u{9d}žŸ".char_list()

// Returns none unless the bytes are UTF-8, UTF-16 with a byte-order mark, or declared as Latin-1.
// UTF-8 wins over a declaration, since brewing programs often write it under Latin-1's name.
pub fn decode(bytes: [u8]) -> Text? {
  match bytes {
    [0xef, 0xbb, 0xbf, ..] => Text(try bytes[3..].utf8())
    [0xff, 0xfe, ..] => from_utf16(bytes[2..], pair => pair.le16(0))
    [0xfe, 0xff, ..] => from_utf16(bytes[2..], pair => pair.be16(0))
    else => {
      if bytes.utf8() is some(text) { return Text(text) }
      if declares_latin1(bytes) { from_windows_1252(bytes) } else { none }
    }
  }
}

fn from_utf16(bytes: [u8], read_unit: fn([u8]) -> u16?) -> Text? {
  var units = List<u16>()
  for pair in bytes.chunks(2) { units.push(try read_unit(pair)) }
  Text.from_utf16(units)
}

// Programs differ on the case of an encoding's name, and on its hyphens and underscores.
fn declares_latin1(bytes: [u8]) -> Bool {
  declaration = bytes.cut('>').0.trim().lower_ascii()
  if not declaration.starts_with("<?xml") { return false }
  bare = declaration.replace("-", "").replace("_", "")
  ["iso88591", "latin1", "windows1252", "cp1252"].any(name => {
    bare.contains("\"{name}\"") or bare.contains("'{name}'")
  })
}

// Files that say they're ISO-8859-1 are usually Windows-1252, which adds curly quotes and dashes.
fn from_windows_1252(bytes: [u8]) -> Text {
  var text = ""
  for byte in bytes {
    text.push_char(if byte is 0x80..=0x9f { windows_chars[byte - 0x80] } else { Char(byte) })
  }

  text
}

test "UTF-8 and UTF-16" {
  expect decode("Kölsch") == "Kölsch"
  expect decode("\u{feff}Kölsch") == "Kölsch"
  expect decode([0xff, 0xfe, 'K', 0, 0xf6, 0]) == "Kö"
  expect decode([0xfe, 0xff, 0, 'K', 0, 0xf6]) == "Kö"
  expect decode([0xfe, 0xff, 0, 'K', 0]) is none
}

test "other bytes are read as Latin-1 only if the file says so" {
  latin1 = `<?xml version="1.0" encoding="ISO-8859-1"?>`
  expect decode(concat([latin1, [0x80, 0x92, 0x9f, 0xf6]])) == "{latin1}€’Ÿö"
  expect decode("{latin1}ö") == "{latin1}ö"
  expect decode(concat([`<?xml version="1.0" encoding="ISO-8859-15"?>`, [0xf6]])) is none
  expect decode(['<', 0xf6]) is none
}
