// Reads a newsletter's bytes as text, and writes the result in the same encoding.
//
// Markup and CSS are ASCII, so there's no need to know which older encoding, such as Windows-1252,
// a file is in. Each of its bytes is carried through as the character that has the same number.

pub table Encoding | max_code: Int {
  ascii            | 0x7f
  single_byte      | 0xff
  utf8             | 0x10ffff
}

// In UTF-16 and UTF-32, markup isn't ASCII. In ISO-2022, an escape begins a run of text that's made
// of ASCII's bytes, including `<`.
fn hides_markup(bytes: [u8]) -> Bool {
  bytes is [0xff, 0xfe, ..] | [0xfe, 0xff, ..]
    or ["<\u{0}", "\u{1b}$", "\u{1b}("].any(sign => bytes.contains(sign))
}

// Returns none if the tags can't be told from the text.
pub fn decode(bytes: [u8]) -> (Text, Encoding)? {
  if hides_markup(bytes) { return none }
  if bytes.utf8() is some(text) {
    return (Text(text), if bytes.is_ascii() { :ascii } else { :utf8 })
  }

  var text = ""
  for byte in bytes { text.push_char(Char(byte)) }
  (text, :single_byte)
}

// A character that the encoding lacks can only have come from a reference such as `&rarr;` in a
// style attribute, so it's written as a reference again.
pub fn Encoding.encode(self, text: Str) -> List<u8> {
  if self is :utf8 { return copy text.bytes }

  var bytes = List<u8>()
  for char in text.chars {
    code = Int(char)
    if code <= @max_code { bytes.push(u8(code)) } else { bytes.extend("&#{code};") }
  }

  bytes
}

test "any bytes are written back as they were read" (bytes: List<u8>) {
  source = concat(["<p>", bytes])
  (text, encoding) = decode(source) else {
    expect source.contains("<\u{0}") or source.contains("\u{1b}$") or source.contains("\u{1b}(")
    return
  }

  expect encoding.encode(text) == source
}

test "a character that the encoding lacks becomes a reference" {
  expect Encoding.ascii.encode("aé") == "a&#233;".bytes
  expect Encoding.single_byte.encode("é→") == concat([[0xe9], "&#8594;"])
}
