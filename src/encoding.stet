// Reads a newsletter's bytes as text, and writes the result in the same encoding.
//
// Markup and CSS are ASCII, so there's no need to know which older encoding, such as Windows-1252,
// a file is in. Each of its bytes is carried through as the character that has the same number.

pub table Encoding | max_code: Int {
  ascii            | 0x7f
  single_byte      | 0xff
  utf8             | 0x10ffff
}

// Returns none for UTF-16, in which markup isn't ASCII.
pub fn decode(bytes: [u8]) -> (Text, Encoding)? {
  if bytes is [0xff, 0xfe, ..] | [0xfe, 0xff, ..] | [0, '<', ..] | ['<', 0, ..] { return none }
  if bytes.utf8() is some(text) {
    return (Text(text), if bytes.is_ascii() { :ascii } else { :utf8 })
  }

  var text = ""
  for byte in bytes { text.push_char(Char(byte)) }
  (text, :single_byte)
}

// A character that the encoding lacks can only have come from a reference such as `&rarr;` in a
// style attribute, so it's written as a reference again.
pub fn Encoding.encode(self, text: Str) -> List<u8> {
  if self is :utf8 { return copy text.bytes }

  var bytes = List<u8>()
  for char in text.chars {
    code = Int(char)
    if code <= @max_code { bytes.push(u8(code)) } else { bytes.extend("&#{code};") }
  }

  bytes
}

test "any bytes are written back as they were read" (bytes: List<u8>) {
  source = concat(["<p>", bytes])
  (text, encoding) = decode(source) else panic("this isn't UTF-16")
  expect encoding.encode(text) == source
}

test "a character that the encoding lacks becomes a reference" {
  expect Encoding.ascii.encode("aé") == "a&#233;".bytes
  expect Encoding.single_byte.encode("é→") == concat([[0xe9], "&#8594;"])
}
