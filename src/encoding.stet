// Reads a newsletter's bytes as text, and writes the result in the same encoding.
//
// Markup and CSS are ASCII, so an older encoding needn't be decoded. Each of its other bytes is
// carried through as a character that stands in for it.

// A byte above ASCII is read as the character that's `offset` above it. In Latin-1 and
// Windows-1252, a letter's byte is its own number. Elsewhere it isn't, so a private character
// stands in, which can't be mistaken for one that came from a reference such as `&eacute;`.
pub table Encoding | offset: Int? {
  ascii            | none
  western          | 0
  other            | 0x10fe00
  utf8             | none
}

// In UTF-16 and UTF-32, markup isn't ASCII. In ISO-2022, an escape begins a run of text that's made
// of ASCII's bytes, including `<`.
fn hides_markup(bytes: [u8]) -> Bool {
  bytes is [0xff, 0xfe, ..] | [0xfe, 0xff, ..]
    or ["<\u{0}", "\u{1b}$", "\u{1b}("].any(sign => bytes.contains(sign))
}

// Returns none if the tags can't be told from the text.
pub fn decode(bytes: [u8]) -> (Text, Encoding)? {
  if hides_markup(bytes) { return none }
  if bytes.utf8() is some(text) {
    return (Text(text), if bytes.is_ascii() { :ascii } else { :utf8 })
  }

  encoding: Encoding = if is_western(bytes) { :western } else { :other }
  var text = ""
  for byte in bytes { text.push_char(encoding.char_for(byte)) }
  (text, encoding)
}

const label_ends = ascii_set(" \t\n\r\"'/>;")

// A newsletter that names no encoding is taken to be Western, as it is by most browsers.
fn is_western(bytes: [u8]) -> Bool {
  lower = bytes.lower_ascii()
  (_, some(rest)) = lower.cut_bytes("charset=") else return true
  label = rest[rest.skip(0, label_ends)..]
  label[..label.find_in(label_ends) else label.size].utf8()
    is some("iso-8859-1" | "latin1" | "windows-1252" | "us-ascii")
}

fn Encoding.char_for(self, byte: u8) -> Char {
  if byte < 0x80 { return Char(byte) }
  offset = @offset else panic("only an older encoding is read a byte at a time")
  Char.of(u32(offset + Int(byte))) else panic("each stand-in is a character")
}

fn Encoding.byte_for(self, char: Char) -> u8? {
  if Int(char) < 0x80 { return u8(Int(char)) }
  byte = try u8.of(Int(char) - (try @offset))
  if byte >= 0x80 { byte } else { none }
}

// A character that the encoding lacks can only have come from a reference such as `&rarr;` in a
// style attribute, so it's written as a reference again.
pub fn Encoding.encode(self, text: Str) -> List<u8> {
  if self is :utf8 { return copy text.bytes }

  var bytes = List<u8>()
  for char in text.chars {
    if @byte_for(char) is some(byte) { bytes.push(byte) } else { bytes.extend("&#{Int(char)};") }
  }

  bytes
}

test "any bytes are written back as they were read" (bytes: List<u8>) {
  source = concat(["<p>", bytes])
  (text, encoding) = decode(source) else {
    expect source.contains("<\u{0}") or source.contains("\u{1b}$") or source.contains("\u{1b}(")
    return
  }

  expect encoding.encode(text) == source
}

test "a character that the encoding lacks becomes a reference" {
  expect Encoding.ascii.encode("aé") == "a&#233;".bytes
  expect Encoding.western.encode("é→") == concat([[0xe9], "&#8594;"])
}
