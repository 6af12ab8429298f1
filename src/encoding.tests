import ./inliner

type Form = utf8 | shift_jis | iso_2022_jp | utf16_le | utf16_be | utf32_le | utf32_be

fn Form.markup(self, ascii: Str) -> List<u8> {
  ascii.bytes.flat_map(byte => {
    unit: List<u8> = match self {
      :utf8 | :shift_jis | :iso_2022_jp => [byte]
      :utf16_le => [byte, 0]
      :utf16_be => [0, byte]
      :utf32_le => [byte, 0, 0, 0]
      :utf32_be => [0, 0, 0, byte]
    }

    unit
  })
}

// Returns a kanji. Where the form allows it, one of its bytes is that of `<`.
fn Form.kanji(self, pick: u8) -> List<u8> {
  match self {
    :utf8 => [0xe6, 0x89, 0x80 + pick % 64]
    :shift_jis => [0x8e, 0x40 + pick % 63]
    :iso_2022_jp => concat(["\u{1b}$B<", [0x21 + pick % 94], "\u{1b}(B"])
    :utf16_le => ['<', 0x4e + pick % 80]
    :utf16_be => [0x4e + pick % 80, '<']
    :utf32_le => ['<', 0x4e + pick % 80, 0, 0]
    :utf32_be => [0, 0, 0x4e + pick % 80, '<']
  }
}

fn inlined_bytes(bytes: [u8]) -> List<u8>? {
  (source, encoding) = try decode(bytes)
  encoding.encode(inliner.inline_styles(source).html)
}

test "text comes through if it can't be taken for tags, and is refused otherwise" (
  form: Form,
  pick: u8,
  opening: List<u8>,
) {
  start = opening.flat_map(each => form.kanji(each))
  end = form.kanji(pick) + form.markup("</b>")
  output = inlined_bytes(start + form.markup(" <style>body *\{top:0}</style><b>") + end)
  if form is :utf8 | :shift_jis {
    expect output == start + form.markup(` <b style="top: 0">`) + end
  } else {
    expect output is none
  }
}

test "a reference in a style doesn't become some other alphabet's letter" {
  head = "<meta charset=windows-1251>"
  expect inlined_bytes(concat([
    head,
    `<style>p{top:0}</style><p style="mask:url(caf&eacute;)">`,
    [0xe9],
  ])) == concat([head, `<p style="top: 0; mask: url(caf&#233;)">`, [0xe9]])
}

type HighByte = u8 where it >= 0xa0

test "outside Western encodings, a byte stays a byte and a reference a reference" (
  byte: HighByte,
  code: HighByte,
) {
  head = each(
    "<meta charset=koi8-r>",
    "<meta charset='utf-8'>",
    `<meta http-equiv=Content-Type content="text/html; CHARSET=ISO-8859-15">`,
  )
  font = concat(["font-family: ", [byte], "&#{code};&#{byte};"])
  expect inlined_bytes(concat([head, `<style>p{top:0}</style><p style="`, font, `">`]))
    == concat([head, `<p style="top: 0; `, font, `">`])
}

test "in a Western encoding, a byte matches the reference for it" {
  head = each("", "<meta charset=ISO-8859-1>", `<meta charset="windows-1252"/>`)
  expect inlined_bytes(concat([head, "<style>.", [0xe9], `{top:0}</style><p class="&eacute;">`]))
    == concat([head, `<p class="&eacute;" style="top: 0">`])
}
