// Splits CSS into tokens, so that punctuation in a string, a comment or brackets is never mistaken
// for the end of a declaration or a rule.

pub type Kind =
  | space
  | comment
  | word  // a run of letters, digits, hyphens and escapes
  | string
  | url          // all of a `url(…)` that has no quotes
  | html_marker  // `<!--` or `-->`, which old mail puts around a sheet
  | open
  | close
  | symbol
  | broken  // a string or a bracket that isn't closed, or a bracket that closes nothing

// `extent` counts the tokens from an opening bracket through the one that closes it, or else to the
// end of the text. It's 1 for any other token.
pub data Token { kind: Kind, text: Str, at: Size, extent: Size = 1 }

const spaces = ascii_set(" \t\n\r\u{c}")
const line_breaks = ascii_set("\n\r\u{c}")

pub fn Token.is_blank(self) -> Bool { @kind is :space | :comment }
pub fn Token.is_symbol(self, symbol: Str) -> Bool { @kind is :symbol and @text == symbol }
pub fn Token.is_block(self) -> Bool { @kind is :open and @text == "\{" }

// `offset` is where `css` begins in the newsletter, and is added to each token's position.
pub fn tokenize(css: Str, offset: Size = 0) -> List<Token> {
  var tokens = List<Token>(), unclosed = List<Size>(), at = 0
  while at < css.size {
    (kind, end) = scan_token(css.bytes, at)
    var token = Token { kind, text: css[at..end], at: offset + at }
    if kind is :open { unclosed.push(tokens.size) }
    if kind is :close {
      if unclosed.last() is some(start) and is_pair(tokens[start].text, token.text) {
        tokens[start].extent = tokens.size + 1 - start
        _ = unclosed.pop()
      } else {
        token.kind = :broken
      }
    }

    tokens.push(token)
    at = end
  }

  for start in unclosed {
    tokens[start].kind = :broken
    tokens[start].extent = tokens.size - start
  }

  tokens
}

table is_pair(open: Str, close: Str) -> Bool {
  "("  | ")" => true
  "["  | "]" => true
  "\{" | "}" => true
  _    | _   => false
}

// Returns the kind of the token that begins at `at`, and where it ends.
fn scan_token(css: [u8], at: Size) -> (Kind, Size) {
  rest = css[at..]
  if spaces.has(css[at]) { return (:space, css.skip(at, spaces)) }
  if rest.starts_with("/*") {
    size = rest[2..].find_bytes("*/") else return (:comment, css.size)
    return (:comment, at + size + 4)
  }

  if rest.starts_with("<!--") { return (:html_marker, at + 4) }
  if rest.starts_with("-->") { return (:html_marker, at + 3) }
  if rest.starts_with_no_case_ascii("url(") and not is_quote_at(css, css.skip(at + 4, spaces)) {
    return scan_url(css, at + 4)
  }

  end = word_end(css, at)
  if end > at { return (:word, end) }

  match css[at] {
    '"' | '\'' => scan_string(css, at)
    '(' | '[' | '{' => (:open, at + 1)
    ')' | ']' | '}' => (:close, at + 1)
    '\\' => (:broken, min(at + 2, css.size))  // A line break or the end of the text follows.
    else => (:symbol, at + 1)
  }
}

fn is_quote_at(css: [u8], at: Size) -> Bool { css.get(at) is some('"' | '\'') }

fn word_end(css: [u8], start: Size) -> Size {
  var at = start
  while css.get(at) is some(byte) {
    if byte.is_letter() or byte.is_digit() or byte is '-' | '_' or byte >= 128 {
      at += 1
    } else if byte == '\\' and css.get(at + 1) is some(next) and not line_breaks.has(next) {
      at = escape_end(css, at)
    } else {
      break
    }
  }

  at
}

// An escape is a backslash and one character, or else up to six hex digits and an optional space.
fn escape_end(css: [u8], backslash: Size) -> Size {
  var at = backslash + 1
  while at <= backslash + 6 and css.get(at)?.to_digit(16) is not none { at += 1 }

  if css[at..].starts_with("\r\n") { return at + 2 }
  if css.get(at) is some(byte) and (at == backslash + 1 or spaces.has(byte)) { at + 1 } else { at }
}

// A line break ends a string that isn't closed. It's part of the token, so that the string still
// ends there when it's written out again.
fn scan_string(css: [u8], start: Size) -> (Kind, Size) {
  var at = start + 1
  while css.get(at) is some(byte) {
    if byte == css[start] { return (:string, at + 1) }
    if line_breaks.has(byte) { return (:broken, at + 1) }
    at = if byte == '\\' { escape_end(css, at) } else { at + 1 }
  }

  (:broken, at)
}

fn scan_url(css: [u8], start: Size) -> (Kind, Size) {
  var at = start
  while css.get(at) is some(byte) {
    if byte == ')' { return (:url, at + 1) }
    at = if byte == '\\' { escape_end(css, at) } else { at + 1 }
  }

  (:broken, at)
}

// Returns the position of the first token outside brackets that `is_stop` accepts.
pub fn find_outside(tokens: [Token], is_stop: fn(Token) -> Bool) -> Size? {
  var at = 0
  while tokens.get(at) is some(token) {
    if is_stop(token) { return at }
    at += token.extent
  }

  none
}

// Splits at each token outside brackets that `is_separator` accepts, and trims the parts.
pub fn split(tokens: [Token], is_separator: fn(Token) -> Bool) -> List<[Token]> {
  var parts = List<[Token]>(), rest = tokens
  while find_outside(rest, is_separator) is some(at) {
    parts.push(trim(rest[..at]))
    rest = rest[at + 1..]
  }

  parts.push(trim(rest))
  parts
}

// Leaves out the spaces and comments at both ends, unless they're in a bracket that isn't closed.
pub fn trim(tokens: [Token]) -> [Token] {
  start = tokens.find_where(token => not token.is_blank()) else return tokens[..0]
  var at = start, end = start
  while tokens.get(at) is some(token) {
    at += token.extent
    if not token.is_blank() { end = at }
  }

  tokens[start..end]
}

// Returns the text exactly as it was written.
pub fn verbatim(tokens: [Token]) -> Text { tokens.map(token => token.text).join("") }

// Returns the text on one line, with a single space for each run of spaces and comments.
pub fn compact(tokens: [Token]) -> Text {
  var text = ""
  for at, token in tokens {
    if not token.is_blank() {
      text.add(token.text)
    } else if at > 0 and not tokens[at - 1].is_blank() {
      text.add(" ")
    }
  }

  text
}

// Returns the name that a word stands for, or none if it begins like a number.
pub fn Token.name(self) -> Text? {
  if @kind is not :word or @text == "-" or @text.trim_prefix("-")[0].is_digit() { return none }
  unescape(@text)
}

pub fn Token.name_or_string(self) -> Text? {
  if @kind is :string { unescape(@text[1..@text.size - 1]) } else { @name() }
}

// An escaped line break, which only a string can have, stands for nothing.
fn unescape(css: Str) -> Text? {
  var text = List<u8>(), rest = css.bytes
  while rest.find('\\') is some(backslash) {
    end = escape_end(rest, backslash)
    escaped = rest[backslash + 1..end]
    text.extend(rest[..backslash])
    if escaped.trim().parse_digits(16) is some(code) {
      text.extend("{try Char.of(u32(code))}")
    } else if escaped.find_in(line_breaks) is none {
      text.extend(escaped)
    }

    rest = rest[end..]
  }

  text.extend(rest)
  text.into_text()
}
