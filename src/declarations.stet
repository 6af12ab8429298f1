// Reads the declarations in a rule's braces, or in a tag's style attribute.
import ./boxes
import ./properties
import ./tokens { Token }
import ./values

// `values` has more than one item if the property is repeated straight away, as in
// `color: gray; color: rgba(0, 0, 0, .5)`. The earlier ones are fallbacks for older mail programs,
// so they win and lose together with the last.
pub data Declaration { property: Text, values: List<Text>, is_important: Bool = false, at: Size }
  where values.size > 0

// Text that isn't understood, as it was written. It ranks as important if it's marked so, or if a
// missing quote or bracket may swallow whatever is written after it. Any later text that isn't
// understood then does too, so that it keeps its order.
pub data Unread { text: Text, at: Size, is_important: Bool }

pub type Entry = understood(Declaration) | unread(Unread)

pub fn parse(css: [Token]) -> List<Entry> {
  var entries = List<Entry>(), is_unread_important = false
  for part in tokens.split(css, token => token.is_symbol(";")) {
    if part.is_empty() { continue }

    declaration = parse_declaration(part) else {
      is_open_ended = part.any(token => token.kind is :broken)
      (_, has_mark) = strip_important(part)
      if is_open_ended or has_mark { is_unread_important = true }

      text = tokens.verbatim(part)
      entries.push(:unread(Unread { text, at: part[0].at, is_important: is_unread_important }))
      continue
    }

    if edit entries.last() is some(:understood(previous)) and declaration.repeats(previous) {
      previous.values.append(declaration.values)
      previous.values.dedup()
    } else {
      entries.push(:understood(declaration))
    }
  }

  entries
}

fn Declaration.repeats(self, previous: Declaration) -> Bool {
  @property == previous.property and @is_important == previous.is_important
}

fn parse_declaration(css: [Token]) -> Declaration? {
  colon = try tokens.find_outside(css, token => token.is_symbol(":"))
  [name] = tokens.trim(css[..colon]) else return none
  if name.name() != name.text { return none }

  (value, is_important) = strip_important(tokens.trim(css[colon + 1..]))
  if not is_plausible_value(value) { return none }

  property = properties.normalized(name.text)
  text = tokens.compact(value)
  if boxes.is_malformed(property, text) or values.is_malformed(property, text) { return none }

  Declaration { property, values: [text], is_important, at: name.at }
}

fn strip_important(value: [Token]) -> ([Token], Bool) {
  if tokens.find_outside(value, token => token.is_symbol("!")) is some(bang)
      and tokens.trim(value[bang + 1..]) is [word]
      and word.text.equals_no_case_ascii("important") {
    return (tokens.trim(value[..bang]), true)
  }

  (value, false)
}

// A browser ignores a value that's malformed, so such a value mustn't displace a good one. A colon
// means that a semicolon is missing, and a backslash is a trick for old browsers, as in `red\9`.
fn is_plausible_value(value: [Token]) -> Bool {
  not value.is_empty()
    and tokens.find_outside(value, token => token.is_symbol(":")) is none
    and not value.any(token => {
      token.kind is :broken | :html_marker
        or token.is_block()
        or token.is_symbol("!")
        or (token.kind is :word and token.text.has('\\'))
    })
}

// The one that counts in a mail program that knows them all.
pub fn Declaration.last_value(self) -> Str { @values[@values.size - 1] }

pub fn Declaration.css(self) -> Text {
  suffix = if @is_important { " !important" } else { "" }
  @values.map(value => "{@property}: {value}{suffix}").join("; ")
}

pub fn Entry.css(self) -> Text {
  match self {
    :understood(declaration) => declaration.css()
    :unread(unread) => unread.text
  }
}

pub fn Entry.property(self) -> Str? {
  :understood(declaration) = self else return none
  declaration.property
}

pub spec fn is_marked(entry: Entry) -> Bool {
  entry is :understood(declaration) and declaration.is_important
}

// Whether the two differ in nothing but `!important`.
pub spec fn says_the_same(a: Entry, b: Entry) -> Bool {
  if a is :understood(first) and b is :understood(second) {
    first.property == second.property and first.values == second.values
  } else {
    a == b
  }
}

pub fn Entry.with_importance(self, is_important: Bool) -> Entry {
  claim says_the_same(result, self)
  claim is_marked(result) == (is_important and self is :understood(_))

  :understood(declaration) = self else return self
  :understood(Declaration { ..declaration, is_important })
}
