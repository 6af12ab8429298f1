// Finds template code, which is replaced after inlining, and keeps all that's new out of it.
import html
import html/scan
import ./elements { Element, Site }
import ./notices { Problem }

// Each mark, with what closes it.
const marks: List<(Text, Text)> = [(`{{`, `}}`), (`{%`, `%}`), ("*|", "|*")]

pub fn has_mark(text: Str) -> Bool { marks.any(((mark, _)) => text.contains(mark)) }

// Follows the code in a newsletter as it's read. `code_end` is where the code ends that the text so
// far has begun.
pub type Tracker { source: Str, code_end: Size = 0 }

pub fn Tracker.new(source: Str) -> Tracker { Tracker { source } }

// Reads the run of text at `start..end`. A mark that isn't closed ahead of the next of its kind is
// just text.
pub fn Tracker.read_text(edit self, start: Size, end: Size) {
  for (mark, closing) in marks {
    (ahead, some(_)) = @source[start..end].cut_last_text(mark) else continue
    inside = start + ahead.size + mark.size
    (code, some(_)) = @source[inside..].cut_text(mark).0.cut_text(closing) else continue
    @code_end = max(@code_end, inside + code.size)
  }
}

// Code in the text can seem to hold tags, as `{{ "<br>" }}` does. Nothing is written there.
fn Tracker.is_in_code(self, at: Size) -> Bool { at < @code_end }

// Returns the site of an element that's implied at this offset.
pub fn Tracker.gap_at(self, at: Size) -> Site {
  if @is_in_code(at) { :nowhere(at) } else { :missing_tag(at) }
}

// A start tag's element, and what's to be reported about its code.
pub data Reading { element: Element, problem: Problem? = none }

// Reads the start tag at `start..end`.
pub fn Tracker.read_tag(self, tag: html.Tag, start: Size, end: Size) -> Reading {
  reading = if has_mark(@source[start..end]) {
    read_tag_with_code(@source, tag, start)
  } else {
    Reading { element: elements.from_tag(tag, start, elements.find_site(@source, start)) }
  }

  if not @is_in_code(start) { return reading }
  Reading { element: reading.element.never_styled(), problem: :inside_code }
}

// Even a closing quote may be inside the code, so the only safe place for a new attribute is
// straight after the name. If the name runs into the code, there's none.
fn read_tag_with_code(source: Str, tag: html.Tag, start: Size) -> Reading {
  layout = layout_of(source, start)
  new_style: Site = if has_mark(source[start..layout.name_end]) {
    :nowhere(start)
  } else {
    :inside_tag(layout.name_end)
  }

  site = elements.find_own_style(source, layout.attributes) else new_style
  Reading {
    element: Element { ..elements.from_tag(tag, start, site), width_at: layout.name_end },
    problem: if has_unquoted_code(source, layout) { :unquoted_code } else { none },
  }
}

// Where the parts of a start tag are. Unlike `scan.tag`, this lists a repeated attribute too, since
// its quotes count though a browser ignores it.
data Layout { start: Size, name_end: Size, attributes: List<scan.Attribute>, end: Size }

const between_attributes = ascii_set(" \t\n\r\u{c}/")
const name_ends = ascii_set(" \t\n\r\u{c}/>")

fn layout_of(source: Str, start: Size) -> Layout {
  name_end = start + (source[start..].find_in(name_ends) else panic("the tokenizer found its end"))
  var attributes = List<scan.Attribute>(), at = name_end
  loop {
    at = source.bytes.skip(at, between_attributes)
    if source[at] == '>' { return Layout { start, name_end, attributes, end: at + 1 } }

    (attribute, end) = scan.attribute(source.bytes, at)
    attributes.push(attribute)
    at = end
  }
}

fn has_unquoted_code(source: Str, layout: Layout) -> Bool {
  var outside = layout.start
  for attribute in layout.attributes {
    if not elements.is_quoted(source, attribute) { continue }
    if has_mark(source[outside..attribute.value_start]) { return true }
    outside = attribute.value_end
  }

  has_mark(source[outside..layout.end])
}
