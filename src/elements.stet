// An element of the newsletter, and the place in the source where its style is written.
import html
import html/scan
import ./templates

pub type Site =
  | attribute(start: Size, end: Size)  // in place of the style attribute that's there
  | inside_tag(at: Size)               // in a new attribute
  | missing_tag(at: Size)              // in a new tag, where HTML implies one such as `<tbody>`
  | nowhere(at: Size)                  // it only counts as a sibling, as a `<style>` does

pub fn Site.at(self) -> Size {
  match self {
    :attribute(at, _) | :inside_tag(at) | :missing_tag(at) | :nowhere(at) => at
  }
}

// `parent` is a position in the list of all elements, where a parent comes before its children and
// siblings are in order. An element of SVG or MathML is foreign. `start` is where its tag begins,
// or would if it had one. `holds_code` is true if that tag has a mark of template code.
pub data Element {
  name: Text,
  is_foreign: Bool = false,
  id: Text? = none,
  classes: List<Text> = [],
  attributes: List<(Text, Text)> = [],
  parent: Size? = none,
  start: Size,
  site: Site,
  holds_code: Bool = false,
}

// Replaces the source from `start` to `end`.
pub data Edit { start: Size, end: Size, text: Text }

const html_spaces = ascii_set(" \t\n\r\u{c}")

// `tag` is the start tag that begins at `at`.
pub fn from_tag(source: Str, at: Size, tag: html.Tag) -> Element {
  classes = (tag.get("class") else "").split_in(html_spaces).filter(class => not class.is_empty())
  (site, holds_code) = find_site(source, at)
  Element {
    name: tag.name,
    is_foreign: tag.foreign or tag.name is "svg" | "math",
    id: tag.get("id"),
    classes: classes.map(class => Text(class)),
    attributes: tag.attributes,
    start: at,
    site,
    holds_code,
  }
}

// Also returns whether the tag holds template code.
fn find_site(source: Str, at: Size) -> (Site, Bool) {
  var attributes = List<scan.Attribute>()
  tag = scan.tag(source.bytes, at + 1, edit attributes)
    else panic("the tokenizer found a whole tag here")
  holds_code = templates.has_mark(source[at..tag.end])

  // Text that's added after an unquoted attribute, such as `href=`, could become its value. With
  // template code, even a closing quote may be inside the code.
  var insert_at = tag.name_end
  for attribute in attributes {
    has_quotes = is_quoted(source, attribute)
    end = if has_quotes { attribute.value_end + 1 } else { attribute.value_end }
    if source[attribute.name_start..attribute.name_end].equals_no_case_ascii("style") {
      return (:attribute(attribute.name_start, end), holds_code)
    }

    if has_quotes and not holds_code { insert_at = end }
  }

  if templates.has_mark(source[at..tag.name_end]) { return (:nowhere(at), holds_code) }
  (:inside_tag(insert_at), holds_code)
}

fn is_quoted(source: Str, attribute: scan.Attribute) -> Bool {
  attribute.value_start > attribute.name_end and source[attribute.value_start - 1] is '"' | '\''
}

const between_attributes = ascii_set(" \t\n\r\u{c}/")

// Whether this start tag has template code outside its quoted values. A repeated attribute counts,
// though a browser ignores it.
pub fn has_unquoted_code(tag: Str) -> Bool {
  if not templates.has_mark(tag) { return false }

  var at = tag.find_in(between_attributes) else tag.size - 1, outside = 0
  loop {
    at = tag.bytes.skip(at, between_attributes)
    if tag[at] == '>' { return templates.has_mark(tag[outside..]) }

    (attribute, end) = scan.attribute(tag.bytes, at)
    if is_quoted(tag, attribute) {
      if templates.has_mark(tag[outside..attribute.value_start]) { return true }
      outside = attribute.value_end
    }

    at = end
  }
}

pub fn Element.at(self) -> Size { @site.at() }

// `name` is in lower case.
pub fn Element.attribute(self, name: Str) -> Str? {
  (try @attributes.first_where(attribute => attribute.0 == name)).1
}

// Returns the value of the element's own style attribute, unless it's to be left alone.
pub fn Element.style(self) -> Str? {
  if @can_be_styled() { @attribute("style") } else { none }
}

pub fn Element.can_be_styled(self) -> Bool { @site is not :nowhere(_) }

pub fn Element.never_styled(self) -> Element { Element { ..self, site: :nowhere(@at()) } }

// Adds the edits that give the element a `width` attribute, a style in place of its own, or both.
// The two can be inserted at the same place, so their order here is their order in the tag.
pub fn Element.write(self, width: Str?, style: Str?, edit edits: List<Edit>) {
  if width is some(value) { edits.push(@add_width(value)) }
  if style is some(css) { edits.push(@restyle(css)) }
}

fn Element.restyle(self, style: Str) -> Edit {
  attribute = "style=\"{style.replace("&", "&amp;").replace("\"", "&quot;")}\""
  match @site {
    :attribute(start, end) => Edit { start, end, text: attribute }
    :inside_tag(at) => Edit { start: at, end: at, text: " {attribute}" }
    :missing_tag(at) => Edit { start: at, end: at, text: "<{@name} {attribute}>" }
    :nowhere(_) => panic("no selector chooses such an element")
  }
}

// Returns the edit that puts a `width` just ahead of the style, or straight after the name in a tag
// whose style may be inside template code.
fn Element.add_width(self, width: Str) -> Edit {
  site: Site = if @holds_code { :inside_tag(@start + "<".size + @name.size) } else { @site }
  match site {
    :attribute(at, _) => Edit { start: at, end: at, text: "width=\"{width}\" " }
    :inside_tag(at) => Edit { start: at, end: at, text: " width=\"{width}\"" }
    :missing_tag(_) | :nowhere(_) => panic("an image, a table or a cell has a tag of its own")
  }
}

// The edits mustn't overlap. Insertions at the same place are made in the order that they're given.
pub fn apply(source: Str, edits: [Edit]) -> Text {
  var output = "", done = 0
  for change in edits.sorted_by(change => (change.start, change.end)) {
    output.add(source[done..change.start])
    output.add(change.text)
    done = change.end
  }

  output.add(source[done..])
  output
}
