// An element of the newsletter, and the place in the source where its style is written.
import html
import html/scan

pub type Site =
  | attribute(start: Size, end: Size)  // in place of the style attribute that's there
  | inside_tag(at: Size)               // in a new attribute
  | missing_tag(at: Size)              // in a new tag, where HTML implies one such as `<tbody>`
  | nowhere(at: Size)                  // it only counts as a sibling, as a `<style>` does

pub fn Site.at(self) -> Size {
  match self {
    :attribute(at, _) | :inside_tag(at) | :missing_tag(at) | :nowhere(at) => at
  }
}

// `parent` is a position in the list of all elements, where a parent comes before its children and
// siblings are in order. An element of SVG or MathML is foreign. `start` is the offset of the `<`
// that its tag begins with, or would if it had one, while `site` is where its style goes.
// `width_at` is where a new `width` goes, if that mustn't be just ahead of the style.
pub data Element {
  name: Text,
  is_foreign: Bool = false,
  id: Text? = none,
  classes: List<Text> = [],
  attributes: List<(Text, Text)> = [],
  parent: Size? = none,
  start: Size,
  site: Site,
  width_at: Size? = none,
}

// Replaces the source from `start` to `end`.
pub data Edit { start: Size, end: Size, text: Text }

const html_spaces = ascii_set(" \t\n\r\u{c}")

pub fn from_tag(tag: html.Tag, start: Size, site: Site) -> Element {
  classes = (tag.get("class") else "").split_in(html_spaces).filter(class => not class.is_empty())
  Element {
    name: tag.name,
    is_foreign: tag.foreign or tag.name is "svg" | "math",
    id: tag.get("id"),
    classes: classes.map(class => Text(class)),
    attributes: tag.attributes,
    start,
    site,
  }
}

// Finds where the style goes in the start tag that begins at `start`, and holds no template code.
pub fn find_site(source: Str, start: Size) -> Site {
  var attributes = List<scan.Attribute>()
  tag = scan.tag(source.bytes, start + 1, edit attributes)
    else panic("the tokenizer found a whole tag here")
  if find_own_style(source, attributes) is some(site) { return site }

  // Text that's added after an unquoted attribute, such as `href=`, could become its value.
  last =
    attributes.last_where(each => is_quoted(source, each)) else return :inside_tag(tag.name_end)
  :inside_tag(end_of(source, last))
}

// Returns the site of the first `style` among a tag's attributes.
pub fn find_own_style(source: Str, attributes: [scan.Attribute]) -> Site? {
  style = try attributes.first_where(each => {
    source[each.name_start..each.name_end].equals_no_case_ascii("style")
  })

  :attribute(style.name_start, end_of(source, style))
}

pub fn is_quoted(source: Str, attribute: scan.Attribute) -> Bool {
  attribute.value_start > attribute.name_end and source[attribute.value_start - 1] is '"' | '\''
}

fn end_of(source: Str, attribute: scan.Attribute) -> Size {
  if is_quoted(source, attribute) { attribute.value_end + 1 } else { attribute.value_end }
}

// Where the element's style is written, or would be. That can be lines after its `start`, and for
// the body it can be in a late `<body>` tag.
pub fn Element.style_at(self) -> Size { @site.at() }

// `name` is in lower case.
pub fn Element.attribute(self, name: Str) -> Str? {
  (try @attributes.first_where(attribute => attribute.0 == name)).1
}

// Returns the value of the element's own style attribute, unless it's to be left alone.
pub fn Element.style(self) -> Str? {
  if @can_be_styled() { @attribute("style") } else { none }
}

pub fn Element.can_be_styled(self) -> Bool { @site is not :nowhere(_) }

pub fn Element.never_styled(self) -> Element { Element { ..self, site: :nowhere(@style_at()) } }

// Adds the edits that give the element a `width` attribute, a style in place of its own, or both.
// The two can be inserted at the same place, so their order here is their order in the tag.
pub fn Element.write(self, width: Str?, style: Str?, edit edits: List<Edit>) {
  if width is some(value) { edits.push(@add_width(value)) }
  if style is some(css) { edits.push(@restyle(css)) }
}

fn Element.restyle(self, style: Str) -> Edit {
  attribute = "style=\"{style.replace("&", "&amp;").replace("\"", "&quot;")}\""
  match @site {
    :attribute(start, end) => Edit { start, end, text: attribute }
    :inside_tag(at) => Edit { start: at, end: at, text: " {attribute}" }
    :missing_tag(at) => Edit { start: at, end: at, text: "<{@name} {attribute}>" }
    :nowhere(_) => panic("no selector chooses such an element")
  }
}

fn Element.add_width(self, width: Str) -> Edit {
  site: Site = if @width_at is some(at) { :inside_tag(at) } else { @site }
  match site {
    :attribute(at, _) => Edit { start: at, end: at, text: "width=\"{width}\" " }
    :inside_tag(at) => Edit { start: at, end: at, text: " width=\"{width}\"" }
    :missing_tag(_) | :nowhere(_) => panic("an image, a table or a cell has a tag of its own")
  }
}

// The edits mustn't overlap. Insertions at the same place are made in the order that they're given.
pub fn apply(source: Str, edits: [Edit]) -> Text {
  var output = "", done = 0
  for change in edits.sorted_by(change => (change.start, change.end)) {
    output.add(source[done..change.start])
    output.add(change.text)
    done = change.end
  }

  output.add(source[done..])
  output
}
