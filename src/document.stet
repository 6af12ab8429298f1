// Finds a newsletter's elements and style sheets. Elements are nested as a browser nests them, with
// the tags that HTML lets a writer leave out, because that's the tree that a selector sees.
import html
import html/editing { Span }
import ./elements { Element }
import ./notices { Notice, Problem }
import ./outlook { Conditions }
import ./overruling { UnreadCss }
import ./tags
import ./templates

// A `<style>` element, which is at `start..end`. Its text is at `css_start..css_end`.
// It's removable if the text on either side of it would mean the same without it. `condition` is
// the one of Outlook's that it's under, if any.
pub data StyleElement {
  start: Size,
  css_start: Size,
  css_end: Size,
  end: Size,
  media: Text,
  condition: Text? = none,
  is_removable: Bool,
  is_in_body: Bool,
}

// `hidden` has the start tags in Outlook's comments. Their nesting can't be known, so they have no
// parents, and they're never written on. `unread_sheets` has the sheets in those comments, and any
// others that are CSS and aren't inlined.
pub data Document {
  elements: List<Element> = [],
  hidden: List<Element> = [],
  sheets: List<StyleElement> = [],
  unread_sheets: List<UnreadCss> = [],
  conditions: Conditions = Conditions(),
  notices: List<Notice> = [],
}

// `position` is the element's place in the document's list.
data OpenElement { position: Size, name: Text, is_foreign: Bool = false }

// `strays` has the positions of the elements that are moved out in front of a table. `head` and
// `early` wait for the body to begin, and `early` has what a browser has already put inside it.
// `code_end` is where the template code ends that the text so far has begun.
type Builder {
  source: Str,
  document: Document = Document {},
  open: List<OpenElement> = [],
  strays: Set<Size> = Set(),
  head: Element? = none,
  early: List<Element> = [],
  has_body: Bool = false,
  code_end: Size = 0,
}

// The html, head and body elements come first, since the head's elements aren't listed.
const root = 0
const body = 2

pub fn parse(source: Str) -> Document {
  var builder = Builder { source }, template_depth = 0, is_in_metadata = false
  spans = find_spans(source)
  for index, span in spans {
    builder.document.conditions.pass(source, span)
    if outlook.is_conditional_comment(source, span) { builder.look_inside(span) }

    // A template's contents aren't part of the document.
    if span.is_start_tag("template") and span.token is :start(tag) {
      if template_depth == 0 {
        builder.add_unstyled(elements.from_tag(source, span.lo, tag))
      }

      template_depth += 1
    }

    if template_depth > 0 {
      if span.is_end_tag("template") { template_depth -= 1 }
      continue
    }

    match span.token {
      :start(tag) => {
        builder.look_for_code(span.lo, span.hi)
        builder.look_for_sheet(tag, spans[index..])
        builder.start_tag(tag, span.lo)
        is_in_metadata = tags.metadata_with_text.has(tag.name) and not tag.foreign
      }
      :end(_) if is_in_metadata => is_in_metadata = false
      :end(name) => builder.end_tag(name, span.lo)
      :text(run) => if not is_in_metadata and not run.is_blank() {
        builder.begin_body(span.lo)
        builder.code_end = max(builder.code_end, templates.end_of_code(source, span.lo, span.hi))
      }
      :comment(_) => {}
    }
  }

  var document = take builder.document
  if not builder.strays.is_empty() {
    document.elements = with_strays_moved(document.elements, builder.strays)
  }

  document
}

// Lists the elements again, with each stray ahead of the table that it was written in.
fn with_strays_moved(tree: [Element], strays: Set<Size>) -> List<Element> {
  var children = List.filled(tree.size, List<Size>())
  for position, element in tree {
    parent = element.parent else continue

    // While a table is open, it's its parent's last child.
    edit siblings = children[parent]
    siblings.insert(if strays.has(position) { siblings.size - 1 } else { siblings.size }, position)
  }

  var ordered = List<Element>(), waiting: List<(Size, Size?)> = [(root, none)]
  while waiting.pop() is some((position, parent)) {
    for child in reverse children[position] { waiting.push((child, ordered.size)) }
    ordered.push(Element { ..tree[position], parent })
  }

  ordered
}

// The tokenizer ignores `</>`, and counts it as part of whatever follows. The span of a start tag
// or a comment has to begin with the thing itself, since it's read again from there.
fn find_spans(source: Str) -> List<Span> {
  var spans = editing.spans_of(source)
  for edit span in spans {
    while span.token is :start(_) | :comment(_) and source[span.lo..].starts_with("</>") {
      span.lo += 3
    }
  }

  spans
}

fn Builder.look_inside(edit self, comment: Span) {
  start = comment.lo + "<!--".size
  inside = @source[start..comment.hi]
  spans = find_spans(inside)
  var sheets = List<Text>()
  for index, span in spans {
    :start(tag) = span.token else continue
    @document.hidden.push(elements.from_tag(@source, start + span.lo, tag))
    @look_for_code(start + span.lo, start + span.hi)
    if tag.name == "style" { sheets.push(text_after(inside, spans[index..])) }
  }

  if not sheets.is_empty() {
    subject = @source[comment.lo..comment.hi]
    @report(comment.lo, :outlook_sheet, subject)
    @document.unread_sheets.push(UnreadCss { at: comment.lo, subject, pieces: sheets })
  }
}

// Returns the text between the first of these spans and the next tag.
fn text_after(source: Str, spans: [Span]) -> Str {
  next = spans[1..].first_where(span => span.token is :start(_) | :end(_))
  source[spans[0].hi..next?.lo else source.size]
}

// The start tag is at `start..end`.
fn Builder.look_for_code(edit self, start: Size, end: Size) {
  if start < @code_end {
    @report(start, :inside_code, @source[start..end])
  } else if elements.has_unquoted_code(@source[start..end]) {
    @report(start, :unquoted_code, @source[start..end])
  }
}

// Nothing is written on a tag that's a part of some template code, as in `{{ "<br>" }}`.
fn Builder.spare_code(self, take element: Element) -> Element {
  if element.start < @code_end { element.never_styled() } else { element }
}

// `spans` begins with `tag`.
fn Builder.look_for_sheet(edit self, tag: html.Tag, spans: [Span]) {
  start = spans[0].lo
  css_start = spans[0].hi
  if tag.name == "link" and (tag.get("rel") else "").lower_ascii().words().has("stylesheet") {
    @report(start, :linked_sheet, @source[start..css_start])
  }

  if tag.name != "style" { return }

  is_css = (tag.get("type") else "").lower_ascii() is "" | "text/css"
  if is_css
      and not tag.foreign
      and spans.first_where(span => span.is_end_tag("style")) is some(last) {
    media = tag.get("media") else ""
    @document.sheets.push(StyleElement {
      start,
      css_start,
      css_end: last.lo,
      end: last.hi,
      media,
      condition: @document.conditions.current,
      is_removable: @is_removable(start, last.hi),
      is_in_body: @is_in_body(),
    })
  } else {
    subject = @source[start..css_start]
    @report(start, :skipped_sheet, subject)
    if is_css {
      pieces: List<Text> = [text_after(@source, spans)]
      @document.unread_sheets.push(UnreadCss { at: start, subject, pieces })
    }
  }
}

const byte_order_mark = "\u{feff}"

// Taking an element out of `&am<style></style>p;` would change the text. So would moving a line
// break to the start of a `<pre>`, or a byte order mark to the start of the file.
fn Builder.is_removable(self, start: Size, end: Size) -> Bool {
  before = @source[..start].trim_prefix(byte_order_mark)
  before.bytes.last() is none | some('>' | ' ' | '\t' | '\n')
    and not @source[end..].starts_with(byte_order_mark)
    and not @open.any(each => each.name is "pre" | "listing")
}

fn Builder.report(edit self, at: Size, problem: Problem, subject: Str) {
  @document.notices.push(Notice { at, problem, subject })
}

fn Builder.is_in_body(self) -> Bool { @has_body or not @early.is_empty() }

fn Builder.begin_root(edit self, at: Size) {
  if @open.is_empty() { @add_implied("html", at) }
}

fn Builder.begin_body(edit self, at: Size) {
  if @has_body { return }
  @begin_root(at)
  @has_body = true
  @add_unstyled(@head.take() else Element { name: "head", start: at, site: :nowhere(at) })
  @add_implied("body", at)
  for element in take replace(edit @early, []) { @add_unstyled(element) }
}

fn Builder.start_tag(edit self, tag: html.Tag, at: Size) {
  element = @spare_code(elements.from_tag(@source, at, tag))
  @begin_root(at)
  if not tag.foreign {
    if tag.name == "html" { return @merge(root, element) }
    if tag.name == "head" {
      if @head is none { @head = element }
      return
    }

    if tags.metadata.has(tag.name) { return @add_unstyled(element) }
    if tag.name == "noscript" and not @has_body { return }

    @begin_body(at)
    if tag.name == "body" { return @merge(body, element) }

    @leave_foreign()
    if tags.table_parents(tag.name).is_empty() {
      @close_before(tag.name)
    } else {
      // A browser ignores a cell or a row that's outside any table.
      table_at = @open.find_last_where(each => each.name == "table") else return
      @enter_parent_of(tag.name, table_at, at)
    }
  }

  is_empty = if element.is_foreign {
    tag.is_self_closing
  } else {
    html.is_void(tag.name) or (tag.name == "form" and tags.table_frame.has(@current().name))
  }

  @add(element)
  if is_empty { _ = @open.pop() }
}

// Closes the SVG and MathML elements that can't hold HTML.
fn Builder.leave_foreign(edit self) {
  while @current().is_foreign and not html.is_integration_tag(@current().name) { _ = @open.pop() }
}

// An `<html>` or `<body>` tag adds to the one element of that name whichever attributes it lacks.
fn Builder.merge(edit self, position: Size, from_tag: Element) {
  edit element = @document.elements[position]
  if element.id is none { element.id = from_tag.id }
  if element.classes.is_empty() { element.classes = from_tag.classes }
  if element.site is :missing_tag(_) or (element.style() is none and from_tag.style() is not none) {
    element.site = from_tag.site
  }

  lacking = from_tag.attributes.filter(((name, _)) => element.attribute(name) is none)
  element.attributes.append(lacking)
}

fn Builder.current(self) -> read OpenElement { @open[@open.size - 1] }

fn Builder.add_implied(edit self, name: Str, at: Size) {
  @add(@spare_code(Element { name, start: at, site: :missing_tag(at) }))
}

// Adds an element that only counts as a sibling, unless it's in the head. A `</br>` ends the head.
fn Builder.add_unstyled(edit self, element: Element) {
  if @has_body {
    @leave_foreign()
    @add(element.never_styled())
    _ = @open.pop()
  } else if element.name == "br" or @is_in_body() {
    @early.push(element)
  }
}

fn Builder.add(edit self, take element: Element) {
  // A group of columns can't hold a `<style>`, say, so its table does.
  element.parent = @open.last_where(each => {
    each.name != "colgroup" or each.is_foreign or element.name is "col" | "template"
  })?.position

  if @table_left_by(element) is some(table) {
    element.parent = @document.elements[table].parent
    @strays.add(@document.elements.size)
  }

  @open.push(OpenElement {
    position: @document.elements.size,
    name: element.name,
    is_foreign: element.is_foreign,
  })

  @document.elements.push(element)
}

// Returns the position of the table that this element is moved out of, if it can't be where it is.
fn Builder.table_left_by(self, element: Element) -> Size? {
  current = try @open.last()
  if not tags.table_frame.has(current.name) or can_be_in_frame(element) { return none }
  @open.last_where(each => each.name == "table")?.position
}

fn can_be_in_frame(element: Element) -> Bool {
  not tags.table_parents(element.name).is_empty()
    or tags.table_guests.has(element.name)
    or (element.name == "input" and element.attribute("type")?.lower_ascii() == "hidden")
}

// Closes or implies elements until the current one can hold this part of a table.
fn Builder.enter_parent_of(edit self, name: Str, table_at: Size, at: Size) {
  parents = tags.table_parents(name)
  if @open[table_at..].find_last_where(each => parents.has(each.name)) is some(offset) {
    @open.truncate(table_at + offset + 1)
  } else {
    @enter_parent_of(parents[0], table_at, at)
    @add_implied(parents[0], at)
  }
}

// Closes the elements that a start tag ends, as `<li>` ends the item before it.
fn Builder.close_before(edit self, name: Str) {
  match name {
    "li" => _ = @close(each => each == "li", each => holds_items(each))
    "dd" | "dt" => _ = @close(each => each is "dd" | "dt", each => holds_items(each))
    "a" | "button" | "option" => _ = @close(each => each == name, each => tags.scopes.has(each))
    "optgroup" | "hr" => {
      _ = @close(each => each == "option", each => tags.special.has(each))
      _ = @close(each => each == "optgroup", each => tags.special.has(each))
    }
    "rp" | "rt" => if @current().name is "rb" | "rp" | "rt" { _ = @open.pop() }
    "table" => _ = @close(each => each == "table", each => tags.scopes.has(each))
    else => {}
  }

  if tags.blocks.has(name) { _ = @close_paragraph() }
  if tags.is_heading(name) and tags.is_heading(@current().name) { _ = @open.pop() }
}

fn holds_items(name: Str) -> Bool {
  tags.special.has(name) and name is not "address" | "div" | "p"
}

fn Builder.close_paragraph(edit self) -> Bool {
  @close(each => each == "p", each => each == "button" or tags.scopes.has(each))
}

fn Builder.end_tag(edit self, name: Str, at: Size) {
  // A browser takes this for `<br>`.
  if name == "br" {
    return @add_unstyled(Element { name, start: at, site: :nowhere(at) })
  }

  if not @has_body or name is "html" | "body" { return }

  if name == "p" {
    @leave_foreign()

    // A browser makes an empty paragraph of a stray `</p>`, and its margins show.
    if not @close_paragraph() {
      @add_implied("p", at)
      _ = @open.pop()
    }
  } else if name == "table" or not tags.table_parents(name).is_empty() {
    if @find_open(each => each == name, each => each == "table") is some(depth) {
      @open.truncate(depth)
    }
  } else if tags.is_heading(name) {
    _ = @close(each => tags.is_heading(each), each => tags.scopes.has(each))
  } else if name == "li" {
    _ = @close(each => each == name, each => each is "ol" | "ul" or tags.scopes.has(each))
  } else if tags.special.has(name) or tags.formatting.has(name) {
    _ = @close(each => each == name, each => tags.scopes.has(each))
  } else {
    _ = @close(each => each == name, each => tags.special.has(each))
  }
}

// Returns the depth of the innermost open target, unless a barrier is open inside it.
fn Builder.find_open(self, is_target: fn(Str) -> Bool, is_barrier: fn(Str) -> Bool) -> Size? {
  depth = try @open.find_last_where(each => is_target(each.name) or is_barrier(each.name))
  if is_target(@open[depth].name) { depth } else { none }
}

// Closes what `find_open` finds, and returns false if it finds nothing. Where formatting overlaps
// another element, as in `<b><p></b></p>`, a browser makes copies of it, which have no tags of
// their own to write on. So that's reported, and not imitated.
fn Builder.close(edit self, is_target: fn(Str) -> Bool, is_barrier: fn(Str) -> Bool) -> Bool {
  depth = @find_open(is_target, is_barrier) else return false
  is_cut_short = tags.formatting.has(@open[depth].name)
    and @open[depth..].any(each => tags.special.has(each.name))
  closed = if is_cut_short { List.filled(1, @open.remove(depth)) } else { @open.split_off(depth) }
  for index, each in closed {
    if tags.formatting.has(each.name) and (is_cut_short or index > 0) {
      @report(@document.elements[each.position].at(), :misnested, "<{each.name}>")
    }
  }

  true
}
