// Nests a newsletter's elements as a browser does, with the tags that HTML lets a writer leave out,
// because that's the tree that a selector sees. A tag or some text can imply elements just ahead of
// itself, so each comes with its `gap`, which is the site that those get.
import html
import ./elements { Element, Site }
import ./notices { Notice }
import ./tags

// `position` is the element's place in the list.
data OpenElement { position: Size, name: Text, is_foreign: Bool = false }

// `strays` has the positions of the elements that are moved out in front of a table. `head` and
// `early` wait for the body to begin, and `early` has what a browser has already put inside it.
pub type Builder {
  elements: List<Element> = [],
  open: List<OpenElement> = [],
  strays: Set<Size> = Set(),
  head: Element? = none,
  early: List<Element> = [],
  has_body: Bool = false,
  pub readonly notices: List<Notice> = [],
}

// The html, head and body elements come first, since the head's elements aren't listed.
pub const root = 0
pub const body = 2

pub fn Builder.new() -> Builder { Builder {} }

pub fn Builder.finish(take self) -> List<Element> {
  if @strays.is_empty() { @elements } else { with_strays_moved(@elements, @strays) }
}

// Lists the elements again, with each stray ahead of the table that it was written in.
fn with_strays_moved(tree: [Element], strays: Set<Size>) -> List<Element> {
  var children = List.filled(tree.size, List<Size>())
  for position, element in tree {
    parent = element.parent else continue

    // While a table is open, it's its parent's last child.
    edit siblings = children[parent]
    siblings.insert(if strays.has(position) { siblings.size - 1 } else { siblings.size }, position)
  }

  var ordered = List<Element>(), waiting: List<(Size, Size?)> = [(root, none)]
  while waiting.pop() is some((position, parent)) {
    for child in reverse children[position] { waiting.push((child, ordered.size)) }
    ordered.push(Element { ..tree[position], parent })
  }

  ordered
}

pub fn Builder.is_in_body(self) -> Bool { @has_body or not @early.is_empty() }

pub fn Builder.is_preformatted(self) -> Bool { @open.any(each => each.name is "pre" | "listing") }

fn Builder.begin_root(edit self, gap: Site) {
  if @open.is_empty() { @add(implied("html", gap)) }
}

pub fn Builder.begin_body(edit self, gap: Site) {
  if @has_body { return }
  @begin_root(gap)
  @has_body = true
  @add_unstyled(@head.take() else implied("head", gap))
  @add(implied("body", gap))
  for element in take replace(edit @early, []) { @add_unstyled(element) }
}

pub fn Builder.start_tag(edit self, tag: html.Tag, take element: Element, gap: Site) {
  @begin_root(gap)
  if not tag.foreign {
    if tag.name == "html" { return @merge(root, element) }
    if tag.name == "head" {
      if @head is none { @head = element }
      return
    }

    if tags.metadata.has(tag.name) { return @add_unstyled(element) }
    if tag.name == "noscript" and not @has_body { return }

    @begin_body(gap)
    if tag.name == "body" { return @merge(body, element) }

    @leave_foreign()
    if tags.table_parents(tag.name).is_empty() {
      @close_before(tag.name)
    } else {
      // A browser ignores a cell or a row that's outside any table.
      table_at = @open.find_last_where(each => each.name == "table") else return
      @enter_parent_of(tag.name, table_at, gap)
    }
  }

  is_empty = if element.is_foreign {
    tag.is_self_closing
  } else {
    html.is_void(tag.name) or (tag.name == "form" and tags.table_frame.has(@current().name))
  }

  @add(element)
  if is_empty { _ = @open.pop() }
}

// Closes the SVG and MathML elements that can't hold HTML.
fn Builder.leave_foreign(edit self) {
  while @current().is_foreign and not html.is_integration_tag(@current().name) { _ = @open.pop() }
}

// An `<html>` or `<body>` tag adds to the one element of that name whichever attributes it lacks.
fn Builder.merge(edit self, position: Size, from_tag: Element) {
  edit element = @elements[position]
  if element.id is none { element.id = from_tag.id }
  if element.classes.is_empty() { element.classes = from_tag.classes }
  if element.site is :missing_tag(_) or (element.style() is none and from_tag.style() is not none) {
    element.site = from_tag.site
  }

  lacking = from_tag.attributes.filter(((name, _)) => element.attribute(name) is none)
  element.attributes.append(lacking)
}

fn Builder.current(self) -> read OpenElement { @open[@open.size - 1] }

fn implied(name: Str, gap: Site) -> Element { Element { name, start: gap.at(), site: gap } }

// Adds an element that only counts as a sibling, unless it's in the head. A `</br>` ends the head.
pub fn Builder.add_unstyled(edit self, element: Element) {
  if @has_body {
    @leave_foreign()
    @add(element.never_styled())
    _ = @open.pop()
  } else if element.name == "br" or @is_in_body() {
    @early.push(element)
  }
}

fn Builder.add(edit self, take element: Element) {
  // A group of columns can't hold a `<style>`, say, so its table does.
  element.parent = @open.last_where(each => {
    each.name != "colgroup" or each.is_foreign or element.name is "col" | "template"
  })?.position

  if @table_left_by(element) is some(table) {
    element.parent = @elements[table].parent
    @strays.add(@elements.size)
  }

  @open.push(OpenElement {
    position: @elements.size,
    name: element.name,
    is_foreign: element.is_foreign,
  })

  @elements.push(element)
}

// Returns the position of the table that this element is moved out of, if it can't be where it is.
fn Builder.table_left_by(self, element: Element) -> Size? {
  current = try @open.last()
  if not tags.table_frame.has(current.name) or can_be_in_frame(element) { return none }
  @open.last_where(each => each.name == "table")?.position
}

fn can_be_in_frame(element: Element) -> Bool {
  not tags.table_parents(element.name).is_empty()
    or tags.table_guests.has(element.name)
    or (element.name == "input" and element.attribute("type")?.lower_ascii() == "hidden")
}

// Closes or implies elements until the current one can hold this part of a table.
fn Builder.enter_parent_of(edit self, name: Str, table_at: Size, gap: Site) {
  parents = tags.table_parents(name)
  if @open[table_at..].find_last_where(each => parents.has(each.name)) is some(offset) {
    @open.truncate(table_at + offset + 1)
  } else {
    @enter_parent_of(parents[0], table_at, gap)
    @add(implied(parents[0], gap))
  }
}

// Closes the elements that a start tag ends, as `<li>` ends the item before it.
fn Builder.close_before(edit self, name: Str) {
  match name {
    "li" => _ = @close(each => each == "li", each => holds_items(each))
    "dd" | "dt" => _ = @close(each => each is "dd" | "dt", each => holds_items(each))
    "a" | "button" | "option" => _ = @close(each => each == name, each => tags.scopes.has(each))
    "optgroup" | "hr" => {
      _ = @close(each => each == "option", each => tags.special.has(each))
      _ = @close(each => each == "optgroup", each => tags.special.has(each))
    }
    "rp" | "rt" => if @current().name is "rb" | "rp" | "rt" { _ = @open.pop() }
    "table" => _ = @close(each => each == "table", each => tags.scopes.has(each))
    else => {}
  }

  if tags.blocks.has(name) { _ = @close_paragraph() }
  if tags.is_heading(name) and tags.is_heading(@current().name) { _ = @open.pop() }
}

fn holds_items(name: Str) -> Bool {
  tags.special.has(name) and name is not "address" | "div" | "p"
}

fn Builder.close_paragraph(edit self) -> Bool {
  @close(each => each == "p", each => each == "button" or tags.scopes.has(each))
}

pub fn Builder.end_tag(edit self, name: Str, gap: Site) {
  // A browser takes this for `<br>`.
  if name == "br" { return @add_unstyled(implied(name, gap)) }

  if not @has_body or name is "html" | "body" { return }

  if name == "p" {
    @leave_foreign()

    // A browser makes an empty paragraph of a stray `</p>`, and its margins show.
    if not @close_paragraph() {
      @add(implied("p", gap))
      _ = @open.pop()
    }
  } else if name == "table" or not tags.table_parents(name).is_empty() {
    if @find_open(each => each == name, each => each == "table") is some(depth) {
      @open.truncate(depth)
    }
  } else if tags.is_heading(name) {
    _ = @close(each => tags.is_heading(each), each => tags.scopes.has(each))
  } else if name == "li" {
    _ = @close(each => each == name, each => each is "ol" | "ul" or tags.scopes.has(each))
  } else if tags.special.has(name) or tags.formatting.has(name) {
    _ = @close(each => each == name, each => tags.scopes.has(each))
  } else {
    _ = @close(each => each == name, each => tags.special.has(each))
  }
}

// Returns the depth of the innermost open target, unless a barrier is open inside it.
fn Builder.find_open(self, is_target: fn(Str) -> Bool, is_barrier: fn(Str) -> Bool) -> Size? {
  depth = try @open.find_last_where(each => is_target(each.name) or is_barrier(each.name))
  if is_target(@open[depth].name) { depth } else { none }
}

// Closes what `find_open` finds, and returns false if it finds nothing. Where formatting overlaps
// another element, as in `<b><p></b></p>`, a browser makes copies of it, which have no tags of
// their own to write on. So that's reported, and not imitated.
fn Builder.close(edit self, is_target: fn(Str) -> Bool, is_barrier: fn(Str) -> Bool) -> Bool {
  depth = @find_open(is_target, is_barrier) else return false
  is_cut_short = tags.formatting.has(@open[depth].name)
    and @open[depth..].any(each => tags.special.has(each.name))
  closed = if is_cut_short { List.filled(1, @open.remove(depth)) } else { @open.split_off(depth) }
  for index, each in closed {
    if tags.formatting.has(each.name) and (is_cut_short or index > 0) {
      at = @elements[each.position].style_at()
      @notices.push(Notice { at, problem: :misnested, subject: "<{each.name}>" })
    }
  }

  true
}
