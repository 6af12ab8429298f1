// A slow, plain model of what a mail program displays, for a small part of HTML and CSS. It's
// written from the rules of CSS, and calls none of the inliner's code.
import html

// The reader's situation. `hovered` and `focused` have positions of elements.
pub data View {
  width: Int = 800,
  is_dark: Bool = false,
  hovered: List<Int> = [],
  focused: Int? = none,
  discards_sheets: Bool = false,
  knows_gradients: Bool = true,
}

// `path` has the positions of the element's ancestors, and then its own.
pub data Node { tag: html.Tag, marks: List<Text>, style: List<Setting>, path: List<Int> }

// A declaration. `text` is without its `!important`.
pub data Setting { text: Text, is_important: Bool }

// A rule, and the at-rules that it's inside.
pub data Block { inside: List<Text>, selectors: List<Text>, body: List<Setting> }

// `outlook_tags` has the tags in the comments for Outlook. `children` has the positions of the
// elements that are directly inside each path, with none for a sheet.
pub data Page {
  nodes: List<Node> = [],
  blocks: List<Block> = [],
  outlook_tags: List<Node> = [],
  children: Map<List<Int>, List<Int?>> = Map(),
}

// A declaration that applies to an element. `selector` is none if it's on the tag.
pub data Origin { selector: Text?, setting: Setting }

// Every element needs an end tag.
pub fn load(source: Str) -> Page {
  var page = Page {}, path = List<Int>(), sheet_media = List<Text>()
  for token in html.tokens(source) {
    match token {
      :start(tag) if tag.name == "style" => {
        sheet_media = if tag.get("media") is some(query) { ["@media {query}"] } else { [] }
        is_in_body = not page.nodes.is_empty()
        if is_in_body { page.children.get_or_insert(path, []).push(none) }
      }
      :text(css) => page.blocks.append(read_blocks(css, sheet_media))
      :start(tag) => {
        var marks = (tag.get("class") else "").words().map(class => ".{class}")
        marks.append([tag.name, "#{tag.get("id") else ""}"])
        page.children.get_or_insert(path, []).push(page.nodes.size)
        path.push(page.nodes.size)
        page.nodes.push(Node { tag, marks, style: read_settings(tag.get("style") else ""), path })
      }
      :end(name) if name != "style" => _ = path.pop()
      :comment(text) if text.starts_with("[if") => page.outlook_tags.append(load(text).nodes)
      else => {}
    }
  }

  page
}

fn read_blocks(css: Str, take open: List<Text>) -> List<Block> {
  var blocks = List<Block>()
  for chunk in css.split('}') {
    parts = chunk.split('{').map(part => Text(part.trim()))
    open.extend(parts[..parts.size - 1])
    prelude = open.pop() else break
    body = read_settings(parts[parts.size - 1])
    selectors = prelude.split(',').map(selector => Text(selector.trim()))
    if not body.is_empty() { blocks.push(Block { inside: open, selectors, body }) }
  }

  blocks
}

fn read_settings(body: Str) -> List<Setting> {
  body.split(';').filter(text => not text.is_blank()).map(text => {
    Setting {
      text: text.replace("!important", "").trim(),
      is_important: text.contains("!important"),
    }
  })
}

// The model ignores what the inliner isn't meant to understand.
pub fn Block.is_understood(self) -> Bool {
  @inside.all(at_rule => at_rule.starts_with("@media"))
    and not ["+ >", "[style", ":empty", "@"].any(sign => @selectors.join(",").contains(sign))
}

pub fn Block.has_further_form(self) -> Bool {
  ["+", "~", "[", "-child", "-of-type", ":not"].any(sign => @selectors.join(",").contains(sign))
}

pub fn Setting.is_understood(self) -> Bool {
  @text.has(':') and not @text.starts_with("*") and not @text.ends_with(" px")
}

// Whether the selector chooses anything, as long as the reader does nothing.
pub fn Page.has_match(self, selector: Str) -> Bool {
  @nodes.any(node => @selects(selector.words().list(), node.path, View {}))
}

// Returns whether the selector chooses each element, if all its states hold.
pub fn Page.selected_by(self, selector: Str) -> List<Bool> {
  stateless = selector.replace(":hover", "").replace(":focus", "")
  @nodes.map(node => @selects(stateless.words().list(), node.path, View {}))
}

// Whether the selector's last part fits a tag in a comment for Outlook.
pub fn Page.fits_outlook_tag(self, selector: Str) -> Bool {
  words = selector.words().list()
  @outlook_tags.any(
    node => marks_of(words[words.size - 1])
      .all(mark => (mark[0] == ':' and mark is not ":hover" | ":focus") or node.has_mark(mark))
  )
}

// Whether the selector chooses an element that has this class, as long as the reader does nothing.
pub fn Page.has_match_in(self, selector: Str, class: Str) -> Bool {
  @nodes.any(node => {
    node.marks.has(".{class}") and @selects(selector.words().list(), node.path, View {})
  })
}

fn View.meets(self, at_rule: Str) -> Bool {
  match at_rule {
    "@media (max-width: 480px)" => @width <= 480
    "@media (max-width: 600px)" => @width <= 600
    "@media (min-width: 900px)" => @width >= 900
    "@media (prefers-color-scheme: dark)" => @is_dark
    else => false
  }
}

// Returns each element's properties.
pub fn Page.display(self, view: View) -> List<Map<Text, Text>> {
  @nodes.map(node => {
    var shown = Map<Text, Text>()
    for origin in @cascade(node, view) { origin.setting.apply(edit shown) }
    shown
  })
}

// Returns the declaration from which an element has a property.
pub fn Page.origin_of(self, position: Int, property: Str, view: View) -> Origin? {
  copy @cascade(@nodes[position], view).last_where(origin => {
    var shown = Map<Text, Text>()
    origin.setting.apply(edit shown)
    shown.has(property)
  })
}

// Returns every declaration that applies, from the weakest to the strongest.
fn Page.cascade(self, node: Node, view: View) -> List<Origin> {
  var all = List<Origin>()
  for block in @blocks {
    if view.discards_sheets or not block.is_understood() { continue }
    if not block.inside.all(at_rule => view.meets(at_rule)) { continue }
    for selector in block.selectors {
      if @selects(selector.words().list(), node.path, view) {
        all.append(block.body.map(setting => Origin { selector, setting }))
      }
    }
  }

  all.sort_by(origin => origin.selector.map(selector => weight(selector)) else 0)
  all.append(node.style.map(setting => Origin { selector: none, setting }))
  all.sort_by(origin => origin.setting.is_important)
  all.retain(origin => view.knows_gradients or not origin.setting.text.contains("gradient("))
  all
}

fn Setting.apply(self, edit shown: Map<Text, Text>) {
  (name, some(value)) = @text.cut(':') else return
  if @is_understood() { set(edit shown, name, value.words().list()) }
}

fn marks_of(compound: Str) -> List<Text> {
  var spaced = "", depth = 0
  for char in compound.chars {
    if depth == 0 and char is '#' | '.' | ':' | '[' { spaced.add(" ") }
    if char is '(' | '[' { depth += 1 }
    if depth > 0 or char is not '>' | '+' | '~' { spaced.push_char(char) }
    if char is ')' | ']' { depth -= 1 }
  }

  spaced.words().map(mark => Text(mark))
}

fn weight(selector: Str) -> Int {
  marks_of(selector).sum(mark => match mark[0] {
    '#' => 10_000
    ':' if mark.starts_with(":not(") => weight(mark[5..mark.size - 1])
    '.' | ':' | '[' => 100
    else => 1
  })
}

fn Page.has_mark(self, position: Int, mark: Str, view: View) -> Bool {
  match mark {
    ":hover" => view.hovered.has(position)
    ":focus" => view.focused == position
    _ if mark.starts_with(":not(") =>
      not marks_of(mark[5..mark.size - 1]).all(inner => @has_mark(position, inner, view))
    _ if mark[0] == ':' => @is_in_position(position, mark)
    else => @nodes[position].has_mark(mark)
  }
}

// A value in a test of an attribute is never empty, and any quotes are single.
fn Node.has_mark(self, mark: Str) -> Bool {
  if mark[0] != '[' { return @marks.has(mark) }

  (left, right) = mark.trim_chars(ascii_set("[]")).cut('=')
  value = @tag.get(left.trim_chars(ascii_set("~|^$*"))) else return false
  wanted = (right else return true).trim_chars("'")
  match left[left.size - 1] {
    '~' => " {value} ".contains(" {wanted} ")
    '|' => "{value}-".starts_with("{wanted}-")
    '^' => "<{value}".contains("<{wanted}")
    '$' => "{value}>".contains("{wanted}>")
    '*' => value.replace(wanted, "") != value
    else => value == wanted
  }
}

fn Page.siblings(self, position: Int) -> List<Int?> {
  path = @nodes[position].path
  @children[path[..path.size - 1]]
}

// The numbers that each formula gives, as far as any element has siblings.
table numbers_of(formula: Str) -> List<Int> {
  "odd"  => [1, 3, 5, 7, 9]
  "even" => [2, 4, 6, 8]
  "2"    => [2]
  "-n+2" => [2, 1]
  "3n-1" => [2, 5, 8]
  "n+3"  => [3, 4, 5, 6, 7, 8, 9]
  else   => [1]
}

fn Page.is_in_position(self, position: Int, mark: Str) -> Bool {
  var counted = @siblings(position)
  if mark.contains("of-type") {
    counted.retain(
      each => each is some(other) and @nodes[other].tag.name == @nodes[position].tag.name
    )
  }

  if mark.contains("only") { return counted.size == 1 }
  if mark.contains("last") { counted.reverse() }
  numbers_of(mark.trim_suffix(")").cut('(').1 else "1")
    .any(number => { number <= counted.size and counted[number - 1] == position })
}

fn Page.selects(self, words: [Str], path: [Int], view: View) -> Bool {
  position = path.last() else return false
  if not marks_of(words[words.size - 1]).all(mark => @has_mark(position, mark, view)) {
    return false
  }

  if words.size == 1 { return true }
  if words[words.size - 2] == ">" {
    return @selects(words[..words.size - 2], path[..path.size - 1], view)
  }

  if words[words.size - 2] is "+" | "~" {
    siblings = @siblings(position)
    earlier = siblings[..siblings.find(position) else panic("an element is its parent's child")]
    return (if words[words.size - 2] == "+" { earlier.last_items(1) } else { earlier }).any(
      each => {
        each is some(other) and @selects(words[..words.size - 2], @nodes[other].path, view)
      }
    )
  }

  for depth in 1..path.size {
    if @selects(words[..words.size - 1], path[..depth], view) { return true }
  }

  false
}

const sides: List<Text> = ["top", "right", "bottom", "left"]

const line_styles: List<Text> = ["solid", "dotted", "dashed", "double", "groove", "none"]

// Applies one declaration, whose value is these words.
pub fn set(edit shown: Map<Text, Text>, name: Str, words: [Str]) {
  match name.split('-').list() {
    ["margin"] | ["padding"] => for side, word in clockwise(words) {
      shown["{name}-{sides[side]}"] = word
    }
    ["border"] => for side in sides { set(edit shown, "border-{side}", words) }
    ["border", aspect] if not sides.has(aspect) => for side, word in clockwise(words) {
      shown["border-{sides[side]}-{aspect}"] = word
    }
    ["border", _] => {
      shown["{name}-width"] = words.first_where(word => word.ends_with("px")) else "medium"
      shown["{name}-style"] = words.first_where(word => line_styles.has(word)) else "none"
      shown["{name}-color"] = words.first_where(word => word.starts_with("#")) else "currentcolor"
    }
    ["background"] => {
      shown["background-color"] =
        words.first_where(word => word.starts_with("#")) else "transparent"
      shown["background-image"] = words.first_where(word => word.has('(')) else "none"
    }
    ["font"] => {
      shown["font-size"] = words[0]
      shown["font-family"] = words[1]
    }
    else => shown[name] = words[0]
  }
}

fn clockwise(words: [Str]) -> List<Text> {
  right = words.get(1) else words[0]
  [words[0], right, words.get(2) else words[0], words.get(3) else right]
}
