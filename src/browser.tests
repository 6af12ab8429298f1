// A slow, plain model of what a mail program displays, for a small part of HTML and CSS. It's
// written from the rules of CSS, and calls none of the inliner's code.
import html

// The reader's situation. When there's hovering, it's over every element.
pub data View { is_narrow: Bool = false, is_hovering: Bool = false, discards_sheets: Bool = false }

data Node { marks: List<Text>, style: Text }
data Block { selector: Text, body: Text }

// Returns each element's properties. Every element needs an end tag.
pub fn display(source: Str, view: View) -> List<Map<Text, Text>> {
  var shown = List<Map<Text, Text>>(), path = List<Node>(), blocks = List<Block>()
  for token in html.tokens(source) {
    match token {
      :text(css) => if not view.discards_sheets { blocks.append(read_blocks(css, view)) }
      :start(tag) if tag.name != "style" => {
        var marks = (tag.get("class") else "").words().map(class => ".{class}")
        marks.append([tag.name, "#{tag.get("id") else ""}"])
        if view.is_hovering { marks.push(":hover") }
        path.push(Node { marks, style: tag.get("style") else "" })
        shown.push(properties_of(path, blocks))
      }
      :end(name) if name != "style" => _ = path.pop()
      else => {}
    }
  }

  shown
}

fn read_blocks(css: Str, view: View) -> List<Block> {
  var blocks = List<Block>(), is_in_media = false
  for chunk in css.split('}') {
    parts = chunk.split('{').list()
    if parts.size == 3 { is_in_media = true }
    if parts.size == 1 { is_in_media = false }
    if parts.size == 1 or (is_in_media and not view.is_narrow) { continue }
    for selector in parts[parts.size - 2].split(',') {
      blocks.push(Block { selector, body: parts[parts.size - 1] })
    }
  }

  blocks
}

// Applies every declaration in turn, from the weakest to the strongest.
fn properties_of(path: [Node], blocks: [Block]) -> Map<Text, Text> {
  var bodies = blocks
    .filter(block => selects(block.selector.words().list(), path))
    .sorted_by(block => weight(block.selector))
    .map(block => block.body)
  bodies.push(path[path.size - 1].style)

  var shown = Map<Text, Text>()
  for is_important in [false, true] {
    for declaration in bodies.join(";").split(';') {
      (name, some(value)) = declaration.cut(':') else continue
      if value.contains("!important") == is_important {
        set(edit shown, name.trim(), value.replace("!important", "").words().list())
      }
    }
  }

  shown
}

fn marks_of(compound: Str) -> List<Text> {
  spaced = compound.replace("#", " #").replace(".", " .").replace(":", " :").replace(">", "")
  spaced.words().map(mark => Text(mark))
}

fn weight(selector: Str) -> Int {
  marks_of(selector).sum(mark => match mark[0] {
    '#' => 10_000
    '.' | ':' => 100
    else => 1
  })
}

fn selects(words: [Str], path: [Node]) -> Bool {
  node = path.last() else return false
  if not marks_of(words[words.size - 1]).all(mark => node.marks.has(mark)) { return false }
  if words.size == 1 { return true }
  if words[words.size - 2] == ">" {
    return selects(words[..words.size - 2], path[..path.size - 1])
  }

  for depth in 1..path.size {
    if selects(words[..words.size - 1], path[..depth]) { return true }
  }

  false
}

const sides: List<Text> = ["top", "right", "bottom", "left"]

const line_styles: List<Text> = ["solid", "dotted", "dashed", "double", "groove", "none"]

// Applies one declaration, whose value is these words.
pub fn set(edit shown: Map<Text, Text>, name: Str, words: [Str]) {
  match name.split('-').list() {
    ["margin"] | ["padding"] => for side, word in clockwise(words) {
      shown["{name}-{sides[side]}"] = word
    }
    ["border"] => for side in sides { set(edit shown, "border-{side}", words) }
    ["border", aspect] if not sides.has(aspect) => for side, word in clockwise(words) {
      shown["border-{sides[side]}-{aspect}"] = word
    }
    ["border", _] => {
      shown["{name}-width"] = words.first_where(word => word.ends_with("px")) else "medium"
      shown["{name}-style"] = words.first_where(word => line_styles.has(word)) else "none"
      shown["{name}-color"] = words.first_where(word => word.starts_with("#")) else "currentcolor"
    }
    ["font"] => {
      shown["font-size"] = words[0]
      shown["font-family"] = words[1]
    }
    else => shown[name] = words[0]
  }
}

fn clockwise(words: [Str]) -> List<Text> {
  right = words.get(1) else words[0]
  [words[0], right, words.get(2) else words[0], words.get(3) else right]
}
