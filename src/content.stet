// Checks that two newsletters differ only in their styles. It reads both afresh, and takes nothing
// on trust from the code that made the edits.
import html { Tag, Token }

// A tag without its style, or a comment. `at` is how much text comes before it.
data Mark { at: Size, token: Token }

data Content { text: Text, marks: List<Mark> }

// Whether `after` has the text, comments, tags and attributes of `before`, which include every
// link. All that it may add is a tag that HTML implies.
pub fn is_same(before: Str, after: Str) -> Bool {
  original = without_styles(html.tokens(before))
  changed = without_styles(html.tokens(after))
  original.text == changed.text and adds_only_implied(original.marks, changed.marks)
}

fn without_styles(tokens: [Token]) -> Content {
  var text = "", marks = List<Mark>(), is_in_sheet = false
  for token in tokens {
    match token {
      :text(run) => if not is_in_sheet { text.add(run) }
      :start(tag) if tag.name == "style" and not tag.foreign => is_in_sheet = true
      :start(tag) => {
        attributes = tag.attributes.filter(((name, _)) => name != "style")
        marks.push(Mark { at: text.size, token: :start(Tag { ..tag, attributes }) })
      }
      :end(_) if is_in_sheet => is_in_sheet = false
      :end(_) | :comment(_) => marks.push(Mark { at: text.size, token })
    }
  }

  Content { text, marks }
}

fn adds_only_implied(before: [Mark], after: [Mark]) -> Bool {
  var found = 0
  for mark in after {
    if found < before.size and before[found] == mark {
      found += 1
    } else if not mark.may_be_implied(before[found..]) {
      return false
    }
  }

  found == before.size
}

// Whether HTML can imply this tag just ahead of the `rest` of the marks. Such a tag is written out
// when it needs a style. Anywhere else, a new `<p>` could cut a paragraph in two.
fn Mark.may_be_implied(self, rest: [Mark]) -> Bool {
  :start(tag) = @token else return false
  if not tag.attributes.is_empty() { return false }
  if tag.name is "html" | "body" { return true }

  next = rest.first() else return false
  next.at == @at and match next.token {
    :start(child) => is_implied_parent(tag.name, child.name)
    :end(name) => tag.name == "p" and name == "p"
    :text(_) | :comment(_) => false
  }
}

table is_implied_parent(parent: Str, child: Str) -> Bool {
  "tbody"    | "tr" or "td" or "th" => true
  "tr"       | "td" or "th"         => true
  "colgroup" | "col"                => true
  _          | _                    => false
}
