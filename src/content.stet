// Checks that two newsletters differ only in their styles, and in any `width` attributes that were
// asked for. It reads both afresh, and takes nothing on trust from the code that made the edits.
import html { Tag, Token }

// A tag without its style, or a comment. `at` is how much text comes before it.
data Mark { at: Size, token: Token }

data Content { text: Text, marks: List<Mark> }

spec fn ends_in_sheet(tokens: [Token]) -> Bool {
  last = tokens.last() else return false
  if last is :start(tag) and tag.name == "style" and not tag.foreign { return true }
  last is not :end(_) and ends_in_sheet(tokens[..tokens.size - 1])
}

// All the text that isn't a style sheet.
spec fn text_of(tokens: [Token]) -> [u8] {
  last = tokens.last() else return []
  earlier = tokens[..tokens.size - 1]
  if last is :text(run) and not ends_in_sheet(earlier) { return text_of(earlier) + run.bytes }
  text_of(earlier)
}

// A `<base>` is part of every relative address.
spec fn is_link(token: Token) -> Bool { token is :start(tag) and tag.name is "a" | "area" | "base" }

spec fn address_of(token: Token) -> [(Text, Text)] {
  :start(tag) = token else return []
  tag.attributes.filter(attribute => attribute.0 == "href")
}

spec fn addresses_of(tokens: [Token]) -> [[(Text, Text)]] {
  tokens.filter(token => is_link(token)).map(token => address_of(token))
}

spec fn count_tags(tokens: [Token], name: Str) -> Int {
  tokens.count(token => token is :start(tag) and tag.name == name)
}

// The start tags other than a sheet's, without their styles.
pub spec fn tags_of(tokens: [Token]) -> [Tag] {
  last = tokens.last() else return []
  earlier = tags_of(tokens[..tokens.size - 1])
  :start(tag) = last else return earlier
  if tag.name == "style" and not tag.foreign { return earlier }
  earlier + [Tag { ..tag, attributes: tag.attributes.filter(attribute => attribute.0 != "style") }]
}

// Whether it has just the attributes that it had, or else those and a `width` that it lacked.
spec fn is_kept_as(before: Tag, after: Tag, may_add_widths: Bool) -> Bool {
  after.name == before.name
    and (after.attributes == before.attributes
      or (may_add_widths
        and after.attributes.filter(attribute => attribute.0 != "width") == before.attributes))
}

// Whether each tag is still there, in its order. Any other has no attributes.
pub spec fn keeps_attributes(before: [Tag], after: [Tag], may_add_widths: Bool) -> Bool {
  decreases after.size

  last = after.last() else return before.is_empty()
  earlier = after[..after.size - 1]
  (last.attributes.is_empty() and keeps_attributes(before, earlier, may_add_widths))
    or (before.last() is some(original)
      and is_kept_as(original, last, may_add_widths)
      and keeps_attributes(before[..before.size - 1], earlier, may_add_widths))
}

// What a reader would notice: the same text, the same addresses in the same order, and no fewer
// paragraphs, rows or other elements.
pub spec fn reads_the_same(before: [Token], after: [Token]) -> Bool {
  text_of(after) == text_of(before)
    and addresses_of(after) == addresses_of(before)
    and every name: Text {
      name == "style" or count_tags(after, name) >= count_tags(before, name)
    }
}

// Whether `after` has the text, comments, tags and attributes of `before`, which include every
// link. All that it may add is a tag that HTML implies, and a `width` if `may_add_widths` is true.
pub fn is_same(before: Str, after: Str, may_add_widths: Bool = false) -> Bool {
  claim if result { reads_the_same(html.tokens(before), html.tokens(after)) }
  claim if result {
    keeps_attributes(tags_of(html.tokens(before)), tags_of(html.tokens(after)), may_add_widths)
  }

  claim if before == after { result }

  original = without_styles(html.tokens(before))
  changed = without_styles(html.tokens(after))
  original.text == changed.text and adds_only_implied(original.marks, changed.marks, may_add_widths)
}

spec fn tokens_of(marks: [Mark]) -> [Token] { marks.map(mark => mark.token) }

spec fn tags_in(marks: [Mark]) -> [Tag] {
  last = marks.last() else return []
  earlier = tags_in(marks[..marks.size - 1])
  if last.token is :start(tag) { earlier + [tag] } else { earlier }
}

fn without_styles(tokens: [Token]) -> Content {
  claim result.text.bytes == text_of(tokens)
  claim tags_in(result.marks) == tags_of(tokens)
  claim addresses_of(tokens_of(result.marks)) == addresses_of(tokens)
  claim every name: Text {
    name == "style" or count_tags(tokens_of(result.marks), name) == count_tags(tokens, name)
  }

  var text = "", marks = List<Mark>(), is_in_sheet = false
  for index, token in tokens {
    invariant is_in_sheet == ends_in_sheet(tokens[..index])
    invariant text.bytes == text_of(tokens[..index])
    invariant tags_in(marks) == tags_of(tokens[..index])
    invariant addresses_of(tokens_of(marks)) == addresses_of(tokens[..index])
    invariant every name: Text {
      name == "style" or count_tags(tokens_of(marks), name) == count_tags(tokens[..index], name)
    }

    match token {
      :text(run) => if not is_in_sheet { text.add(run) }
      :start(tag) if tag.name == "style" and not tag.foreign => is_in_sheet = true
      :start(tag) => {
        attributes = tag.attributes.filter(((name, _)) => name != "style")
        prove attributes.filter(attribute => attribute.0 == "href") == address_of(token)
        marks.push(Mark { at: text.size, token: :start(Tag { ..tag, attributes }) })
      }
      :end(_) if is_in_sheet => is_in_sheet = false
      :end(_) | :comment(_) => marks.push(Mark { at: text.size, token })
    }
  }

  Content { text, marks }
}

fn adds_only_implied(before: [Mark], after: [Mark], may_add_widths: Bool) -> Bool {
  claim if result {
    addresses_of(tokens_of(after)) == addresses_of(tokens_of(before))
  }

  claim if result {
    every name: Text {
      count_tags(tokens_of(after), name) >= count_tags(tokens_of(before), name)
    }
  }

  claim if result {
    keeps_attributes(tags_in(before), tags_in(after), may_add_widths)
  }

  claim if before == after { result }

  var found = 0
  for index, mark in after {
    invariant if before == after { found == index }
    invariant keeps_attributes(tags_in(before[..found]), tags_in(after[..index]), may_add_widths)
    invariant addresses_of(tokens_of(after[..index])) == addresses_of(tokens_of(before[..found]))
    invariant every name: Text {
      count_tags(tokens_of(after[..index]), name) >= count_tags(tokens_of(before[..found]), name)
    }

    if found < before.size
        and (before[found] == mark or (may_add_widths and mark.adds_width_to(before[found]))) {
      found += 1
    } else if not mark.may_be_implied(before[found..]) {
      return false
    }
  }

  found == before.size
}

// Whether this is the `original` image, table or cell, which had no `width`, with one added.
fn Mark.adds_width_to(self, original: Mark) -> Bool {
  :start(tag) = @token else return false
  attributes = tag.attributes.filter(((name, _)) => name != "width")
  tag.name is "img" | "table" | "td" | "th"
    and original == Mark { at: @at, token: :start(Tag { ..tag, attributes }) }
}

// Whether HTML can imply this tag just ahead of the `rest` of the marks. Such a tag is written out
// when it needs a style. Anywhere else, a new `<p>` could cut a paragraph in two.
fn Mark.may_be_implied(self, rest: [Mark]) -> Bool {
  :start(tag) = @token else return false
  if not tag.attributes.is_empty() { return false }
  if tag.name is "html" | "body" { return true }

  next = rest.first() else return false
  next.at == @at and match next.token {
    :start(child) => is_implied_parent(tag.name, child.name)
    :end(name) => tag.name == "p" and name == "p"
    :text(_) | :comment(_) => false
  }
}

table is_implied_parent(parent: Str, child: Str) -> Bool {
  "tbody"    | "tr" or "td" or "th" => true
  "tr"       | "td" or "th"         => true
  "colgroup" | "col"                => true
  _          | _                    => false
}
