// Checks that two newsletters differ only in their styles. It reads both afresh, and takes nothing
// on trust from the code that made the edits.
import html { Token }

// Whether the two have the same text, comments, tags and attributes, which include every link.
pub fn is_same(before: Str, after: Str) -> Bool { without_styles(before) == without_styles(after) }

fn without_styles(source: Str) -> List<Token> {
  var content = List<Token>(), is_in_sheet = false
  for token in html.tokenizer(source) {
    if is_in_sheet {
      is_in_sheet = token is not :end(_)
      continue
    }

    match token {
      :start(tag) if tag.name == "style" and not tag.foreign => is_in_sheet = true
      :start(tag) => {
        attributes = tag.attributes.filter(((name, _)) => name != "style")
        if attributes.is_empty() and may_be_added(tag.name) { continue }
        content.push(:start(html.Tag { ..tag, attributes }))
      }
      :text(text) => {
        if edit content.last() is some(:text(run)) { run.add(text) } else { content.push(token) }
      }
      :end(_) | :comment(_) => content.push(token)
    }
  }

  content
}

// These are the tags that HTML implies, and that are written out when they need a style.
fn may_be_added(name: Str) -> Bool { name is "html" | "body" | "tbody" | "tr" | "colgroup" | "p" }

test "styles may change" {
  expect is_same(
    "a<style>b</style>c<table><td style=d><a href=e>",
    `ac<table><tbody style="f"><td><a style="g" href=e>`,
  )
}

test "nothing else may" {
  after = each(
    "<a href=ring>Golf</a><!--c-->",
    "<a href=ring>Gold </a><!--c-->",
    "<a href=rings>Gold</a><!--c-->",
    "<a>Gold</a><!--c-->",
    "<a href=ring></a>Gold<!--c-->",
    "<a href=ring>Gold</a><!--d-->",
    "<a href=ring><style>Gold</a><!--c-->",
    "<a href=ring>Gold</a><!--c--><style></style>s",
  )
  expect not is_same("<a href=ring>Gold</a><!--c-->", after)
}
