import ./nesting { body, root }

// Shows the elements inside one, as in `p(b i)`. An element that has no tag begins with a plus, and
// one that's never styled with a minus.
fn children(document: Document, parent: Size?) -> Text {
  var shown = List<Text>()
  for position, element in document.elements {
    if element.parent != parent { continue }
    mark = match element.site {
      :missing_tag(_) => "+"
      :nowhere(_) => "-"
      :attribute(_, _) | :inside_tag(_) => ""
    }

    inside = children(document, position)
    shown.push(mark + element.name + if inside.is_empty() { "" } else { "({inside})" })
  }

  shown.join(" ")
}

fn outline(source: Str) -> Text { children(parse(source), body) }

fn parse_problems(source: Str) -> List<Problem> {
  parse(source).notices.map(notice => notice.problem)
}

test "html and body are there, with or without their tags" {
  expect children(parse("<!doctype html><html><head><title>a</title></head><body><p>"), none)
    == "html(-head body(p))"
  expect children(parse("<style>a</style> <p>"), none) == "+html(-head +body(p))"
  expect parse("<title>a</title><meta>b").elements[body].site == :missing_tag(22)
  expect parse("").elements.is_empty()
}

test "a space doesn't begin the body, however it's written" {
  space = each("&#32;", "</>\n")
  source = "{space}<!doctype html><p>"
  expect parse(source).elements[body].site == :missing_tag(source.size - 3)
}

test "a late body tag gives its attributes to the body" {
  expect parse("hi<body class=a><body class=b style=c>").elements[body] == Element {
    name: "body",
    classes: ["a"],
    attributes: [("class", "a"), ("style", "c")],
    parent: root,
    start: 0,
    site: :attribute(30, 37),
  }
}

test "end tags may be left out" {
  expect outline("<p>a<br><p>b<div><img></div>") == "p(br) p div(img)"
  expect outline("<ul><li><p>a<li><ul><li>b</ul><li></ul><hr>") == "ul(li(p) li(ul(li)) li) hr"
  expect outline("<dl><dt>a<dd>b<dt>c</dl><h1>a<h2>b</h1><a>a<a>b") == "dl(dt dd dt) h1 h2 a a"
  expect outline("<ruby>a<rp>(<rt>b<rp>)</ruby>") == "ruby(rp rt rp)"
}

test "each end tag that HTML makes optional can be left out, with any of the others" {
  // These have every such element in a body. A `?` marks the tags that are optional.
  parts = each(
    "<select><optgroup><option>?</option><option>?</option>?</optgroup><optgroup>?</optgroup></select>",
    "<select><option>?</option><hr><optgroup><option>?</option>?</optgroup><hr></select>",
    "<ruby><rp>?</rp><rt>?</rt><rt>?</rt><rp>?</rp></ruby>",
    "<ul><li><p>?</p><p>?</p>?</li><li>?</li></ul><dl><dt>?</dt><dd>?</dd><dt>?</dt><dd>?</dd></dl>",
    "<table><caption>?</caption><colgroup><col>?</colgroup><thead>?</thead><tbody>?</tbody></table>",
    "<table><tbody><tr><th>?</th><td>?</td>?</tr><tr>?</tr>?</tbody><tfoot>?</tfoot></table>",
  )
    .split('?')
    .list()

  var shortened = Text(parts[0])
  for part in parts[1..] { shortened.add(each(part, part[part.find_or_end('>') + 1..])) }
  expect outline("{shortened}<b>") == outline("{parts.join("")}<b>")
}

test "a table has its implied parts" {
  expect outline("<table><col><td>a<td><b>b<tr><th><table><tr><td></table><i></table><p>")
    == "table(+colgroup(col) +tbody(+tr(td td(b)) tr(th(table(+tbody(tr(td))) i)))) p"
  expect outline("<table><thead><tr><td><tbody><tr></table>") == "table(thead(tr(td)) tbody(tr))"
}

test "stray tags are treated as a browser treats them" {
  expect outline("<div><table><td></div><b></b></table></div>") == "div(table(+tbody(+tr(td(b)))))"
  expect outline("<table><div><b></b></div><tr></table>") == "div(b) table(+tbody(tr))"
  expect outline("<p><div></div></p><td><span/><i>") == "p div +p span(i)"
  expect outline("<span><div></span><b>") == "span(div(b))"
}

test "comments, scripts and templates hold no elements, and SVG closes its own tags" {
  expect outline("<!--[if mso]><table><![endif]--><script><b></script><template><i></template><p>")
    == "p"
  expect outline("<svg><path/><g><path/></g></svg><svg/><svg><g><p>")
    == "svg(path g(path)) svg svg(g) p"
}

test "what's never styled is still a sibling, unless it's in the head" {
  expect outline("<meta><style></style><p></p><style></style><link><head><title>a</title></br>")
    == "p -style -link -title -br"
  expect outline("<script></script><p><script></script><template><template></template></template>")
    == "p(-script -template)"
  expect outline("</head><style></style><body></body></html><style></style>") == "-style"
  expect outline("<link></br><style></style><p>") == "-br -style p"
}

test "what's astray in a table goes just ahead of it, but for a few tags that stay" {
  expect outline("<hr><table><b></b><tr><td><table><u></u></table></td><i><s></s></i></p><meta>")
    == "hr b i(s) +p -meta table(+tbody(tr(td(u table))))"
  expect outline("<table><col><style></style><form><tr><input type=Hidden><input><td></form>")
    == "input table(+colgroup(col) -style form +tbody(tr(input td)))"
}

test "a stray end tag of a paragraph ends SVG or MathML" {
  expect outline("<math></p>") == "math +p"
  expect outline("<svg><g></p><a>") == "svg(g) +p a"
}

test "a sheet's end tag doesn't close an SVG element of the same name" {
  expect outline("<svg><style><desc><style>a</style><b>") == "svg(style(desc(-style b)))"
}

test "overlapping formatting is reported" {
  expect parse_problems(each("<b><p></b></p>", "<p><b></p>", "<b><i></b></i>")) == [:misnested]
  expect parse_problems("<p><b></b></p><table><td><b></td></table>").is_empty()
}

test "sheets are found, and the ones that can't be inlined are reported" {
  expect parse("<p><style media=print>a</style>").sheets == [
    StyleElement {
      start: 3,
      css_start: 22,
      css_end: 23,
      end: 31,
      media: "print",
      is_removable: true,
      is_in_body: true,
    },
  ]
  expect parse_problems("<link rel=Stylesheet href=a.css><link rel=icon>") == [:linked_sheet]
  expect parse_problems(each("<style type=text/less></style>", "<svg><style></style>", "<style>a"))
    == [:skipped_sheet]
}

type Name =
  | a
  | b
  | body
  | col
  | div
  | html
  | li
  | p
  | span
  | style
  | svg
  | table
  | tbody
  | td
  | template
  | tr

test "in any soup of tags, a parent comes before its children" (soup: List<(Name, Bool)>) {
  source = soup.map(((name, is_end)) => if is_end { "</{name.name}>" } else { "<{name.name}>" })
  for position, element in parse(source.join("")).elements {
    expect if element.parent is some(parent) { parent < position } else { position == root }
  }
}
