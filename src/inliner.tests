import ./helpers { inlined, problems, with_sheet }
import ./notices { Problem }

test "the winner is chosen by importance, then specificity, then order" {
  tag = "<p id=a class=b>"
  expect inlined(`p{top:1} p{top:2}`, tag) == `<p style="top: 2" id=a class=b>`
  expect inlined(`#a{top:1} p.b.b{top:2}`, tag) == `<p style="top: 1" id=a class=b>`
  expect inlined(`*{top:1!important} #a{top:2}`, tag)
    .ends_with(`<p style="top: 1 !important" id=a class=b>`)
}

test "a rule counts once, as its most specific selector that matches" {
  expect inlined(`p, #a, #z, #a {top:1} .b{top:2}`, "<p id=a class=b>")
    == `<p style="top: 1" id=a class=b>`
  expect inlined(`p, #z {top:1} .b{top:2}`, "<p class=b>") == `<p style="top: 2" class=b>`
}

test "a later sheet beats an earlier one, wherever it is" {
  expect inlined(`p{top:1}`, `<p>a</p><style>p{top:2}</style>`) == `<p style="top: 2">a</p>`
}

test "a tag that gains nothing is left exactly as it was" {
  body = `<P STYLE='TOP:2;' >a &amp b</p><!-- <p> --><b style=top:1;top:2>`
  expect inlined(`p{top:1}`, body) == body
}

test "an element with no tag gets one, and the head gets no styles" {
  expect inlined(`tbody, tr {top:1}`, "<table><td>a</table>")
    == `<table><tbody style="top: 1"><tr style="top: 1"><td>a</table>`
  expect inlined(`*{top:1}`, "<title>a</title>b")
    == `<html style="top: 1"><title>a</title><body style="top: 1">b`
}

test "a sheet or a script in the body gets no style, and doesn't count as a match" {
  body = "<p><script style=oops></script></br></p>"
  expect inlined(`p > *{top:1} head{top:2}`, body) == body
  expect problems(with_sheet(`p > *{top:1} head{top:2}`, body)) == [:unused_rule, :unused_rule]
}

test "rules for screen width and hovering stay in the sheet" {
  css = `a, a:hover {top:1} @media (max-width:600px) { a, .none {left:1} }`
  expect inlined(css, "<a>") == """
    <style>
    a:hover \{ top: 1 !important }
    @media (max-width:600px) \{
      a, .none \{ left: 1 }
    }
    </style><a style="top: 1">
    """
  expect problems(with_sheet(css, "<a>")).is_empty()

  for_print = `<style media=print>a{top:1}</style><a>`
  expect inline_styles(for_print).html == for_print
}

test "a sheet that's for every screen is inlined, however its media are listed" {
  for media in ["screen, print", "print,SCREEN", "screen, projection", "only screen", "all", " "] {
    expect inline_styles("<style media='{media}'>p\{top:1}</style><p>").html == `<p style="top: 1">`
  }

  for media in ["print", "not screen", "screen and (max-width: 9px)", "(hover)", "scren", "tv"] {
    source = "<style media='{media}'>p\{top:1}</style><p>"
    expect inline_styles(source).html == source
  }
}

test "what isn't understood is kept and reported, and the rest is inlined" {
  css = `p:empty{top:1} p{left:1; color red}`
  expect inlined(css, "<p>")
    == "<style>\np:empty\{top:1}\np \{ color red }\n</style><p style=\"left: 1\">"
  expect problems(with_sheet(css, "<p style=oops>"))
    == [:unread_rule, :unread_declaration, :unread_declaration]
}

test "a misspelled value is kept and reported, and the good one still wins" {
  (good, bad) = each(
    ("color: gold", "color: glod"),
    ("margin: 1px", "margin: 10pz"),
    ("border: 1px solid", "border: 1px soild"),
    ("font-size: 9px", "font-size: 14 px"),
    ("text-align: right", "text-align: centre"),
  )
  css = "p\{{good}} .a\{{bad}}"
  expect inlined(css, "<p class=a>")
    == "<style>\n.a \{ {bad} }\n</style><p style=\"{good}\" class=a>"
  expect problems(with_sheet(css, "<p class=a>")) == [:unread_declaration]
  expect inlined("p\{{good}}", "<p style='{bad}'>") == "<p style=\"{good}; {bad}\">"
}

test "a rule that matches nothing is dropped and reported, or else kept on request" {
  source = `<style>#outlook a, p {top:1} .old {top:2}</style><p>`
  expect inline_styles(source).html == `<p style="top: 1">`
  expect inline_styles(source).notices
    == [Notice { at: 29, problem: :unused_rule, subject: `.old { top: 2 }` }]
  expect inline_styles(source, keep_unused: true) == Outcome {
    html: "<style>\n#outlook a \{ top: 1 }\n.old \{ top: 2 }\n</style><p style=\"top: 1\">",
    notices: [],
  }
}

test "an emptied sheet stays if its removal would change the text" {
  expect inline_styles(`&am<style>i{}</style>p;`).html == "&am<style>\n</style>p;"
  expect inline_styles(`<pre><style>i{}</style>` + "\na").html == "<pre><style>\n</style>\na"
  expect inline_styles("<style>i\{}</style>\u{feff}").html == "<style>\n</style>\u{feff}"
  expect inline_styles("\u{feff}<style>i\{}</style>a").html == "\u{feff}a"
}

test "an empty end tag isn't taken for the tag after it" {
  expect inlined(`p{top:1}`, "</></><p>") == `</></><p style="top: 1">`
}

const scraps: List<Text> = [
  "<style>",
  "</style>",
  `<style>*{top:"&<"}</style>`,
  `<style>a{top:1}a:hover{top:2}</style>`,
  "<style>i\{}</style>",
  "*\{left:0}",
  "@media x\{",
  "\{",
  "}",
  "/*",
  "*/",
  "\\",
  "'",
  "\"",
  ";",
  "<",
  ">",
  "</",
  "</>",
  "<!--",
  "-->",
  "<!--[if mso]>",
  "<![if !mso]>",
  "<![endif]",
  "&am",
  "p;",
  "\r",
  "\n",
  " ",
  "é",
  "\u{feff}",
  "\u{0}",
  "<a href=",
  "<a href='x'",
  " style=",
  " style='top:2;",
  "/",
  "<p>",
  "</p>",
  "<table>",
  "<td>",
  "<col>",
  "</table>",
  "<svg>",
  "</svg>",
  "<desc>",
  "<![CDATA[",
  "<pre>",
  "<title>",
  "</title>",
  "<script>",
  "<textarea>",
  "<template>",
  "<body>",
  "<html>",
  "<plaintext>",
  "<noscript>",
  "<select>",
  "<math>",
  "</br>",
  "<form>",
  "<img",
  " width",
  `{{`,
  `}}`,
]

// Lists the elements in order, with their depths. It can leave out the sheets. It leaves out the
// root, which isn't listed in a newsletter that has no tags.
fn nesting(source: Str, with_sheets: Bool = false) -> List<(Text, Int)> {
  var depths = List<Int>(), listed = List<(Text, Int)>()
  for element in document.parse(source).elements {
    depth = if element.parent is some(parent) { depths[parent] + 1 } else { 0 }
    depths.push(depth)
    is_sheet = element.name == "style" and not element.can_be_styled()
    if depth > 0 and (with_sheets or not is_sheet) { listed.push((element.name, depth)) }
  }

  listed
}

// A tag that's added has to be that of an element which was there already.
fn check_content(source: Str) {
  output = inline_styles(source).html
  expect content.is_same(source, output)
  expect nesting(output) == nesting(source)

  // Every image, table and cell is offered a width attribute.
  wide = "<style>*\{width:1px}</style>{source}"
  expect nesting(inline_styles(wide, width_attributes: true).html) == nesting(wide)

  // While a rule that counts siblings stays, no element comes, goes or moves.
  counting = "<style>:nth-child(2):hover\{top:0}</style>{source}"
  expect nesting(inline_styles(counting).html, with_sheets: true)
    == nesting(counting, with_sheets: true)
}

test "however mangled a newsletter is, its content comes through" (
  picks: List<u8>,
  style_all: Bool,
) {
  soup = picks.map(pick => scraps[Int(pick) % scraps.size]).join("")
  source = if style_all { "<style>*\{left:0}</style>{soup}" } else { soup }
  check_content(source)
}

test "the content comes through with a sheet anywhere around any two scraps of HTML" {
  set_time_limit(120s)
  for first in scraps {
    for second in scraps {
      for source in [
        "{first}{scraps[2]}{second}",
        "{scraps[2]}{first}{second}",
        "{first}{second}{scraps[2]}",
      ] {
        check_content(source)
      }
    }
  }
}

const css_scraps = `p * . # : hover , > ; { } ( ) [ ] /**/ /* ' \ \31 é - ! important url( var( `
  + `calc( @media @x <!-- --> </sty le> &quot; margin: border: border-top: top: 0 1px solid #fff `
  + `p{ p:hover{ + ~ = p[a :not( :nth-child( :last-child 2n i`

fn mangled_css(picks: [u8]) -> Text {
  choices = css_scraps.words().list() + [" ", "\n"]
  picks.map(pick => choices[Int(pick) % choices.size]).join("")
}

// A rule that's left open takes in the line break at the end of a rewritten sheet.
fn unread_in(outcome: Outcome) -> Set<(Problem, Text)> {
  unread = outcome.notices.filter(notice => notice.problem is :unread_rule | :unread_declaration)
  Set.of(unread.map(notice => (notice.problem, Text(notice.subject.trim_end()))))
}

test "mangled CSS is safe in a sheet, a rule or an attribute" (picks: List<u8>, keep_unused: Bool) {
  css = mangled_css(picks)
  for source in [
    "<style>{css}</style><p>a",
    "<style>p\{left:0}{css}</style><p>a",
    "<style>p\{{css}} p\{margin-top:0;border-left-width:0}</style><p>a",
    "<style>p\{left:0} @media x\{{css}} p:hover\{left:1}</style><p>a",
    "<style>p\{margin-top:0!important}</style><p style=\"{css}\">a",
    "<img style=\"width:{css}\">a",
  ] {
    check_content(source)

    // What wasn't understood is still there to be reported, and has swallowed nothing more.
    outcome = inline_styles(source, keep_unused)
    expect unread_in(inline_styles(outcome.html, keep_unused)) == unread_in(outcome)
  }
}

// Each 0 becomes a declaration with a number of its own. The newsletter has no body, so only the
// first rule is inlined, which has the sheet written afresh.
test "each declaration in mangled CSS is kept or reported" (picks: List<u8>, keep_unused: Bool) {
  var css = ""
  parts = mangled_css(picks).split('0').list()
  for number, part in parts { css.add("{part}k{number}k:1") }

  for sheet in [css, "p\{{css}}", "p:hover\{{css}}", "@media x\{{css}}"] {
    outcome = inline_styles("<style>html\{left:1}{sheet}</style>", keep_unused)
    dropped = outcome.notices.filter(notice => notice.problem is :unused_rule)
    expect dropped.is_empty() or not keep_unused

    without_comments = tokens.compact(tokens.tokenize(sheet.cut_text("</style").0))
    accounted = outcome.html + dropped.map(notice => notice.subject).join(" ")
    for number in 0..parts.size {
      expect accounted.contains("k{number}k") or not without_comments.contains("k{number}k")
    }
  }
}
