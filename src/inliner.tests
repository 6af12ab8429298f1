import random
import ./browser { View }
import ./notices { Problem }

fn inlined(css: Str, body: Str) -> Text { inline_styles("<style>{css}</style>{body}").html }

fn problems(css: Str, body: Str) -> List<Problem> {
  inline_styles("<style>{css}</style>{body}").notices.map(notice => notice.problem)
}

test "the winner is chosen by importance, then specificity, then order" {
  tag = "<p id=a class=b>"
  expect inlined(`p{top:1} p{top:2}`, tag) == `<p style="top: 2" id=a class=b>`
  expect inlined(`#a{top:1} p.b.b{top:2}`, tag) == `<p style="top: 1" id=a class=b>`
  expect inlined(`*{top:1!important} #a{top:2}`, tag)
    .ends_with(`<p style="top: 1 !important" id=a class=b>`)
}

test "a rule counts once, as its most specific selector that matches" {
  expect inlined(`p, #a, #z, #a {top:1} .b{top:2}`, "<p id=a class=b>")
    == `<p style="top: 1" id=a class=b>`
  expect inlined(`p, #z {top:1} .b{top:2}`, "<p class=b>") == `<p style="top: 2" class=b>`
}

test "a later sheet beats an earlier one, wherever it is" {
  expect inlined(`p{top:1}`, `<p>a</p><style>p{top:2}</style>`) == `<p style="top: 2">a</p>`
}

test "a tag that gains nothing is left exactly as it was" {
  body = `<P STYLE='TOP:2;' >a &amp b</p><!-- <p> --><b style=top:1;top:2>`
  expect inlined(`p{top:1}`, body) == body
}

test "an element with no tag gets one, and the head gets no styles" {
  expect inlined(`tbody, tr {top:1}`, "<table><td>a</table>")
    == `<table><tbody style="top: 1"><tr style="top: 1"><td>a</table>`
  expect inlined(`*{top:1}`, "<title>a</title>b")
    == `<html style="top: 1"><title>a</title><body style="top: 1">b`
}

test "rules for screen width and hovering stay in the sheet" {
  css = `a, a:hover {top:1} @media (max-width:600px) { a, .none {left:1} }`
  expect inlined(css, "<a>") == """
    <style>
    a:hover \{ top: 1 !important }
    @media (max-width:600px) \{
      a, .none \{ left: 1 }
    }
    </style><a style="top: 1">
    """
  expect problems(css, "<a>").is_empty()

  for_print = `<style media=print>a{top:1}</style><a>`
  expect inline_styles(for_print).html == for_print
}

test "what isn't understood is kept and reported, and the rest is inlined" {
  css = `p + p{top:1} p{left:1; color red}`
  expect inlined(css, "<p>")
    == "<style>\np + p\{top:1}\np \{ color red }\n</style><p style=\"left: 1\">"
  expect problems(css, "<p style=oops>") == [:unread_rule, :unread_declaration, :unread_declaration]
}

test "a rule that matches nothing is dropped and reported, or else kept on request" {
  source = `<style>#outlook a, p {top:1} .old {top:2}</style><p>`
  expect inline_styles(source).html == `<p style="top: 1">`
  expect inline_styles(source).notices
    == [Notice { at: 29, problem: :unused_rule, subject: `.old { top: 2 }` }]
  expect inline_styles(source, keep_unused: true) == Outcome {
    html: "<style>\n#outlook a \{ top: 1 }\n.old \{ top: 2 }\n</style><p style=\"top: 1\">",
    notices: [],
  }
}

test "an emptied sheet stays if its removal would change the text" {
  expect inline_styles(`&am<style>i{}</style>p;`).html == "&am<style>\n</style>p;"
  expect inline_styles(`<pre><style>i{}</style>` + "\na").html == "<pre><style>\n</style>\na"
  expect inline_styles("<style>i\{}</style>\u{feff}").html == "<style>\n</style>\u{feff}"
  expect inline_styles("\u{feff}<style>i\{}</style>a").html == "\u{feff}a"
}

test "an empty end tag isn't taken for the tag after it" {
  expect inlined(`p{top:1}`, "</></><p>") == `</></><p style="top: 1">`
}

const scraps: List<Text> = [
  "<style>",
  "</style>",
  `<style>*{top:"&<"}</style>`,
  `<style>a{top:1}a:hover{top:2}</style>`,
  "<style>i\{}</style>",
  "*\{left:0}",
  "@media x\{",
  "\{",
  "}",
  "/*",
  "*/",
  "\\",
  "'",
  "\"",
  ";",
  "<",
  ">",
  "</",
  "</>",
  "<!--",
  "-->",
  "&am",
  "p;",
  "\r",
  "\n",
  " ",
  "é",
  "\u{feff}",
  "\u{0}",
  "<a href=",
  "<a href='x'",
  " style=",
  " style='top:2;",
  "/",
  "<p>",
  "</p>",
  "<table>",
  "<td>",
  "<col>",
  "</table>",
  "<svg>",
  "</svg>",
  "<desc>",
  "<![CDATA[",
  "<pre>",
  "<title>",
  "</title>",
  "<script>",
  "<textarea>",
  "<template>",
  "<body>",
  "<html>",
  "<plaintext>",
  "<noscript>",
  "<select>",
  "<math>",
]

// Leaves out the root, which isn't listed in a newsletter that has no tags.
fn nesting(source: Str) -> List<(Text, Size)> {
  document.parse(source).elements.filter_map(element => (element.name, try element.parent))
}

// A tag that's added has to be that of an element which was there already.
fn check_content(source: Str) {
  output = inline_styles(source).html
  expect content.is_same(source, output)
  expect nesting(output) == nesting(source)
}

test "however mangled a newsletter is, its content comes through" (
  picks: List<u8>,
  style_all: Bool,
) {
  soup = picks.map(pick => scraps[Int(pick) % scraps.size]).join("")
  source = if style_all { "<style>*\{left:0}</style>{soup}" } else { soup }
  check_content(source)
}

test "a sheet can be anywhere around any two scraps" {
  set_time_limit(120s)
  for first in scraps {
    for second in scraps {
      for source in [
        "{first}{scraps[2]}{second}",
        "{scraps[2]}{first}{second}",
        "{first}{second}{scraps[2]}",
      ] {
        check_content(source)
      }
    }
  }
}

const css_scraps = `p * . # : hover , > ; { } ( ) [ ] /**/ /* ' \ \31 é - ! important url( var( `
  + `calc( @media @x <!-- --> </sty le> &quot; margin: border: border-top: top: 0 1px solid #fff `
  + `p{ p:hover{`

test "mangled CSS is safe in a sheet, a rule or an attribute" (picks: List<u8>) {
  choices = css_scraps.words().list() + [" ", "\n"]
  css = picks.map(pick => choices[Int(pick) % choices.size]).join("")
  for source in [
    "<style>{css}</style><p>a",
    "<style>p\{{css}} p\{margin-top:0;border-left-width:0}</style><p>a",
    "<style>p\{margin-top:0!important}</style><p style=\"{css}\">a",
  ] {
    check_content(source)
  }
}

// The generated newsletters use few names, so that rules often compete. Each N becomes a number
// that no other declaration has.
const compounds: List<Text> = ["div", "div", "span", ".a", ".a.b", "#x", "div:hover", ".b:hover"]
const attributes: List<Text> = ["", "class=a", "class=b", "class='a b'", "id=x", "id=x class='b a'"]

const families: List<List<Text>> = [
  ["color: #N"],
  ["font: Npx fN", "font-size: Npx"],
  [
    "margin: Npx",
    "margin: Npx N1px",
    "margin: Npx N1px N2px",
    "margin-SIDE: Npx",
    "margin-SIDE: -Npx",
  ],
  ["padding: Npx", "padding: Npx N1px", "padding: Npx N1px N2px N3px", "padding-SIDE: Npx"],
  [
    "border: Npx solid #N",
    "border: #N dashed",
    "border-SIDE: #N",
    "border-SIDE: double Npx #N",
    "border-width: Npx N1px N2px N3px",
    "border-style: dotted groove",
    "border-style: none solid dashed double",
    "border-color: #N",
    "border-color: #N #N1 #N2",
    "border-SIDE-width: Npx",
    "border-SIDE-style: groove",
    "border-SIDE-color: #N",
  ],
]

type Writer { rng: random.Rng, templates: List<Text>, number: Int = 100 }

fn Writer.pick(edit self, choices: [Text]) -> Text { choices[@rng.below(choices.size)] }

fn Writer.declarations(edit self, count: Int) -> Text {
  var list = List<Text>()
  for _ in 0..count {
    @number += 1
    side = @pick(["top", "right", "bottom", "left"])
    declaration = @pick(@templates).replace("N", "{@number}").replace("SIDE", side)
    list.push(declaration + @pick(["", "", "", "", " !important"]))
  }

  list.join("; ")
}

fn Writer.selector(edit self) -> Text {
  first = @pick(compounds)
  if @rng.below(3) > 0 { first } else { first + @pick([" ", " > ", ", "]) + @selector() }
}

fn Writer.rule(edit self) -> Text {
  count = 1 + @rng.below(3)
  rule = "{@selector()} \{ {@declarations(count)} }"
  if @rng.below(4) == 0 { "@media (max-width: 600px) \{ {rule} }" } else { rule }
}

fn Writer.element(edit self, depth: Int) -> Text {
  name = @pick(["div", "div", "span"])
  count = @rng.below(3)
  var source = "<{name} {@pick(attributes)} style='{@declarations(count)}'>"
  for _ in 0..@rng.below(4 - depth) { source.add(@element(depth + 1)) }
  source + "</{name}>"
}

fn generated_newsletter(seed: u64) -> Text {
  var rng = random.new(seed)
  templates = families[rng.below(families.size)] + families[rng.below(families.size)]
  var writer = Writer { rng, templates }, source = "<style>"
  for _ in 0..2 + writer.rng.below(7) { source.add(writer.rule()) }
  source + "</style>" + writer.element(0) + writer.element(1)
}

// Returns whether the inliner reported an order that it couldn't keep.
fn check_against_model(source: Str) -> Bool {
  outcome = inline_styles(source)
  plain = browser.display(source, View {})
  expect browser.display(outcome.html, View { discards_sheets: true }) == plain
  expect browser.display(outcome.html, View {}) == plain
  expect inline_styles(outcome.html).html == outcome.html
  expect outcome.notices.all(notice => notice.problem is :unused_rule | :upset)
  if outcome.notices.any(notice => notice.problem is :upset) { return true }

  for (is_narrow, is_hovering) in [(true, false), (false, true), (true, true)] {
    view = View { is_narrow, is_hovering }
    expect browser.display(outcome.html, view) == browser.display(source, view)
  }

  false
}

test "a newsletter looks the same after inlining, and a second run changes nothing" (seed: u64) {
  _ = check_against_model(generated_newsletter(seed))
}

test "most crowded newsletters need no report about their order" {
  set_time_limit(120s)
  var reported = 0
  for seed in 0..1000 {
    if check_against_model(generated_newsletter(u64(seed))) { reported += 1 }
  }

  expect 0 < reported < 250
}
