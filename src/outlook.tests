import ./comparison { check_for_outlook }
import ./document
import ./helpers { inlined }
import ./inliner { inline_styles }
import ./writer { Writer, generated_newsletter }

test "a sheet that's hidden from Outlook stays as it is, without a report" {
  source = `<!--[if !mso]><!--><style>.old{display:none}</style><!--<![endif]-->`
    + `<p class="old">For Outlook</p>`
  expect inline_styles(source) == inliner.Outcome { html: source, notices: [] }
}

test "a sheet under a condition gains !important where needed, and the tags there are styled" {
  source = `<style>p{color:red}</style><![if !mso]><style>p{color:blue}</style><i>new</i><![endif]>`
    + `<style>b, i{color:gold}</style><p><b>x</b></p>`
  expect inline_styles(source).html
    == "<![if !mso]><style>\np \{ color: blue !important }\n</style>"
      + `<i style="color: gold">new</i><![endif]>`
      + `<p style="color: red"><b style="color: gold">x</b></p>`
}

test "a condition is the same one however it's opened" {
  opening = each("<!--[if !mso]>-->", "<!--[if !mso]><!-->", "<!--[IF !mso]><p>[1]-->")
  sheet = document.parse("{opening}<style></style>").sheets[0]
  expect sheet.condition?.label() == "[if !mso]"
}

test "a condition inside another isn't the same one as its wording alone" {
  sheet = document.parse("<![if !IE]><![if !mso]><style></style>").sheets[0]
  expect sheet.condition?.label() == "[if !mso] at 11"
}

// The pieces of a newsletter, by what they do to a condition. Each W becomes a condition's wording,
// and each kN a property that no other sheet has.
table Piece | spellings: Str {
  opening   | "<!--[if W]><!-->,<!--[if W]><!-- -->,<![if W]>,</><![IF W]>,<template><![if W]></template>"
  unended   | "<!--[if W]>-->,<!--[if W]-->,</><!--[IF W]><td>-->,<!--[if W-->,<!--[if W]>[endif]-->"
  ending    | "<!--<![endif]-->,<![endif]>,<![endif]-->,<!--[if W]><td><![endif]-->,<![ENDIF]>"
  bystander | "<!-- [if W]>-->,<!-- [if W]><!-->,<!--[endif]-->,<br title='<![if W]>'>,[if W]>,<div>"
  sheet     | "<style>p\{kN:1}</style>,<style media=screen>p\{kN:1}</style>"
}

test "a sheet's rules land on a tag just when it's under no condition" (pieces: List<(Piece, u8)>) {
  wordings = ["!mso", "mso", "true", "(gte mso 9)|(IE)", "!mso\r\n& !IE"]
  var source = "<p></p>", expected = "", landing = List<Text>(), is_open = false
  for number, (piece, pick) in pieces {
    spellings = piece.spellings.split(',').list()
    text = spellings[Int(pick) % spellings.size]
      .replace("kN", "k{number}")
      .replace("W", wordings[number % wordings.size])

    if piece is :opening | :unended | :ending { is_open = piece is not :ending }
    if piece is :sheet and not is_open { landing.push("k{number}: 1") } else { expected.add(text) }
    source.add(text)
  }

  style = if landing.is_empty() { "" } else { " style=\"{landing.join("; ")}\"" }
  expect inline_styles(source) == inliner.Outcome { html: "<p{style}></p>{expected}", notices: [] }
}

test "a rule for a tag in an Outlook comment stays in the sheet, and is still inlined" {
  body = `<!--[if mso]><p class="b">Hi</p><![endif]--><!-- <i>old</i> -->`
  outcome =
    inline_styles(`<style>.b{color:red} i{color:blue}</style>` + body + `<p class="b">x</p>`)
  expect outcome.html
    == "<style>\n.b \{ color: red }\n</style>{body}<p class=\"b\" style=\"color: red\">x</p>"
  expect outcome.notices.map(notice => (notice.problem, notice.subject))
    == [(:unused_rule, `i { color: blue }`)]
}

test "a selector stays if its last part fits Outlook's tag, and the others in its list go" {
  (open, close) =
    ("<!--[if mso]><table><tr><td><![endif]-->", "<!--[if mso]></td></tr></table><![endif]-->")
  expect inline_styles("<style>.card td, p\{padding:4px}</style>{open}<p>x</p>{close}").html
    == "<style>\n.card td \{ padding: 4px }\n</style>{open}<p style=\"padding: 4px\">x</p>{close}"
}

// Returns the remaining sheet and the body on one line, where Outlook has a link of its own.
fn with_outlook_link(css: Str, body: Str) -> Text {
  comment = "<!--[if mso]><a><![endif]-->"
  output = inlined(css, comment + body)
  output.replace("<style>", "").replace("</style>{comment}", "").words().list().join(" ")
}

test "a selector that stays for Outlook doesn't gain !important with the rest of its list" {
  expect with_outlook_link(`a, a:hover{top:1} .b{top:2}`, "<a class='b'>")
    == `a { top: 1 } a:hover { top: 1 !important } <a class='b' style="top: 2">`
  expect with_outlook_link(`a:focus, a, a:hover{top:1}`, "<p>") == `a:focus, a, a:hover{top:1}<p>`
}

test "a selector that stays for Outlook loses !important only to spare a stronger style" {
  css = `a{top:1!important;left:1!important} .b{top:2!important} a:hover{top:3!important}`
  expect with_outlook_link(css, "<a>")
    == `a { top: 1 !important; left: 1 !important } a:hover { top: 3 !important } `
      + `<a style="top: 1; left: 1 !important">`
  expect with_outlook_link(css, "<a class='b'>")
    == `a { top: 1; left: 1 !important } a:hover { top: 3 !important } `
      + `<a class='b' style="left: 1 !important; top: 2">`
}

test "a tag is Outlook's in any comment that begins as a condition does, and in no other" {
  (comment, is_kept) = each(
    ("<!--[if gte mso 9]><v:rect CLASS='a b'><![endif]-->", true),
    ("</><!--[IF mso]></><p class=b>", true),
    ("<template><!--[if mso]><p class=b><![endif]--></template>", true),
    ("<!-- [if mso]><p class=b><![endif]-->", false),
    ("<!--[if mso]></p class=b><p class=B title='<p class=b>'><![endif]-->", false),
    ("<script><!--[if mso]><p class=b><![endif]--></script>", false),
  )
  sheet = `<style>.b{top:1}</style>`
  outcome = inline_styles(sheet + comment)
  expect outcome.html == if is_kept { sheet + comment } else { Text(comment) }
  expect outcome.notices.is_empty() == is_kept
}

data Comment { is_for_outlook: Bool, parts: List<Part> }

table Part  | text: Str                           | is_sheet: Bool {
  sheet     | "<style>p\{top:0}</style>"          | true
  capitals  | "<STYLE media=print></STYLE>"       | true
  line      | "\r\n"                              | false
  tag       | "<p style='top:0' title='<style>'>" | false
  lookalike | "<styles></style>"                  | false
}

test "each comment for Outlook that holds a sheet is reported once" (comments: List<Comment>) {
  var source = "", expected = List<Size>()
  for comment in comments {
    if comment.is_for_outlook and comment.parts.any(part => part.is_sheet) {
      expected.push(source.size)
    }

    start = if comment.is_for_outlook { "<!--[if mso]>" } else { "<!-- if mso" }
    source.add("{start}{comment.parts.map(part => part.text).join("")}<![endif]-->\n")
  }

  outcome = inline_styles(source)
  expect outcome.html == source
  expect outcome.notices.map(notice => notice.at) == expected
  expect outcome.notices.all(notice => notice.problem is :outlook_sheet)
}

test "sheets under a condition fare just as sheets for print do" (seed: u64, keep_unused: Bool) {
  var writer = Writer(seed, :varied)
  source = "<![if !mso]>{writer.sheet("<style >", 3)}<![endif]>{writer.sheet("<style>", 8)}"
    + "<!--[if !mso]><!-->{writer.sheet("<style >", 3)}{writer.element(0)}"

  outcome = inline_styles(source, keep_unused)
  for_print = inline_styles(source.replace("<style >", "<style media=print>"), keep_unused)
  expect outcome.html == for_print.html.replace("<style media=print>", "<style >")
  expect outcome.notices.map(notice => (notice.problem, notice.subject))
    == for_print.notices.map(notice => (notice.problem, notice.subject))
}

test "Outlook's tags keep their rules, which change no winner elsewhere" (
  seed: u64,
  keep_unused: Bool,
) {
  check_for_outlook(generated_newsletter(seed, :for_outlook), keep_unused)
}

test "Outlook's tags keep their rules, which change no winner elsewhere, for 500 fixed seeds" {
  set_time_limit(120s)
  for seed in 0..500 {
    check_for_outlook(generated_newsletter(u64(seed), :for_outlook), keep_unused: seed % 4 == 0)
  }
}
