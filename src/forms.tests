// Whole newsletters whose rules choose tags by position, neighbor and attribute.
import ./browser
import ./comparison { check_against_model, check_for_outlook, check_view, views_of }
import ./inliner { inline_styles }
import ./notices { Problem }
import ./writer { Writer, generated_newsletter }

fn outcome_of(source: Str) -> (Text, List<Problem>) {
  outcome = inline_styles(source)
  (outcome.html, outcome.notices.map(notice => notice.problem))
}

test "links and paragraphs are chosen by their attributes" {
  source = `<style>a[href^="mailto:"]{color:red} a[HREF$=".pdf" i]{color:green} `
    + `a[href*="x=1&y"]{color:blue} a[title~=ring]{font-weight:bold} `
    + `p[align=center]{margin:0} [lang|=en]{font-style:italic}</style>`
    + `<p align="CENTER" lang="en-GB"><a href="mailto:a@b.example" title="gold ring">1</a>`
    + `<a href="/List.PDF" title="Ring rings">2</a><a href="/r?x=1&amp;y=2">3</a></p>`
  expected = `<p align="CENTER" lang="en-GB" style="font-style: italic; margin: 0">`
    + `<a href="mailto:a@b.example" title="gold ring" style="color: red; font-weight: bold">1</a>`
    + `<a href="/List.PDF" title="Ring rings" style="color: green">2</a>`
    + `<a href="/r?x=1&amp;y=2" style="color: blue">3</a></p>`
  expect outcome_of(source) == (expected, [])
}

test "the body has the attributes of all its tags" {
  expect outcome_of(`<style>[lang=en][dir] p{top:1}</style><body lang=en><body lang=fr dir><p>`)
    == (`<body lang=en><body lang=fr dir><p style="top: 1">`, [])
}

test "in a rule that may be a hook, each selector that matches nothing stays without a report" {
  expect outcome_of(`<style>a[x], .aBn, p{top:1} p[y]{top:2} .gone{top:3}</style><p y>`)
    == ("<style>\na[x], .aBn \{ top: 1 }\n</style><p style=\"top: 2\" y>", [:unused_rule])
  expect outcome_of(`<style>p[y], .aBn{top:1}</style><p y>`)
    == ("<style>\n.aBn \{ top: 1 }\n</style><p style=\"top: 1\" y>", [])
}

test "under a screen or a state, the further forms stay and gain !important" {
  source = `<style>td{width:50%} .menu{display:none} `
    + `@media (max-width:600px){td[class="col"]{width:100%}} `
    + `input:checked ~ .menu{display:block}</style><table><tr><td class="col">a</td></tr>`
    + `</table><input type="checkbox"><div class="menu">m</div>`
  expected = "<style>\n"
    + "@media (max-width:600px) \{\n"
    + "  td[class=\"col\"] \{ width: 100% !important }\n"
    + "}\n"
    + "input:checked ~ .menu \{ display: block !important }\n"
    + `</style><table><tr><td class="col" style="width: 50%">a</td></tr></table>`
    + `<input type="checkbox"><div class="menu" style="display: none">m</div>`
  expect outcome_of(source) == (expected, [])
}

test "hooks stay, and a test of the style attribute isn't understood" {
  source = `<style>a[x-apple-data-detectors], .aBn{color:inherit !important} `
    + `u + .body a{color:inherit} div[style*="margin: 16px 0"]{margin:0} a{color:gold} `
    + `.gone{color:red}</style><a href="/r">x</a>`
  expected = "<style>\n"
    + "a[x-apple-data-detectors], .aBn \{ color: inherit !important }\n"
    + "u + .body a \{ color: inherit }\n"
    + "div[style*=\"margin: 16px 0\"]\{margin:0}\n"
    + `</style><a href="/r" style="color: gold">x</a>`
  expect outcome_of(source) == (expected, [:unread_rule, :unused_rule])
}

test "an emptied sheet is left in the body just when a rule that stays depends on siblings" {
  (css, is_left) = each(
    (`b:hover + i{top:1}`, true),
    (`@media print{b ~ i{top:1}}`, true),
    (`u + .body{top:1}`, true),
    (`b ~ s{top:1}`, true),  // It stays for Outlook's tag.
    (`b ~ i{top 1}`, true),
    (`u:only-of-type b{top:1}`, true),
    (`i:nth-child(3){top:1}`, false),
    (`b ~ i{top:1}`, false),
    (`b ~ i, b:hover{top:1}`, false),
    (`u:not(:last-child){top:1}`, true),
    (`u:not(.a){top:1}`, false),
    (`b[x]{top:1}`, false),
    (`b ~ i::before{top:1}`, false),
  )
  body = "<b></b><style>b\{left:0}\r\n</style><i></i><s></s><!--[if mso]><s><![endif]-->"
  output = inline_styles("<style>i\{left:0}</style>{body}<style>{css}</style>").html
  expect output.starts_with(
    `<b style="left: 0"></b>` + if is_left { "<style>\r\n</style><i" } else { "<i" }
  )
}

test "a rule that isn't understood doesn't hold an emptied sheet in the body" {
  rule = `<style>p:first-child::before { content: "*" }</style>`
  expect outcome_of(rule + `<body><p>Hello</p><style>p { color: navy }</style></body>`)
    == (rule + `<body><p style="color: navy">Hello</p></body>`, [:unread_rule])
}

test "a last paragraph loses its margin, and text and comments aren't siblings" {
  source = `<style>p{margin:0 0 16px} p:last-child{margin-bottom:0} h1 + p{font-style:italic} `
    + `h1 ~ p{color:gray}</style><div><p>a</p><h1>T</h1> text <!-- note --><p>b</p>`
    + `<p>c</p> end</div>`
  expected = `<div><p style="margin: 0 0 16px">a</p><h1>T</h1> text <!-- note -->`
    + `<p style="margin: 0 0 16px; font-style: italic; color: gray">b</p>`
    + `<p style="margin-top: 0; margin-right: 0; margin-left: 0; color: gray; margin-bottom: 0">c</p> end</div>`
  expect outcome_of(source) == (expected, [])
}

test "rows are striped, and an implied element is a sibling" {
  source = `<style>tr:nth-child(even) td{background:#eee} `
    + `td:nth-last-child(-n + 1){text-align:right} td:first-of-type{font-weight:bold} `
    + `caption + tbody{color:gray}</style><table><caption>Rings</caption><tr><th>1</th>`
    + `<td>a</td><td>b</td></tr><tr><td>c</td></tr></table>`
  expected = `<table><caption>Rings</caption><tbody style="color: gray"><tr><th>1</th>`
    + `<td style="font-weight: bold">a</td><td style="text-align: right">b</td></tr><tr>`
    + `<td style="text-align: right; font-weight: bold; background: #eee">c</td></tr>`
    + `</table>`
  expect outcome_of(source) == (expected, [])
}

test "a sheet in the body counts, and goes on counting for a rule that stays" {
  source = `<style>@media (max-width:600px){p:first-child{color:red}}</style><div>`
    + `<style>p{margin:0} p:nth-child(2){padding:4px}</style><p>x</p></div>`
  expected = "<style>@media (max-width:600px)\{p:first-child\{color:red}}</style><div><style>\n"
    + `</style><p style="margin: 0; padding: 4px">x</p></div>`
  expect outcome_of(source) == (expected, [])
}

test "for Outlook's tags, attributes are checked and positions are taken to hold" {
  source = `<!--[if !mso]>--><style>i{display:none}</style><!--<![endif]-->`
    + `<style>p[align]:first-child{color:red} p[lang]:first-child{padding:4px}</style><div>`
    + `<!--[if mso]><i>o</i><p align="left">Hi</p><![endif]-->`
    + `<p align="left" lang="en">x</p><i>y</i></div>`
  expected = "<!--[if !mso]>--><style>i\{display:none}</style><!--<![endif]--><style>\n"
    + "p[align]:first-child \{ color: red }\n"
    + `</style><div><!--[if mso]><i>o</i><p align="left">Hi</p><![endif]-->`
    + `<p align="left" lang="en" style="color: red; padding: 4px">x</p><i>y</i></div>`
  expect outcome_of(source) == (expected, [])
}

test "an attribute is as specific as a class, and :not() as what's inside it" {
  source = `<style>p:not(#x){color:red} p.a.b{color:blue} p[class]{font-size:12px} `
    + `p.a{font-size:14px} div p{font-size:16px} p:not(:last-child){padding:4px}</style>`
    + `<div><p class="a b">1</p><p class="a b" id="x">2</p><p class="c">3</p></div>`
  expected = `<div><p class="a b" style="font-size: 14px; padding: 4px; color: red">1</p>`
    + `<p class="a b" id="x" style="font-size: 14px; padding: 4px; color: blue">2</p>`
    + `<p class="c" style="font-size: 12px; color: red">3</p></div>`
  expect outcome_of(source) == (expected, [])
}

test ":not() is taken to hold for Outlook's tags, and can make a hook" {
  comment = "<!--[if mso]><p class=a><![endif]-->"
  expect outcome_of(
    "<style>p:not(.a)\{top:1} u:not(.a)\{top:2} i:not(.a)\{top:3}</style>{comment}<p><i>"
  )
    == (
      "<style>\np:not(.a) \{ top: 1 }\nu:not(.a) \{ top: 2 }\n</style>{comment}"
        + `<p style="top: 1"><i style="top: 3">`,
      [],
    )
}

test "a rule for a closed section stays in the sheet" {
  source = `<style>details:not([open]) .less{display:none}</style><details><summary>Care `
    + `<span class="less">(close)</span></summary>Polish it.</details>`
  expect outcome_of(source) == (source, [])
}

test "a rule for an open section stays, and gains !important where it needs it" {
  source = `<style>.less{display:none} details[open] .less{display:inline} `
    + `details[open] .more{display:none} summary{color:gold}</style><details open><summary>Care `
    + `<span class="more">(more)</span><span class="less">(close)</span></summary>Polish it.</details>`
  expected = "<style>\n"
    + "details[open] .less \{ display: inline !important }\n"
    + "details[open] .more \{ display: none }\n"
    + `</style><details open><summary style="color: gold">Care <span class="more">(more)</span>`
    + `<span class="less" style="display: none">(close)</span></summary>Polish it.</details>`
  expect outcome_of(source) == (expected, [])
}

test "any test of open waits, on any tag, and still makes its rule a hook" {
  selector =
    each("[OPEN]", "p[open='']", `[\6f pen] *`, ":not(b[open])", "[open] + p", "[open], .gone")
  source = "<style>{selector}\{top:0}</style><dialog open></dialog><p open>"
  expect outcome_of(source) == (source, [])
  expect outcome_of(`<style>[opened], [a=open]{top:0}</style><p opened><p a=open>`)
    == (`<p style="top: 0" opened><p style="top: 0" a=open>`, [])
}

test "two rules come along together only if they wait for the same test of open" {
  (stronger, reports) = each<(Str, List<Problem>)>(
    ("#b[open]", []),
    ("#b:not([open])", [:upset]),
    ("#b[open=x]", [:upset]),
  )
  css = "p\{top:1} p[open]\{top:2} #b\{top:3} {stronger}\{top:4}"
  expect outcome_of("<style>{css}</style><p><p id=b>").1 == reports
}

fn check_further_forms(seed: u64, keep_unused: Bool) {
  _ = check_against_model(
    generated_newsletter(seed, :varied, uses_further_forms: true),
    keep_unused,
  )
  check_for_outlook(generated_newsletter(seed, :for_outlook, uses_further_forms: true), keep_unused)
}

test "positions, neighbors and attributes select the same tags, inlined or not" (
  seed: u64,
  keep_unused: Bool,
) {
  check_further_forms(seed, keep_unused)
}

test "the further forms select the same tags, inlined or not, for 200 fixed seeds" {
  set_time_limit(120s)
  for seed in 0..200 { check_further_forms(u64(seed), keep_unused: seed % 4 == 0) }
}

const open_tests: List<Text> = [
  "[open]", ":not([open])", ":not(.a[open])", "[open=y]", "[open]:hover",
]

// Each tag that can be opened has one of two attributes, and each set of them is opened in turn.
fn with_opened(source: Str, opened: Int) -> Text {
  source
    .replace(" first", if opened % 2 == 1 { " open" } else { "" })
    .replace(" second", if opened >= 2 { " open=y" } else { "" })
}

fn check_opening(seed: u64) {
  var writer = Writer(seed, :basic), source = ""
  for part in generated_newsletter(seed, :basic).split_text(":hover") {
    source.add(if source.is_empty() { part } else { writer.pick(open_tests) + part })
  }

  source = source
    .replace("<div class=a", "<div first class=a")
    .replace("<div id", "<div second id")
    .replace("<span class", "<span second class")
  outcome = inline_styles(source)
  for opened in 0..4 {
    // It makes no difference which tags begin open.
    page = with_opened(source, opened)
    output = with_opened(outcome.html, opened)
    expect inline_styles(page).html == output

    before = browser.load(page)
    after = browser.load(output)
    for view in views_of(before).filter(view => view.width <= 800 and not view.is_dark) {
      check_view(source, before, after, outcome.notices, view)
    }
  }
}

test "a newsletter looks the same after inlining, whatever the reader opens" (seed: u64) {
  check_opening(seed)
}

test "a newsletter looks the same whatever the reader opens, for 100 fixed seeds" {
  set_time_limit(120s)
  for seed in 0..100 { check_opening(u64(seed)) }
}
