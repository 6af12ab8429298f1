// Whole newsletters whose rules choose tags by position, neighbor and attribute.
import ./inliner { inline_styles }
import ./notices { Problem }

fn outcome_of(source: Str) -> (Text, List<Problem>) {
  outcome = inline_styles(source)
  (outcome.html, outcome.notices.map(notice => notice.problem))
}

test "links and paragraphs are chosen by their attributes" {
  source = `<style>a[href^="mailto:"]{color:red} a[HREF$=".pdf" i]{color:green} `
    + `a[href*="x=1&y"]{color:blue} a[title~=ring]{font-weight:bold} `
    + `p[align=center]{margin:0} [lang|=en]{font-style:italic}</style>`
    + `<p align="CENTER" lang="en-GB"><a href="mailto:a@b.example" title="gold ring">1</a>`
    + `<a href="/List.PDF" title="Ring rings">2</a><a href="/r?x=1&amp;y=2">3</a></p>`
  expected = `<p align="CENTER" lang="en-GB" style="font-style: italic; margin: 0">`
    + `<a href="mailto:a@b.example" title="gold ring" style="color: red; font-weight: bold">1</a>`
    + `<a href="/List.PDF" title="Ring rings" style="color: green">2</a>`
    + `<a href="/r?x=1&amp;y=2" style="color: blue">3</a></p>`
  expect outcome_of(source) == (expected, [])
}

test "the body has the attributes of all its tags" {
  expect outcome_of(`<style>[lang=en][dir] p{top:1}</style><body lang=en><body lang=fr dir><p>`)
    == (`<body lang=en><body lang=fr dir><p style="top: 1">`, [])
}

test "in a rule that may be a hook, each selector that matches nothing stays without a report" {
  expect outcome_of(`<style>a[x], .aBn, p{top:1} p[y]{top:2} .gone{top:3}</style><p y>`)
    == ("<style>\na[x], .aBn \{ top: 1 }\n</style><p style=\"top: 2\" y>", [:unused_rule])
  expect outcome_of(`<style>p[y], .aBn{top:1}</style><p y>`)
    == ("<style>\n.aBn \{ top: 1 }\n</style><p style=\"top: 1\" y>", [])
}
