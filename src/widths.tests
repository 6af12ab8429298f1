// Whole newsletters that are given `width` attributes.
import html
import ./helpers { problems }
import ./inliner { inline_styles }
import ./notices { Problem }

fn widened(source: Str) -> Text { inline_styles(source, width_attributes: true).html }

// Returns the attribute of the last tag.
fn attribute_in(source: Str) -> Text? {
  tags =
    html.tokens(widened(source)).filter_map(token => if token is :start(tag) { tag } else { none })
  Text(try tags[tags.size - 1].get("width"))
}

test "a table, its cells and an image get their widths, but only on request" {
  source = `<style>.page { width: 600px } td { width: 50%; padding: 8px } `
    + `img { width: 280px; height: auto }</style><table class="page"><tr><td>`
    + `<img src="ring.png" alt="Ring"></td><td>Gold ring</td></tr></table>`
  expect widened(source)
    == `<table class="page" width="600" style="width: 600px"><tr>`
      + `<td width="50%" style="width: 50%; padding: 8px">`
      + `<img src="ring.png" alt="Ring" width="280" style="width: 280px; height: auto"></td>`
      + `<td width="50%" style="width: 50%; padding: 8px">Gold ring</td></tr></table>`
  expect inline_styles(source).html
    == `<table class="page" style="width: 600px"><tr><td style="width: 50%; padding: 8px">`
      + `<img src="ring.png" alt="Ring" style="width: 280px; height: auto"></td>`
      + `<td style="width: 50%; padding: 8px">Gold ring</td></tr></table>`
}

test "an attribute that's there is left alone, and other tags get none" {
  source = `<style>img, div { width: 280px }</style><div><img src="a.png" WIDTH="100">`
    + `<img src="b.png" width=""><img src="c.png"></div>`
  expect widened(source)
    == `<div style="width: 280px"><img src="a.png" WIDTH="100" style="width: 280px">`
      + `<img src="b.png" width="" style="width: 280px">`
      + `<img src="c.png" width="280" style="width: 280px"></div>`
}

test "a tag's own width is copied, and nothing else in the tag changes" {
  source = `<table style='WIDTH:100%;' role=presentation><tr><th style="width:33.33%">Ring</th>`
    + `<td style="color:red;width:120PX">Gold</td><td style="max-width:90px">40</td></tr></table>`
  expect widened(source)
    == `<table width="100%" style='WIDTH:100%;' role=presentation><tr>`
      + `<th width="33.33%" style="width:33.33%">Ring</th>`
      + `<td width="120" style="color:red;width:120PX">Gold</td>`
      + `<td style="max-width:90px">40</td></tr></table>`
}

test "the attribute goes just ahead of the style, however the tag is written" {
  (before, after) = each(
    ("<img src=a/>", `<img width="1" style="width: 1px" src=a/>`),
    ("<img/>", `<img width="1" style="width: 1px"/>`),
    ("<img alt style>", `<img alt width="1" style="width: 1px">`),
    ("<img alt='a'STYLE=width:2px>", `<img alt='a'width="2" STYLE=width:2px>`),
    (
      "<img\nstyle=width:2px style=width:3px>",
      "<img\nwidth=\"2\" style=width:2px style=width:3px>",
    ),
  )
  expect widened("<style>img\{width:1px}</style>{before}") == after
}

test "the width is the one that wins, and a rule for small screens still beats it" {
  source = `<style>img { width: 300px } .logo { width: 120px !important } `
    + `@media (max-width: 480px) { .photo { width: 100% } }</style>`
    + `<img class="logo" src="a.png" style="width: 90px"><img class="photo" src="b.png">`
  expect widened(source)
    == "<style>\n@media (max-width: 480px) \{\n  .photo \{ width: 100% !important }\n}\n</style>"
      + `<img class="logo" src="a.png" width="120" style="width: 120px !important">`
      + `<img class="photo" src="b.png" width="300" style="width: 300px">`
}

test "repeats, misspellings and other names don't mislead it" {
  (own, expected) = each<(Str, Str?)>(
    ("width: 2px; width: 3px", "3"),
    ("width: 2px; width: 3px; width: 2px", "2"),
    ("width: 2px !important; top: 0; width: 3px", "2"),
    ("width: 2px; width: calc(100% - 2px)", none),
    ("width: auto", none),
    ("max-width: 2px; min-width: 3px", "1"),
    ("width: 600", "1"),
    ("inline-size: 2px", none),
    ("inline-size: 2px; width: 3px", "3"),
    ("all: unset", none),
    (`w\idth: 2px`, none),
    (`w\idth: 2px; width: 3px`, "3"),
    (`color: red\9`, "1"),
  )
  expect attribute_in("<style>img\{width:1px}</style><img style='{own}'>") == expected
}

test "a number is copied as it's written" {
  number = each("1", "280", "007", "0.5", "33.330", "0.001", "9".repeat(30))
  expect attribute_in("<img style='width: {number}{each("px", "PX", "Px", "pX")}'>") == number
  expect attribute_in("<table style='width: {number}%'>") == "{number}%"
  expect attribute_in("<img style='width: {number}%'>") is none
}

test "any other value gives no attribute, and is reported" {
  values = "0 0px 00.0px 0% .5px .5% 5.px 1.2.3px +5px -5px 1e2px 1e2% 600 px % 5/**/px 5%px 40em "
    + "9pt calc(5px) var(--a) inherit -moz-5px 5é"
  for value in values.words() {
    expect attribute_in("<table style='width: {value}'>") is none
    expect problems("<table style='width: {value}'>", width_attributes: true).has(:uncopied_width)
  }
}

test "tags in Outlook's comments get none" {
  start = `<!--[if mso]><table style="width:600px"><tr><td><![endif]-->`
  end = `<!--[if mso]></td></tr></table><![endif]-->`
  expect widened(start + `<img src="a.png" style="width:48px">` + end)
    == start + `<img src="a.png" width="48" style="width:48px">` + end
  expect problems(start + end, width_attributes: true).is_empty()
}

test "nor does what isn't shown as an image, a table or a cell" {
  source = each(
    "<template><img style=width:1px></template>",
    "<svg><td style=width:1px>",
    "<td style=width:1px>",
    "<table><col style=width:1px><tr style=width:1px>",
  )
  expect inline_styles(source, width_attributes: true)
    == inliner.Outcome { html: source, notices: [] }
}

test "a width is reported just when it's not auto and the tag is left without an attribute" {
  (tag, expected) = each<(Str, List<Problem>)>(
    ("<img>", []),
    ("<img style='width: 1px'>", []),
    ("<img style='width: AUTO'>", []),
    ("<img style='width: 1em; width: auto'>", []),
    ("<img style='max-width: 1em; inline-size: 1em'>", []),
    ("<img style='width: 1em' width>", []),
    ("<div style='width: 1em'>", []),
    ("<img style='width: 100%'>", [:uncopied_width]),
    ("<img style='width: auto; width: 1em'>", [:uncopied_width]),
    ("<img style='width: 1px; inline-size: 2px'>", [:uncopied_width]),
    ("<img style='WIDTH: 600'>", [:uncopied_width, :unread_declaration]),
    ("<img style='width: 1px; width: 600'>", [:unread_declaration]),
    ("<img style='width: auto; width: 600'>", [:unread_declaration]),
    (`<img style='width: auto; w\idth: 1px'>`, [:uncopied_width, :unread_declaration]),
  )
  expect problems(tag, width_attributes: true) == expected
  expect inline_styles(tag).notices.all(notice => notice.problem is :unread_declaration)
}

test "an attribute is withheld just where it would change what a staying rule selects" {
  (selector, withheld) = each(
    ("img[width]", "d e"),
    ("img:not([WIDTH])", "d e"),
    ("img[width='4']", "d"),
    ("img[width='9']", ""),
    ("img[height]", ""),
    ("#c [width]", "e"),
    ("td[width] > br", "c"),
    ("table[width] img", "a"),
    ("table[width] p", ""),
    ("td[width] + td", "b"),
    ("img[width] + script + br", "e"),
    ("[width] ~ br", "e"),
    ("td[width] + td[width]", "b c"),
    ("td[width] + td:not([width])", ""),
    ("td[width] + td:not([width]), #c[width]", "b c"),
    ("div[width] img, [width] img", ""),
  )
  outer = if selector.starts_with("div") { "<div width>" } else { "" }
  outcome = inline_styles(
    "<style>@media print \{ {selector} \{ top: 0 } }</style>{outer}<table id=a style=width:1px>"
      + "<td id=b style=width:2px><img id=d style=width:4px><td id=c style=width:3px>"
      + "<img id=e style=width:5px><script></script><br></table>",
    width_attributes: true,
  )
  expect "a b c d e".words().filter(id => outcome.html.contains("id={id} style")).join(" ")
    == withheld
  expect outcome.notices.map(notice => notice.problem)
    == withheld.words().map(_ => Problem.withheld_width)
}

test "a rule holds an attribute back whatever it stays for, and not once it's inlined" {
  (css, expected) = each<(Str, Str?)>(
    (`img[width]:hover { top: 0 }`, none),
    (`img[width] { top: 0 }`, none),          // It may be a hook.
    (`[alt]:not([width]) { top: 0 }`, none),  // It stays for Outlook's tag.
    (`img:not([width]) { top 0 }`, none),
    (`img:not([width][open]) { top: 0 }`, none),
    (`img:not([open]) { top: 0 }`, "1"),
    (`img:not([width]) { top: 0 }`, "1"),
    (`img[width]::before { top: 0 }`, "1"),
  )
  source = "<style>{css}</style><!--[if mso]><td alt><![endif]--><img alt style=width:1px>"
  expect attribute_in(source) == expected
}

test "a second way to match counts if it waits for the state of another tag" {
  row = "<table><td width><td style=width:1px><td>"
  expect problems("<style>td[width] ~ td:hover\{top:0}</style>{row}", width_attributes: true) == []
  expect problems("<style>td[width]:hover ~ td\{top:0}</style>{row}", width_attributes: true)
    == [:withheld_width]
}
