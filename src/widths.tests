// Whole newsletters that are given `width` attributes.
import html
import random
import ./browser { Page, View }
import ./comparison { views_of }
import ./helpers { problems }
import ./inliner { inline_styles }
import ./notices { Problem }
import ./writer { Writer, attributes, queries }

fn widened(source: Str) -> Text { inline_styles(source, width_attributes: true).html }

// Returns the attribute of the last tag.
fn attribute_in(source: Str) -> Text? {
  tags =
    html.tokens(widened(source)).filter_map(token => if token is :start(tag) { tag } else { none })
  Text(try tags[tags.size - 1].get("width"))
}

test "a table, its cells and an image get their widths, but only on request" {
  source = `<style>.page { width: 600px } td { width: 50%; padding: 8px } `
    + `img { width: 280px; height: auto }</style><table class="page"><tr><td>`
    + `<img src="ring.png" alt="Ring"></td><td>Gold ring</td></tr></table>`
  expect widened(source)
    == `<table class="page" width="600" style="width: 600px"><tr>`
      + `<td width="50%" style="width: 50%; padding: 8px">`
      + `<img src="ring.png" alt="Ring" width="280" style="width: 280px; height: auto"></td>`
      + `<td width="50%" style="width: 50%; padding: 8px">Gold ring</td></tr></table>`
  expect inline_styles(source).html
    == `<table class="page" style="width: 600px"><tr><td style="width: 50%; padding: 8px">`
      + `<img src="ring.png" alt="Ring" style="width: 280px; height: auto"></td>`
      + `<td style="width: 50%; padding: 8px">Gold ring</td></tr></table>`
}

test "a width attribute that's there is left alone, and other tags get none" {
  source = `<style>img, div { width: 280px }</style><div><img src="a.png" WIDTH="100">`
    + `<img src="b.png" width=""><img src="c.png"></div>`
  expect widened(source)
    == `<div style="width: 280px"><img src="a.png" WIDTH="100" style="width: 280px">`
      + `<img src="b.png" width="" style="width: 280px">`
      + `<img src="c.png" width="280" style="width: 280px"></div>`
}

test "a tag's own width is copied, and nothing else in the tag changes" {
  source = `<table style='WIDTH:100%;' role=presentation><tr><th style="width:33.33%">Ring</th>`
    + `<td style="color:red;width:120PX">Gold</td><td style="max-width:90px">40</td></tr></table>`
  expect widened(source)
    == `<table width="100%" style='WIDTH:100%;' role=presentation><tr>`
      + `<th width="33.33%" style="width:33.33%">Ring</th>`
      + `<td width="120" style="color:red;width:120PX">Gold</td>`
      + `<td style="max-width:90px">40</td></tr></table>`
}

test "a width attribute goes just ahead of the style, however the tag is written" {
  (before, after) = each(
    ("<img src=a/>", `<img width="1" style="width: 1px" src=a/>`),
    ("<img/>", `<img width="1" style="width: 1px"/>`),
    ("<img alt style>", `<img alt width="1" style="width: 1px">`),
    ("<img alt='a'STYLE=width:2px>", `<img alt='a'width="2" STYLE=width:2px>`),
    (
      "<img\nstyle=width:2px style=width:3px>",
      "<img\nwidth=\"2\" style=width:2px style=width:3px>",
    ),
  )
  expect widened("<style>img\{width:1px}</style>{before}") == after
}

test "the width is the one that wins, and a rule for small screens still beats it" {
  source = `<style>img { width: 300px } .logo { width: 120px !important } `
    + `@media (max-width: 480px) { .photo { width: 100% } }</style>`
    + `<img class="logo" src="a.png" style="width: 90px"><img class="photo" src="b.png">`
  expect widened(source)
    == "<style>\n@media (max-width: 480px) \{\n  .photo \{ width: 100% !important }\n}\n</style>"
      + `<img class="logo" src="a.png" width="120" style="width: 120px !important">`
      + `<img class="photo" src="b.png" width="300" style="width: 300px">`
}

test "repeats, misspellings and other names don't mislead the choice of a width" {
  (own, expected) = each<(Str, Str?)>(
    ("width: 2px; width: 3px", "3"),
    ("width: 2px; width: 3px; width: 2px", "2"),
    ("width: 2px !important; top: 0; width: 3px", "2"),
    ("width: 2px; width: calc(100% - 2px)", none),
    ("width: auto", none),
    ("max-width: 2px; min-width: 3px", "1"),
    ("width: 600", "1"),
    ("inline-size: 2px", none),
    ("inline-size: 2px; width: 3px", "3"),
    ("all: unset", none),
    (`w\idth: 2px`, none),
    (`w\idth: 2px; width: 3px`, "3"),
    (`color: red\9`, "1"),
  )
  expect attribute_in("<style>img\{width:1px}</style><img style='{own}'>") == expected
}

test "a width's number is copied as it's written" {
  number = each("1", "280", "007", "0.5", "33.330", "0.001", "9".repeat(30))
  expect attribute_in("<img style='width: {number}{each("px", "PX", "Px", "pX")}'>") == number
  expect attribute_in("<table style='width: {number}%'>") == "{number}%"
  expect attribute_in("<img style='width: {number}%'>") is none
}

test "a width that isn't plain pixels or a percentage gives no attribute, and is reported" {
  values = "0 0px 00.0px 0% .5px .5% 5.px 1.2.3px +5px -5px 1e2px 1e2% 600 px % 5/**/px 5%px 40em "
    + "9pt calc(5px) var(--a) inherit -moz-5px 5é"
  for value in values.words() {
    expect attribute_in("<table style='width: {value}'>") is none
    expect problems("<table style='width: {value}'>", width_attributes: true).has(:uncopied_width)
  }
}

test "tags in Outlook's comments get no width attribute" {
  start = `<!--[if mso]><table style="width:600px"><tr><td><![endif]-->`
  end = `<!--[if mso]></td></tr></table><![endif]-->`
  expect widened(start + `<img src="a.png" style="width:48px">` + end)
    == start + `<img src="a.png" width="48" style="width:48px">` + end
  expect problems(start + end, width_attributes: true).is_empty()
}

test "what isn't shown as an image, a table or a cell gets no width attribute" {
  source = each(
    "<template><img style=width:1px></template>",
    "<svg><td style=width:1px>",
    "<td style=width:1px>",
    "<table><col style=width:1px><tr style=width:1px>",
  )
  expect inline_styles(source, width_attributes: true)
    == inliner.Outcome { html: source, notices: [] }
}

test "a width is reported just when it's not auto and the tag is left without an attribute" {
  (tag, expected) = each<(Str, List<Problem>)>(
    ("<img>", []),
    ("<img style='width: 1px'>", []),
    ("<img style='width: AUTO'>", []),
    ("<img style='width: 1em; width: auto'>", []),
    ("<img style='max-width: 1em; inline-size: 1em'>", []),
    ("<img style='width: 1em' width>", []),
    ("<div style='width: 1em'>", []),
    ("<img style='width: 100%'>", [:uncopied_width]),
    ("<img style='width: auto; width: 1em'>", [:uncopied_width]),
    ("<img style='width: 1px; inline-size: 2px'>", [:uncopied_width]),
    ("<img style='WIDTH: 600'>", [:uncopied_width, :unread_declaration]),
    ("<img style='width: 1px; width: 600'>", [:unread_declaration]),
    ("<img style='width: auto; width: 600'>", [:unread_declaration]),
    (`<img style='width: auto; w\idth: 1px'>`, [:uncopied_width, :unread_declaration]),
  )
  expect problems(tag, width_attributes: true) == expected
  expect inline_styles(tag).notices.all(notice => notice.problem is :unread_declaration)
}

test "an attribute is withheld just where it would change what a staying rule selects" {
  (selector, withheld) = each(
    ("img[width]", "d e"),
    ("img:not([WIDTH])", "d e"),
    ("img[width='4']", "d"),
    ("img[width='9']", ""),
    ("img[height]", ""),
    ("#c [width]", "e"),
    ("td[width] > br", "c"),
    ("table[width] img", "a"),
    ("table[width] p", ""),
    ("td[width] + td", "b"),
    ("img[width] + script + br", "e"),
    ("[width] ~ br", "e"),
    ("td[width] + td[width]", "b c"),
    ("td[width] + td:not([width])", ""),
    ("td[width] + td:not([width]), #c[width]", "b c"),
    ("div[width] img, [width] img", ""),
  )
  outer = if selector.starts_with("div") { "<div width>" } else { "" }
  outcome = inline_styles(
    "<style>@media print \{ {selector} \{ top: 0 } }</style>{outer}<table id=a style=width:1px>"
      + "<td id=b style=width:2px><img id=d style=width:4px><td id=c style=width:3px>"
      + "<img id=e style=width:5px><script></script><br></table>",
    width_attributes: true,
  )
  expect "a b c d e".words().filter(id => outcome.html.contains("id={id} style")).join(" ")
    == withheld
  expect outcome.notices.map(notice => notice.problem)
    == withheld.words().map(_ => Problem.withheld_width)
}

test "a rule holds an attribute back whatever it stays for, and not once it's inlined" {
  (css, expected) = each<(Str, Str?)>(
    (`img[width]:hover { top: 0 }`, none),
    (`img[width] { top: 0 }`, none),          // It may be a hook.
    (`[alt]:not([width]) { top: 0 }`, none),  // It stays for Outlook's tag.
    (`img:not([width]) { top 0 }`, none),
    (`img:not([width][open]) { top: 0 }`, none),
    (`img:not([open]) { top: 0 }`, "1"),
    (`img:not([width]) { top: 0 }`, "1"),
    (`img[width]::before { top: 0 }`, "1"),
  )
  source = "<style>{css}</style><!--[if mso]><td alt><![endif]--><img alt style=width:1px>"
  expect attribute_in(source) == expected
}

test "a width is withheld for a second way to match that waits for another tag's state" {
  row = "<table><td width><td style=width:1px><td>"
  expect problems("<style>td[width] ~ td:hover\{top:0}</style>{row}", width_attributes: true) == []
  expect problems("<style>td[width]:hover ~ td\{top:0}</style>{row}", width_attributes: true)
    == [:withheld_width]
}

const width_templates: List<Text> = [
  "width: Npx", "width: N.5px", "width: N%", "width: Nem", "width: auto", "max-width: Npx",
  "color: #N",
]

const table_compounds: List<Text> = ["table", "td", "td", "img", "img", ".a", ".b"]

// An attribute that's written by hand is never in double quotes, so an added one can be told apart.
fn Writer.start_tag(edit self, name: Str) -> Text {
  count = @rng.below(3)
  width = @pick(["", "", "", "", " width=15", " width=''"])
  "<{name}{width} {@pick(attributes)} style='{@declarations(count)}'\n>"
}

fn Writer.table_or_image(edit self, depth: Int) -> Text {
  if @rng.below(3) < depth { return @start_tag("img") + "</img>" }

  var source = @start_tag("table") + "<tbody><tr>"
  for _ in 0..1 + @rng.below(3) {
    source.add(@start_tag("td"))
    for _ in 0..@rng.below(3) { source.add(@table_or_image(depth + 2)) }
    source.add("</td>")
  }

  source + "</tr></tbody></table>"
}

// A plain selector tests the width once, and has no `:not()` or state. So one attribute changes
// what it selects either by itself or not at all.
fn Writer.width_selector(edit self, is_plain: Bool) -> Text {
  var selector = @pick(table_compounds) + @pick(["[width]", "[width$='5']", "[width^='10']"])
  if not is_plain and @rng.below(2) == 0 { selector = "{@pick(table_compounds)}:not([width])" }

  for _ in 0..@rng.below(3) {
    extra = if is_plain { "" } else { @pick(["", "[width]", ":not([width])", ":hover", ":focus"]) }
    other = @pick(table_compounds) + extra
    sign = @pick([" ", " ", " > ", " + ", " ~ "])
    selector = if @rng.below(2) == 0 { selector + sign + other } else { other + sign + selector }
  }

  selector
}

fn newsletter_with_widths(seed: u64, is_plain: Bool) -> Text {
  var writer = Writer { rng: random.new(seed), variety: :basic, templates: width_templates }
  var css = ""
  for _ in 0..4 {
    css.add("{writer.pick(table_compounds)} \{ {writer.declarations(2)} }")
  }

  for _ in 0..writer.rng.below(4) {
    rule = "{writer.width_selector(is_plain)} \{ {writer.declarations(1)} }"
    css.add(if writer.rng.below(2) == 0 { rule } else { "@media {queries[0]} \{ {rule} }" })
  }

  "<style>{css}</style>{writer.table_or_image(0)}{writer.table_or_image(1)}"
}

fn without_added_widths(output: Str) -> Text {
  (ahead, some(rest)) = output.cut_text(` width="`) else return output
  ahead + without_added_widths(rest.cut('"').1 else panic("the attribute has its closing quote"))
}

fn selections(page: Page) -> List<List<Bool>> {
  page.blocks.flat_map(block => block.selectors.map(selector => page.selected_by(selector)))
}

// Returns how many attributes were added, and how many were withheld.
fn check_widths(seed: u64, is_plain: Bool) -> (Int, Int) {
  source = newsletter_with_widths(seed, is_plain)
  usual = inline_styles(source)
  outcome = inline_styles(source, width_attributes: true)
  expect without_added_widths(outcome.html) == usual.html

  before = browser.load(usual.html)
  after = browser.load(outcome.html)
  expect selections(after) == selections(before)
  for view in views_of(before).filter(view => view.width == 400 and not view.is_dark) {
    expect after.display(view) == before.display(view)
  }

  var added = 0, reports = List<(Problem, Int)>(), line = 0
  for position, shown in after.display(View { discards_sheets: true }) {
    tag = before.nodes[position].tag
    attribute = after.nodes[position].tag.get("width")
    width = shown.get("width") else "auto"
    if tag.name is "tbody" | "tr" or tag.get("width") is not none or width == "auto" {
      expect attribute == tag.get("width")
    } else if width.ends_with("em") or (width.ends_with("%") and tag.name == "img") {
      expect attribute is none
      reports.push((:uncopied_width, line))
    } else if attribute is some(value) {
      expect value == width.trim_suffix("px")
      added += 1
    } else {
      var widened = copy before
      widened.nodes[position].tag.attributes.push(("width", width.trim_suffix("px")))
      expect selections(widened) != selections(before) or not is_plain
      reports.push((:withheld_width, line))
    }

    if tag.name is not "tbody" | "tr" { line += 1 }
  }

  about_widths = outcome.notices.filter(notice => not usual.notices.has(notice))
  expect about_widths.map(notice => (notice.problem, source[..notice.at].count("\n"))) == reports
  expect outcome.notices.size == usual.notices.size + reports.size
  (added, reports.count(report => report.0 is :withheld_width))
}

test "an added width is the style's, a missing one is reported, and nothing else changes" (
  seed: u64,
  is_plain: Bool,
) {
  _ = check_widths(seed, is_plain)
}

test "an added width is the style's, and a missing one is reported, for 200 fixed seeds" {
  set_time_limit(120s)
  is_plain = each(false, true)
  counts = List.filled_by(200, seed => check_widths(u64(seed), is_plain))
  expect counts.sum(count => count.0) > 200 and counts.sum(count => count.1) > 20
}
