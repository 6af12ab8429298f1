// Drawn newsletters have to look the same after inlining.
import random
import ./browser { Page, Setting, View }
import ./comparison { check_against_model, check_view, pairs_in, views_of }
import ./inliner { inline_styles }
import ./notices { Problem }
import ./writer { Variety, Writer, attributes, compounds, generated_newsletter, queries }

test "a newsletter looks the same after inlining, and a second run changes nothing" (
  seed: u64,
  keep_unused: Bool,
) {
  _ = check_against_model(generated_newsletter(seed, :varied), keep_unused)
}

test "so do several hundred that are the same in every run" {
  set_time_limit(120s)
  keep_unused = each(false, true)
  for seed in 0..500 {
    _ = check_against_model(generated_newsletter(u64(seed), :varied), keep_unused)
  }
}

test "most crowded newsletters need no report about their order" {
  set_time_limit(120s)
  var reported = 0
  for seed in 0..1000 {
    if check_against_model(generated_newsletter(u64(seed), :basic)) { reported += 1 }
  }

  expect 0 < reported < 250
}

test "sheets under a condition fare just as sheets for print do" (seed: u64, keep_unused: Bool) {
  var writer = Writer(seed, :varied)
  source = "<![if !mso]>{writer.sheet("<style >", 3)}<![endif]>{writer.sheet("<style>", 8)}"
    + "<!--[if !mso]><!-->{writer.sheet("<style >", 3)}{writer.element(0)}"

  outcome = inline_styles(source, keep_unused)
  for_print = inline_styles(source.replace("<style >", "<style media=print>"), keep_unused)
  expect outcome.html == for_print.html.replace("<style media=print>", "<style >")
  expect outcome.notices.map(notice => (notice.problem, notice.subject))
    == for_print.notices.map(notice => (notice.problem, notice.subject))
}

fn as_outlook_reads(source: Str) -> Page {
  browser.load(source.replace("<!--[if mso]>", "").replace("<![endif]-->", ""))
}

// Ordinary tags look as they did, and Outlook's own still have every rule that selected them.
fn check_for_outlook(seed: u64, keep_unused: Bool, uses_further_forms: Bool = false) {
  source = generated_newsletter(seed, :for_outlook, uses_further_forms)
  before = as_outlook_reads(source)
  after = as_outlook_reads(inline_styles(source, keep_unused).html)
  expect pairs_in(after, (_, _, _) => true)
    .has_all(pairs_in(before, (_, selector, _) => before.has_match_in(selector, "ghost")))

  _ = check_against_model(source, keep_unused)
}

test "Outlook's tags keep their rules, which change no winner elsewhere" (
  seed: u64,
  keep_unused: Bool,
) {
  check_for_outlook(seed, keep_unused)
}

test "so do those of several hundred newsletters for Outlook that are the same in every run" {
  set_time_limit(120s)
  for seed in 0..500 { check_for_outlook(u64(seed), keep_unused: seed % 4 == 0) }
}

fn check_further_forms(seed: u64, keep_unused: Bool) {
  _ = check_against_model(
    generated_newsletter(seed, :varied, uses_further_forms: true),
    keep_unused,
  )
  check_for_outlook(seed, keep_unused, uses_further_forms: true)
}

test "positions, neighbors and attributes select the same tags, inlined or not" (
  seed: u64,
  keep_unused: Bool,
) {
  check_further_forms(seed, keep_unused)
}

test "so do those of a few hundred newsletters that are the same in every run" {
  set_time_limit(120s)
  for seed in 0..200 { check_further_forms(u64(seed), keep_unused: seed % 4 == 0) }
}

// The ways for a declaration to apply in some mail program, though it's inlined on no tag. S and D
// become a selector and the declaration, and that program reads `written` as if it were `meant`.
table Outsider   | markup: Str                                     | written: Str                 | meant: Str {
  hook           | `<style>[data-ogsc] S { D !important }</style>` | "<main"                      | "<main data-ogsc"
  for_outlook    | `<!--[if mso]><style>S { D !important }</style><![endif]-->` | "<!--[if mso]>" | ""
  unread_rule    | `<style>S:newer { D !important }</style>`       | ":newer"                     | ""
  unread_in_rule | `<style>S { *D !important }</style>`            | "*"                          | ""
  unread_on_tag  | `<div class='a b' id=x style='*D'></div>`       | "*"                          | ""
}

fn properties_of(setting: Setting) -> List<Text> {
  var shown = Map<Text, Text>()
  (name, value) = setting.text.cut(':')
  browser.set(edit shown, name, (value else "").words().list())
  shown.keys()
}

// Only the outsider is marked, so each `!important` on a tag is one that it gained. Returns whether
// one of them changed a winner.
fn check_gains(seed: u64, outsider: Outsider) -> Bool {
  var writer = Writer(seed, :basic)
  declaration = writer.declarations(1).trim_suffix(" !important")
  markup = outsider.markup.replace("S", writer.pick(compounds)).replace("D", declaration)
  usual = "{writer.sheet("<style>", 8)}<main>{writer.element(0)}{writer.element(1)}"
  source = "{usual.replace(" !important", "")}{markup}</main>"
  outcome = inline_styles(source)
  reports = outcome.notices.count(notice => notice.problem is :overruled)

  before = browser.load(source.replace(outsider.written, outsider.meant))
  after = browser.load(outcome.html.replace(outsider.written, outsider.meant))
  var is_changed = false
  for view in views_of(before).filter(view => view.width <= 800 and not view.is_dark) {
    expected = before.display(view)
    for position, shown in after.display(view) {
      for property, value in shown {
        if expected[position].get(property) != value
            and after.origin_of(position, property, view) is some(origin)
            and origin.selector is none
            and origin.setting.is_important {
          is_changed = true
        }
      }
    }
  }

  expect not is_changed or reports == 1

  // A hook is never overruled, and there's no report unless a tag gained what's declared.
  wanted = properties_of(Setting { text: declaration, is_important: true })
  is_gained = after.nodes.flat_map(node => node.style).any(setting => {
    setting.is_important and properties_of(setting).any(property => wanted.has(property))
  })

  match outsider {
    :hook => expect reports == 0
    :unread_on_tag => expect is_gained or reports == 0
    else => expect reports == if is_gained { 1 } else { 0 }
  }

  is_changed
}

test "an !important that a tag gains changes no winner without a report" (
  seed: u64,
  outsider: Outsider,
) {
  _ = check_gains(seed, outsider)
}

test "nor does it in a few hundred newsletters of each kind that are the same in every run" {
  set_time_limit(120s)
  outsider = each(Outsider.all)
  changed = List.filled_by(300, seed => check_gains(u64(seed), outsider))
  expect changed.has(true) == (outsider is not :hook)
}

const open_tests: List<Text> = [
  "[open]", ":not([open])", ":not(.a[open])", "[open=y]", "[open]:hover",
]

// Each tag that can be opened has one of two attributes, and each set of them is opened in turn.
fn with_opened(source: Str, opened: Int) -> Text {
  source
    .replace(" first", if opened % 2 == 1 { " open" } else { "" })
    .replace(" second", if opened >= 2 { " open=y" } else { "" })
}

fn check_opening(seed: u64) {
  var writer = Writer(seed, :basic), source = ""
  for part in generated_newsletter(seed, :basic).split_text(":hover") {
    source.add(if source.is_empty() { part } else { writer.pick(open_tests) + part })
  }

  source = source
    .replace("<div class=a", "<div first class=a")
    .replace("<div id", "<div second id")
    .replace("<span class", "<span second class")
  outcome = inline_styles(source)
  for opened in 0..4 {
    // It makes no difference which tags begin open.
    page = with_opened(source, opened)
    output = with_opened(outcome.html, opened)
    expect inline_styles(page).html == output

    before = browser.load(page)
    after = browser.load(output)
    for view in views_of(before).filter(view => view.width <= 800 and not view.is_dark) {
      check_view(source, before, after, outcome.notices, view)
    }
  }
}

test "a newsletter looks the same after inlining, whatever the reader opens" (seed: u64) {
  check_opening(seed)
}

test "so do a hundred with such rules that are the same in every run" {
  set_time_limit(120s)
  for seed in 0..100 { check_opening(u64(seed)) }
}

const backgrounds: List<Text> = [
  "background: linear-gradient(#N,red)",
  "background: #N -webkit-radial-gradient(#N1,red)",
  "background: #N",
  "background: url(N) #N",
  "background-color: #N",
  "background-image: url(N)",
]

fn background_colors(source: Str, view: View) -> List<Text> {
  browser.load(source).display(view).map(shown => shown.get("background-color") else "transparent")
}

// A mail program without gradients shows the colors that it did. The model checks that one with
// them shows all that it did.
fn check_backgrounds(seed: u64, variety: Variety) {
  var writer = Writer { rng: random.new(seed), variety, templates: backgrounds }
  source = writer.sheet("<style>", 8) + writer.element(0) + writer.element(1)
  output = inline_styles(source).html
  expect background_colors(output, View { knows_gradients: false, discards_sheets: true })
    == background_colors(source, View { knows_gradients: false })

  _ = check_against_model(source)
}

test "a background has the right color with gradients and without" (seed: u64, variety: Variety) {
  check_backgrounds(seed, variety)
}

test "so do several hundred backgrounds that are the same in every run" {
  set_time_limit(120s)
  variety = each(Variety.varied, :for_outlook)
  for seed in 0..250 { check_backgrounds(u64(seed), variety) }
}

const width_templates: List<Text> = [
  "width: Npx", "width: N.5px", "width: N%", "width: Nem", "width: auto", "max-width: Npx",
  "color: #N",
]

const table_compounds: List<Text> = ["table", "td", "td", "img", "img", ".a", ".b"]

// An attribute that's written by hand is never in double quotes, so an added one can be told apart.
fn Writer.start_tag(edit self, name: Str) -> Text {
  count = @rng.below(3)
  width = @pick(["", "", "", "", " width=15", " width=''"])
  "<{name}{width} {@pick(attributes)} style='{@declarations(count)}'\n>"
}

fn Writer.table_or_image(edit self, depth: Int) -> Text {
  if @rng.below(3) < depth { return @start_tag("img") + "</img>" }

  var source = @start_tag("table") + "<tbody><tr>"
  for _ in 0..1 + @rng.below(3) {
    source.add(@start_tag("td"))
    for _ in 0..@rng.below(3) { source.add(@table_or_image(depth + 2)) }
    source.add("</td>")
  }

  source + "</tr></tbody></table>"
}

// A plain selector tests the width once, and has no `:not()` or state. So one attribute changes
// what it selects either by itself or not at all.
fn Writer.width_selector(edit self, is_plain: Bool) -> Text {
  var selector = @pick(table_compounds) + @pick(["[width]", "[width$='5']", "[width^='10']"])
  if not is_plain and @rng.below(2) == 0 { selector = "{@pick(table_compounds)}:not([width])" }

  for _ in 0..@rng.below(3) {
    extra = if is_plain { "" } else { @pick(["", "[width]", ":not([width])", ":hover", ":focus"]) }
    other = @pick(table_compounds) + extra
    sign = @pick([" ", " ", " > ", " + ", " ~ "])
    selector = if @rng.below(2) == 0 { selector + sign + other } else { other + sign + selector }
  }

  selector
}

fn newsletter_with_widths(seed: u64, is_plain: Bool) -> Text {
  var writer = Writer { rng: random.new(seed), variety: :basic, templates: width_templates }
  var css = ""
  for _ in 0..4 {
    css.add("{writer.pick(table_compounds)} \{ {writer.declarations(2)} }")
  }

  for _ in 0..writer.rng.below(4) {
    rule = "{writer.width_selector(is_plain)} \{ {writer.declarations(1)} }"
    css.add(if writer.rng.below(2) == 0 { rule } else { "@media {queries[0]} \{ {rule} }" })
  }

  "<style>{css}</style>{writer.table_or_image(0)}{writer.table_or_image(1)}"
}

fn without_added_widths(output: Str) -> Text {
  (ahead, some(rest)) = output.cut_text(` width="`) else return output
  ahead + without_added_widths(rest.cut('"').1 else panic("the attribute has its closing quote"))
}

fn selections(page: Page) -> List<List<Bool>> {
  page.blocks.flat_map(block => block.selectors.map(selector => page.selected_by(selector)))
}

// Returns how many attributes were added, and how many were withheld.
fn check_widths(seed: u64, is_plain: Bool) -> (Int, Int) {
  source = newsletter_with_widths(seed, is_plain)
  usual = inline_styles(source)
  outcome = inline_styles(source, width_attributes: true)
  expect without_added_widths(outcome.html) == usual.html

  before = browser.load(usual.html)
  after = browser.load(outcome.html)
  expect selections(after) == selections(before)
  for view in views_of(before).filter(view => view.width == 400 and not view.is_dark) {
    expect after.display(view) == before.display(view)
  }

  var added = 0, reports = List<(Problem, Int)>(), line = 0
  for position, shown in after.display(View { discards_sheets: true }) {
    tag = before.nodes[position].tag
    attribute = after.nodes[position].tag.get("width")
    width = shown.get("width") else "auto"
    if tag.name is "tbody" | "tr" or tag.get("width") is not none or width == "auto" {
      expect attribute == tag.get("width")
    } else if width.ends_with("em") or (width.ends_with("%") and tag.name == "img") {
      expect attribute is none
      reports.push((:uncopied_width, line))
    } else if attribute is some(value) {
      expect value == width.trim_suffix("px")
      added += 1
    } else {
      var widened = copy before
      widened.nodes[position].tag.attributes.push(("width", width.trim_suffix("px")))
      expect selections(widened) != selections(before) or not is_plain
      reports.push((:withheld_width, line))
    }

    if tag.name is not "tbody" | "tr" { line += 1 }
  }

  about_widths = outcome.notices.filter(notice => not usual.notices.has(notice))
  expect about_widths.map(notice => (notice.problem, source[..notice.at].count("\n"))) == reports
  expect outcome.notices.size == usual.notices.size + reports.size
  (added, reports.count(report => report.0 is :withheld_width))
}

test "an added width is the style's, a missing one is reported, and nothing else changes" (
  seed: u64,
  is_plain: Bool,
) {
  _ = check_widths(seed, is_plain)
}

test "so it is in a few hundred newsletters with tables that are the same in every run" {
  set_time_limit(120s)
  is_plain = each(false, true)
  counts = List.filled_by(200, seed => check_widths(u64(seed), is_plain))
  expect counts.sum(count => count.0) > 200 and counts.sum(count => count.1) > 20
}
