// Generates newsletters, and compares them before and after inlining in the model of a mail
// program.
import random
import ./browser { Block, Origin, Page, Setting, View }
import ./inliner { inline_styles }
import ./notices { Notice, Problem }

// The generated newsletters use few names, so that rules often compete. Each N becomes a number
// that no other declaration has.
const compounds: List<Text> = ["div", "div", "span", ".a", ".a.b", "#x", "div:hover", ".b:hover"]
const attributes: List<Text> = ["", "class=a", "class=b", "class='a b'", "id=x", "id=x class='b a'"]

// Each F becomes a formula.
const further_forms: List<Text> = [
  ":first-child", ":last-child", ":only-child", ":nth-child(F)", ":nth-last-child(F)",
  ":first-of-type", ":last-of-type", ":only-of-type", ":nth-of-type(F)", ":nth-last-of-type(F)",
  "[id]", "[class=a]", "[class~=b]", "[class|=a]", "[class^=b]", "[class$=b]", "[class*=a]",
]

const formulas: List<Text> = ["odd", "even", "2", "-n+2", "3n-1", "n+3"]

const queries: List<Text> = [
  "(max-width: 600px)",
  "(max-width: 480px)",
  "(min-width: 900px)",
  "(prefers-color-scheme: dark)",
]

const unread_selectors: List<Text> = ["div + > span", ".a[style]", "span:empty"]
const unread_declarations: List<Text> = ["color #N", "*zoom: N", "margin-top: N px"]

const families: List<List<Text>> = [
  ["color: #N"],
  ["font: Npx fN", "font-size: Npx"],
  [
    "margin: Npx",
    "margin: Npx N1px",
    "margin: Npx N1px N2px",
    "margin-SIDE: Npx",
    "margin-SIDE: -Npx",
  ],
  ["padding: Npx", "padding: Npx N1px", "padding: Npx N1px N2px N3px", "padding-SIDE: Npx"],
  [
    "border: Npx solid #N",
    "border: #N dashed",
    "border-SIDE: #N",
    "border-SIDE: double Npx #N",
    "border-width: Npx N1px N2px N3px",
    "border-style: dotted groove",
    "border-style: none solid dashed double",
    "border-color: #N",
    "border-color: #N #N1 #N2",
    "border-SIDE-width: Npx",
    "border-SIDE-style: groove",
    "border-SIDE-color: #N",
  ],
]

const backgrounds: List<Text> = [
  "background: linear-gradient(#N,red)",
  "background: #N -webkit-radial-gradient(#N1,red)",
  "background: #N",
  "background: url(N) #N",
  "background-color: #N",
  "background-image: url(N)",
]

// A basic newsletter has one media query and one state, and all of it is understood. In one for
// Outlook, some tags are in comments, and more declarations are important.
type Variety = basic | varied | for_outlook

type Writer {
  rng: random.Rng,
  variety: Variety,
  templates: List<Text>,
  number: Int = 100,
  uses_further_forms: Bool = false,
}

fn Writer.pick(edit self, choices: [Text]) -> Text { choices[@rng.below(choices.size)] }

fn Writer.adds_oddity(edit self) -> Bool { @variety is not :basic and @rng.below(16) == 0 }

fn Writer.declarations(edit self, count: Int) -> Text {
  var list = List<Text>()
  for _ in 0..count {
    @number += 1
    side = @pick(["top", "right", "bottom", "left"])
    template = if @adds_oddity() { @pick(unread_declarations) } else { @pick(@templates) }
    declaration = template.replace("N", "{@number}").replace("SIDE", side)
    is_important = if @variety is :for_outlook { @rng.below(2) == 0 } else { @rng.below(5) == 4 }
    list.push(if is_important { "{declaration} !important" } else { declaration })
  }

  list.join("; ")
}

fn Writer.selector(edit self) -> Text {
  if @adds_oddity() { return @pick(unread_selectors) }
  if @adds_oddity() { return ".unused" }

  first = @pick(if @variety is :basic { compounds } else { compounds + [".a:focus"] })
  if @uses_further_forms and @rng.below(2) == 0 { return first + @further_form() }
  if @rng.below(3) > 0 { first } else { first + @pick([" ", " > ", ", "]) + @selector() }
}

// Returns the rest of a selector.
fn Writer.further_form(edit self) -> Text {
  form = @pick(further_forms).replace("F", @pick(formulas))
  match @rng.below(8) {
    0 => ":not({@pick([".a", "#x", "div.b", "span{form}", form])})"
    1 | 2 => @pick([" + ", " ~ "]) + @selector()
    3 => form + @pick([" ", " > ", ", ", " + ", " ~ "]) + @selector()
    else => form
  }
}

fn Writer.query(edit self) -> Text {
  if @variety is :basic { queries[0] } else { @pick(queries) }
}

fn Writer.rule(edit self) -> Text {
  count = 1 + @rng.below(3)
  var rule = "{@selector()} \{ {@declarations(count)} }"
  if @adds_oddity() {
    rule = @pick(["@layer base \{ {rule} }", "@font-face \{ src: f{@number} }"])
  }

  while @rng.below(4) == 0 { rule = "@media {@query()} \{ {rule} }" }
  rule
}

fn Writer.element(edit self, depth: Int) -> Text {
  name = @pick(["div", "div", "span"])
  count = @rng.below(3)
  var source = "<{name} {@pick(attributes)} style='{@declarations(count)}'>"
  for _ in 0..@rng.below(4 - depth) {
    if @uses_further_forms and @rng.below(6) == 0 { source.add(@sheet("<style>", 2)) }
    source.add(@element(depth + 1))
  }

  source.add("</{name}>")
  if @variety is not :for_outlook or @rng.below(3) > 0 { return source }

  classes = @pick(["", "a", "b", "a b", "unused"])
  start = "<{@pick(["div", "span", "div id=x"])} class='ghost {classes}'>"
  "<!--[if mso]>{start}<![endif]-->{source}<!--[if mso]></div><![endif]-->"
}

// Each rule has a line of its own, so that a report's line says which rule it's about.
fn Writer.sheet(edit self, tag: Str, max_rules: Int) -> Text {
  var source = "{tag}\n"
  for _ in 0..2 + @rng.below(max_rules - 1) { source.add("{@rule()}\n") }
  source + "</style>"
}

fn Writer.new(seed: u64, variety: Variety) -> Writer {
  var rng = random.new(seed)
  templates = families[rng.below(families.size)] + families[rng.below(families.size)]
  Writer { rng, variety, templates }
}

fn generated_newsletter(seed: u64, variety: Variety, uses_further_forms: Bool = false) -> Text {
  var writer = Writer { ..Writer(seed, variety), uses_further_forms }
  source = writer.sheet("<style>", 8) + writer.element(0) + writer.element(1)
  if writer.rng.below(4) > 0 { return source }

  query = writer.query()
  tag = writer.pick(["<style>", "<style media='{query}'>"])
  source + writer.sheet(tag, 2)
}

// On each kind of screen, the pointer is over nothing, everything, and each element in turn, which
// includes its ancestors. The focus moves at its own pace, and is sometimes past the last element.
fn views_of(page: Page) -> List<View> {
  count = page.nodes.size
  var views = List<View>()
  for width in [400, 550, 800, 1000] {
    for is_dark in [false, true] {
      for hovered in page.nodes.map(node => node.path) + [[], List.filled_by(count, at => at)] {
        views.push(View { width, is_dark, hovered, focused: views.size % (count + 1) })
      }
    }
  }

  views
}

fn line_at(source: Str, at: Int) -> Str { source.lines()[source[..at].count("\n")] }

fn is_reported(origin: Origin, source: Str, found: [Notice]) -> Bool {
  selector = origin.selector else return false
  found.any(notice => {
    notice.problem is :upset
      and notice.subject.replace(" !important", "").split_text("; ").has(origin.setting.text)
      and line_at(source, notice.at).contains(selector)
  })
}

// A property may differ only if the declaration that now wins it was reported.
fn check_view(source: Str, before: Page, after: Page, found: [Notice], view: View) {
  expected = before.display(view)
  for position, shown in after.display(view) {
    expect shown.size == expected[position].size
    for property, value in expected[position] {
      expect shown.get(property) == value
        or (after.origin_of(position, property, view) is some(origin)
          and is_reported(origin, source, found))
    }
  }
}

fn stays(page: Page, block: Block, selector: Str, keep_unused: Bool) -> Bool {
  not block.is_understood()
    or not block.inside.is_empty()
    or selector.contains(":hover")
    or selector.contains(":focus")
    or ((keep_unused or block.has_further_form()) and not page.has_match(selector))
    or page.fits_outlook_tag(selector)
}

// Lists each selector and declaration of the sheets that `is_wanted` accepts.
fn pairs_in(page: Page, is_wanted: fn(Block, Str, Setting) -> Bool) -> Set<Text> {
  var pairs = Set<Text>()
  for block in page.blocks {
    for selector in block.selectors {
      for setting in block.body {
        if is_wanted(block, selector, setting) {
          pairs.add("{block.inside} {selector} | {setting.text}")
        }
      }
    }
  }

  pairs
}

fn describe(block: Block) -> Text {
  "{block.selectors} {Set.of(block.body.map(setting => setting.text)).keys()}"
}

// All that the writer should be told, apart from winners that may change.
fn expected_reports(page: Page, keep_unused: Bool) -> Set<(Problem, Text)> {
  var reports = Set<(Problem, Text)>(), settings = page.nodes.flat_map(node => node.style)
  for block in page.blocks {
    if not block.is_understood() {
      if block.selectors != ["@font-face"] { reports.add((:unread_rule, describe(block))) }
      continue
    }

    settings.extend(block.body)
    is_dropped = block.selectors.all(selector => {
      not page.has_match(selector) and not stays(page, block, selector, keep_unused)
    })

    if is_dropped and block.body.any(setting => setting.is_understood()) {
      reports.add((:unused_rule, describe(block)))
    }
  }

  for setting in settings {
    if not setting.is_understood() { reports.add((:unread_declaration, setting.text)) }
  }

  reports
}

fn report_in(notice: Notice) -> (Problem, Text)? {
  match notice.problem {
    :upset | :overruled => none
    :unread_declaration => (notice.problem, notice.subject.trim_suffix(" !important"))
    else => (notice.problem, describe(browser.load("<style>{notice.subject}</style>").blocks[0]))
  }
}

fn unread_on_tags(page: Page) -> List<List<Setting>> {
  page.nodes.map(node => node.style.filter(setting => not setting.is_understood()))
}

fn has_important_echo(page: Page) -> Bool {
  page.blocks.any(block => {
    block.inside.is_empty()
      and block.selectors.any(selector => page.fits_outlook_tag(selector))
      and block.body.any(setting => setting.is_important)
  })
}

// Whether a selector is left that only stayed for the further form in another of its list.
fn has_stranded_selector(page: Page, keep_unused: Bool) -> Bool {
  page.blocks.any(block => {
    block.body.any(setting => setting.is_understood())
      and block.selectors.any(selector => not stays(page, block, selector, keep_unused))
  })
}

// Returns whether the inliner reported an order that it couldn't keep.
fn check_against_model(source: Str, keep_unused: Bool = false) -> Bool {
  outcome = inline_styles(source, keep_unused)
  before = browser.load(source)
  after = browser.load(outcome.html)
  plain = before.display(View {})
  expect after.display(View { discards_sheets: true }) == plain
  expect after.display(View {}) == plain

  // An important rule that stays for Outlook is inlined afresh, which can reorder a tag's style.
  again = inline_styles(outcome.html, keep_unused).html
  if before.blocks.any(block => block.has_further_form() and block.selectors.size > 1)
      and has_stranded_selector(after, keep_unused) {
    expect browser.load(again).display(View { discards_sheets: true }) == plain
  } else if has_important_echo(after) {
    expect browser.load(again).blocks == after.blocks
    expect browser.load(again).display(View { discards_sheets: true }) == plain
  } else {
    expect again == outcome.html
  }

  // What isn't inlined is kept or reported.
  expect pairs_in(after, (_, _, _) => true) == pairs_in(before, (block, selector, setting) => {
    stays(before, block, selector, keep_unused) or not setting.is_understood()
  })

  // What stays selects the tags that it did.
  for block in after.blocks.filter(block => block.is_understood()) {
    for selector in block.selectors {
      expect after.selected_by(selector) == before.selected_by(selector)
    }
  }

  expect unread_on_tags(after) == unread_on_tags(before)
  expect Set.of(outcome.notices.filter_map(notice => report_in(notice)))
    == expected_reports(before, keep_unused)

  for view in views_of(before) { check_view(source, before, after, outcome.notices, view) }
  outcome.notices.any(notice => notice.problem is :upset)
}

test "a newsletter looks the same after inlining, and a second run changes nothing" (
  seed: u64,
  keep_unused: Bool,
) {
  _ = check_against_model(generated_newsletter(seed, :varied), keep_unused)
}

test "so do several hundred that are the same in every run" {
  set_time_limit(120s)
  keep_unused = each(false, true)
  for seed in 0..500 {
    _ = check_against_model(generated_newsletter(u64(seed), :varied), keep_unused)
  }
}

test "most crowded newsletters need no report about their order" {
  set_time_limit(120s)
  var reported = 0
  for seed in 0..1000 {
    if check_against_model(generated_newsletter(u64(seed), :basic)) { reported += 1 }
  }

  expect 0 < reported < 250
}

test "sheets under a condition fare just as sheets for print do" (seed: u64, keep_unused: Bool) {
  var writer = Writer(seed, :varied)
  source = "<![if !mso]>{writer.sheet("<style >", 3)}<![endif]>{writer.sheet("<style>", 8)}"
    + "<!--[if !mso]><!-->{writer.sheet("<style >", 3)}{writer.element(0)}"

  outcome = inline_styles(source, keep_unused)
  for_print = inline_styles(source.replace("<style >", "<style media=print>"), keep_unused)
  expect outcome.html == for_print.html.replace("<style media=print>", "<style >")
  expect outcome.notices.map(notice => (notice.problem, notice.subject))
    == for_print.notices.map(notice => (notice.problem, notice.subject))
}

fn as_outlook_reads(source: Str) -> Page {
  browser.load(source.replace("<!--[if mso]>", "").replace("<![endif]-->", ""))
}

// Ordinary tags look as they did, and Outlook's own still have every rule that selected them.
fn check_for_outlook(seed: u64, keep_unused: Bool, uses_further_forms: Bool = false) {
  source = generated_newsletter(seed, :for_outlook, uses_further_forms)
  before = as_outlook_reads(source)
  after = as_outlook_reads(inline_styles(source, keep_unused).html)
  expect pairs_in(after, (_, _, _) => true)
    .has_all(pairs_in(before, (_, selector, _) => before.has_match_in(selector, "ghost")))

  _ = check_against_model(source, keep_unused)
}

test "Outlook's tags keep their rules, which change no winner elsewhere" (
  seed: u64,
  keep_unused: Bool,
) {
  check_for_outlook(seed, keep_unused)
}

test "so do those of several hundred newsletters for Outlook that are the same in every run" {
  set_time_limit(120s)
  for seed in 0..500 { check_for_outlook(u64(seed), keep_unused: seed % 4 == 0) }
}

fn check_further_forms(seed: u64, keep_unused: Bool) {
  _ = check_against_model(
    generated_newsletter(seed, :varied, uses_further_forms: true),
    keep_unused,
  )
  check_for_outlook(seed, keep_unused, uses_further_forms: true)
}

test "positions, neighbors and attributes select the same tags, inlined or not" (
  seed: u64,
  keep_unused: Bool,
) {
  check_further_forms(seed, keep_unused)
}

test "so do those of a few hundred newsletters that are the same in every run" {
  set_time_limit(120s)
  for seed in 0..200 { check_further_forms(u64(seed), keep_unused: seed % 4 == 0) }
}

// The ways for a declaration to apply in some mail program, though it's inlined on no tag. S and D
// become a selector and the declaration, and that program reads `written` as if it were `meant`.
table Outsider   | markup: Str                                     | written: Str                 | meant: Str {
  hook           | `<style>[data-ogsc] S { D !important }</style>` | "<main"                      | "<main data-ogsc"
  for_outlook    | `<!--[if mso]><style>S { D !important }</style><![endif]-->` | "<!--[if mso]>" | ""
  unread_rule    | `<style>S:newer { D !important }</style>`       | ":newer"                     | ""
  unread_in_rule | `<style>S { *D !important }</style>`            | "*"                          | ""
  unread_on_tag  | `<div class='a b' id=x style='*D'></div>`       | "*"                          | ""
}

fn properties_of(setting: Setting) -> List<Text> {
  var shown = Map<Text, Text>()
  (name, value) = setting.text.cut(':')
  browser.set(edit shown, name, (value else "").words().list())
  shown.keys()
}

// Only the outsider is marked, so each `!important` on a tag is one that it gained. Returns whether
// one of them changed a winner.
fn check_gains(seed: u64, outsider: Outsider) -> Bool {
  var writer = Writer(seed, :basic)
  declaration = writer.declarations(1).trim_suffix(" !important")
  markup = outsider.markup.replace("S", writer.pick(compounds)).replace("D", declaration)
  usual = "{writer.sheet("<style>", 8)}<main>{writer.element(0)}{writer.element(1)}"
  source = "{usual.replace(" !important", "")}{markup}</main>"
  outcome = inline_styles(source)
  reports = outcome.notices.count(notice => notice.problem is :overruled)

  before = browser.load(source.replace(outsider.written, outsider.meant))
  after = browser.load(outcome.html.replace(outsider.written, outsider.meant))
  var is_changed = false
  for view in views_of(before).filter(view => view.width <= 800 and not view.is_dark) {
    expected = before.display(view)
    for position, shown in after.display(view) {
      for property, value in shown {
        if expected[position].get(property) != value
            and after.origin_of(position, property, view) is some(origin)
            and origin.selector is none
            and origin.setting.is_important {
          is_changed = true
        }
      }
    }
  }

  expect not is_changed or reports == 1

  // A hook is never overruled, and there's no report unless a tag gained what's declared.
  wanted = properties_of(Setting { text: declaration, is_important: true })
  is_gained = after.nodes.flat_map(node => node.style).any(setting => {
    setting.is_important and properties_of(setting).any(property => wanted.has(property))
  })

  match outsider {
    :hook => expect reports == 0
    :unread_on_tag => expect is_gained or reports == 0
    else => expect reports == if is_gained { 1 } else { 0 }
  }

  is_changed
}

test "an !important that a tag gains changes no winner without a report" (
  seed: u64,
  outsider: Outsider,
) {
  _ = check_gains(seed, outsider)
}

test "nor does it in a few hundred newsletters of each kind that are the same in every run" {
  set_time_limit(120s)
  outsider = each(Outsider.all)
  changed = List.filled_by(300, seed => check_gains(u64(seed), outsider))
  expect changed.has(true) == (outsider is not :hook)
}

const open_tests: List<Text> = [
  "[open]", ":not([open])", ":not(.a[open])", "[open=y]", "[open]:hover",
]

// Each tag that can be opened has one of two attributes, and each set of them is opened in turn.
fn with_opened(source: Str, opened: Int) -> Text {
  source
    .replace(" first", if opened % 2 == 1 { " open" } else { "" })
    .replace(" second", if opened >= 2 { " open=y" } else { "" })
}

fn check_opening(seed: u64) {
  var writer = Writer(seed, :basic), source = ""
  for part in generated_newsletter(seed, :basic).split_text(":hover") {
    source.add(if source.is_empty() { part } else { writer.pick(open_tests) + part })
  }

  source = source
    .replace("<div class=a", "<div first class=a")
    .replace("<div id", "<div second id")
    .replace("<span class", "<span second class")
  outcome = inline_styles(source)
  for opened in 0..4 {
    // It makes no difference which tags begin open.
    page = with_opened(source, opened)
    output = with_opened(outcome.html, opened)
    expect inline_styles(page).html == output

    before = browser.load(page)
    after = browser.load(output)
    for view in views_of(before).filter(view => view.width <= 800 and not view.is_dark) {
      check_view(source, before, after, outcome.notices, view)
    }
  }
}

test "a newsletter looks the same after inlining, whatever the reader opens" (seed: u64) {
  check_opening(seed)
}

test "so do a hundred with such rules that are the same in every run" {
  set_time_limit(120s)
  for seed in 0..100 { check_opening(u64(seed)) }
}

fn background_colors(source: Str, view: View) -> List<Text> {
  browser.load(source).display(view).map(shown => shown.get("background-color") else "transparent")
}

// A mail program without gradients shows the colors that it did. The model checks that one with
// them shows all that it did.
fn check_backgrounds(seed: u64, variety: Variety) {
  var writer = Writer { rng: random.new(seed), variety, templates: backgrounds }
  source = writer.sheet("<style>", 8) + writer.element(0) + writer.element(1)
  output = inline_styles(source).html
  expect background_colors(output, View { knows_gradients: false, discards_sheets: true })
    == background_colors(source, View { knows_gradients: false })

  _ = check_against_model(source)
}

test "a background has the right color with gradients and without" (seed: u64, variety: Variety) {
  check_backgrounds(seed, variety)
}

test "so do several hundred backgrounds that are the same in every run" {
  set_time_limit(120s)
  variety = each(Variety.varied, :for_outlook)
  for seed in 0..250 { check_backgrounds(u64(seed), variety) }
}

const width_templates: List<Text> = [
  "width: Npx", "width: N.5px", "width: N%", "width: Nem", "width: auto", "max-width: Npx",
  "color: #N",
]

const table_compounds: List<Text> = ["table", "td", "td", "img", "img", ".a", ".b"]

// An attribute that's written by hand is never in double quotes, so an added one can be told apart.
fn Writer.start_tag(edit self, name: Str) -> Text {
  count = @rng.below(3)
  width = @pick(["", "", "", "", " width=15", " width=''"])
  "<{name}{width} {@pick(attributes)} style='{@declarations(count)}'\n>"
}

fn Writer.table_or_image(edit self, depth: Int) -> Text {
  if @rng.below(3) < depth { return @start_tag("img") + "</img>" }

  var source = @start_tag("table") + "<tbody><tr>"
  for _ in 0..1 + @rng.below(3) {
    source.add(@start_tag("td"))
    for _ in 0..@rng.below(3) { source.add(@table_or_image(depth + 2)) }
    source.add("</td>")
  }

  source + "</tr></tbody></table>"
}

// A plain selector tests the width once, and has no `:not()` or state. So one attribute changes
// what it selects either by itself or not at all.
fn Writer.width_selector(edit self, is_plain: Bool) -> Text {
  var selector = @pick(table_compounds) + @pick(["[width]", "[width$='5']", "[width^='10']"])
  if not is_plain and @rng.below(2) == 0 { selector = "{@pick(table_compounds)}:not([width])" }

  for _ in 0..@rng.below(3) {
    extra = if is_plain { "" } else { @pick(["", "[width]", ":not([width])", ":hover", ":focus"]) }
    other = @pick(table_compounds) + extra
    sign = @pick([" ", " ", " > ", " + ", " ~ "])
    selector = if @rng.below(2) == 0 { selector + sign + other } else { other + sign + selector }
  }

  selector
}

fn newsletter_with_widths(seed: u64, is_plain: Bool) -> Text {
  var writer = Writer { rng: random.new(seed), variety: :basic, templates: width_templates }
  var css = ""
  for _ in 0..4 {
    css.add("{writer.pick(table_compounds)} \{ {writer.declarations(2)} }")
  }

  for _ in 0..writer.rng.below(4) {
    rule = "{writer.width_selector(is_plain)} \{ {writer.declarations(1)} }"
    css.add(if writer.rng.below(2) == 0 { rule } else { "@media {queries[0]} \{ {rule} }" })
  }

  "<style>{css}</style>{writer.table_or_image(0)}{writer.table_or_image(1)}"
}

fn without_added_widths(output: Str) -> Text {
  (ahead, some(rest)) = output.cut_text(` width="`) else return output
  ahead + without_added_widths(rest.cut('"').1 else panic("the attribute has its closing quote"))
}

fn selections(page: Page) -> List<List<Bool>> {
  page.blocks.flat_map(block => block.selectors.map(selector => page.selected_by(selector)))
}

// Returns how many attributes were added, and how many were withheld.
fn check_widths(seed: u64, is_plain: Bool) -> (Int, Int) {
  source = newsletter_with_widths(seed, is_plain)
  usual = inline_styles(source)
  outcome = inline_styles(source, width_attributes: true)
  expect without_added_widths(outcome.html) == usual.html

  before = browser.load(usual.html)
  after = browser.load(outcome.html)
  expect selections(after) == selections(before)
  for view in views_of(before).filter(view => view.width == 400 and not view.is_dark) {
    expect after.display(view) == before.display(view)
  }

  var added = 0, reports = List<(Problem, Int)>(), line = 0
  for position, shown in after.display(View { discards_sheets: true }) {
    tag = before.nodes[position].tag
    attribute = after.nodes[position].tag.get("width")
    width = shown.get("width") else "auto"
    if tag.name is "tbody" | "tr" or tag.get("width") is not none or width == "auto" {
      expect attribute == tag.get("width")
    } else if width.ends_with("em") or (width.ends_with("%") and tag.name == "img") {
      expect attribute is none
      reports.push((:uncopied_width, line))
    } else if attribute is some(value) {
      expect value == width.trim_suffix("px")
      added += 1
    } else {
      var widened = copy before
      widened.nodes[position].tag.attributes.push(("width", width.trim_suffix("px")))
      expect selections(widened) != selections(before) or not is_plain
      reports.push((:withheld_width, line))
    }

    if tag.name is not "tbody" | "tr" { line += 1 }
  }

  about_widths = outcome.notices.filter(notice => not usual.notices.has(notice))
  expect about_widths.map(notice => (notice.problem, source[..notice.at].count("\n"))) == reports
  expect outcome.notices.size == usual.notices.size + reports.size
  (added, reports.count(report => report.0 is :withheld_width))
}

test "an added width is the style's, a missing one is reported, and nothing else changes" (
  seed: u64,
  is_plain: Bool,
) {
  _ = check_widths(seed, is_plain)
}

test "so it is in a few hundred newsletters with tables that are the same in every run" {
  set_time_limit(120s)
  is_plain = each(false, true)
  counts = List.filled_by(200, seed => check_widths(u64(seed), is_plain))
  expect counts.sum(count => count.0) > 200 and counts.sum(count => count.1) > 20
}
