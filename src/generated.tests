// Generates newsletters, and compares them before and after inlining in the model of a mail
// program.
import random
import ./browser { Origin, Page, View }
import ./inliner { inline_styles }
import ./notices { Notice }

// The generated newsletters use few names, so that rules often compete. Each N becomes a number
// that no other declaration has.
const compounds: List<Text> = ["div", "div", "span", ".a", ".a.b", "#x", "div:hover", ".b:hover"]
const attributes: List<Text> = ["", "class=a", "class=b", "class='a b'", "id=x", "id=x class='b a'"]

const queries: List<Text> = [
  "(max-width: 600px)",
  "(max-width: 480px)",
  "(min-width: 900px)",
  "(prefers-color-scheme: dark)",
]

const families: List<List<Text>> = [
  ["color: #N"],
  ["font: Npx fN", "font-size: Npx"],
  [
    "margin: Npx",
    "margin: Npx N1px",
    "margin: Npx N1px N2px",
    "margin-SIDE: Npx",
    "margin-SIDE: -Npx",
  ],
  ["padding: Npx", "padding: Npx N1px", "padding: Npx N1px N2px N3px", "padding-SIDE: Npx"],
  [
    "border: Npx solid #N",
    "border: #N dashed",
    "border-SIDE: #N",
    "border-SIDE: double Npx #N",
    "border-width: Npx N1px N2px N3px",
    "border-style: dotted groove",
    "border-style: none solid dashed double",
    "border-color: #N",
    "border-color: #N #N1 #N2",
    "border-SIDE-width: Npx",
    "border-SIDE-style: groove",
    "border-SIDE-color: #N",
  ],
]

// A basic newsletter has one media query and one state, as most real ones do.
type Variety = basic | varied

type Writer { rng: random.Rng, variety: Variety, templates: List<Text>, number: Int = 100 }

fn Writer.pick(edit self, choices: [Text]) -> Text { choices[@rng.below(choices.size)] }

fn Writer.declarations(edit self, count: Int) -> Text {
  var list = List<Text>()
  for _ in 0..count {
    @number += 1
    side = @pick(["top", "right", "bottom", "left"])
    declaration = @pick(@templates).replace("N", "{@number}").replace("SIDE", side)
    list.push(declaration + @pick(["", "", "", "", " !important"]))
  }

  list.join("; ")
}

fn Writer.selector(edit self) -> Text {
  first = @pick(if @variety is :basic { compounds } else { compounds + [".a:focus"] })
  if @rng.below(3) > 0 { first } else { first + @pick([" ", " > ", ", "]) + @selector() }
}

fn Writer.query(edit self) -> Text {
  if @variety is :basic { queries[0] } else { @pick(queries) }
}

fn Writer.rule(edit self) -> Text {
  count = 1 + @rng.below(3)
  var rule = "{@selector()} \{ {@declarations(count)} }"
  while @rng.below(4) == 0 { rule = "@media {@query()} \{ {rule} }" }
  rule
}

fn Writer.element(edit self, depth: Int) -> Text {
  name = @pick(["div", "div", "span"])
  count = @rng.below(3)
  var source = "<{name} {@pick(attributes)} style='{@declarations(count)}'>"
  for _ in 0..@rng.below(4 - depth) { source.add(@element(depth + 1)) }
  source + "</{name}>"
}

// Each rule has a line of its own, so that a report's line says which rule it's about.
fn Writer.sheet(edit self, tag: Str, max_rules: Int) -> Text {
  var source = "{tag}\n"
  for _ in 0..2 + @rng.below(max_rules - 1) { source.add("{@rule()}\n") }
  source + "</style>"
}

fn generated_newsletter(seed: u64, variety: Variety) -> Text {
  var rng = random.new(seed)
  templates = families[rng.below(families.size)] + families[rng.below(families.size)]
  var writer = Writer { rng, variety, templates }
  source = writer.sheet("<style>", 8) + writer.element(0) + writer.element(1)
  if writer.rng.below(4) > 0 { return source }

  query = writer.query()
  tag = writer.pick(["<style>", "<style media='{query}'>"])
  source + writer.sheet(tag, 2)
}

// On each kind of screen, the pointer is over nothing, everything, and each element in turn, which
// includes its ancestors. The focus moves at its own pace, and is sometimes past the last element.
fn views_of(page: Page) -> List<View> {
  count = page.nodes.size
  var views = List<View>()
  for width in [400, 550, 800, 1000] {
    for is_dark in [false, true] {
      for hovered in page.nodes.map(node => node.path) + [[], List.filled_by(count, at => at)] {
        views.push(View { width, is_dark, hovered, focused: views.size % (count + 1) })
      }
    }
  }

  views
}

fn line_at(source: Str, at: Int) -> Str { source.lines()[source[..at].count("\n")] }

fn is_reported(origin: Origin, source: Str, found: [Notice]) -> Bool {
  selector = origin.selector else return false
  found.any(notice => {
    notice.problem is :upset
      and notice.subject.replace(" !important", "").split_text("; ").has(origin.setting.text)
      and line_at(source, notice.at).contains(selector)
  })
}

// A property may differ only if the declaration that now wins it was reported.
fn check_view(source: Str, before: Page, after: Page, found: [Notice], view: View) {
  expected = before.display(view)
  for position, shown in after.display(view) {
    expect shown.size == expected[position].size
    for property, value in expected[position] {
      expect shown.get(property) == value
        or (after.origin_of(position, property, view) is some(origin)
          and is_reported(origin, source, found))
    }
  }
}

// Returns whether the inliner reported an order that it couldn't keep.
fn check_against_model(source: Str) -> Bool {
  outcome = inline_styles(source)
  before = browser.load(source)
  after = browser.load(outcome.html)
  plain = before.display(View {})
  expect after.display(View { discards_sheets: true }) == plain
  expect after.display(View {}) == plain
  expect inline_styles(outcome.html).html == outcome.html
  expect outcome.notices.all(notice => notice.problem is :unused_rule | :upset)
  for view in views_of(before) { check_view(source, before, after, outcome.notices, view) }
  outcome.notices.any(notice => notice.problem is :upset)
}

test "a newsletter looks the same after inlining, and a second run changes nothing" (seed: u64) {
  _ = check_against_model(generated_newsletter(seed, :varied))
}

test "so do several hundred that are the same in every run" {
  set_time_limit(120s)
  for seed in 0..500 {
    _ = check_against_model(generated_newsletter(u64(seed), :varied))
  }
}

test "most crowded newsletters need no report about their order" {
  set_time_limit(120s)
  var reported = 0
  for seed in 0..1000 {
    if check_against_model(generated_newsletter(u64(seed), :basic)) { reported += 1 }
  }

  expect 0 < reported < 250
}
