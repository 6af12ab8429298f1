// Draws newsletters from a seed, in the small part of HTML and CSS that browser.tests can read.
import random

// The generated newsletters use few names, so that rules often compete. Each N becomes a number
// that no other declaration has.
pub const compounds: List<Text> = [
  "div", "div", "span", ".a", ".a.b", "#x", "div:hover", ".b:hover",
]

pub const attributes: List<Text> = [
  "", "class=a", "class=b", "class='a b'", "id=x", "id=x class='b a'",
]

// Each F becomes a formula.
const further_forms: List<Text> = [
  ":first-child", ":last-child", ":only-child", ":nth-child(F)", ":nth-last-child(F)",
  ":first-of-type", ":last-of-type", ":only-of-type", ":nth-of-type(F)", ":nth-last-of-type(F)",
  "[id]", "[class=a]", "[class~=b]", "[class|=a]", "[class^=b]", "[class$=b]", "[class*=a]",
]

const formulas: List<Text> = ["odd", "even", "2", "-n+2", "3n-1", "n+3"]

pub const queries: List<Text> = [
  "(max-width: 600px)",
  "(max-width: 480px)",
  "(min-width: 900px)",
  "(prefers-color-scheme: dark)",
]

const unread_selectors: List<Text> = ["div + > span", ".a[style]", "span:empty"]
const unread_declarations: List<Text> = ["color #N", "*zoom: N", "margin-top: N px"]

const families: List<List<Text>> = [
  ["color: #N"],
  ["font: Npx fN", "font-size: Npx"],
  [
    "margin: Npx",
    "margin: Npx N1px",
    "margin: Npx N1px N2px",
    "margin-SIDE: Npx",
    "margin-SIDE: -Npx",
  ],
  ["padding: Npx", "padding: Npx N1px", "padding: Npx N1px N2px N3px", "padding-SIDE: Npx"],
  [
    "border: Npx solid #N",
    "border: #N dashed",
    "border-SIDE: #N",
    "border-SIDE: double Npx #N",
    "border-width: Npx N1px N2px N3px",
    "border-style: dotted groove",
    "border-style: none solid dashed double",
    "border-color: #N",
    "border-color: #N #N1 #N2",
    "border-SIDE-width: Npx",
    "border-SIDE-style: groove",
    "border-SIDE-color: #N",
  ],
]

// A basic newsletter has one media query and one state, and all of it is understood. In one for
// Outlook, some tags are in comments, and more declarations are important.
pub type Variety = basic | varied | for_outlook

// `templates` has the declarations that it picks from.
pub data Writer {
  rng: random.Rng,
  variety: Variety,
  templates: List<Text>,
  number: Int = 100,
  uses_further_forms: Bool = false,
}

pub fn Writer.pick(edit self, choices: [Text]) -> Text { choices[@rng.below(choices.size)] }

fn Writer.adds_oddity(edit self) -> Bool { @variety is not :basic and @rng.below(16) == 0 }

pub fn Writer.declarations(edit self, count: Int) -> Text {
  var list = List<Text>()
  for _ in 0..count {
    @number += 1
    side = @pick(["top", "right", "bottom", "left"])
    template = if @adds_oddity() { @pick(unread_declarations) } else { @pick(@templates) }
    declaration = template.replace("N", "{@number}").replace("SIDE", side)
    is_important = if @variety is :for_outlook { @rng.below(2) == 0 } else { @rng.below(5) == 4 }
    list.push(if is_important { "{declaration} !important" } else { declaration })
  }

  list.join("; ")
}

fn Writer.selector(edit self) -> Text {
  if @adds_oddity() { return @pick(unread_selectors) }
  if @adds_oddity() { return ".unused" }

  first = @pick(if @variety is :basic { compounds } else { compounds + [".a:focus"] })
  if @uses_further_forms and @rng.below(2) == 0 { return first + @further_form() }
  if @rng.below(3) > 0 { first } else { first + @pick([" ", " > ", ", "]) + @selector() }
}

// Returns the rest of a selector.
fn Writer.further_form(edit self) -> Text {
  form = @pick(further_forms).replace("F", @pick(formulas))
  match @rng.below(8) {
    0 => ":not({@pick([".a", "#x", "div.b", "span{form}", form])})"
    1 | 2 => @pick([" + ", " ~ "]) + @selector()
    3 => form + @pick([" ", " > ", ", ", " + ", " ~ "]) + @selector()
    else => form
  }
}

fn Writer.query(edit self) -> Text {
  if @variety is :basic { queries[0] } else { @pick(queries) }
}

fn Writer.rule(edit self) -> Text {
  count = 1 + @rng.below(3)
  var rule = "{@selector()} \{ {@declarations(count)} }"
  if @adds_oddity() {
    rule = @pick(["@layer base \{ {rule} }", "@font-face \{ src: f{@number} }"])
  }

  while @rng.below(4) == 0 { rule = "@media {@query()} \{ {rule} }" }
  rule
}

pub fn Writer.element(edit self, depth: Int) -> Text {
  name = @pick(["div", "div", "span"])
  count = @rng.below(3)
  var source = "<{name} {@pick(attributes)} style='{@declarations(count)}'>"
  for _ in 0..@rng.below(4 - depth) {
    if @uses_further_forms and @rng.below(6) == 0 { source.add(@sheet("<style>", 2)) }
    source.add(@element(depth + 1))
  }

  source.add("</{name}>")
  if @variety is not :for_outlook or @rng.below(3) > 0 { return source }

  classes = @pick(["", "a", "b", "a b", "unused"])
  start = "<{@pick(["div", "span", "div id=x"])} class='ghost {classes}'>"
  "<!--[if mso]>{start}<![endif]-->{source}<!--[if mso]></div><![endif]-->"
}

// Each rule has a line of its own, so that a report's line says which rule it's about.
pub fn Writer.sheet(edit self, tag: Str, max_rules: Int) -> Text {
  var source = "{tag}\n"
  for _ in 0..2 + @rng.below(max_rules - 1) { source.add("{@rule()}\n") }
  source + "</style>"
}

pub fn Writer.new(seed: u64, variety: Variety) -> Writer {
  var rng = random.new(seed)
  templates = families[rng.below(families.size)] + families[rng.below(families.size)]
  Writer { rng, variety, templates }
}

pub fn generated_newsletter(seed: u64, variety: Variety, uses_further_forms: Bool = false) -> Text {
  var writer = Writer { ..Writer(seed, variety), uses_further_forms }
  source = writer.sheet("<style>", 8) + writer.element(0) + writer.element(1)
  if writer.rng.below(4) > 0 { return source }

  query = writer.query()
  tag = writer.pick(["<style>", "<style media='{query}'>"])
  source + writer.sheet(tag, 2)
}
