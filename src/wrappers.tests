// Newsletters with wrappers that only some mail programs see.
import random
import ./browser
import ./helpers { reported, with_sheet }
import ./inliner { inline_styles }
import ./writer { Writer }

test "a rule that lands through a hidden wrapper is still inlined, and is reported" {
  source = `<style>.dark{background:black} .dark p{color:white}</style>`
    + `<!--[if !mso]><!--><div class="dark"><!--<![endif]--><p>Sale</p>`
    + `<!--[if !mso]><!--></div><!--<![endif]-->`
  expect inline_styles(source).html
    == `<!--[if !mso]><!--><div class="dark" style="background: black"><!--<![endif]-->`
      + `<p style="color: white">Sale</p><!--[if !mso]><!--></div><!--<![endif]-->`
  expect reported([:hidden_wrapper], source) == [`.dark p { color: white }`]
}

test "only an inlined rule can need a hidden wrapper, and an implied element is never one" {
  css = each(
    `.dark p:hover{top:0}`,
    `@media m{.dark p{top:0}}`,
    `.dark p{top 0}`,
    `html > body p{top:0}`,
    `.dark p, p{top:0}`,
  )
  expect reported(
    [:hidden_wrapper],
    "<![if !mso]><div class=dark><![endif]><p><style>{css}</style>",
  ) == []
  expect reported(
    [:hidden_wrapper],
    `<![if !mso]><body class=a><![endif]><p><style>.a p, p:hover{top:0}</style>`,
  ) == [`.a p, p:hover { top: 0 }`]
}

// `open` has the wordings of the conditions that are open, and `under` has those of each start tag.
data Wordings { open: List<Text> = [], under: List<List<Text>> = [] }

fn Writer.conditions(edit self, edit wordings: Wordings) -> Text {
  var source = ""
  if @rng.below(2) == 0 {
    source.add(@pick(["<![endif]>", "<!--<![endif]-->"]))
    wordings.open.clear()
  }

  while @rng.below(3) == 0 {
    wording = @pick(["!mso", "!mso", "!IE", "true"])
    source.add(@pick(["<![if W]>", "<!--[IF W]><!-->"]).replace("W", wording))
    wordings.open.push(wording)
  }

  source
}

fn Writer.element_under_conditions(edit self, depth: Int, edit wordings: Wordings) -> Text {
  name = @pick(["div", "span"])
  var source = "{@conditions(edit wordings)}<{name} class={@pick(["a", "b"])}>"
  wordings.under.push(wordings.open)
  for _ in 0..@rng.below(5 - depth) {
    source.add(@element_under_conditions(depth + 1, edit wordings))
  }

  "{source}{@conditions(edit wordings)}</{name}>"
}

fn Writer.stateless_selector(edit self) -> Text {
  first = @pick(["div", "span", ".a", ".b", "div.a", ".b:first-child"])
  if @rng.below(3) == 0 { return first }
  first + @pick([" ", " ", " > ", " + ", " ~ ", ", "]) + @stateless_selector()
}

// Returns how many rules were reported.
fn check_wrappers(seed: u64) -> Int {
  var writer = Writer { rng: random.new(seed), variety: :basic, templates: [] }
  var wordings = Wordings {}, css = ""
  for number in 0..6 { css.add("{writer.stateless_selector()} \{ top: {number} }") }
  first = writer.element_under_conditions(0, edit wordings)
  source = with_sheet(css, first + writer.element_under_conditions(1, edit wordings))
  page = browser.load(source)

  var needy = Set<Text>()
  for position, node in page.nodes {
    // An ancestor that's under a condition which this tag isn't can't be chosen by anything.
    var masked = copy page
    for ancestor in node.path {
      if not wordings.under[ancestor].all(wording => wordings.under[position].has(wording)) {
        masked.nodes[ancestor].marks.clear()
      }
    }

    for block in page.blocks {
      if block.selectors.any(selector => page.selected_by(selector)[position])
          and not block.selectors.any(selector => masked.selected_by(selector)[position]) {
        needy.add("{block.selectors.join(", ")} \{ {block.body[0].text} }")
      }
    }
  }

  expect reported([:hidden_wrapper], source).sorted() == needy.keys().sorted()
  needy.size
}

test "a rule is reported once, just when it needs a hidden wrapper to reach some tag" (seed: u64) {
  _ = check_wrappers(seed)
}

test "a rule is reported just when it needs a hidden wrapper, for 300 fixed seeds" {
  set_time_limit(120s)
  expect 100 < List.filled_by(300, seed => check_wrappers(u64(seed))).sum() < 900
}
