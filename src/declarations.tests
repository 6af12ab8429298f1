// Shows each entry, with a question mark before one that isn't understood.
fn entries(css: Str) -> List<Text> {
  parse(tokens.tokenize(css))
    .map(entry => if entry is :unread(_) { "?{entry.css()}" } else { entry.css() })
}

test "spaces, comments and the case of a name don't matter" {
  expect entries(" COLOR :Red;;/* a */font:12px/**/ 'A;  B' ! /**/ IMPORTANT; --Gold: #da0 ")
    == ["color: Red", "font: 12px 'A;  B' !important", "--Gold: #da0"]
  expect entries("background: url(http://a.example/b;c!d)")
    == ["background: url(http://a.example/b;c!d)"]
}

test "a property that's repeated straight away keeps its fallback" {
  expect entries("color: gray; color: gray; color: rgba(0,0,0,.5); color: red !important")
    == ["color: gray; color: rgba(0,0,0,.5)", "color: red !important"]
}

test "a malformed declaration is kept as it was written, and spoils no other" {
  bad = each(
    "color  red",
    "color:",
    "color: !important",
    ": red",
    "*zoom: 1",
    "margin: 10 px",
    `{:}`,
    "top: (!important)",
    "color: red margin: 0",
    "color: red !importnat",
    `color: red\9`,
    `color: {{brand}}`,
    `&:hover { color: red; top: 0 }`,
    "content: 'a\n",
  )
  expect entries("top: 0; {bad}; left: 0") == ["top: 0", "?{bad}", "left: 0"]
}

test "a bracket that isn't closed takes in the rest" {
  expect entries("top: (!important; left: 0") == ["?top: (!important; left: 0"]
  expect entries("top: (!important") == ["?top: (!important"]
}

// These are all valid CSS.
const samples: List<(Text, Text)> = [
  ("color", "gold | #dA0 | #ddaa0080 | transparent | currentColor | windowtext | inherit"),
  ("background-color", "rgb(1, 2, 3) | rgba(0,0,0,.5) | hsl(40deg 50% 50% / 1) | RGB(0,0,0,0)"),
  ("border", "1px solid gold | thin dotted | .5pt solid windowtext | none"),
  ("margin", "0 auto | -1.5em 2rem 3vw 4mm | +1e1PX"),
  ("padding", "1ch 5% | 2dvh"),
  ("width", "600px | 100% | auto | 0 | fit-content"),
  ("height", "2in | auto"),
  ("min-width", "1cm | min-content"),
  ("min-height", "100vh"),
  ("max-width", "none | 40em"),
  ("max-height", "0 | none"),
  ("font-size", "11.0pt | 0 | 120% | x-large | smaller"),
  ("font-weight", "bold | 400 | lighter"),
  ("font-style", "italic | normal | oblique"),
  ("line-height", "1.5 | 150% | 20px | normal"),
  ("letter-spacing", "-.5px | normal"),
  ("text-align", "center | justify | start"),
  ("text-transform", "uppercase | none"),
  ("vertical-align", "top | middle | -2px"),
  ("display", "none | inline-block | table-cell | inline flex"),
]

test "a value is understood, unless a slip in any place has spoiled it" {
  for (property, choices) in samples {
    for value in choices.split_text(" | ") {
      expect entries("{property}: {value}") == ["{property}: {value}"]
      for at in 0..=value.size {
        slipped = "{property}: {value[..at]}j{value[at..]}"
        expect entries(slipped) == ["?{slipped}"]
      }
    }
  }
}

test "a value that only a mail program can judge is taken on trust" {
  css = each(
    "color: var(--gold)",
    "color: color-mix(in srgb, gold, white)",
    "color: rgb(from gold r g b / 50%)",
    "color: rgb(calc(1 + 1) 0 0)",
    "width: calc(100% - 2px)",
    "width: -webkit-calc(100% - 2px)",
    "width: fit-content(9em)",
    "text-align: -webkit-center",
    "font-style: oblique 10deg",
    "mso-line-height-rule: exactly",
  )
  expect entries(css) == [css]
}
