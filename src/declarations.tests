// Shows each entry, with a question mark before one that isn't understood.
fn entries(css: Str) -> List<Text> {
  parse(tokens.tokenize(css))
    .map(entry => if entry is :unread(_) { "?{entry.css()}" } else { entry.css() })
}

test "spaces, comments and the case of a name don't matter" {
  expect entries(" COLOR :Red;;/* a */font:12px/**/ 'A;  B' ! /**/ IMPORTANT; --Gold: #da0 ")
    == ["color: Red", "font: 12px 'A;  B' !important", "--Gold: #da0"]
  expect entries("background: url(http://a.example/b;c!d)")
    == ["background: url(http://a.example/b;c!d)"]
}

test "a property that's repeated straight away keeps its fallback" {
  expect entries("color: gray; color: gray; color: rgba(0,0,0,.5); color: red !important")
    == ["color: gray; color: rgba(0,0,0,.5)", "color: red !important"]
}

test "a malformed declaration is kept as it was written, and spoils no other" {
  bad = each(
    "color  red",
    "color:",
    "color: !important",
    ": red",
    "*zoom: 1",
    "margin: 10 px",
    `{:}`,
    "top: (!important)",
    "color: red margin: 0",
    "color: red !importnat",
    `color: red\9`,
    `color: {{brand}}`,
    `&:hover { color: red; top: 0 }`,
    "content: 'a\n",
  )
  expect entries("top: 0; {bad}; left: 0") == ["top: 0", "?{bad}", "left: 0"]
}

test "a bracket that isn't closed takes in the rest" {
  expect entries("top: (!important; left: 0") == ["?top: (!important; left: 0"]
  expect entries("top: (!important") == ["?top: (!important"]
}
