import ./browser

// Expands a shorthand that has lost everything that the property `rival` sets.
fn beside(property: Str, value: Str, rival: Str) -> Text? {
  lost = properties.longhands(rival)
  wanted = properties.longhands(property).filter(longhand => not lost.has(longhand))
  parts = try expand(property, value, wanted)
  parts.map(((name, part)) => "{name}: {part}").join("; ")
}

fn four_sides(property: Str, value: Str) -> Text? {
  (try expand(property, value, properties.longhands(property))).map(part => part.1).join("|")
}

test "one to four values go clockwise from the top" {
  expect four_sides("margin", "0") == "0|0|0|0"
  expect four_sides("margin", "-1.5em AUTO") == "-1.5em|AUTO|-1.5em|AUTO"
  expect four_sides("padding", ".5px calc(1px + 2%) 3%") == ".5px|calc(1px + 2%)|3%|calc(1px + 2%)"
  expect four_sides("border-color", "red #0F0 rgb(0, 0, 9)gold") == "red|#0F0|rgb(0, 0, 9)|gold"
  expect four_sides("margin", "inherit") == "inherit|inherit|inherit|inherit"
}

test "a shorthand is split into what it still has" {
  expect beside("margin", "1px 2px", "margin-top")
    == "margin-right: 2px; margin-bottom: 1px; margin-left: 2px"
  expect beside("border", "1px solid", "border-left")
    == "border-top: 1px solid; border-right: 1px solid; border-bottom: 1px solid"
  expect beside("border", "red dotted thin", "border-color")
    == "border-width: thin; border-style: dotted"
  expect beside("border-top", "1px solid#ccc", "border-width")
    == "border-top-style: solid; border-top-color: #ccc"
}

fn displayed(parts: [(Text, Text)]) -> Map<Text, Text> {
  var shown = Map<Text, Text>()
  for (property, value) in parts { browser.set(edit shown, property, value.words().list()) }
  shown
}

// Tries every set of sides that the shorthand could win.
fn check_every_split(property: Str, value: Str) {
  whole = displayed([(property, value)])
  for choice in 0..1 << whole.size {
    var won = Map<Text, Text>()
    for index, longhand in whole.keys() {
      if ((choice >> index) & 1) == 1 { won[longhand] = whole[longhand] }
    }

    expect expand(property, value, won.keys()).map(parts => displayed(parts)) == won
  }
}

test "whichever sides a shorthand wins, each keeps its value" {
  (property, values) = each(
    ("margin", "1px -2em auto 4%"),
    ("padding", "1px 2em 0 4%"),
    ("border-width", "1px thin 0 thick"),
    ("border-style", "solid dotted none double"),
    ("border-color", "#111 red #333333 rgb(4,4,4)"),
  )
  check_every_split(property, values.words().list()[..each(1..=4)].join(" "))
}

test "whichever parts a border wins, each keeps its value" {
  set_time_limit(120s)
  check_every_split(
    each("border", "border-top", "border-right", "border-bottom", "border-left"),
    each("1px solid #111", "#111 2px dashed", "dotted", "3px"),
  )
}

test "what a border leaves out is reset" {
  expect beside("border-top", "solid", "border-style")
    == "border-top-width: medium; border-top-color: currentcolor"
  expect beside("border-top", "0", "border-color") == "border-top-width: 0; border-top-style: none"
}

test "a variable or another shorthand is neither split nor malformed" {
  (property, value) =
    each(("margin", "var(--gap)"), ("border", "1px var(--line)"), ("font", "1px a"))
  expect expand(property, value, []) is none and not is_malformed(property, value)
}

test "a value that a browser would ignore is malformed" {
  (property, value) = each(
    ("margin", "1px 2px 3px 4px 5px"),
    ("margin", "10 px"),
    ("margin", "0 10"),
    ("margin", "0, 1px"),
    ("margin", "0 inherit"),
    ("margin-top", "1px 2px"),
    ("padding", "0 -1px"),
    ("padding", "auto"),
    ("border", "1px soild red"),
    ("border", "1px 2px"),
    ("border", "solid inherit"),
    ("border-width", "5%"),
    ("border-color", "#12345"),
  )
  expect is_malformed(property, value)
}
