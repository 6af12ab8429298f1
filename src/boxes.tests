// Expands a shorthand that has lost everything that the property `rival` sets.
fn beside(property: Str, value: Str, rival: Str) -> Text? {
  lost = properties.longhands(rival)
  wanted = properties.longhands(property).filter(longhand => not lost.has(longhand))
  parts = try expand(property, value, wanted)
  parts.map(((name, part)) => "{name}: {part}").join("; ")
}

fn four_sides(property: Str, value: Str) -> Text? {
  (try expand(property, value, properties.longhands(property))).map(part => part.1).join("|")
}

test "one to four values go clockwise from the top" {
  expect four_sides("margin", "0") == "0|0|0|0"
  expect four_sides("margin", "-1.5em AUTO") == "-1.5em|AUTO|-1.5em|AUTO"
  expect four_sides("padding", ".5px calc(1px + 2%) 3%") == ".5px|calc(1px + 2%)|3%|calc(1px + 2%)"
  expect four_sides("border-color", "red #0F0 rgb(0, 0, 9)gold") == "red|#0F0|rgb(0, 0, 9)|gold"
  expect four_sides("margin", "inherit") == "inherit|inherit|inherit|inherit"
}

test "a shorthand is split into what it still has" {
  expect beside("margin", "1px 2px", "margin-top")
    == "margin-right: 2px; margin-bottom: 1px; margin-left: 2px"
  expect beside("border", "1px solid", "border-left")
    == "border-top: 1px solid; border-right: 1px solid; border-bottom: 1px solid"
  expect beside("border", "red dotted thin", "border-color")
    == "border-width: thin; border-style: dotted"
  expect beside("border-top", "1px solid#ccc", "border-width")
    == "border-top-style: solid; border-top-color: #ccc"
}

test "what a border leaves out is reset" {
  expect beside("border-top", "solid", "border-style")
    == "border-top-width: medium; border-top-color: currentcolor"
  expect beside("border-top", "0", "border-color") == "border-top-width: 0; border-top-style: none"
}

test "a variable or another shorthand is neither split nor malformed" {
  (property, value) =
    each(("margin", "var(--gap)"), ("border", "1px var(--line)"), ("font", "1px a"))
  expect expand(property, value, []) is none and not is_malformed(property, value)
}

test "a value that a browser would ignore is malformed" {
  (property, value) = each(
    ("margin", "1px 2px 3px 4px 5px"),
    ("margin", "10 px"),
    ("margin", "0 10"),
    ("margin", "0, 1px"),
    ("margin", "0 inherit"),
    ("margin-top", "1px 2px"),
    ("padding", "0 -1px"),
    ("padding", "auto"),
    ("border", "1px soild red"),
    ("border", "1px 2px"),
    ("border", "solid inherit"),
    ("border-width", "5%"),
    ("border-color", "#12345"),
  )
  expect is_malformed(property, value)
}
