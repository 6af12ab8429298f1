// Which properties compete with each other. A longhand, such as `margin-top`, sets one thing, and a
// shorthand sets several. Two declarations compete if they have a longhand in common, and one that
// loses all of its longhands is displaced: it isn't written on the tag.
import ./shorthands

pub const sides: List<Text> = ["top", "right", "bottom", "left"]
pub const border_aspects: List<Text> = ["width", "style", "color"]

// A property that isn't a known shorthand sets itself.
pub spec fn sets(property: Str, longhand: Str) -> Bool {
  opaque

  if shorthands.longhands.get(property) is some(parts) {
    parts.has(longhand)
  } else {
    longhand == property
  }
}

pub fn longhands(property: Str) -> List<Text> {
  claim every longhand: Text { result.has(longhand) == sets(property, longhand) }

  shorthands.longhands.get(property) else [property]
}

// Only custom properties are case-sensitive.
pub fn normalized(name: Str) -> Text {
  if name.starts_with("--") { name } else { name.lower_ascii() }
}

const vendors: List<Text> = ["-webkit-", "-moz-", "-ms-", "-o-"]

pub fn without_vendor(name: Str) -> Str {
  vendor = vendors.first_where(prefix => name.starts_with(prefix)) else return name
  name.trim_prefix(vendor)
}

test "a shorthand sets its longhands, and not everything that's named like them" {
  expect longhands("color") == ["color"]
  expect longhands("border-top") == ["border-top-width", "border-top-style", "border-top-color"]
  expect longhands("border").size == 12 and not longhands("border").has("border-collapse")
  expect longhands("font").has("line-height")
}
