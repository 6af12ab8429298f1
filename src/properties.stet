// Which properties compete with each other. A longhand, such as `margin-top`, sets one thing, and a
// shorthand sets several. Two declarations compete if they have a longhand in common.
// The loser is dropped, so a shorthand that's newer than what it sets belongs in overlaps.stet.

pub const sides: List<Text> = ["top", "right", "bottom", "left"]
pub const border_aspects: List<Text> = ["width", "style", "color"]

// A property that isn't a known shorthand sets itself.
pub spec fn sets(property: Str, longhand: Str) -> Bool {
  opaque

  if shorthands.get(property) is some(parts) { parts.has(longhand) } else { longhand == property }
}

pub fn longhands(property: Str) -> List<Text> {
  claim every longhand: Text { result.has(longhand) == sets(property, longhand) }

  shorthands.get(property) else [property]
}

// Only custom properties are case-sensitive.
pub fn normalized(name: Str) -> Text {
  if name.starts_with("--") { name } else { name.lower_ascii() }
}

const vendors: List<Text> = ["-webkit-", "-moz-", "-ms-", "-o-"]

pub fn without_vendor(name: Str) -> Str {
  vendor = vendors.first_where(prefix => name.starts_with(prefix)) else return name
  name.trim_prefix(vendor)
}

const shorthands = list_shorthands()

fn list_shorthands() -> Map<Text, List<Text>> {
  var all = Map<Text, List<Text>>()
  for box in ["margin", "padding"] { all[box] = sides.map(side => "{box}-{side}") }
  for side in sides {
    all["border-{side}"] = border_aspects.map(aspect => "border-{side}-{aspect}")
  }

  for aspect in border_aspects {
    all["border-{aspect}"] = sides.map(side => "border-{side}-{aspect}")
  }

  all["border"] = sides.flat_map(side => border_aspects.map(aspect => "border-{side}-{aspect}"))
  all["border-radius"] =
    ["top-left", "top-right", "bottom-right", "bottom-left"].map(corner => "border-{corner}-radius")
  all["flex-flow"] = ["flex-direction", "flex-wrap"]
  all["background-position"] = ["background-position-x", "background-position-y"]

  for (shorthand, endings) in [
    (
      "animation",
      "name duration timing-function delay iteration-count direction fill-mode play-state",
    ),
    ("background", "color image repeat attachment position-x position-y size origin clip"),
    ("flex", "grow shrink basis"),
    ("font", "style variant weight stretch size family"),
    ("list-style", "type position image"),
    ("outline", "width style color"),
    ("overflow", "x y"),
    ("text-decoration", "line style color thickness"),
    ("transition", "property duration timing-function delay"),
  ] {
    all[shorthand] = endings.words().map(ending => "{shorthand}-{ending}")
  }

  all["font"].push("line-height")

  // These are older than their longhands. Each sets itself too, so that those can't displace it.
  for shorthand in ["background-position", "overflow", "text-decoration"] {
    all[shorthand].push(shorthand)
  }

  all["background"].push("background-position")
  all
}

test "a shorthand sets its longhands, and not everything that's named like them" {
  expect longhands("color") == ["color"]
  expect longhands("border-top") == ["border-top-width", "border-top-style", "border-top-color"]
  expect longhands("border").size == 12 and not longhands("border").has("border-collapse")
  expect longhands("font").has("line-height")
}
