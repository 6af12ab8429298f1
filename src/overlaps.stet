// What a declaration can override in a mail program that knows all of CSS. That's more than it can
// displace from a tag: `margin-inline` overrides `margin-left`, but both are written, since many
// mail programs know only the older name.
import ./properties { border_aspects }

// Returns the longhands that the property overrides. `rivals` has the properties that are declared
// for the same element, since `all` overrides nearly any of them.
pub fn overridden_by(property: Str, rivals: [Str]) -> List<Text> {
  claim every longhand: Text {
    if properties.sets(property, longhand) { result.has(longhand) }
  }

  own = properties.longhands(property)
  others = if property == "all" { reset_by_all(rivals) } else { by_other_names(property) }
  own + others.filter(longhand => not own.has(longhand))
}

pub fn compete(first: Str, second: Str) -> Bool {
  longhands = overridden_by(first, [second])
  overridden_by(second, [first]).any(longhand => longhands.has(longhand))
}

fn reset_by_all(rivals: [Str]) -> List<Text> {
  var longhands = Set<Text>()
  for rival in rivals {
    if rival.starts_with("--") or rival is "direction" | "unicode-bidi" { continue }
    longhands.extend(properties.longhands(rival) + by_other_names(rival))
  }

  longhands.keys()
}

fn by_other_names(property: Str) -> List<Text> {
  name = properties.without_vendor(property)
  listed: List<Text> = overlaps.get(name) else []
  if name == property { listed } else { properties.longhands(name) + listed }
}

// Each property comes with what it sets, which may be one that's listed above it. A name that
// begins with a hyphen is added to the property's own.
const shorthands_and_aliases: List<(Text, Text)> = [
  ("border-image", "-source -slice -width -outset -repeat"),
  ("border", "border-image"),
  ("border-start-start-radius", "border-top-left-radius"),
  ("border-start-end-radius", "border-top-right-radius"),
  ("border-end-start-radius", "border-bottom-left-radius"),
  ("border-end-end-radius", "border-bottom-right-radius"),
  ("column-rule", "-width -style -color"),
  ("columns", "column-width column-count"),
  ("container", "-name -type"),
  ("font-variant", "-alternates -caps -east-asian -emoji -ligatures -numeric -position"),
  ("font", "-variant -feature-settings -kerning -optical-sizing -size-adjust -variation-settings"),
  ("gap", "row-gap column-gap"),
  ("grid-template", "-rows -columns -areas"),
  ("grid", "-template -auto-rows -auto-columns -auto-flow"),
  ("grid-row", "-start -end"),
  ("grid-column", "-start -end"),
  ("grid-area", "grid-row grid-column"),
  ("grid-gap", "gap"),
  ("grid-row-gap", "row-gap"),
  ("grid-column-gap", "column-gap"),
  ("inset", "top right bottom left"),
  ("mask", "-image -mode -position -size -repeat -origin -clip -composite"),
  ("page-break-before", "break-before"),
  ("page-break-after", "break-after"),
  ("page-break-inside", "break-inside"),
  ("place-content", "align-content justify-content"),
  ("place-items", "align-items justify-items"),
  ("place-self", "align-self justify-self"),
  ("text-emphasis", "-style -color"),
  ("text-stroke", "-width -color"),
  ("text-wrap", "-mode -style"),
  ("white-space", "-collapse text-wrap-mode"),
  ("word-wrap", "overflow-wrap"),
]

// Text is taken to run from left to right.
const flow_sides: List<(Text, Text)> = [
  ("block", "top bottom"),
  ("block-start", "top"),
  ("block-end", "bottom"),
  ("inline", "left right"),
  ("inline-start", "left"),
  ("inline-end", "right"),
]

const overlaps = list_overlaps()

fn list_overlaps() -> Map<Text, List<Text>> {
  var all = Map<Text, List<Text>>()
  for (property, parts) in shorthands_and_aliases {
    names =
      parts.words().map(part => if part.starts_with("-") { property + part } else { Text(part) })
    all[property] = names.flat_map(name => properties.longhands(name) + (all.get(name) else []))
  }

  for (flow, words) in flow_sides {
    sides = words.words().map(side => Text(side))
    all["inset-{flow}"] = sides
    for box in ["margin", "padding", "border"] {
      all["{box}-{flow}"] = sides.flat_map(side => properties.longhands("{box}-{side}"))
    }

    for aspect in border_aspects {
      all["border-{flow}-{aspect}"] = sides.map(side => "border-{side}-{aspect}")
    }
  }

  for limit in ["", "min-", "max-"] {
    all["{limit}inline-size"] = ["{limit}width"]
    all["{limit}block-size"] = ["{limit}height"]
  }

  all
}
