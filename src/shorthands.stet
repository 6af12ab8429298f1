// Lists each property that sets others. Where a new one belongs depends on which names a mail
// program may lack:
//
// - If a program that knows its parts knows it too, and the reverse, it goes in `plain`.
// - If a program may know it and not its parts, it goes in `older_than_parts`.
// - If a program may know its parts and not it, or it's another name for them, it goes in
//   `written_beside`.
//
// A row has a property and its parts. A part that begins with a hyphen is added to the property's
// name. A part that has a row further up stands for all that's in that row.
type Rows = List<(Text, Text)>

// These displace their parts from a tag, but their parts never displace them.
const older_than_parts: Rows = [
  ("background-position", "-x -y"),
  ("overflow", "-x -y"),
  ("text-decoration", "-line -style -color -thickness"),
]

// These displace their parts from a tag, and are displaced once all of their parts are overridden.
// boxes.stet takes the sides of a margin, padding or border to be listed clockwise from the top.
const plain: Rows = [
  (
    "animation",
    "-name -duration -timing-function -delay -iteration-count -direction -fill-mode -play-state",
  ),
  // This has `-position`, and not just its parts, so that it displaces that property too.
  ("background", "-color -image -repeat -attachment -position -size -origin -clip"),
  ("border-top", "-width -style -color"),
  ("border-right", "-width -style -color"),
  ("border-bottom", "-width -style -color"),
  ("border-left", "-width -style -color"),
  ("border", "-top -right -bottom -left"),
  ("border-width", "border-top-width border-right-width border-bottom-width border-left-width"),
  ("border-style", "border-top-style border-right-style border-bottom-style border-left-style"),
  ("border-color", "border-top-color border-right-color border-bottom-color border-left-color"),
  (
    "border-radius",
    "border-top-left-radius border-top-right-radius border-bottom-right-radius border-bottom-left-radius",
  ),
  ("flex", "-grow -shrink -basis"),
  ("flex-flow", "flex-direction flex-wrap"),
  ("font", "-style -variant -weight -stretch -size -family line-height"),
  ("list-style", "-type -position -image"),
  ("margin", "-top -right -bottom -left"),
  ("outline", "-width -style -color"),
  ("padding", "-top -right -bottom -left"),
  ("transition", "-property -duration -timing-function -delay"),
]

// These override their parts in a mail program that knows both, but neither displaces the other.
// `border` and `font` are here too, for the parts that are written beside them. A row with FLOW is
// one for each of the `flows`, and SIDE is each of that flow's sides.
const written_beside: Rows = [
  ("block-size", "height"),
  ("border-image", "-source -slice -width -outset -repeat"),
  ("border", "border-image"),
  ("border-FLOW", "border-SIDE"),
  ("border-FLOW-width", "border-SIDE-width"),
  ("border-FLOW-style", "border-SIDE-style"),
  ("border-FLOW-color", "border-SIDE-color"),
  ("border-start-start-radius", "border-top-left-radius"),
  ("border-start-end-radius", "border-top-right-radius"),
  ("border-end-start-radius", "border-bottom-left-radius"),
  ("border-end-end-radius", "border-bottom-right-radius"),
  ("column-rule", "-width -style -color"),
  ("columns", "column-width column-count"),
  ("container", "-name -type"),
  ("font-variant", "-alternates -caps -east-asian -emoji -ligatures -numeric -position"),
  ("font", "-variant -feature-settings -kerning -optical-sizing -size-adjust -variation-settings"),
  ("gap", "row-gap column-gap"),
  ("grid-template", "-rows -columns -areas"),
  ("grid", "-template -auto-rows -auto-columns -auto-flow"),
  ("grid-row", "-start -end"),
  ("grid-column", "-start -end"),
  ("grid-area", "grid-row grid-column"),
  ("grid-gap", "gap"),
  ("grid-row-gap", "row-gap"),
  ("grid-column-gap", "column-gap"),
  ("inline-size", "width"),
  ("inset", "top right bottom left"),
  ("inset-FLOW", "SIDE"),
  ("margin-FLOW", "margin-SIDE"),
  ("mask", "-image -mode -position -size -repeat -origin -clip -composite"),
  ("max-block-size", "max-height"),
  ("max-inline-size", "max-width"),
  ("min-block-size", "min-height"),
  ("min-inline-size", "min-width"),
  ("padding-FLOW", "padding-SIDE"),
  ("page-break-before", "break-before"),
  ("page-break-after", "break-after"),
  ("page-break-inside", "break-inside"),
  ("place-content", "align-content justify-content"),
  ("place-items", "align-items justify-items"),
  ("place-self", "align-self justify-self"),
  ("text-emphasis", "-style -color"),
  ("text-stroke", "-width -color"),
  ("text-wrap", "-mode -style"),
  ("white-space", "-collapse text-wrap-mode"),
  ("word-wrap", "overflow-wrap"),
]

// Text is taken to run from left to right.
const flows: List<(Text, Text)> = [
  ("block", "top bottom"),
  ("block-start", "top"),
  ("block-end", "bottom"),
  ("inline", "left right"),
  ("inline-start", "left"),
  ("inline-end", "right"),
]

// The longhands that each shorthand sets.
pub const longhands = list_longhands()

// The longhands that each property overrides, and is written beside.
pub const overridden = list_overridden()

fn list_longhands() -> Map<Text, List<Text>> {
  var all = Map<Text, List<Text>>()

  // Such a shorthand counts as one of its own longhands, so its parts always leave it one to win.
  for (property, parts) in older_than_parts {
    all[property] = names_in(property, parts) + [property]
  }

  for (property, parts) in plain {
    all[property] = names_in(property, parts).flat_map(name => all.get(name) else [name])
  }

  all
}

fn list_overridden() -> Map<Text, List<Text>> {
  var all = Map<Text, List<Text>>()
  for (property, parts) in written_beside.flat_map(((name, list)) => for_each_flow(name, list)) {
    all[property] = names_in(property, parts)
      .flat_map(name => { (longhands.get(name) else [name]) + (all.get(name) else []) })
  }

  all
}

fn for_each_flow(property: Str, parts: Str) -> Rows {
  if not property.contains("FLOW") { return [(property, parts)] }

  flows.map(((flow, sides)) => {
    (
      property.replace("FLOW", flow),
      sides.words().map(side => parts.replace("SIDE", side)).join(" "),
    )
  })
}

fn names_in(property: Str, parts: Str) -> List<Text> {
  parts.words().map(part => if part.starts_with("-") { property + part } else { Text(part) })
}
