// Which properties overlap: one can override the other in a mail program that knows all of CSS.
// That's wider than competing. `margin-inline` overrides `margin-left`, but doesn't displace it
// from a tag, since many mail programs know only the older name.
import ./properties
import ./shorthands

// Returns the longhands that the property overrides. `rivals` has the properties that are declared
// for the same element, since `all` overrides nearly any of them.
pub fn overridden_by(property: Str, rivals: [Str]) -> List<Text> {
  claim every longhand: Text {
    if properties.sets(property, longhand) { result.has(longhand) }
  }

  own = properties.longhands(property)
  others = if property == "all" { reset_by_all(rivals) } else { by_other_names(property) }
  own + others.filter(longhand => not own.has(longhand))
}

pub fn overlap(first: Str, second: Str) -> Bool {
  longhands = overridden_by(first, [second])
  overridden_by(second, [first]).any(longhand => longhands.has(longhand))
}

fn reset_by_all(rivals: [Str]) -> List<Text> {
  var longhands = Set<Text>()
  for rival in rivals {
    if rival.starts_with("--") or rival is "direction" | "unicode-bidi" { continue }
    longhands.extend(properties.longhands(rival) + by_other_names(rival))
  }

  longhands.keys()
}

fn by_other_names(property: Str) -> List<Text> {
  name = properties.without_vendor(property)
  listed: List<Text> = shorthands.overridden.get(name) else []
  if name == property { listed } else { properties.longhands(name) + listed }
}
