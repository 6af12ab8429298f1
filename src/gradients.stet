// Gives a gradient a fallback, for mail programs that ignore a `background` which has one.
import ./declarations { Declaration, Entry, is_marked }
import ./styles { Ranked }
import ./tokens

// A declaration that lost to a gradient, and is written all the same.
pub type Fallback { pub readonly ranked: Ranked }
  claim is_background_or_color(@ranked.entry) and not is_marked(@ranked.entry)

spec fn is_background_or_color(entry: Entry) -> Bool {
  entry is :understood(declaration) and declaration.property is "background" | "background-color"
}

// `winners` is what's written for an element to which the `applied` entries apply.
pub fn fallback_for(winners: [Ranked], applied: [Ranked]) -> Fallback? {
  gradient = try winners.first_where(each => each.entry.property() == "background")

  // A repeated property may have brought its own fallback.
  if as_fallback(gradient) is not none { return none }

  beaten = applied.filter(each => gradient.rank.outranks(each.rank))
  fallbacks = beaten.filter_map(each => as_fallback(each))
  copy fallbacks.max_by(fallback => fallback.ranked.rank.key())
}

// Returns the values of a background or its color that have no gradient, if there are any.
fn as_fallback(ranked: Ranked) -> Fallback? {
  :understood(declaration) = ranked.entry else return none
  if declaration.property is not "background" | "background-color" { return none }

  var values = declaration.values.filter(value => not has_gradient(value))
  values.dedup()
  if values.is_empty() { return none }

  entry: Entry = :understood(Declaration { ..declaration, values, is_important: false })
  Fallback { ranked: Ranked { ..ranked, entry } }
}

// The name of every kind ends in the same way, as in `conic-gradient(` and `-webkit-gradient(`.
fn has_gradient(value: Str) -> Bool {
  css = tokens.tokenize(value.lower_ascii())
  for at in 1..css.size {
    if css[at].text == "(" and css[at - 1].text.ends_with("-gradient") { return true }
  }

  false
}

// Writes the fallback just ahead of the style's `background`.
pub fn with_fallback(take style: List<Ranked>, fallback: Fallback?) -> List<Ranked> {
  // A mail program that knows gradients takes each property from the same declaration as without
  // it.
  claim every given: Ranked, longhand: Text {
    styles.shows(result, given, longhand) == styles.shows(old style, given, longhand)
  }

  some(chosen) = fallback else return style
  at = style.find_where(each => each.entry.property() == "background")
    else panic("a fallback is only chosen for a background that's written")

  style.insert(at, chosen.ranked)
  style
}
