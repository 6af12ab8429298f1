// Works out what goes in one element's style attribute.
import ./boxes
import ./cascade { Candidate, Rank }
import ./declarations { Declaration, Entry }
import ./properties
import ./selectors { Specificity }
import ./tokens

pub data Ranked { entry: Entry, rank: Rank }

// Ranks an entry of a rule, whose selector has this specificity.
pub fn from_rule(entry: Entry, specificity: Specificity) -> Ranked? {
  :understood(declaration) = entry else return none
  is_important = declaration.is_important
  Ranked {
    entry,
    rank: Rank { is_important, is_inline: false, specificity, order: declaration.at },
  }
}

// Ranks an entry of the element's own style. Text that isn't understood keeps its place among the
// rest. But if it's open-ended, it has to stay behind the important declarations as well.
pub fn from_attribute(entry: Entry) -> Ranked {
  (is_important, order) = match entry {
    :understood(declaration) => (declaration.is_important, declaration.at)
    :unread(unread) => (unread.is_open_ended, unread.at)
  }

  Ranked { entry, rank: Rank { is_important, is_inline: true, specificity: Specificity {}, order } }
}

pub fn Ranked.candidate(self) -> Candidate {
  longhands = match @entry {
    :understood(declaration) => properties.longhands(declaration.property)
    :unread(_) => []
  }

  Candidate { rank: @rank, longhands }
}

// Returns the declarations that win something, and all that isn't understood. The weakest comes
// first, so that a shorthand such as `font` is followed by whatever overrides a part of it.
pub fn winners(applied: [Ranked]) -> List<Ranked> {
  winnings = cascade.winnings(applied.map(each => each.candidate()))
  var kept = List<Ranked>()
  for index, each in applied {
    match each.entry {
      :understood(declaration) => for part in narrowed(declaration, winnings[index]) {
        kept.push(Ranked { entry: :understood(part), rank: each.rank })
      }
      :unread(_) => kept.push(each)
    }
  }

  kept.sort_by(each => each.rank.key())
  kept
}

spec fn can_split(declaration: Declaration) -> Bool {
  every value in declaration.values { boxes.can_split(declaration.property, value) }
}

// Cuts a declaration down to the longhands that it won, if it can be split.
fn narrowed(declaration: Declaration, won: [Text]) -> List<Declaration> {
  proved require every longhand in won { properties.sets(declaration.property, longhand) }

  // The parts set every side that was won, and no other.
  claim if can_split(declaration) {
    every longhand: Text {
      won.has(longhand) == any part in result { properties.sets(part.property, longhand) }
    }
  } else if won.is_empty() {
    result.is_empty()
  } else {
    result == [declaration]
  }

  if won.is_empty() { return [] }
  if won == properties.longhands(declaration.property) { return [declaration] }

  // Each fallback is split in the same way as the value that it stands in for.
  var parts = List<(Text, Text)>()
  for index, value in declaration.values {
    invariant every earlier in declaration.values[..index] {
      boxes.can_split(declaration.property, earlier)
    }

    invariant every longhand: Text {
      (boxes.times_set(parts, longhand) > 0) == (index > 0 and won.has(longhand))
    }

    parts.append(boxes.expand(declaration.property, value, won) else return [declaration])
  }

  by_property(parts).map((property, values) => Declaration { ..declaration, property, values })
}

fn by_property(parts: [(Text, Text)]) -> Map<Text, List<Text>> {
  claim every part in parts { result.has(part.0) }
  claim every property, _ in result {
    any part in parts { part.0 == property }
  }

  var values = Map<Text, List<Text>>()
  for (property, value) in parts {
    values.get_or_insert(property, []).push(value)
    values[property].dedup()
  }

  values
}

pub fn attribute_text(style: [Ranked]) -> Text {
  css = style.map(each => each.entry.css()).join("; ")
  tokens.tokenize(css).map(token => with_single_quotes(token)).join("")
}

// A double quote in the attribute has to be written as `&quot;`, which is hard to read.
fn with_single_quotes(token: tokens.Token) -> Text {
  is_plain = token.kind is :string and token.text.starts_with("\"") and token.text.count("\"") == 2
  if is_plain and not token.text.has('\'') { token.text.replace("\"", "'") } else { token.text }
}

// Whether this was in the style attribute already, just as it is now.
pub fn Ranked.is_as_written(self) -> Bool {
  @rank.is_inline and @entry == @entry.with_importance(@rank.is_important)
}
