// Works out what goes in one element's style attribute.
import ./cascade { Candidate, Rank }
import ./declarations { Entry }
import ./properties
import ./selectors { Specificity }
import ./tokens

pub data Ranked { entry: Entry, rank: Rank }

// Ranks an entry of a rule, whose selector has this specificity.
pub fn from_rule(entry: Entry, specificity: Specificity) -> Ranked? {
  :understood(declaration) = entry else return none
  is_important = declaration.is_important
  Ranked {
    entry,
    rank: Rank { is_important, is_inline: false, specificity, order: declaration.at },
  }
}

// Ranks an entry of the element's own style. Text that isn't understood keeps its place among the
// rest. But if it's open-ended, it has to stay behind the important declarations as well.
pub fn from_attribute(entry: Entry) -> Ranked {
  (is_important, order) = match entry {
    :understood(declaration) => (declaration.is_important, declaration.at)
    :unread(unread) => (unread.is_open_ended, unread.at)
  }

  Ranked { entry, rank: Rank { is_important, is_inline: true, specificity: Specificity {}, order } }
}

pub fn Ranked.candidate(self) -> Candidate {
  longhands = match @entry {
    :understood(declaration) => properties.longhands(declaration.property)
    :unread(_) => []
  }

  Candidate { rank: @rank, longhands }
}

// Returns the declarations that win something, and all that isn't understood. The weakest comes
// first, so that a shorthand such as `font` is followed by whatever overrides a part of it.
pub fn winners(applied: [Ranked]) -> List<Ranked> {
  winnings = cascade.winnings(applied.map(each => each.candidate()))
  var kept = List<Ranked>()
  for index, each in applied {
    if each.entry is :unread(_) or not winnings[index].is_empty() { kept.push(each) }
  }

  kept.sort_by(each => each.rank.key())
  kept
}

pub fn attribute_text(style: [Ranked]) -> Text {
  css = style.map(each => each.entry.css()).join("; ")
  tokens.tokenize(css).map(token => with_single_quotes(token)).join("")
}

// A double quote in the attribute has to be written as `&quot;`, which is hard to read.
fn with_single_quotes(token: tokens.Token) -> Text {
  is_plain = token.kind is :string and token.text.starts_with("\"") and token.text.count("\"") == 2
  if is_plain and not token.text.has('\'') { token.text.replace("\"", "'") } else { token.text }
}
