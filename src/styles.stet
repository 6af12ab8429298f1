// Works out what goes in one element's style attribute.
import ./boxes
import ./cascade { Candidate, Rank, beats }
import ./declarations { Declaration, Entry, is_marked, says_the_same }
import ./properties
import ./selectors { Specificity }
import ./tokens

pub data Ranked { entry: Entry, rank: Rank }

// Ranks an entry of a rule, whose selector has this specificity.
pub fn from_rule(entry: Entry, specificity: Specificity) -> Ranked? {
  :understood(declaration) = entry else return none
  is_important = declaration.is_important
  Ranked {
    entry,
    rank: Rank { is_important, is_inline: false, specificity, order: declaration.at },
  }
}

// Ranks an entry of the element's own style, even if it isn't understood.
pub fn from_attribute(entry: Entry) -> Ranked {
  claim result.entry == entry
    and result.rank.is_inline
    and result.rank.specificity == Specificity {}
  claim if entry is :understood(declaration) {
    result.rank.is_important == declaration.is_important and result.rank.order == declaration.at
  }

  (is_important, order) = match entry {
    :understood(declaration) => (declaration.is_important, declaration.at)
    :unread(unread) => (unread.is_important, unread.at)
  }

  Ranked { entry, rank: Rank { is_important, is_inline: true, specificity: Specificity {}, order } }
}

pub spec fn sets(entry: Entry, longhand: Str) -> Bool {
  entry is :understood(declaration) and properties.sets(declaration.property, longhand)
}

fn Ranked.candidate(self) -> Candidate {
  claim result.rank == @rank
  claim every longhand: Text { result.longhands.has(longhand) == sets(@entry, longhand) }

  longhands = match @entry {
    :understood(declaration) => properties.longhands(declaration.property)
    :unread(_) => []
  }

  Candidate { rank: @rank, longhands }
}

pub spec fn wins(applied: [Ranked], source: Ranked, longhand: Str) -> Bool {
  sets(source.entry, longhand) and every rival in applied {
    not (sets(rival.entry, longhand) and beats(rival.rank, source.rank))
  }
}

// A copy may have gained or lost `!important`, but it keeps the rank that it was written with.
pub spec fn is_copy_of(given: Ranked, source: Ranked) -> Bool {
  given.rank == source.rank and says_the_same(given.entry, source.entry)
}

// Whether `given` is what's written for `source`. If that can be split, it's a part that sets only
// what `source` wins. Otherwise it's a copy of the whole.
pub spec fn stands_for(applied: [Ranked], given: Ranked, source: Ranked) -> Bool {
  if source.entry is :understood(declaration) and can_split(declaration) {
    given.rank == source.rank and every longhand: Text {
      if sets(given.entry, longhand) { wins(applied, source, longhand) }
    }
  } else {
    is_copy_of(given, source)
  }
}

// Whether `style` is right for an element to which these entries apply.
pub spec fn has_winners(style: [Ranked], applied: [Ranked]) -> Bool {
  is_weakest_first(style) and comes_from(style, applied) and covers(style, applied)
}

pub spec fn is_weakest_first(style: [Ranked]) -> Bool {
  every later in 0..style.size {
    every earlier in 0..later { not beats(style[earlier].rank, style[later].rank) }
  }
}

spec fn comes_from(style: [Ranked], applied: [Ranked]) -> Bool {
  every given in style {
    any source in applied { stands_for(applied, given, source) }
  }
}

// Whatever is declared is set, by something that's at least as strong.
spec fn covers(style: [Ranked], applied: [Ranked]) -> Bool {
  every source in applied {
    every longhand: Text {
      if sets(source.entry, longhand) {
        any given in style {
          sets(given.entry, longhand) and not beats(source.rank, given.rank)
        }
      }
    }
  }
}

// No `!important` lets a declaration overrule a later one.
pub spec fn last_one_counts(style: [Ranked]) -> Bool {
  every later in 0..style.size {
    every earlier in 0..later {
      every longhand: Text {
        if sets(style[earlier].entry, longhand) and sets(style[later].entry, longhand) {
          is_marked(style[later].entry) or not is_marked(style[earlier].entry)
        }
      }
    }
  }
}

// Whether a mail program that reads the attribute takes the longhand from this declaration. It
// takes the last important one, or else the last one.
spec fn is_shown(style: [Ranked], index: Int, longhand: Str) -> Bool {
  0 <= index < style.size and sets(style[index].entry, longhand) and every other, rival in style {
    if sets(rival.entry, longhand) {
      if is_marked(rival.entry) == is_marked(style[index].entry) {
        other <= index
      } else {
        is_marked(style[index].entry)
      }
    }
  }
}

pub spec fn shows(style: [Ranked], given: Ranked, longhand: Str) -> Bool {
  any index in 0..style.size { style[index] == given and is_shown(style, index, longhand) }
}

// The reader never sees a value that lost, even from a shorthand that's written whole.
pub proof fn only_a_winner_is_shown(
  style: [Ranked],
  applied: [Ranked],
  index: Size,
  longhand: Text,
) {
  require has_winners(style, applied), last_one_counts(style), is_shown(style, index, longhand)

  claim any source in applied {
    wins(applied, source, longhand) and stands_for(applied, style[index], source)
  }
}

// Whether each has a copy of everything in the other.
pub spec fn are_copies(copies: [Ranked], style: [Ranked]) -> Bool {
  (every given in copies {
    any source in style { is_copy_of(given, source) }
  })
    and every source in style {
      any given in copies { is_copy_of(given, source) }
    }
}

pub proof fn copies_have_winners(copies: [Ranked], style: [Ranked], applied: [Ranked]) {
  require has_winners(style, applied), are_copies(copies, style), is_weakest_first(copies)

  claim has_winners(copies, applied)
}

// Returns the declarations that win something, and all that isn't understood. The weakest comes
// first, so that a shorthand such as `font` is followed by whatever overrides a part of it.
pub fn winners(applied: [Ranked]) -> List<Ranked> {
  claim has_winners(result, applied)
  claim every source in applied {
    if source.entry is :unread(_) { result.has(source) }
  }

  winnings = winnings_of(applied)
  var kept = List<Ranked>()
  for index, each in applied {
    invariant every done in 0..index {
      every longhand in winnings[done] {
        any given in kept {
          sets(given.entry, longhand) and given.rank == applied[done].rank
        }
      }
    }

    parts = each.parts(winnings[index])
    kept.append(parts)
  }

  prove covers(kept, applied)
  kept.sort_by(each => each.rank.key())
  kept
}

fn winnings_of(applied: [Ranked]) -> List<List<Text>> {
  claim result.size == applied.size
  claim every index, source in applied {
    every longhand: Text {
      result[index].has(longhand) == wins(applied, source, longhand)
    }
  }

  claim every source in applied {
    every longhand: Text {
      if sets(source.entry, longhand) {
        any index in 0..result.size { result[index].has(longhand) }
      }
    }
  }

  cascade.winnings(applied.map(each => each.candidate()))
}

fn Ranked.parts(self, won: [Text]) -> List<Ranked> {
  proved require every longhand in won { sets(@entry, longhand) }

  claim every longhand in won {
    any part in result { sets(part.entry, longhand) }
  }

  claim if @entry is :unread(_) { result == [self] }
  claim every part in result {
    if @entry is :understood(declaration) and can_split(declaration) {
      part.rank == @rank and every longhand: Text {
        if sets(part.entry, longhand) { won.has(longhand) }
      }
    } else {
      part == self
    }
  }

  :understood(declaration) = @entry else return [self]
  narrowed(declaration, won).map(part => Ranked { entry: :understood(part), rank: @rank })
}

spec fn can_split(declaration: Declaration) -> Bool {
  every value in declaration.values { boxes.can_split(declaration.property, value) }
}

// Cuts a declaration down to the longhands that it won, if it can be split.
fn narrowed(declaration: Declaration, won: [Text]) -> List<Declaration> {
  proved require every longhand in won { properties.sets(declaration.property, longhand) }

  // The parts set every side that was won, and no other.
  claim if can_split(declaration) {
    every longhand: Text {
      won.has(longhand) == any part in result { properties.sets(part.property, longhand) }
    }
  } else if won.is_empty() {
    result.is_empty()
  } else {
    result == [declaration]
  }

  if won.is_empty() { return [] }
  if won == properties.longhands(declaration.property) { return [declaration] }

  // Each fallback is split in the same way as the value that it stands in for.
  var parts = List<(Text, Text)>()
  for index, value in declaration.values {
    invariant every earlier in declaration.values[..index] {
      boxes.can_split(declaration.property, earlier)
    }

    invariant every longhand: Text {
      (boxes.times_set(parts, longhand) > 0) == (index > 0 and won.has(longhand))
    }

    parts.append(boxes.expand(declaration.property, value, won) else return [declaration])
  }

  by_property(parts).map((property, values) => Declaration { ..declaration, property, values })
}

fn by_property(parts: [(Text, Text)]) -> Map<Text, List<Text>> {
  claim every part in parts { result.has(part.0) }
  claim every property, _ in result {
    any part in parts { part.0 == property }
  }

  var values = Map<Text, List<Text>>()
  for (property, value) in parts {
    values.get_or_insert(property, []).push(value)
    values[property].dedup()
  }

  values
}

pub fn attribute_text(style: [Ranked]) -> Text {
  style.map(each => text_on_tag(each.entry)).join("; ")
}

fn text_on_tag(entry: Entry) -> Text {
  css = entry.css()
  if entry is :unread(_) { return css }
  tokens.tokenize(css).map(token => with_single_quotes(token)).join("")
}

// A double quote in the attribute has to be written as `&quot;`, which is hard to read.
fn with_single_quotes(token: tokens.Token) -> Text {
  is_plain = token.kind is :string and token.text.starts_with("\"") and token.text.count("\"") == 2
  if is_plain and not token.text.has('\'') { token.text.replace("\"", "'") } else { token.text }
}

// Whether this was in the style attribute already, just as it is now.
pub fn Ranked.is_as_written(self) -> Bool {
  @rank.is_inline and @entry == @entry.with_importance(@rank.is_important)
}
