// Finds the CSS that isn't read, and that could lose to an `!important` which a tag has gained.
// It isn't known which tags it selects, so all that can be done is to report it.
import ./elements { Element }
import ./notices { Notice }
import ./overlaps
import ./properties
import ./styles { Ranked }
import ./templates
import ./tokens

// A sheet, a rule or a declaration that's kept as it is. `subject` is what a report shows of it.
// `pieces` has its CSS, which is in several if one comment holds several sheets.
pub data UnreadCss { at: Size, subject: Text, pieces: List<Text> }

// `given` has each element's finished style.
pub fn find(unread: [UnreadCss], tree: [Element], given: [List<Ranked>]) -> List<Notice> {
  var found = List<Notice>(), gained = Set<Text>()
  for position, style in given {
    var weaker_gains = Set<Text>()
    for each in style {
      match each.entry {
        :understood(declaration) => if declaration.is_important and not each.rank.is_important {
          weaker_gains.add(declaration.property)
        }
        :unread(own) => if loses_on_tag(own.text, weaker_gains) {
          found.push(Notice {
            at: tree[position].style_at(),
            problem: :overruled,
            subject: own.text,
          })
        }
      }
    }

    gained.add_all(weaker_gains)
  }

  if gained.is_empty() { return found }

  for each in unread {
    mentions = each.pieces.flat_map(css => mentions_in(css))
    if mentions.any(mention => mention.is_marked and mention.overlaps_any(gained)) {
      found.push(Notice { at: each.at, problem: :overruled, subject: each.subject })
    }
  }

  found
}

// `own` is a part of a tag's style, and used to beat the declarations that made these gains.
fn loses_on_tag(own: Str, gains: Set<Text>) -> Bool {
  if gains.is_empty() { return false }

  // Template code in the place of a property could set any.
  templates.has_mark(own.cut(':').0)
    or mentions_in(own).any(mention => not mention.is_marked and mention.overlaps_any(gains))
}

// A name that's followed by a colon, and so may be a property's.
data Mention { name: Text, is_marked: Bool = false }

fn Mention.overlaps_any(self, gains: Set<Text>) -> Bool {
  gains.any(property => overlaps.overlap(@name, property))
}

// Looks at every depth, so that it needn't know the at-rules or the selectors. An `!important`
// marks the names since the last semicolon in the same brackets.
fn mentions_in(css: Str) -> List<Mention> {
  significant = tokens.tokenize(css).filter(token => not token.is_blank())
  var mentions = List<Mention>(), unended = List<Size>(), outer = List<List<Size>>()
  for at, token in significant {
    next = significant.get(at + 1) else break
    if token.kind is :open {
      outer.push(replace(edit unended, []))
    } else if token.kind is :close {
      unended = outer.pop() else panic("a bracket that closes nothing is a broken token")
    } else if token.is_symbol(";") {
      unended.clear()
    } else if token.is_symbol("!") and next.name()?.lower_ascii() == "important" {
      while unended.pop() is some(index) { mentions[index].is_marked = true }
    } else if next.is_symbol(":") and token.name() is some(name) {
      unended.push(mentions.size)
      mentions.push(Mention { name: properties.normalized(name) })
    }
  }

  mentions
}
