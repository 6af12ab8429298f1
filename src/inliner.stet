// Moves a newsletter's style sheets onto its tags. The result is the source with a few edits, so
// everything else stays exactly as it was written.
import html
import ./content
import ./declarations { Entry, is_marked, says_the_same }
import ./document { StyleElement }
import ./elements { Edit, Element }
import ./gradients
import ./importance { Demotions, Promotions }
import ./matching
import ./notices { Notice }
import ./overruling
import ./placement
import ./remainders { Needs }
import ./selectors { Selector }
import ./sheets { Item, Rule, Sheet }
import ./styles
import ./tokens
import ./widths
import ./wrappers

// The notices are in the order of the source.
pub data Outcome { html: Text, notices: List<Notice> }

// Only a bug can cause this. It's better to write nothing than to send customers a wrong link.
pub type ContentChanged {}

pub fn inline_styles(
  source: Str,
  keep_unused: Bool = false,
  width_attributes: Bool = false,
) -> Outcome {
  claim if succeeds { content.is_same(source, result.html, width_attributes) }
  claim if succeeds {
    content.reads_the_same(html.tokens(source), html.tokens(result.html))
  }

  claim if succeeds {
    content.keeps_attributes(
      content.tags_of(html.tokens(source)),
      content.tags_of(html.tokens(result.html)),
      width_attributes,
    )
  }

  outcome = move_styles(source, keep_unused, width_attributes)
  if not content.is_same(source, outcome.html, width_attributes) { fail ContentChanged {} }
  outcome
}

fn move_styles(source: Str, keep_unused: Bool, width_attributes: Bool) -> Outcome {
  page = document.parse(source)
  all_sheets = page.sheets.map(place => {
    css = source[place.css_start..place.css_end]
    sheets.parse(css, place.css_start, place.media, place.condition)
  })

  rules = all_sheets.flat_map(sheet => sheet.rules())
  own = page.elements.map(element => declarations.parse(tokens.tokenize(element.style() else "")))
  matches = placement.find_matches(rules, page.elements)
  needs = Needs { used: matches.used, keep_unused, hidden: page.hidden }
  reservations = remainders.reservations_in(rules, needs)
  placed = placement.place(rules, page.elements, own, matches, reservations)

  var edits = List<Edit>(), found = page.notices + all_sheets.flat_map(sheet => sheet.notices)
  for position, element in page.elements {
    unread = notices.about_unread(own[position])
    found.append(unread.map(notice => Notice { ..notice, at: element.at() }))

    style = placed.styles[position]
    fallback = placed.fallbacks[position]
    gains_fallback = fallback is some(chosen) and not chosen.ranked.rank.is_inline
    if gains_fallback or not style.all(each => each.is_as_written()) {
      edits.push(element.restyle(styles.attribute_text(gradients.with_fallback(style, fallback))))
    }
  }

  for upset in placed.upsets {
    found.push(Notice { at: upset.rank.order, problem: :upset, subject: upset.entry.css() })
  }

  unread_css = page.unread_sheets + all_sheets.flat_map(sheet => sheet.unread)
  found.append(overruling.find(unread_css, page.elements, placed.styles))
  found.append(wrappers.find(rules, page.elements, page.conditions))

  demotions = remainders.choose_demotions(rules, needs, page.elements, placed.styles)
  remaining = all_sheets.map(sheet => {
    sheet.items.flat_map(item => remainders.of(item, needs, placed.promotions, demotions))
  })

  keeps_siblings = remaining.any(items => items.any(item => depends_on_siblings(item)))
  for index, items in remaining {
    if items != all_sheets[index].items {
      edits.push(rewrite(source, page.sheets[index], items, keeps_siblings))
    }
  }

  found.append(rules.filter_map(rule => remainders.notice_if_unused(rule, needs)))

  if width_attributes {
    staying = remaining.flat_map(items => items.flat_map(item => selectors_of(item)))
    chosen = widths.choose(page.elements, placed.styles, staying)
    edits =
      chosen.attributes.map((position, width) => page.elements[position].add_width(width)) + edits
    found.append(chosen.notices)
  }

  // A declaration that's upset on many elements is reported once.
  found.sort_by(notice => notice.at)
  found.dedup()
  Outcome { html: elements.apply(source, edits), notices: found }
}

fn selectors_of(item: Item) -> List<Selector> {
  if item is :rule(rule) { rule.selectors } else { [] }
}

fn depends_on_siblings(item: Item) -> Bool {
  item is :rule(rule) and rule.selectors.any(selector => selector.depends_on_siblings())
}

fn rewrite(source: Str, place: StyleElement, remaining: [Item], keeps_siblings: Bool) -> Edit {
  if remaining.is_empty() and place.is_removable and not (keeps_siblings and place.is_in_body) {
    return Edit { start: place.start, end: place.end, text: "" }
  }

  line_break = if source[place.css_start..place.css_end].contains("\r\n") { "\r\n" } else { "\n" }
  Edit { start: place.css_start, end: place.css_end, text: sheets.render(remaining, line_break) }
}
