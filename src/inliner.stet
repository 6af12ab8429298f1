// Moves a newsletter's style sheets onto its tags. The result is the source with a few edits, so
// everything else stays exactly as it was written.
import html
import ./content
import ./declarations { Entry, is_marked, says_the_same }
import ./document { StyleElement }
import ./elements { Edit, Element }
import ./gradients
import ./importance { Demotions, Promotions }
import ./matching
import ./notices { Notice }
import ./overruling { UnreadCss }
import ./placement { Reservation, always_holds, is_conditional }
import ./selectors { Selector }
import ./sheets { Item, Rule, Sheet }
import ./styles
import ./tokens
import ./widths
import ./wrappers

// The notices are in the order of the source.
pub data Outcome { html: Text, notices: List<Notice> }

// Only a bug can cause this. It's better to write nothing than to send customers a wrong link.
pub type ContentChanged {}

pub fn inline_styles(
  source: Str,
  keep_unused: Bool = false,
  width_attributes: Bool = false,
) -> Outcome {
  claim if succeeds { content.is_same(source, result.html, width_attributes) }
  claim if succeeds {
    content.reads_the_same(html.tokens(source), html.tokens(result.html))
  }

  claim if succeeds {
    content.keeps_attributes(
      content.tags_of(html.tokens(source)),
      content.tags_of(html.tokens(result.html)),
      width_attributes,
    )
  }

  outcome = move_styles(source, keep_unused, width_attributes)
  if not content.is_same(source, outcome.html, width_attributes) { fail ContentChanged {} }
  outcome
}

fn move_styles(source: Str, keep_unused: Bool, width_attributes: Bool) -> Outcome {
  page = document.parse(source)
  all_sheets = page.sheets.map(place => {
    css = source[place.css_start..place.css_end]
    sheets.parse(css, place.css_start, place.media, place.condition)
  })

  rules = all_sheets.flat_map(sheet => sheet.rules())
  own = page.elements.map(element => declarations.parse(tokens.tokenize(element.style() else "")))
  reservations = reservations_in(rules, keep_unused, page.hidden)
  placed = placement.place(rules, page.elements, own, reservations)

  var edits = List<Edit>(), found = page.notices + all_sheets.flat_map(sheet => sheet.notices)
  for position, element in page.elements {
    unread = notices.about_unread(own[position])
    found.append(unread.map(notice => Notice { ..notice, at: element.at() }))

    style = placed.styles[position]
    fallback = placed.fallbacks[position]
    gains_fallback = fallback is some(chosen) and not chosen.ranked.rank.is_inline
    if gains_fallback or not style.all(each => each.is_as_written()) {
      edits.push(element.restyle(styles.attribute_text(gradients.with_fallback(style, fallback))))
    }
  }

  for upset in placed.upsets {
    found.push(Notice { at: upset.rank.order, problem: :upset, subject: upset.entry.css() })
  }

  unread_css = page.unread_sheets + all_sheets.flat_map(sheet => unread_css_in(sheet))
  found.append(overruling.find(unread_css, page.elements, placed.styles))
  found.append(wrappers.find(rules, page.elements, page.conditions))

  needs = Needs { used: placed.used, keep_unused, hidden: page.hidden }
  demotions = placement.choose_demotions(rules, page.hidden, page.elements, placed.styles)
  remainders = all_sheets.map(sheet => {
    sheet.items.flat_map(item => remainder(item, needs, placed.promotions, demotions))
  })

  keeps_siblings = remainders.any(items => items.any(item => depends_on_siblings(item)))
  for index, remaining in remainders {
    if remaining != all_sheets[index].items {
      edits.push(rewrite(source, page.sheets[index], remaining, keeps_siblings))
    }
  }

  if not keep_unused {
    found.append(rules.filter_map(rule => notice_if_unused(rule, placed.used, page.hidden)))
  }

  if width_attributes {
    staying = remainders.flat_map(items => items.flat_map(item => selectors_of(item)))
    chosen = widths.choose(page.elements, placed.styles, staying)
    edits =
      chosen.attributes.map((position, width) => page.elements[position].add_width(width)) + edits
    found.append(chosen.notices)
  }

  // A declaration that's upset on many elements is reported once.
  found.sort_by(notice => notice.at)
  found.dedup()
  Outcome { html: elements.apply(source, edits), notices: found }
}

// Whether the items still give this entry of the rule to this selector. It may have gained
// `!important`, but can't have lost it unless `may_weaken` is true.
spec fn is_kept(
  items: [Item],
  rule: Rule,
  selector: Selector,
  entry: Entry,
  may_weaken: Bool,
) -> Bool {
  any item in items {
    item is :rule(kept)
      and kept.condition == rule.condition
      and kept.selectors.has(selector)
      and any each in kept.entries {
        says_the_same(each, entry) and (is_marked(each) or not is_marked(entry) or may_weaken)
      }
  }
}

// What decides which selectors stay in the sheet. `hidden` has the tags in Outlook's comments.
data Needs { used: Set<Text>, keep_unused: Bool, hidden: List<Element> }

// Returns what stays in the sheet. A rule such as `a, a:hover` is split between the tags and the
// sheet, and so is one that has a declaration that isn't understood.
fn remainder(item: Item, needs: Needs, promotions: Promotions, demotions: Demotions) -> List<Item> {
  claim if item is :rule(whole) {
    every selector in whole.selectors {
      every entry in whole.entries {
        if not always_holds(whole, selector)
            or entry is :unread(_)
            or ((needs.keep_unused or whole.may_be_hook()) and not needs.used.has(selector.text)) {
          is_kept(result, whole, selector, entry, may_weaken: false)
        }
      }
    }
  } else {
    result == [item]
  }

  // Outlook's tags lose no declaration.
  claim if item is :rule(whole) {
    every selector in whole.selectors {
      every entry in whole.entries {
        if matching.could_choose(selector, needs.hidden) {
          is_kept(result, whole, selector, entry, may_weaken: true)
        }
      }
    }
  }

  :rule(rule) = item else return [item]

  keeps_unused = needs.keep_unused or rule.may_be_hook()
  staying = rule.selectors.filter(selector => needs.fate_of(rule, selector, keeps_unused) is :stays)
  echoing =
    rule.selectors.filter(selector => needs.fate_of(rule, selector, keeps_unused) is :echoes)

  // An echo mustn't share in a promotion, or it would beat the styles on ordinary tags.
  promoted = with_importance_at(promotions, rule.entries, true)
  demoted = with_importance_at(demotions, rule.entries, false)
  var items = if promoted == demoted {
    kept =
      rule.selectors.filter(selector => needs.fate_of(rule, selector, keeps_unused) is not :leaves)
    part_of(rule, kept, promoted)
  } else {
    part_of(rule, echoing, demoted) + part_of(rule, staying, promoted)
  }

  unread = rule.entries.filter(entry => entry is :unread(_))
  if unread.is_empty() { return items }

  leaving =
    rule.selectors.filter(selector => needs.fate_of(rule, selector, keeps_unused) is :leaves)
  items.append(part_of(rule, leaving, unread))
  items
}

// A selector that `echoes` is inlined, and also stays for the tags in Outlook's comments.
type Fate = stays | echoes | leaves

fn Needs.fate_of(self, rule: Rule, selector: Selector, keeps_unused: Bool) -> Fate {
  if is_conditional(rule, selector) or (keeps_unused and not @used.has(selector.text)) {
    return :stays
  }

  if matching.last_part_fits(selector, @hidden) { :echoes } else { :leaves }
}

fn reservations_in(rules: [Rule], keep_unused: Bool, hidden: [Element]) -> List<Reservation> {
  if_unused = Needs { used: Set(), keep_unused, hidden }
  var reservations = List<Reservation>()
  for rule in rules {
    marked = rule.entries.filter_map(entry => {
      if entry is :understood(declaration) and declaration.is_important {
        declaration.property
      } else {
        none
      }
    })

    if marked.is_empty() { continue }

    keeps_unused = keep_unused or rule.may_be_hook()
    for selector in rule.selectors {
      if if_unused.fate_of(rule, selector, keeps_unused) is not :leaves {
        reservations.append(marked.map(property => Reservation { selector, property }))
      }
    }
  }

  reservations
}

// A notice about what isn't understood quotes all of it.
fn unread_css_in(sheet: Sheet) -> List<UnreadCss> {
  sheet.notices
    .filter(notice => notice.problem is :unread_rule | :unread_declaration)
    .map(notice => UnreadCss { at: notice.at, subject: notice.subject, pieces: [notice.subject] })
}

fn with_importance_at(offsets: Set<Int>, entries: [Entry], is_important: Bool) -> List<Entry> {
  entries.map(entry => {
    is_chosen = entry is :understood(declaration) and offsets.has(declaration.at)
    if is_chosen { entry.with_importance(is_important) } else { entry }
  })
}

fn part_of(rule: Rule, selectors: [Selector], entries: [Entry]) -> List<Item> {
  if selectors.is_empty() { [] } else { [:rule(Rule { ..rule, selectors, entries })] }
}

fn notice_if_unused(rule: Rule, used: Set<Text>, hidden: [Element]) -> Notice? {
  // A rule that's dropped whole is reported, unless it has nothing to lose.
  claim (result is some(notice) and notice.problem is :unused_rule and notice.at == rule.at)
    == ((any entry in rule.entries { entry is :understood(_) })
      and not rule.may_be_hook()
      and every selector in rule.selectors {
        always_holds(rule, selector)
          and not used.has(selector.text)
          and not matching.could_choose(selector, hidden)
      })

  if rule.entries.all(entry => entry is :unread(_)) or rule.may_be_hook() { return none }
  if rule.selectors.any(each => is_conditional(rule, each) or used.has(each.text)) { return none }
  if rule.selectors.any(each => matching.last_part_fits(each, hidden)) { return none }

  Notice { at: rule.at, problem: :unused_rule, subject: rule.css() }
}

fn selectors_of(item: Item) -> List<Selector> {
  if item is :rule(rule) { rule.selectors } else { [] }
}

fn depends_on_siblings(item: Item) -> Bool {
  item is :rule(rule) and rule.selectors.any(selector => selector.depends_on_siblings())
}

fn rewrite(source: Str, place: StyleElement, remaining: [Item], keeps_siblings: Bool) -> Edit {
  if remaining.is_empty() and place.is_removable and not (keeps_siblings and place.is_in_body) {
    return Edit { start: place.start, end: place.end, text: "" }
  }

  line_break = if source[place.css_start..place.css_end].contains("\r\n") { "\r\n" } else { "\n" }
  Edit { start: place.css_start, end: place.css_end, text: sheets.render(remaining, line_break) }
}
