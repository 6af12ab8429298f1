// Moves a newsletter's style sheets onto its tags. The result is the source with a few edits, so
// everything else stays exactly as it was written.
import html
import ./content
import ./declarations { Entry }
import ./document { StyleElement }
import ./elements { Edit, Element }
import ./importance { Contest, Promotions }
import ./matching
import ./notices { Notice }
import ./selectors { Selector, Specificity }
import ./sheets { Item, Rule }
import ./styles { Ranked }
import ./tokens

// The notices are in the order of the source.
pub data Outcome { html: Text, notices: List<Notice> }

// A rule that applies to an element. `rule` is its position among the rules of all the sheets.
data Match { rule: Size, specificity: Specificity, condition: Text? }

// `by_element` has each element's matches, and `used` has the selectors that choose any element.
data Matches { by_element: List<List<Match>>, used: Set<Text> }

// Only a bug can cause this. It's better to write nothing than to send customers a wrong link.
pub type ContentChanged {}

pub fn inline_styles(source: Str, keep_unused: Bool = false) -> Outcome {
  claim if succeeds { content.is_same(source, result.html) }
  claim if succeeds {
    content.reads_the_same(html.tokens(source), html.tokens(result.html))
  }

  outcome = move_styles(source, keep_unused)
  if not content.is_same(source, outcome.html) { fail ContentChanged {} }
  outcome
}

fn move_styles(source: Str, keep_unused: Bool) -> Outcome {
  page = document.parse(source)
  all_sheets = page.sheets.map(place => {
    sheets.parse(source[place.css_start..place.css_end], place.css_start, place.media)
  })

  rules = all_sheets.flat_map(sheet => sheet.rules())
  matches = find_matches(rules, page.elements)

  var contests = List<Contest>(), found = page.notices + all_sheets.flat_map(sheet => sheet.notices)
  for position, element in page.elements {
    own = declarations.parse(tokens.tokenize(element.style else ""))
    found.append(notices.about_unread(own).map(notice => Notice { ..notice, at: element.at() }))
    contests.push(contest_for(own, matches.by_element[position], rules))
  }

  promotions = importance.choose_promotions(contests)
  var edits = List<Edit>()
  for position, element in page.elements {
    style = contests[position].style(promotions)
    if not style.all(each => each.is_as_written()) {
      edits.push(element.restyle(styles.attribute_text(style)))
    }
  }

  for upset in contests.flat_map(contest => contest.upsets(promotions)) {
    found.push(Notice { at: upset.rank.order, problem: :upset, subject: upset.entry.css() })
  }

  for index, sheet in all_sheets {
    remaining = sheet.items.flat_map(item => remainder(item, matches.used, keep_unused, promotions))
    if remaining != sheet.items { edits.push(rewrite(source, page.sheets[index], remaining)) }
  }

  if not keep_unused {
    found.append(rules.filter_map(rule => notice_if_unused(rule, matches.used)))
  }

  // A declaration that's upset on many elements is reported once.
  found.sort_by(notice => notice.at)
  found.dedup()
  Outcome { html: elements.apply(source, edits), notices: found }
}

// Names what the rule depends on, as far as this selector goes: the screen, or what the reader
// does. It's none if the rule always applies.
fn condition_of(rule: Rule, selector: Selector) -> Text? {
  if rule.condition.is_empty() and not selector.has_state() { return none }

  // On any one element, `a:hover` and `.menu a:hover` wait for the same thing. An ancestor's state
  // could be that of a different ancestor for each selector.
  last = selector.steps.size - 1
  is_about_ancestor = selector.steps[..last].any(step => not step.states.is_empty())
  state = if is_about_ancestor { selector.text } else { selector.steps[last].states.join(":") }
  "{rule.condition} \{ {state}"
}

fn is_conditional(rule: Rule, selector: Selector) -> Bool {
  condition_of(rule, selector) is not none
}

fn find_matches(rules: [Rule], tree: [Element]) -> Matches {
  var by_element = List.filled(tree.size, List<Match>()), used = Set<Text>()
  for index, rule in rules {
    for selector in rule.selectors {
      found = Match {
        rule: index,
        specificity: selector.specificity(),
        condition: condition_of(rule, selector),
      }

      for position, is_chosen in matching.chosen_by(selector, tree) {
        if not is_chosen { continue }
        used.add(selector.text)

        // Two equally specific selectors of one rule would tie, and both would be written.
        edit list = by_element[position]
        if not list[list.partition_point(each => each.rule < index)..].has(found) {
          list.push(found)
        }
      }
    }
  }

  Matches { by_element, used }
}

fn contest_for(own: [Entry], matches: [Match], rules: [Rule]) -> Contest {
  var certain = own.map(entry => styles.from_attribute(entry)), staying = List<(Ranked, Text)>()
  for found in matches {
    for entry in rules[found.rule].entries {
      ranked = styles.from_rule(entry, found.specificity) else continue
      if found.condition is some(condition) {
        staying.push((ranked, condition))
      } else {
        certain.push(ranked)
      }
    }
  }

  Contest(styles.winners(certain), staying)
}

// Returns what stays in the sheet. A rule such as `a, a:hover` is split between the tags and the
// sheet, and so is one that has a declaration that isn't understood.
fn remainder(item: Item, used: Set<Text>, keep_unused: Bool, promotions: Promotions) -> List<Item> {
  :rule(rule) = item else return [item]

  var staying = List<Selector>(), leaving = List<Selector>()
  for selector in rule.selectors {
    stays = is_conditional(rule, selector) or (keep_unused and not used.has(selector.text))
    if stays { staying.push(selector) } else { leaving.push(selector) }
  }

  var items = List<Item>()
  if not staying.is_empty() {
    entries = rule.entries.map(entry => {
      is_promoted = entry is :understood(declaration) and promotions.has(declaration.at)
      if is_promoted { entry.with_importance(true) } else { entry }
    })

    items.push(:rule(Rule { ..rule, selectors: staying, entries }))
  }

  unread = rule.entries.filter(entry => entry is :unread(_))
  if not leaving.is_empty() and not unread.is_empty() {
    items.push(:rule(Rule { ..rule, selectors: leaving, entries: unread }))
  }

  items
}

fn notice_if_unused(rule: Rule, used: Set<Text>) -> Notice? {
  if rule.entries.all(entry => entry is :unread(_)) { return none }
  if rule.selectors.any(each => is_conditional(rule, each) or used.has(each.text)) { return none }

  Notice { at: rule.at, problem: :unused_rule, subject: rule.css() }
}

fn rewrite(source: Str, place: StyleElement, remaining: [Item]) -> Edit {
  if remaining.is_empty() and place.is_removable {
    return Edit { start: place.start, end: place.end, text: "" }
  }

  line_break = if source[place.css_start..place.css_end].contains("\r\n") { "\r\n" } else { "\n" }
  Edit { start: place.css_start, end: place.css_end, text: sheets.render(remaining, line_break) }
}
