// Decides what stays in the sheets. Each selector has one fate, and all else here follows from it.
import ./declarations { Entry, is_marked, says_the_same }
import ./elements { Element }
import ./importance { Demotions, Promotions }
import ./matching
import ./notices { Notice }
import ./placement { Holdback, always_holds, is_conditional }
import ./selectors { Selector }
import ./sheets { Item, Rule }
import ./siblings
import ./styles { Ranked }

// What decides which selectors stay in the sheet. `used` has those that choose any element, and
// `outlook_tags` has the tags in Outlook's comments.
pub data Needs { used: Set<Text>, keep_unused: Bool, outlook_tags: List<Element> }

type Fate =
  | stays    // it isn't inlined, since it waits for a condition or is kept though it's unused
  | echoes   // it's inlined, and also stays for the tags in Outlook's comments
  | moves    // it's inlined, and leaves the sheet
  | dropped  // it matches nothing, and leaves the sheet

// Returns the fate of each of the rule's selectors.
fn Needs.fates_in(self, rule: Rule) -> List<Fate> {
  keeps_unused = @keep_unused or rule.may_be_hook()
  rule.selectors.map(selector => {
    if is_conditional(rule, selector) { return Fate.stays }

    is_used = @used.has(selector.text)
    if keeps_unused and not is_used { return :stays }
    if matching.last_part_fits(selector, @outlook_tags) { return :echoes }
    if is_used { :moves } else { :dropped }
  })
}

fn selectors_fated(rule: Rule, fates: [Fate], wanted: [Fate]) -> List<Selector> {
  require fates.size == rule.selectors.size

  claim every index, selector in rule.selectors {
    if wanted.has(fates[index]) { result.has(selector) }
  }

  var found = List<Selector>()
  for index, selector in rule.selectors {
    if wanted.has(fates[index]) { found.push(selector) }
  }

  found
}

// Whether the items still give this entry of the rule to this selector. It may have gained
// `!important`, but can't have lost it unless `may_weaken` is true.
spec fn is_kept(
  items: [Item],
  rule: Rule,
  selector: Selector,
  entry: Entry,
  may_weaken: Bool,
) -> Bool {
  any item in items {
    item is :rule(kept)
      and kept.condition == rule.condition
      and kept.selectors.has(selector)
      and any each in kept.entries {
        says_the_same(each, entry) and (is_marked(each) or not is_marked(entry) or may_weaken)
      }
  }
}

// Returns what stays in the sheet. A rule such as `a, a:hover` is split between the tags and the
// sheet, and so is one that has a declaration that isn't understood.
pub fn of(item: Item, needs: Needs, promotions: Promotions, demotions: Demotions) -> List<Item> {
  claim if item is :rule(whole) {
    every selector in whole.selectors {
      every entry in whole.entries {
        if not always_holds(whole, selector)
            or entry is :unread(_)
            or ((needs.keep_unused or whole.may_be_hook()) and not needs.used.has(selector.text)) {
          is_kept(result, whole, selector, entry, may_weaken: false)
        }
      }
    }
  } else {
    result == [item]
  }

  // Outlook's tags lose no declaration.
  claim if item is :rule(whole) {
    every selector in whole.selectors {
      every entry in whole.entries {
        if matching.could_choose(selector, needs.outlook_tags) {
          is_kept(result, whole, selector, entry, may_weaken: true)
        }
      }
    }
  }

  :rule(rule) = item else return [item]

  fates = needs.fates_in(rule)

  // An echo mustn't share in a promotion, or it would beat the styles on ordinary tags.
  promoted = with_importance_at(promotions, rule.entries, true)
  demoted = with_importance_at(demotions, rule.entries, false)
  var items = if promoted == demoted {
    part_of(rule, selectors_fated(rule, fates, [:stays, :echoes]), promoted)
  } else {
    part_of(rule, selectors_fated(rule, fates, [:echoes]), demoted)
      + part_of(rule, selectors_fated(rule, fates, [:stays]), promoted)
  }

  unread = rule.entries.filter(entry => entry is :unread(_))
  if unread.is_empty() { return items }

  items.append(part_of(rule, selectors_fated(rule, fates, [:moves, :dropped]), unread))
  items
}

fn with_importance_at(offsets: Set<Int>, entries: [Entry], is_important: Bool) -> List<Entry> {
  entries.map(entry => {
    is_chosen = entry is :understood(declaration) and offsets.has(declaration.at)
    if is_chosen { entry.with_importance(is_important) } else { entry }
  })
}

fn part_of(rule: Rule, selectors: [Selector], entries: [Entry]) -> List<Item> {
  if selectors.is_empty() { [] } else { [:rule(Rule { ..rule, selectors, entries })] }
}

// Lists what's marked `!important` under the selectors that match nothing and are kept.
pub fn holdbacks_in(rules: [Rule], needs: Needs) -> List<Holdback> {
  var holdbacks = List<Holdback>()
  for rule in rules {
    marked = rule.entries.filter_map(entry => {
      if entry is :understood(declaration) and declaration.is_important {
        declaration.property
      } else {
        none
      }
    })

    if marked.is_empty() { continue }

    for selector in selectors_fated(rule, needs.fates_in(rule), [:stays, :echoes]) {
      if not needs.used.has(selector.text) {
        holdbacks.append(marked.map(property => Holdback { selector, property }))
      }
    }
  }

  holdbacks
}

// A selector that echoes still applies to ordinary tags, and mustn't change a winner there. `given`
// has each element's style.
pub fn choose_demotions(
  rules: [Rule],
  needs: Needs,
  tree: [Element],
  given: [List<Ranked>],
) -> Demotions {
  places = siblings.places_in(tree)
  var demotions = Demotions()
  for rule in rules {
    for selector in selectors_fated(rule, needs.fates_in(rule), [:echoes]) {
      echoes = placement.ranked_entries(rule, selector.specificity())
      for position, is_chosen in matching.chosen_by(selector, tree, places) {
        if not is_chosen { continue }
        for echo in echoes {
          if importance.would_overrule(echo, given[position]) { demotions.add(echo.rank.order) }
        }
      }
    }
  }

  demotions
}

pub fn notice_if_unused(rule: Rule, needs: Needs) -> Notice? {
  // A rule that's dropped whole is reported, unless it has nothing to lose.
  claim (result is some(notice) and notice.problem is :unused_rule and notice.at == rule.at)
    == ((any entry in rule.entries { entry is :understood(_) })
      and not rule.may_be_hook()
      and every selector in rule.selectors {
        always_holds(rule, selector)
          and not needs.keep_unused
          and not needs.used.has(selector.text)
          and not matching.could_choose(selector, needs.outlook_tags)
      })

  if rule.entries.all(entry => entry is :unread(_)) { return none }
  if needs.fates_in(rule).any(fate => fate is not :dropped) { return none }

  Notice { at: rule.at, problem: :unused_rule, subject: rule.css() }
}
