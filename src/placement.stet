// Decides what each element's tag is given, from the rules and the element's own style.
import ./declarations { Entry }
import ./elements { Element }
import ./gradients { Fallback }
import ./importance { Contest, Demotions, Promotions }
import ./matching
import ./selectors { Part, Selector, Specificity }
import ./sheets { Rule }
import ./siblings
import ./styles { Ranked }

// `styles` has each element's style, and `fallbacks` has what goes behind its gradient. `upsets`
// has the declarations that can now win where they used to lose.
pub data Placement {
  styles: List<List<Ranked>>,
  fallbacks: List<Fallback?>,
  promotions: Promotions,
  upsets: List<Ranked>,
}

// A property that's marked `!important` under a selector which matches nothing, and is kept. A
// tag that the selector could choose is held back from gaining `!important` for that property.
pub data Holdback { selector: Selector, property: Text }

// A rule that applies to an element. `rule` is its position among the rules of all the sheets.
pub data Match { rule: Size, specificity: Specificity, condition: Text? }

// `used` has the selectors that choose any element.
pub data Matches { by_element: List<List<Match>>, used: Set<Text> }

// Whether this selector of the rule waits for neither a kind of screen nor a state.
pub spec fn always_holds(rule: Rule, selector: Selector) -> Bool {
  rule.condition.is_empty() and every step in selector.steps {
    step.states.is_empty()
      and ignores_clicks(step.required)
      and every part in step.excluded { ignores_clicks(part) }
  }
}

// A reader's click adds or removes the `open` attribute.
spec fn ignores_clicks(part: Part) -> Bool {
  every wanted in part.attributes { wanted.name != "open" }
}

spec fn is_declared_in(rule: Rule, source: Ranked) -> Bool {
  rule.entries.has(source.entry)
    and source.entry is :understood(declaration)
    and source.rank.is_important == declaration.is_important
    and not source.rank.is_inline
    and source.rank.order == declaration.at
}

// Whether a rule always gives this declaration, with this rank, to the element at `position`.
spec fn lands_on(rules: [Rule], tree: [Element], position: Int, source: Ranked) -> Bool {
  any rule in rules {
    is_declared_in(rule, source) and any selector in rule.selectors {
      always_holds(rule, selector)
        and matching.chooses(selector, tree, position)
        and selector.has_specificity(source.rank.specificity)
    }
  }
}

spec fn is_own(own: [Entry], source: Ranked) -> Bool {
  own.has(source.entry) and source == styles.from_attribute(source.entry)
}

// Whether `style` has the winners among the element's own entries and all that land on it.
spec fn is_style_of(
  style: [Ranked],
  rules: [Rule],
  tree: [Element],
  position: Int,
  own: [Entry],
) -> Bool {
  opaque

  any applied: List<Ranked> {
    styles.has_winners(style, applied) and every source: Ranked {
      applied.has(source) == (is_own(own, source) or lands_on(rules, tree, position, source))
    }
  }
}

spec fn chooses_any(selector: Selector, tree: [Element]) -> Bool {
  any position in 0..tree.size { matching.chooses(selector, tree, position) }
}

// A rule is dropped without a report if it's used, so nothing may count as used by mistake.
spec fn are_all_used(used: Set<Text>, rules: [Rule], tree: [Element]) -> Bool {
  every text in used {
    any rule in rules {
      any selector in rule.selectors { selector.text == text and chooses_any(selector, tree) }
    }
  }
}

// `own` has the entries of each element's style attribute.
pub fn place(
  rules: [Rule],
  tree: [Element],
  own: [List<Entry>],
  matches: Matches,
  holdbacks: [Holdback],
) -> Placement {
  require own.size == tree.size
  proved require are_the_matches(matches.by_element, rules, tree)

  claim result.styles.size == tree.size
  claim every position, style in result.styles {
    is_style_of(style, rules, tree, position, own[position]) and styles.last_one_counts(style)
  }

  var contests = List<Contest>(), fallbacks = List<Fallback?>()
  for position, found in matches.by_element {
    invariant contests.size == position
    invariant every done, contest in contests {
      is_style_of(contest.on_tag(), rules, tree, done, own[done])
    }

    held_back = held_back_for(tree[position..position + 1], found, holdbacks)
    (contest, fallback) = contest_for(own[position], found, rules, held_back)
    proof matches_bring_what_lands(found, rules, tree, position)
    contests.push(contest)
    fallbacks.push(fallback)
  }

  promotions = importance.choose_promotions(contests)
  var given = List<List<Ranked>>(), upsets = List<Ranked>()
  for position, contest in take contests {
    invariant given.size == position

    style = contest.style(promotions)
    proof copies_are_the_style(style, contest.on_tag(), rules, tree, position, own[position])
    given.push(style)
    upsets.append(contest.upsets(promotions))
  }

  Placement { styles: given, fallbacks, promotions, upsets }
}

// A selector that matches nothing may choose the tag in markup that a mail program adds. Without a
// staying rule among its `matches`, a tag has no call to gain `!important` anyway.
fn held_back_for(tag: [Element], matches: [Match], holdbacks: [Holdback]) -> Set<Text> {
  if matches.all(found => found.condition is none) { return Set() }

  Set.of(holdbacks.filter_map(each => {
    if matching.last_part_fits(each.selector, tag) { each.property } else { none }
  }))
}

proof fn copies_are_the_style(
  copies: [Ranked],
  style: [Ranked],
  rules: [Rule],
  tree: [Element],
  position: Int,
  own: [Entry],
) {
  require is_style_of(style, rules, tree, position, own)
  require styles.are_copies(copies, style), styles.is_weakest_first(copies)

  claim is_style_of(copies, rules, tree, position, own)
}

proof fn matches_bring_what_lands(matches: [Match], rules: [Rule], tree: [Element], position: Int) {
  require every found in matches { is_match(found, rules, tree, position) }
  require every index, rule in rules {
    every selector in rule.selectors { is_recorded(matches, index, rule, selector, tree, position) }
  }

  claim every source: Ranked {
    brings(matches, rules, source) == lands_on(rules, tree, position, source)
  }
}

// Names what the rule depends on, as far as this selector goes: the screen, or what the reader
// does. It's none if the rule always applies.
fn condition_of(rule: Rule, selector: Selector) -> Text? {
  claim (result is none) == always_holds(rule, selector)

  if rule.condition.is_empty() and not selector.has_state() { return none }

  // On any one element, `a:hover` and `.menu a:hover` wait for the same thing. The state of an
  // ancestor or a sibling could be that of a different one for each selector.
  last = selector.steps.size - 1
  state = if selector.waits_for_another() {
    selector.text
  } else {
    selector.steps[last].describe_states()
  }

  "{rule.condition} \{ {state}"
}

pub fn is_conditional(rule: Rule, selector: Selector) -> Bool {
  condition_of(rule, selector) is not none
}

spec fn describes(found: Match, rule: Rule, selector: Selector) -> Bool {
  (found.condition is none) == always_holds(rule, selector) and every counts: Specificity {
    selector.has_specificity(counts) == (counts == found.specificity)
  }
}

spec fn is_match(found: Match, rules: [Rule], tree: [Element], position: Int) -> Bool {
  found.rule < rules.size and any selector in rules[found.rule].selectors {
    matching.chooses(selector, tree, position) and describes(found, rules[found.rule], selector)
  }
}

// If the selector of the rule at `index` chooses the element, that's among its matches.
spec fn is_recorded(
  matches: [Match],
  index: Int,
  rule: Rule,
  selector: Selector,
  tree: [Element],
  position: Int,
) -> Bool {
  not matching.chooses(selector, tree, position)
    or any found in matches { found.rule == index and describes(found, rule, selector) }
}

// Whether each element has all of its matches, and no others.
spec fn are_the_matches(by_element: [List<Match>], rules: [Rule], tree: [Element]) -> Bool {
  by_element.size == tree.size
    and (every position, matches in by_element {
      every found in matches { is_match(found, rules, tree, position) }
    })
    and every position, matches in by_element {
      every index, rule in rules {
        every selector in rule.selectors {
          is_recorded(matches, index, rule, selector, tree, position)
        }
      }
    }
}

pub fn find_matches(rules: [Rule], tree: [Element]) -> Matches {
  claim are_all_used(result.used, rules, tree)
  claim are_the_matches(result.by_element, rules, tree)

  places = siblings.places_in(tree)
  var by_element = List.filled(tree.size, List<Match>()), used = Set<Text>()
  for index, rule in rules {
    for at, selector in rule.selectors {
      invariant every position, matches in by_element {
        every found in matches { is_match(found, rules, tree, position) }
      }

      invariant every position, matches in by_element {
        every done in 0..index {
          every other in rules[done].selectors {
            is_recorded(matches, done, rules[done], other, tree, position)
          }
        }
      }

      invariant every position, matches in by_element {
        every done in 0..at {
          is_recorded(matches, index, rule, rule.selectors[done], tree, position)
        }
      }

      found = Match {
        rule: index,
        specificity: selector.specificity(),
        condition: condition_of(rule, selector),
      }

      chosen = matching.chosen_by(selector, tree, places)
      if chosen.has(true) { used.add(selector.text) }
      record(edit by_element, found, chosen)
    }
  }

  Matches { by_element, used }
}

fn record(edit by_element: List<List<Match>>, found: Match, chosen: [Bool]) {
  require chosen.size == by_element.size

  claim by_element.size == chosen.size
  claim every position, matches in by_element {
    every each: Match {
      matches.has(each)
        == ((old by_element)[position].has(each) or (chosen[position] and each == found))
    }
  }

  for position, is_chosen in chosen {
    if not is_chosen { continue }

    // Two equally specific selectors of one rule would tie, and both would be written.
    edit list = by_element[position]
    if not list[list.partition_point(each => each.rule < found.rule)..].has(found) {
      list.push(found)
    }
  }
}

spec fn brings(matches: [Match], rules: [Rule], source: Ranked) -> Bool {
  any found in matches {
    found.condition is none
      and found.specificity == source.rank.specificity
      and found.rule < rules.size
      and is_declared_in(rules[found.rule], source)
  }
}

// A fallback takes no part in the contest, since it never wins.
fn contest_for(
  own: [Entry],
  matches: [Match],
  rules: [Rule],
  held_back: Set<Text>,
) -> (Contest, Fallback?) {
  claim any applied: List<Ranked> {
    styles.has_winners(result.0.on_tag(), applied) and every source: Ranked {
      applied.has(source) == (is_own(own, source) or brings(matches, rules, source))
    }
  }

  var certain = own.map(entry => styles.from_attribute(entry)), staying = List<(Ranked, Text)>()
  for index, found in matches {
    invariant every source: Ranked {
      certain.has(source) == (is_own(own, source) or brings(matches[..index], rules, source))
    }

    declared = ranked_entries(rules[found.rule], found.specificity)
    if found.condition is some(condition) {
      for ranked in take declared { staying.push((ranked, condition)) }
    } else {
      certain.append(declared)
    }
  }

  winners = styles.winners(certain)
  contest = Contest(winners, staying, held_back)
  proof styles.copies_have_winners(contest.on_tag(), winners, certain)
  (contest, gradients.fallback_for(winners, certain))
}

pub fn ranked_entries(rule: Rule, specificity: Specificity) -> List<Ranked> {
  claim every source: Ranked {
    result.has(source) == (is_declared_in(rule, source) and source.rank.specificity == specificity)
  }

  rule.entries.filter_map(entry => styles.from_rule(entry, specificity))
}
