// Decides what each element's tag is given, from the rules and the element's own style.
import ./declarations { Entry }
import ./elements { Element }
import ./importance { Contest, Promotions }
import ./matching
import ./selectors { Selector, Specificity }
import ./sheets { Rule }
import ./styles { Ranked }

// `styles` has each element's style, and `used` has the selectors that choose any element. `upsets`
// has the declarations that can now win where they used to lose.
pub data Placement {
  styles: List<List<Ranked>>,
  used: Set<Text>,
  promotions: Promotions,
  upsets: List<Ranked>,
}

// A rule that applies to an element. `rule` is its position among the rules of all the sheets.
data Match { rule: Size, specificity: Specificity, condition: Text? }

data Matches { by_element: List<List<Match>>, used: Set<Text> }

// `own` has the entries of each element's style attribute.
pub fn place(rules: [Rule], tree: [Element], own: [List<Entry>]) -> Placement {
  matches = find_matches(rules, tree)
  contests = List.filled_by(tree.size, position => {
    contest_for(own[position], matches.by_element[position], rules)
  })

  promotions = importance.choose_promotions(contests)
  var given = List<List<Ranked>>(), upsets = List<Ranked>()
  for contest in take contests {
    given.push(contest.style(promotions))
    upsets.append(contest.upsets(promotions))
  }

  Placement { styles: given, used: matches.used, promotions, upsets }
}

// Names what the rule depends on, as far as this selector goes: the screen, or what the reader
// does. It's none if the rule always applies.
fn condition_of(rule: Rule, selector: Selector) -> Text? {
  if rule.condition.is_empty() and not selector.has_state() { return none }

  // On any one element, `a:hover` and `.menu a:hover` wait for the same thing. An ancestor's state
  // could be that of a different ancestor for each selector.
  last = selector.steps.size - 1
  is_about_ancestor = selector.steps[..last].any(step => not step.states.is_empty())
  state = if is_about_ancestor { selector.text } else { selector.steps[last].states.join(":") }
  "{rule.condition} \{ {state}"
}

pub fn is_conditional(rule: Rule, selector: Selector) -> Bool {
  condition_of(rule, selector) is not none
}

fn find_matches(rules: [Rule], tree: [Element]) -> Matches {
  var by_element = List.filled(tree.size, List<Match>()), used = Set<Text>()
  for index, rule in rules {
    for selector in rule.selectors {
      found = Match {
        rule: index,
        specificity: selector.specificity(),
        condition: condition_of(rule, selector),
      }

      for position, is_chosen in matching.chosen_by(selector, tree) {
        if not is_chosen { continue }
        used.add(selector.text)

        // Two equally specific selectors of one rule would tie, and both would be written.
        edit list = by_element[position]
        if not list[list.partition_point(each => each.rule < index)..].has(found) {
          list.push(found)
        }
      }
    }
  }

  Matches { by_element, used }
}

fn contest_for(own: [Entry], matches: [Match], rules: [Rule]) -> Contest {
  var certain = own.map(entry => styles.from_attribute(entry)), staying = List<(Ranked, Text)>()
  for found in matches {
    for entry in rules[found.rule].entries {
      ranked = styles.from_rule(entry, found.specificity) else continue
      if found.condition is some(condition) {
        staying.push((ranked, condition))
      } else {
        certain.push(ranked)
      }
    }
  }

  Contest(styles.winners(certain), staying)
}
