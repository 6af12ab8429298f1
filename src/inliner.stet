// Moves a newsletter's style sheets onto its tags. The result is the source with a few edits, so
// everything else stays exactly as it was written.
import html
import ./content
import ./declarations { Entry }
import ./document { Document }
import ./elements
import ./notices { Notice }
import ./overruling
import ./placement { Placement }
import ./remainders { Needs }
import ./rewriting
import ./sheets { Item, Rule, Sheet }
import ./tokens
import ./widths { Widths }
import ./wrappers

// The notices are in the order of the source.
pub data Outcome { html: Text, notices: List<Notice> }

// Only a bug can cause this. It's better to write nothing than to send customers a wrong link.
pub type ContentChanged {}

pub fn inline_styles(
  source: Str,
  keep_unused: Bool = false,
  width_attributes: Bool = false,
) -> Outcome {
  claim if succeeds { content.is_same(source, result.html, width_attributes) }
  claim if succeeds {
    content.reads_the_same(html.tokens(source), html.tokens(result.html))
  }

  claim if succeeds {
    content.keeps_attributes(
      content.tags_of(html.tokens(source)),
      content.tags_of(html.tokens(result.html)),
      width_attributes,
    )
  }

  outcome = move_styles(source, keep_unused, width_attributes)
  if not content.is_same(source, outcome.html, width_attributes) { fail ContentChanged {} }
  outcome
}

fn move_styles(source: Str, keep_unused: Bool, width_attributes: Bool) -> Outcome {
  newsletter = read_newsletter(source)
  plan = make_plan(newsletter, keep_unused, width_attributes)
  edits = rewriting.edit_tags(newsletter.page.elements, plan.placed, plan.widths.attributes)
    + rewriting.edit_sheets(source, newsletter.page.sheets, newsletter.sheets, plan.remaining)
  Outcome { html: elements.apply(source, edits), notices: gather_notices(newsletter, plan) }
}

// `rules` has those of all the sheets, and `own` has the entries of each element's style attribute.
data Newsletter { page: Document, sheets: List<Sheet>, rules: List<Rule>, own: List<List<Entry>> }

fn read_newsletter(source: Str) -> Newsletter {
  page = document.parse(source)
  all_sheets = page.sheets.map(place => {
    css = source[place.css_start..place.css_end]
    sheets.parse(css, place.css_start, place.media, place.condition?.label())
  })

  rules = all_sheets.flat_map(sheet => sheet.rules())
  own = page.elements.map(element => declarations.parse(tokens.tokenize(element.style() else "")))
  Newsletter { page, sheets: all_sheets, rules, own }
}

// What the tags are given, and what's `remaining` in each sheet.
data Plan { needs: Needs, placed: Placement, remaining: List<List<Item>>, widths: Widths }

fn make_plan(newsletter: Newsletter, keep_unused: Bool, width_attributes: Bool) -> Plan {
  rules = newsletter.rules
  tree = newsletter.page.elements
  matches = placement.find_matches(rules, tree)
  needs = Needs { used: matches.used, keep_unused, outlook_tags: newsletter.page.outlook_tags }
  holdbacks = remainders.holdbacks_in(rules, needs)
  placed = placement.place(rules, tree, newsletter.own, matches, holdbacks)

  demotions = remainders.choose_demotions(rules, needs, tree, placed.styles)
  remaining = newsletter.sheets.map(sheet => {
    sheet.items.flat_map(item => remainders.of(item, needs, placed.promotions, demotions))
  })

  chosen = if width_attributes {
    widths.choose(tree, placed.styles, remaining.flat_map(items => sheets.selectors_in(items)))
  } else {
    Widths {}
  }

  Plan { needs, placed, remaining, widths: chosen }
}

// Notices about the same place keep the order in which they're gathered here.
fn gather_notices(newsletter: Newsletter, plan: Plan) -> List<Notice> {
  page = newsletter.page
  var found = page.notices + newsletter.sheets.flat_map(sheet => sheet.notices)
  for position, element in page.elements {
    found.append(notices.about_unread(newsletter.own[position], element.style_at()))
  }

  for upset in plan.placed.upsets {
    found.push(Notice { at: upset.rank.order, problem: :upset, subject: upset.entry.css() })
  }

  unread_css = page.unread_sheets + newsletter.sheets.flat_map(sheet => sheet.unread)
  found.append(overruling.find(unread_css, page.elements, plan.placed.styles))
  found.append(wrappers.find(newsletter.rules, page.elements, page.conditions))
  found.append(newsletter.rules.filter_map(rule => remainders.notice_if_unused(rule, plan.needs)))
  found.extend(plan.widths.notices)

  // A declaration that's upset on many elements is reported once.
  found.sort_by(notice => notice.at)
  found.dedup()
  found
}
