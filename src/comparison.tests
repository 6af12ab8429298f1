// Compares a newsletter before and after inlining, in the model of a mail program.
import ./browser { Block, Origin, Page, Setting, View }
import ./inliner { inline_styles }
import ./notices { Notice, Problem }

// On each kind of screen, the pointer is over nothing, everything, and each element in turn, which
// includes its ancestors. The focus moves at its own pace, and is sometimes past the last element.
pub fn views_of(page: Page) -> List<View> {
  count = page.nodes.size
  var views = List<View>()
  for width in [400, 550, 800, 1000] {
    for is_dark in [false, true] {
      for hovered in page.nodes.map(node => node.path) + [[], List.filled_by(count, at => at)] {
        views.push(View { width, is_dark, hovered, focused: views.size % (count + 1) })
      }
    }
  }

  views
}

fn line_at(source: Str, at: Int) -> Str { source.lines()[source[..at].count("\n")] }

fn is_reported(origin: Origin, source: Str, found: [Notice]) -> Bool {
  selector = origin.selector else return false
  found.any(notice => {
    notice.problem is :upset
      and notice.subject.replace(" !important", "").split_text("; ").has(origin.setting.text)
      and line_at(source, notice.at).contains(selector)
  })
}

// A property may differ only if the declaration that now wins it was reported.
pub fn check_view(source: Str, before: Page, after: Page, found: [Notice], view: View) {
  expected = before.display(view)
  for position, shown in after.display(view) {
    expect shown.size == expected[position].size
    for property, value in expected[position] {
      expect shown.get(property) == value
        or (after.origin_of(position, property, view) is some(origin)
          and is_reported(origin, source, found))
    }
  }
}

fn stays(page: Page, block: Block, selector: Str, keep_unused: Bool) -> Bool {
  not block.is_understood()
    or not block.inside.is_empty()
    or selector.contains(":hover")
    or selector.contains(":focus")
    or ((keep_unused or block.has_further_form()) and not page.has_match(selector))
    or page.fits_outlook_tag(selector)
}

// Lists each selector and declaration of the sheets that `is_wanted` accepts.
fn pairs_in(page: Page, is_wanted: fn(Block, Str, Setting) -> Bool) -> Set<Text> {
  var pairs = Set<Text>()
  for block in page.blocks {
    for selector in block.selectors {
      for setting in block.body {
        if is_wanted(block, selector, setting) {
          pairs.add("{block.inside} {selector} | {setting.text}")
        }
      }
    }
  }

  pairs
}

fn describe(block: Block) -> Text {
  "{block.selectors} {Set.of(block.body.map(setting => setting.text)).keys()}"
}

// All that the writer should be told, apart from winners that may change.
fn expected_reports(page: Page, keep_unused: Bool) -> Set<(Problem, Text)> {
  var reports = Set<(Problem, Text)>(), settings = page.nodes.flat_map(node => node.style)
  for block in page.blocks {
    if not block.is_understood() {
      if block.selectors != ["@font-face"] { reports.add((:unread_rule, describe(block))) }
      continue
    }

    settings.extend(block.body)
    is_dropped = block.selectors.all(selector => {
      not page.has_match(selector) and not stays(page, block, selector, keep_unused)
    })

    if is_dropped and block.body.any(setting => setting.is_understood()) {
      reports.add((:unused_rule, describe(block)))
    }
  }

  for setting in settings {
    if not setting.is_understood() { reports.add((:unread_declaration, setting.text)) }
  }

  reports
}

fn report_in(notice: Notice) -> (Problem, Text)? {
  match notice.problem {
    :upset | :overruled => none
    :unread_declaration => (notice.problem, notice.subject.trim_suffix(" !important"))
    else => (notice.problem, describe(browser.load("<style>{notice.subject}</style>").blocks[0]))
  }
}

fn unread_on_tags(page: Page) -> List<List<Setting>> {
  page.nodes.map(node => node.style.filter(setting => not setting.is_understood()))
}

fn has_important_echo(page: Page) -> Bool {
  page.blocks.any(block => {
    block.inside.is_empty()
      and block.selectors.any(selector => page.fits_outlook_tag(selector))
      and block.body.any(setting => setting.is_important)
  })
}

// Whether a selector is left that only stayed for the further form in another of its list.
fn has_stranded_selector(page: Page, keep_unused: Bool) -> Bool {
  page.blocks.any(block => {
    block.body.any(setting => setting.is_understood())
      and block.selectors.any(selector => not stays(page, block, selector, keep_unused))
  })
}

// Returns whether the inliner reported an order that it couldn't keep.
pub fn check_against_model(source: Str, keep_unused: Bool = false) -> Bool {
  outcome = inline_styles(source, keep_unused)
  before = browser.load(source)
  after = browser.load(outcome.html)
  plain = before.display(View {})
  expect after.display(View { discards_sheets: true }) == plain
  expect after.display(View {}) == plain

  // An important rule that stays for Outlook is inlined afresh, which can reorder a tag's style.
  again = inline_styles(outcome.html, keep_unused).html
  if before.blocks.any(block => block.has_further_form() and block.selectors.size > 1)
      and has_stranded_selector(after, keep_unused) {
    expect browser.load(again).display(View { discards_sheets: true }) == plain
  } else if has_important_echo(after) {
    expect browser.load(again).blocks == after.blocks
    expect browser.load(again).display(View { discards_sheets: true }) == plain
  } else {
    expect again == outcome.html
  }

  // What isn't inlined is kept or reported.
  expect pairs_in(after, (_, _, _) => true) == pairs_in(before, (block, selector, setting) => {
    stays(before, block, selector, keep_unused) or not setting.is_understood()
  })

  // What stays selects the tags that it did.
  for block in after.blocks.filter(block => block.is_understood()) {
    for selector in block.selectors {
      expect after.selected_by(selector) == before.selected_by(selector)
    }
  }

  expect unread_on_tags(after) == unread_on_tags(before)
  expect Set.of(outcome.notices.filter_map(notice => report_in(notice)))
    == expected_reports(before, keep_unused)

  for view in views_of(before) { check_view(source, before, after, outcome.notices, view) }
  outcome.notices.any(notice => notice.problem is :upset)
}

fn as_outlook_reads(source: Str) -> Page {
  browser.load(source.replace("<!--[if mso]>", "").replace("<![endif]-->", ""))
}

// Ordinary tags look as they did, and Outlook's own still have every rule that selected them.
pub fn check_for_outlook(source: Str, keep_unused: Bool) {
  before = as_outlook_reads(source)
  after = as_outlook_reads(inline_styles(source, keep_unused).html)
  expect pairs_in(after, (_, _, _) => true)
    .has_all(pairs_in(before, (_, selector, _) => before.has_match_in(selector, "ghost")))

  _ = check_against_model(source, keep_unused)
}
