// Reads a style sheet into rules, and writes what remains of one.
import html/css_syntax
import ./declarations { Entry }
import ./notices { Notice, Problem }
import ./overruling { UnreadCss }
import ./selectors { Selector }
import ./tokens { Token }

// `condition` has the media queries and the like that the rule is under, or is empty if it always
// applies.
pub data Rule { selectors: List<Selector>, entries: List<Entry>, condition: Text, at: Size }

// A sheet is a flat list, in which the rules of an `@media` come between its start and its end.
pub type Item = rule(Rule) | group_start(Text) | group_end | verbatim(Text)

// `unread` has the rules and declarations that aren't understood.
pub data Sheet { items: List<Item> = [], unread: List<UnreadCss> = [], notices: List<Notice> = [] }

pub fn Sheet.rules(self) -> List<Rule> {
  @items.filter_map(item => if item is :rule(rule) { rule } else { none })
}

pub fn selectors_in(items: [Item]) -> List<Selector> {
  items.flat_map(item => if item is :rule(rule) { rule.selectors } else { [] })
}

spec fn all_have_conditions(items: [Item]) -> Bool {
  every item in items {
    if item is :rule(rule) { not rule.condition.is_empty() }
  }
}

type Treatment = group | keep | link | unknown

table treatment_of(at_rule: Str) -> Treatment {
  "media" or "supports" or "container" => :group
  "charset" or "font-face" or "page" or "keyframes" or "-webkit-keyframes" => :keep
  "import"                             => :link
  else                                 => :unknown
}

// `offset` is where `css` begins in the newsletter, and `media` is its element's media attribute.
// `outer` is the condition that the element itself is under, if any.
pub fn parse(css: Str, offset: Size, media: Str, outer: Str? = none) -> Sheet {
  // Only a rule with no condition can land on a tag.
  claim if outer is not none { all_have_conditions(result.items) }

  always_applies = media.is_blank() or css_syntax.evaluate_media(media, (_, _) => none) == true
  var conditions: List<Text> = if always_applies { [] } else { ["@media {media}"] }
  top_level = conditions.size

  var sheet = Sheet {}, at = 0
  all = tokens.tokenize(css, offset)
  while all.get(at) is some(token) {
    if token.is_blank() or (token.kind is :html_marker and conditions.size == top_level) {
      at += 1
    } else if token.kind is :close {
      sheet.items.push(:group_end)
      _ = conditions.pop()
      at += 1
    } else {
      at += sheet.read_item(all[at..], outer, edit conditions)
    }
  }

  sheet
}

// Reads the item that `css` begins with, and returns how many tokens that took.
fn Sheet.read_item(edit self, css: [Token], outer: Str?, edit conditions: List<Text>) -> Size {
  claim if outer is not none and all_have_conditions(old @items) { all_have_conditions(@items) }

  at_rule = if css[0].is_symbol("@") { css.get(1)?.name()?.lower_ascii() } else { none }
  stop = tokens.find_outside(css, token => {
    token.is_block() or token.kind is :close or (at_rule is not none and token.is_symbol(";"))
  }) else css.size

  prelude = tokens.trim(css[..stop])
  is_complete = stop < css.size and css[stop].kind is not :close
  end = if is_complete { stop + css[stop].extent } else { stop }
  whole = css[..end]

  if not is_complete {
    @keep_unread(whole)
  } else if at_rule is some(name) {
    match treatment_of(name) {
      :group if css[stop].is_block() => {
        conditions.push(tokens.compact(prelude))
        @items.push(:group_start(tokens.compact(prelude)))
        return stop + 1
      }
      :keep => @items.push(:verbatim(text_of(whole)))
      :link => {
        @notices.push(Notice { at: css[0].at, problem: :linked_sheet, subject: text_of(whole) })
        @items.push(:verbatim(text_of(whole)))
      }
      :group | :unknown => @keep_unread(whole)
    }
  } else if selectors.parse_list(prelude) is some(list) {
    entries = declarations.parse(css[stop + 1..end - 1])
    for entry in entries {
      if entry is :unread(unread) { @note_unread(unread.at, :unread_declaration, unread.text) }
    }

    inner = conditions.join(" ")
    condition = if outer is some(wording) { "{wording} {inner}" } else { inner }
    @items.push(:rule(Rule { selectors: list, entries, condition, at: css[0].at }))
  } else {
    @keep_unread(whole)
  }

  end
}

fn text_of(css: [Token]) -> Text { tokens.verbatim(tokens.trim(css)) }

fn Sheet.keep_unread(edit self, rule: [Token]) {
  text = text_of(rule)
  @note_unread(rule[0].at, :unread_rule, text)
  @items.push(:verbatim(text))
}

fn Sheet.note_unread(edit self, at: Size, problem: Problem, css: Str) {
  @notices.push(Notice { at, problem, subject: css })
  @unread.push(UnreadCss { at, subject: css, pieces: [css] })
}

// Returns the text of a `<style>` element that holds these items, each on a line of its own.
pub fn render(items: [Item], line_break: Str) -> Text {
  var css = Text(line_break), depth = 0
  for item in items {
    if item is :group_end { depth -= 1 }
    line = match item {
      :rule(rule) => rule.css()
      :group_start(prelude) => "{prelude} \{"
      :group_end => "}"
      :verbatim(text) => text
    }

    css.add("{if depth > 0 { "  " } else { "" }}{line}{line_break}")
    if item is :group_start(_) { depth += 1 }
  }

  css
}

// A rule such as `a[x-apple-data-detectors], .aBn` may aim at markup that a mail program adds.
pub fn Rule.may_be_hook(self) -> Bool {
  claim result == any selector in @selectors { selector.has_further_form() }

  @selectors.any(selector => selector.uses_further_form())
}

pub fn Rule.css(self) -> Text {
  prelude = @selectors.map(selector => selector.text).join(", ")
  "{prelude} \{ {@entries.map(entry => entry.css()).join("; ")} }"
}
