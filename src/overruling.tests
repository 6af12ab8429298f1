// Drawn newsletters in which a tag may gain `!important` over what's inlined on no tag.
import ./browser { Setting }
import ./comparison { views_of }
import ./inliner { inline_styles }
import ./writer { Writer, compounds }

// The ways for a declaration to apply in some mail program, though it's inlined on no tag. S and D
// become a selector and the declaration, and that program reads `written` as if it were `meant`.
table Outsider   | markup: Str                                     | written: Str                 | meant: Str {
  hook           | `<style>[data-ogsc] S { D !important }</style>` | "<main"                      | "<main data-ogsc"
  for_outlook    | `<!--[if mso]><style>S { D !important }</style><![endif]-->` | "<!--[if mso]>" | ""
  unread_rule    | `<style>S:newer { D !important }</style>`       | ":newer"                     | ""
  unread_in_rule | `<style>S { *D !important }</style>`            | "*"                          | ""
  unread_on_tag  | `<div class='a b' id=x style='*D'></div>`       | "*"                          | ""
}

fn properties_of(setting: Setting) -> List<Text> {
  var shown = Map<Text, Text>()
  (name, value) = setting.text.cut(':')
  browser.set(edit shown, name, (value else "").words().list())
  shown.keys()
}

// Only the outsider is marked, so each `!important` on a tag is one that it gained. Returns whether
// one of them changed a winner.
fn check_gains(seed: u64, outsider: Outsider) -> Bool {
  var writer = Writer(seed, :basic)
  declaration = writer.declarations(1).trim_suffix(" !important")
  markup = outsider.markup.replace("S", writer.pick(compounds)).replace("D", declaration)
  usual = "{writer.sheet("<style>", 8)}<main>{writer.element(0)}{writer.element(1)}"
  source = "{usual.replace(" !important", "")}{markup}</main>"
  outcome = inline_styles(source)
  reports = outcome.notices.count(notice => notice.problem is :overruled)

  before = browser.load(source.replace(outsider.written, outsider.meant))
  after = browser.load(outcome.html.replace(outsider.written, outsider.meant))
  var is_changed = false
  for view in views_of(before).filter(view => view.width <= 800 and not view.is_dark) {
    expected = before.display(view)
    for position, shown in after.display(view) {
      for property, value in shown {
        if expected[position].get(property) != value
            and after.origin_of(position, property, view) is some(origin)
            and origin.selector is none
            and origin.setting.is_important {
          is_changed = true
        }
      }
    }
  }

  expect not is_changed or reports == 1

  // A hook is never overruled, and there's no report unless a tag gained what's declared.
  wanted = properties_of(Setting { text: declaration, is_important: true })
  is_gained = after.nodes.flat_map(node => node.style).any(setting => {
    setting.is_important and properties_of(setting).any(property => wanted.has(property))
  })

  match outsider {
    :hook => expect reports == 0
    :unread_on_tag => expect is_gained or reports == 0
    else => expect reports == if is_gained { 1 } else { 0 }
  }

  is_changed
}

test "an !important that a tag gains changes no winner without a report" (
  seed: u64,
  outsider: Outsider,
) {
  _ = check_gains(seed, outsider)
}

test "a gained !important changes no winner without a report, for 300 fixed seeds" {
  set_time_limit(120s)
  outsider = each(Outsider.all)
  changed = List.filled_by(300, seed => check_gains(u64(seed), outsider))
  expect changed.has(true) == (outsider is not :hook)
}
