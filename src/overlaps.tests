// Whole newsletters that declare one thing by an older name and a newer one.
import ./inliner { inline_styles }

test "an older name is written beside the newer one, with the winner last" {
  source = `<style>p{word-wrap:break-word;overflow-wrap:break-word} .a{overflow-wrap:anywhere} `
    + `div{color:red} i{top:0;inset:0}</style><p>a</p><p class="a">b</p>`
    + `<div style="overflow-wrap:anywhere;word-wrap:break-word">c</div><i>d</i>`
  expect inline_styles(source).html
    == `<p style="word-wrap: break-word; overflow-wrap: break-word">a</p>`
      + `<p class="a" style="word-wrap: break-word; overflow-wrap: anywhere">b</p>`
      + `<div style="color: red; overflow-wrap: anywhere; word-wrap: break-word">c</div>`
      + `<i style="top: 0; inset: 0">d</i>`
}

// An older name, and the newer ones that override it. A mail program may know only the first.
const generations = """
  word-wrap/overflow-wrap top/inset/inset-block left/inset/inset-inline-start column-gap/gap
  grid-gap/gap/row-gap/column-gap grid-row-gap/row-gap/gap margin-left/margin-inline
  padding-top/padding-block width/inline-size page-break-after/break-after color/all
  -webkit-transform/transform align-items/place-items column-count/columns
  white-space/white-space-collapse/text-wrap-mode overflow/overflow-x/overflow-y
  background-position/background-position-x/background-position-y
  text-decoration/text-decoration-line/text-decoration-style/text-decoration-color/text-decoration-thickness
  """

// From the weakest to the strongest.
type Origin = by_tag | by_class | own

data Written { origin: Origin, is_important: Bool }

// The first of each generation's names is declared as `older`, and the others as `newer` says.
test "no newer name displaces an older one, and the stronger comes later" (
  older: Written,
  newer: [Written; 4],
  is_older_first: Bool,
) {
  for generation in generations.words() {
    names = generation.split('/').list()
    var declared = List.filled_by(names.size, at => {
      (Text(names[at]), if at == 0 { older } else { newer[at - 1] })
    })

    if not is_older_first { declared.reverse() }

    var blocks = List.filled(3, Text(""))
    for (name, written) in declared { blocks[Int(written.origin)].add("{css_of(name, written)};") }

    source =
      "<style>p\{z-index:0} p\{{blocks[0]}} .a\{{blocks[1]}}</style><p class=a style='{blocks[2]}'>"
    style = inline_styles(source).html.split('"').list()[1].split_text("; ")
    ranked = declared
      .sorted_by(((_, written)) => (written.is_important, Int(written.origin)))
      .map(((name, written)) => css_of(name, written))
    expect style.has(css_of(names[0], older))
    expect style.filter(each => each != "z-index: 0").map(each => Text(each))
      == ranked.filter(each => style.has(each))
  }
}

fn css_of(name: Str, written: Written) -> Text {
  "{name}: unset{if written.is_important { " !important" } else { "" }}"
}

test "an older shorthand still displaces what it overrides" {
  (weaker, stronger) = each(
    ("overflow-x", "overflow"),
    ("text-decoration-color", "text-decoration"),
    ("background-position", "background"),
  )
  expect inline_styles("<style>p\{{weaker}:unset;{stronger}:unset}</style><p>").html
    == "<p style=\"{stronger}: unset\">"
}
