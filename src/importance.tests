import ./helpers { on_one_line, reported, with_sheet }
import ./inliner

test "a staying declaration becomes important only if it has to beat a style on a tag" {
  expect on_one_line(`a{top:1} a:hover{top:2;left:2}`, "<a>")
    == `a:hover { top: 2 !important; left: 2 } <a style="top: 1">`
  expect on_one_line(`@media m{a{margin-top:0}} a{margin:1px}`, "<a>")
    == `@media m { a { margin-top: 0 } } <a style="margin: 1px">`
  expect on_one_line(`a:hover{top:2}`, "<a style=top:1>") == `a:hover{top:2}<a style=top:1>`
  expect on_one_line(`a{font:1px a}`, `<style media=print>a{line-height:2}</style><a>`)
    == `<style media=print> a { line-height: 2 !important } <a style="font: 1px a">`
}

test "a style that used to beat a promoted declaration still does" {
  expect on_one_line(`a{top:1} a:hover{top:2} #b{top:3}`, "<a><a id='b'><a style=top:4>")
    == `a:hover { top: 2 !important } <a style="top: 1"><a id='b' style="top: 3 !important">`
      + `<a style="top: 4 !important">`
}

test "a staying declaration that used to beat a promoted one still does" {
  expect on_one_line(`.a{top:1} a:hover{top:2} #b:hover{top:3}`, "<a id='b'><a class='a'>")
    == `a:hover { top: 2 !important } #b:hover { top: 3 !important } <a id='b'><a class='a' style="top: 1">`
}

test "an important style that has to yield to the sheet loses its mark" {
  expect on_one_line(`a{top:1!important;left:1!important} a:hover{top:2!important}`, "<a>")
    == `a:hover { top: 2 !important } <a style="top: 1; left: 1 !important">`
  expect on_one_line(
    `a{font:1px a!important;font-size:2px!important} a:hover{font-size:3px!important}`,
    "<a>",
  ) == `a:hover { font-size: 3px !important } <a style="font: 1px a; font-size: 2px">`
}

test "a rule for a narrow screen still overrides a margin that goes by another name" {
  expect on_one_line(`p{margin-inline:auto} @media m{p{margin-left:0}}`, "<p>")
    == `@media m { p { margin-left: 0 !important } } <p style="margin-inline: auto">`
}

// In CSS, the two properties of each pair can set the same thing.
const rivals = """
  all/color all/margin margin/margin-block-end margin-inline/margin-right margin-top/margin-block
  padding-inline-start/padding-left padding-inline/padding-inline-end inset-block/bottom
  border-inline/border-left-color border-block-start-width/border border-block-color/border-top
  border/border-image-source border-image/border-image-slice border-radius/border-start-end-radius
  width/inline-size max-height/max-block-size grid/grid-auto-flow grid/grid-template
  grid-template/grid-template-columns grid-area/grid-row grid-column/grid-column-end grid-gap/row-gap
  place-items/align-items place-content/justify-content place-self/align-self columns/column-count
  column-rule/column-rule-color font/font-kerning font/font-variant-caps
  font-variant/font-variant-numeric white-space/text-wrap page-break-after/break-after
  mask/mask-image text-emphasis/text-emphasis-color -webkit-text-stroke/-webkit-text-stroke-width
  -webkit-transform/transform -webkit-border-radius/border-top-left-radius
  -moz-columns/column-width -webkit-transition/transition-delay word-wrap/overflow-wrap
  inset/top inset/inset-inline gap/column-gap grid-gap/gap
  """

// And these can't.
const strangers = """
  all/--gold all/direction margin-inline/margin-top padding-block-start/padding-bottom
  grid/grid-area grid-row/grid-column columns/column-gap border/border-radius border-top/border-image
  width/block-size -webkit-transform/transform-origin
  """

test "a staying declaration overrides whatever sets the same thing, by any name" {
  (pairs, mark) = each((rivals, " !important"), (strangers, ""))
  for pair in pairs.words() {
    names = pair.split('/').list()
    for (plain, hover) in [(names[0], names[1]), (names[1], names[0])] {
      expect on_one_line("a\{{plain}:unset} a:hover\{{hover}:inherit}", "<a>")
        == "a:hover \{ {hover}: inherit{mark} } <a style=\"{plain}: unset\">"
    }
  }
}

test "two names for one thing are both written, since a mail program may know only one" {
  for pair in rivals.words() {
    names = pair.split('/').list()
    for style in ["{names[0]}: unset; {names[1]}: unset", "{names[1]}: unset; {names[0]}: unset"] {
      expect on_one_line("a\{{style}}", "<a>") == "<a style=\"{style}\">"
    }
  }
}

test "an order that can't be kept is reported once, and the plain look is still right" {
  css = `a{top:1} a:hover{top:2} #b{top:3} @media m{#b{top:4}}`
  expect reported([:upset], with_sheet(css, "<a><a id=b><a id=b>")) == ["top: 2"]
  expect on_one_line(css, "<a><a id='b'>").ends_with(`<a style="top: 1"><a id='b' style="top: 3">`)
  expect reported(
    [:upset],
    with_sheet(`a{top:1} #b:hover{top:2} @media m{a{top:3!important}}`, "<a id=b>"),
  ) == ["top: 2"]
}

test "there's no report if the right winner always comes along" {
  expect reported(
    [:upset],
    with_sheet(`a{top:1} a:hover{top:2} #b{top:3} #b:hover{top:4}`, "<a><a id=b>"),
  ).is_empty()
  expect reported(
    [:upset],
    with_sheet(`p{top:1} .b{top:2} @media m{p{top:3} .b{top:4}}`, "<p><p class=b>"),
  ).is_empty()
}

test "hovering over an ancestor doesn't bring along a rule for hovering over something else" {
  stronger = each("#b:hover", "p:hover #b")
  css = "a\{top:1} div:hover a\{top:2} #b\{top:3} {stronger}\{top:4}"
  expect reported([:upset], with_sheet(css, "<div><p><a></a><a id=b>")) == ["top: 2"]
}

test "a tag doesn't gain !important over a hook that's marked so, and that fits it" {
  css = `a{color:gold} a:hover{color:red} .nav .btn, .nav .tab{color:black} `
    + `[data-ogsc] .btn{color:white !important}`
  body = `<p class="nav"><a class="btn">Buy</a><a class="tab">Care</a><a>More</a></p>`
  expect on_one_line(css, body)
    == `a:hover { color: red !important } [data-ogsc] .btn { color: white !important } `
      + `<p class="nav"><a class="btn" style="color: black">Buy</a>`
      + `<a class="tab" style="color: black !important">Care</a><a style="color: gold">More</a></p>`
  expect reported([:upset], with_sheet(css, body)) == ["color: red"]
}

test "a sheet for Outlook that a tag's new !important may overrule is reported" {
  comment = `<!--[if mso]><style>a{color:navy !important}</style><![endif]-->`
  source = `<style>a{color:gold} a:hover{color:red}</style>`
    + "{comment}<a style=\"color:white\">Buy</a><a>More</a>"
  expect inliner.inline_styles(source).html
    == "<style>\na:hover \{ color: red !important }\n</style>{comment}"
      + `<a style="color: white !important">Buy</a><a style="color: gold">More</a>`
  expect reported([:overruled], source) == [comment]
}

// The second link gains `!important` for its color.
const gaining =
  `<style>a{color:gold} a:hover{color:red} .b.b{color:black}</style><a></a><a class=b></a>`

test "CSS that isn't understood is reported if it marks a property that a tag gains" {
  (css, subject) = each(
    (`a:is(.b){top:0; COLOR : navy ! IMPORTANT}`, none),
    (`@layer x{@media print{a{all:unset!important}}}`, none),
    (`a:empty{c\olor:{{brand}} !important`, none),
    (`a{color:{{brand}} !important}`, some(`color:{{brand}} !important`)),
    (`a{&.b{color:navy!important}}`, some(`&.b{color:navy!important}`)),
  )
  expect reported([:overruled], "{gaining}<style>{css}</style>") == [subject else css]
  expect reported([:overruled], "{gaining}<svg><style>{css}</style></svg>") == ["<style>"]
}

test "a tag's own declaration that isn't understood is reported if a gain overrules it" {
  own = each(`color:{{brand}}`, `{% if x %}color:navy{% endif %}`, `{{ a | default: b }}`)
  expect reported([:overruled], "{gaining}<a class=b style='{own}'>") == [own]
}

test "nothing is reported as overruled unless it marks a property that a tag gains" {
  css = each(
    `a:empty{color:navy; top:0!important}`,
    `a:empty{color:navy} b:empty{top:0!important}`,
    `@layer x{a{color:navy} b{top:0!important}}`,
    `a:empty{content:"color:navy!important" /* color:navy!important */}`,
    `@keyframes k{to{color:navy!important}}`,
  )
  expect reported([:overruled], "{gaining}<style>{css}</style>").is_empty()
  expect reported(
    [:overruled],
    "{gaining}<!--[if mso]><p style='color:navy!important'><style></style>-->",
  ) == []
  expect reported(
    [:overruled],
    "{gaining}<a class=b style='{each(`top:{{a}}`, `color:{{a}}!important`)}'>",
  ) == []
  expect reported(
    [:overruled],
    `<style>a{color:gold!important} a:empty{color:navy!important}</style><a>`,
  ) == []
}

test "any kept selector that matches nothing holds a tag back, by any name for the property" {
  (rule, keep_unused, is_held_back) = each(
    (`#outlook a{color:navy!important}`, true, true),
    (`#outlook a{color:navy!important}`, false, false),
    (`#outlook a, [x]{all:unset!important}`, false, true),
    (`@media m{.dark a{color:navy!important}}`, false, true),
    (`.dark a:focus{color:navy!important}`, false, true),
    (`.card .b{color:navy!important}`, false, true),  // It stays for Outlook's tag.
    (`[x] a{color:navy; top:0!important}`, false, false),
    (`[x] a[y]{color:navy!important}`, false, false),
    (`@media m{p a{color:navy!important}}`, false, false),
  )
  source = "{gaining}<style>{rule}</style><p><a></a></p><!--[if mso]><i class=b>-->"
  expect inliner.inline_styles(source, keep_unused).html.contains(`"color: black"`) == is_held_back
}

test "what a held-back declaration overrides is held back with it" {
  css = `a{left:1} a:hover{left:2} #b{left:3;inset-inline:4} [x] a{right:5!important}`
  expect on_one_line(css, "<a><a id='b'>").ends_with(`<a id='b' style="left: 3; inset-inline: 4">`)
}
