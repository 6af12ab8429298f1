// Newsletters that are inlined before their template is filled in.
import html
import ./helpers { reported, with_sheet }
import ./inliner { inline_styles }
import ./notices { Problem }

fn inlined_with_widths(css: Str, body: Str) -> Text {
  inline_styles(with_sheet(css, body), width_attributes: true).html
}

const about_code: List<Problem> = [:unquoted_code, :inside_code]

test "a new style goes ahead of a tag's template code, and an existing one stays where it is" {
  body = `<a href="{{ "/rings" | url }}">Rings</a><a href="*|UNSUB|*">Leave</a>`
    + `<a href="{{ "/care" | url }}" style="margin:0">Care</a><a href="/home">Home</a>`
  expect inlined_with_widths(`a{color:gold}`, body)
    == `<a style="color: gold" href="{{ "/rings" | url }}">Rings</a>`
      + `<a style="color: gold" href="*|UNSUB|*">Leave</a>`
      + `<a href="{{ "/care" | url }}" style="color: gold; margin: 0">Care</a>`
      + `<a href="/home" style="color: gold">Home</a>`
  expect reported(about_code, with_sheet(`a{color:gold}`, body)).is_empty()
}

test "a new width goes ahead of template code, and a name that runs into it gets no attribute" {
  css = `img{width:280px} p, .b{margin:0}`
  image = `<img src="r.png" {% if y %}alt="Ring"{% endif %}>`
  paragraph = `<p {{#if x}}lang="en"{{/if}}>`
  box = `<div{% if y %} class="b"{% endif %}>`
  body = "{image}{paragraph}a</p>{box}b</div>"
  expect inlined_with_widths(css, body)
    == `<img width="280" style="width: 280px" src="r.png" {% if y %}alt="Ring"{% endif %}>`
      + `<p style="margin: 0" {{#if x}}lang="en"{{/if}}>a</p>`
      + "{box}b</div>"
  expect reported(about_code, with_sheet(css, body)) == [image, paragraph, box]
}

test "a width doesn't follow an existing style into a condition" {
  expect inlined_with_widths(`img{width:1px}`, `<img {% if y %} style="top:0" {% endif %}>`)
    == `<img width="1" {% if y %} style="width: 1px; top: 0" {% endif %}>`
}

test "a tag that's quoted in template code is left alone, and reported" {
  code = `{{ note | replace: "/", "<br>" }}`
  expect inlined_with_widths(`br{top:0}`, "{code}<br>") == "{code}<br style=\"top: 0\">"
  expect reported(about_code, with_sheet(`br{top:0}`, "{code}<br>")) == ["<br>"]
}

// What a tag may hold. `code` is the part that the template replaces, with `filling`.
table Piece | ahead: Str            | code: Str                        | filling: Str | behind: Str | is_unquoted_code: Bool {
  quoted    | ` class="b"`          | ""                               | ""           | ""          | false
  bare      | " hidden"             | ""                               | ""           | ""          | false
  lookalike | ` rel="{ { %} }} |*"` | ""                               | ""           | ""          | false
  own_style | ` style="left:0"`     | ""                               | ""           | ""          | false
  link      | ` href="`             | `{{ "/r" | url }}`               | "/r"         | `"`         | false
  phrase    | ` title='`            | `{% t 'a' %}`                    | "a"          | `'`         | false
  merge_tag | ` name="`             | `*|NAME|*`                       | "Ann"        | `"`         | false
  value     | " id="                | `{{ id | default: "a" }}`        | "a"          | ""          | true
  liquid    | " "                   | `{% if y %} alt="a" {% endif %}` | ""           | ""          | true
  mustache  | "\n"                  | `{{#if y}}lang="en"{{/if}}`      | ""           | ""          | true
  mailchimp | " "                   | `*|IF:Y|* dir="ltr" *|END:IF|*`  | ""           | ""          | true
}

// Template code in the text, which only looks as if it held tags.
const quoting: List<Text> = [
  "",
  `{{ n | append: "<img>" }}`,
  `{% assign n = "</p><b>" %}`,
  `*|IF:N=<b>|*`,
  `{{ n }}`,
]

fn filled_in(template: Str) -> Text {
  var page = Text(template)
  for piece in Piece.all.filter(piece => not piece.code.is_empty()) {
    page = page.replace(piece.code, piece.filling)
  }

  for code in quoting[1..] { page = page.replace(code, "") }
  page
}

// Lists the tokens, with each tag's attributes in a fixed order.
fn as_read(page: Str) -> List<html.Token> {
  html.tokens(page).map(token => {
    :start(tag) = token else return token
    :start(html.Tag { ..tag, attributes: tag.attributes.sorted() })
  })
}

test "inlining and then filling in a template gives what the other order does" (
  images: List<(List<Piece>, u8)>,
) {
  css = `*{top:0} img{width:1px}`
  var body = "<html><body>", unknown = List<Text>()
  for (pieces, pick) in images {
    tag = "<img{pieces.map(piece => "{piece.ahead}{piece.code}{piece.behind}").join("")}>"
    body.add("{tag}{quoting[Int(pick) % quoting.size]}<br>")
    if pieces.any(piece => piece.is_unquoted_code) { unknown.push(tag) }
  }

  expect as_read(filled_in(inlined_with_widths(css, body)))
    == as_read(inlined_with_widths(css, filled_in(body)))
  expect reported(about_code, with_sheet(css, body))
      .filter(tag => tag.starts_with("<img") and tag != "<img>")
    == unknown
}

test "a mark that isn't closed holds no tag back" {
  body = each(`*| <b>*|NAME|*`, `{{ <b>`, `{% <b>}}`, `<title>{{</title><b>}}`)
  expect inlined_with_widths(`b{top:0}`, body) == body.replace("<b>", `<b style="top: 0">`)
  expect reported(about_code, with_sheet(`b{top:0}`, body)).is_empty()
}

test "unquoted code is reported even if its tag gains nothing or is in Outlook's comments" {
  tag = each(`<h{{n}}>`, `<a*|X|* style="top:0">`, `<meta {{x}}/>`, `<a b="c"{{d}}>`, `<a b={{c}}>`)
  expect inlined_with_widths(`i{}`, tag) == tag
  expect reported(about_code, with_sheet("", each(Text(tag), "<!--[if mso]>{tag}<![endif]-->")))
    == [tag]
}

test "code in the quotes of a repeated attribute isn't reported" {
  body = `<a x=1 X="{{a}}">`
  expect inlined_with_widths(`a{top:0}`, body) == `<a style="top: 0" x=1 X="{{a}}">`
  expect reported(about_code, with_sheet(`a{top:0}`, body)).is_empty()
}
