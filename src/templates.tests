// Newsletters that are inlined before their template is filled in.
import ./inliner { inline_styles }

fn inlined(css: Str, body: Str) -> Text {
  inline_styles("<style>{css}</style>{body}", width_attributes: true).html
}

// Returns the subjects of the reports on template code.
fn reported(css: Str, body: Str) -> List<Text> {
  inline_styles("<style>{css}</style>{body}").notices
    .filter(notice => notice.problem.message.contains("template code"))
    .map(notice => notice.subject)
}

test "a new style goes ahead of a tag's template code, and an existing one stays where it is" {
  body = `<a href="{{ "/rings" | url }}">Rings</a><a href="*|UNSUB|*">Leave</a>`
    + `<a href="{{ "/care" | url }}" style="margin:0">Care</a><a href="/home">Home</a>`
  expect inlined(`a{color:gold}`, body)
    == `<a style="color: gold" href="{{ "/rings" | url }}">Rings</a>`
      + `<a style="color: gold" href="*|UNSUB|*">Leave</a>`
      + `<a href="{{ "/care" | url }}" style="color: gold; margin: 0">Care</a>`
      + `<a href="/home" style="color: gold">Home</a>`
  expect reported(`a{color:gold}`, body).is_empty()
}

test "so does a width, and a tag whose name runs into template code gets neither" {
  css = `img{width:280px} p, .b{margin:0}`
  image = `<img src="r.png" {% if y %}alt="Ring"{% endif %}>`
  paragraph = `<p {{#if x}}lang="en"{{/if}}>`
  box = `<div{% if y %} class="b"{% endif %}>`
  body = "{image}{paragraph}a</p>{box}b</div>"
  expect inlined(css, body)
    == `<img width="280" style="width: 280px" src="r.png" {% if y %}alt="Ring"{% endif %}>`
      + `<p style="margin: 0" {{#if x}}lang="en"{{/if}}>a</p>`
      + "{box}b</div>"
  expect reported(css, body) == [image, paragraph, box]
}

test "a width doesn't follow an existing style into a condition" {
  expect inlined(`img{width:1px}`, `<img {% if y %} style="top:0" {% endif %}>`)
    == `<img width="1" {% if y %} style="width: 1px; top: 0" {% endif %}>`
}

test "a tag that's quoted in template code is left alone, and reported" {
  code = `{{ note | replace: "/", "<br>" }}`
  expect inlined(`br{top:0}`, "{code}<br>") == "{code}<br style=\"top: 0\">"
  expect reported(`br{top:0}`, "{code}<br>") == ["<br>"]
}
