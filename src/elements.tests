fn element_of(source: Str) -> Element {
  :start(tag) = html.tokens(source)[0] else panic("the test begins with a start tag")
  from_tag(tag, 0, find_site(source, 0))
}

fn restyled(source: Str, style: Str = "S") -> Text {
  apply(source, [element_of(source).restyle(style)])
}

test "a tag's attributes are decoded" {
  element = element_of("<TD ID=Top class=' a\tb&amp;c ' style='font: &quot;A&quot;'>")
  expect element.name == "td" and element.id == "Top"
  expect element.classes == ["a", "b&c"]
  expect element.style() == `font: "A"`
}

test "a new style attribute disturbs no other" {
  expect restyled("<p>x") == `<p style="S">x`
  expect restyled("<img src='a' alt=\"\" />") == `<img src='a' alt="" style="S" />`
  expect restyled("<br/>") == `<br style="S"/>`
  expect restyled("<a href=a/>") == `<a style="S" href=a/>`
  expect restyled("<a id='a' href=>") == `<a id='a' style="S" href=>`
}

test "a style attribute is replaced, however it's written" {
  attribute = each("STYLE = 'a'", `style=""`, "style=a", "style")
  expect restyled("<p {attribute} id=b>") == `<p style="S" id=b>`
  expect restyled("<p style= >") == `<p style="S">`
}

test "a style can't break out of its attribute" (style: Text) {
  if style.has('\r') or style.has(0) { return }  // HTML itself replaces these two.
  expect element_of(restyled("<p>", "\">&amp;{style}")).style() == "\">&amp;{style}"
}
