// Returns the style of an element that has `own`, and is chosen by one very specific rule.
fn style(rule: Str, own: Str = "") -> Text {
  from_sheet = declarations.parse(tokens.tokenize(rule))
    .filter_map(entry => from_rule(entry, Specificity { ids: 9 }))
  from_tag = declarations.parse(tokens.tokenize(own)).map(entry => from_attribute(entry))
  attribute_text(winners(from_sheet + from_tag))
}

test "the tag's own style beats a rule, unless only the rule is important" {
  expect style("color: red; top: 0", own: "color: blue") == "top: 0; color: blue"
  expect style("color: red !important", own: "color: blue") == "color: red !important"
  expect style("color: red !important", own: "color: blue !important") == "color: blue !important"
}

test "a shorthand comes before what overrides part of it, and displaces what it overrides" {
  expect style("line-height: 2 !important; font-size: 9px; font: 12px serif")
    == "font: 12px serif; line-height: 2 !important"
}

test "the tag's own text that isn't understood is kept, and swallows nothing new" {
  expect style("top: 0", own: "*zoom: 1; left: 0") == "top: 0; *zoom: 1; left: 0"
  expect style("top: 0 !important", own: "left: 0 !important; font: 'A")
    == "top: 0 !important; left: 0 !important; font: 'A"
}

test "the tag's own important declaration wins, even if it isn't understood" {
  expect style("font-family: a !important", own: `font-family: \5FAE !important`)
    == `font-family: a !important; font-family: \5FAE !important`
}

data Written { is_understood: Bool, is_important: Bool }

test "each of the tag's own declarations follows the rules that it outranks" (own: List<Written>) {
  var texts = List<Text>()
  for index, each in own {
    value = if each.is_understood { "a" } else { `{{a}}` }
    texts.push("x{index}: {value}{if each.is_important { " !important" } else { "" }}")
  }

  written = style("top: 0; left: 0 !important", own: texts.join(";")).split_text("; ").list()
  for index, each in own {
    rule = written.find(if each.is_important { "left: 0 !important" } else { "top: 0" })
    expect rule is some(at) and written[at..].has(texts[index])
  }

  // These could be the parts of a template, which mustn't change places.
  expect written.filter(text => text.has('{')).join(";")
    == texts.filter(text => text.has('{')).join(";")
}

test "strings get single quotes where that's safe" {
  expect style(`font-family: "A B", "O'Neil", "a\"b", 'c"d"'`)
    == `font-family: 'A B', "O'Neil", "a\"b", 'c"d"'`
  expect style("top: 0", own: `filter: progid:a(b="c")`) == `top: 0; filter: progid:a(b="c")`
}

test "a margin or a border is expanded only where it loses some of its sides" {
  expect style("margin: 0 auto; margin-top: 5px")
    == "margin-right: auto; margin-bottom: 0; margin-left: auto; margin-top: 5px"
  expect style("margin-top: 5px; margin: 0 auto") == "margin: 0 auto"
  expect style("margin-top: 5px !important", own: "margin: 0")
    == "margin-right: 0; margin-bottom: 0; margin-left: 0; margin-top: 5px !important"
  expect style("border: 1px solid !important", own: "border-color: red !important; border-top: 0")
    == "border-width: 1px !important; border-style: solid !important; border-color: red !important"
}

test "a repeated value is expanded with its shorthand, and a variable is left whole" {
  expect style("border-top: solid gray; border-top: solid rgba(0,0,0,.5)", own: "border-width: 0")
    == "border-top-style: solid; border-top-color: gray; border-top-color: rgba(0,0,0,.5); border-width: 0"
  expect style("margin: var(--gap)", own: "margin-top: 0") == "margin: var(--gap); margin-top: 0"
}

test "a malformed margin displaces nothing" {
  expect style("margin: 1px; margin-top: 10 px") == "margin: 1px"
}
