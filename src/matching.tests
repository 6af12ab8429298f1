import ./document
import ./tokens

// Returns the identifiers of the elements that the selector chooses.
fn ids(css: Str, source: Str) -> Text {
  some([selector]) = selectors.parse_list(tokens.tokenize(css)) else panic("there's one selector")
  tree = document.parse(source).elements
  var found = ""
  for position, is_chosen in chosen_by(selector, tree, siblings.places_in(tree)) {
    if is_chosen and tree[position].id is some(id) { found.add(id) }
  }

  found
}

const page = """
  <div id=a class="gold ring"><p id=b><b id=c></b></p>
    <div id=d class=Gold><span id=e><b id=f class=gold></b></span></div>
  </div><b id=g></b>
  """

test "by tag, class and identifier" {
  expect ids("*", page) == "abcdefg"
  expect ids("B", page) == "cfg"
  expect ids(".gold", page) == "af"
  expect ids("div.ring.gold#a", page) == "a"
  expect ids("#A", page) == "" and ids("#a#b", page) == "" and ids(".gol", page) == ""
}

test "by ancestry" {
  expect ids("div b", page) == "cf"
  expect ids("div div", page) == "d"
  expect ids("div > * > b:hover", page) == "cf"
  expect ids("body > b", page) == "g"
  expect ids("body > div b", page) == "cf"  // The nearest div isn't the one that fits.
  expect ids("table > tr", "<table><tr id=a>") == ""
  expect ids("table > tbody > tr", "<table><tr id=a>") == "a"
}

test "by neighbor" {
  row =
    "<h1 id=a><p id=b></p></h1> text <!-- note --><p id=c></p><style></style><p id=d></p><p id=e>"
  expect ids("h1 + p", row) == "c"
  expect ids("h1 ~ p", row) == "cde"
  expect ids("p + p", row) == "e" and ids("style + *", row) == "d"
  expect ids("h1 ~ * + p", row) == "de" and ids("p ~ h1", row) == ""
  expect ids("p + div b", page) == "f" and ids("head + body > div ~ *", page) == "g"
  expect ids("p + *", "<table id=a><tr><p></p></table><b id=b>") == "a"
  expect ids("b + i", "<b></b><!--[if mso]><u></u><![endif]--><i id=a>") == "a"
}

test "a long selector that nearly matches a deep page is quick" {
  expect ids("p " + "div ".repeat(40), "<div id=a>".repeat(200)) == ""
}
