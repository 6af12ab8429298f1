import ./document
import ./tokens

// Returns the identifiers of the elements that the selector chooses.
fn ids(css: Str, source: Str) -> Text {
  some([selector]) = selectors.parse_list(tokens.tokenize(css)) else panic("there's one selector")
  tree = document.parse(source).elements
  var found = ""
  for position, is_chosen in chosen_by(selector, tree, siblings.places_in(tree)) {
    if is_chosen and tree[position].id is some(id) { found.add(id) }
  }

  found
}

const page = """
  <div id=a class="gold ring"><p id=b><b id=c></b></p>
    <div id=d class=Gold><span id=e><b id=f class=gold></b></span></div>
  </div><b id=g></b>
  """

test "a selector chooses by tag, class and identifier" {
  expect ids("*", page) == "abcdefg"
  expect ids("B", page) == "cfg"
  expect ids(".gold", page) == "af"
  expect ids("div.ring.gold#a", page) == "a"
  expect ids("#A", page) == "" and ids("#a#b", page) == "" and ids(".gol", page) == ""
}

test "a selector chooses by ancestry" {
  expect ids("div b", page) == "cf"
  expect ids("div div", page) == "d"
  expect ids("div > * > b:hover", page) == "cf"
  expect ids("body > b", page) == "g"
  expect ids("body > div b", page) == "cf"  // The nearest div isn't the one that fits.
  expect ids("table > tr", "<table><tr id=a>") == ""
  expect ids("table > tbody > tr", "<table><tr id=a>") == "a"
}

test "a selector chooses by neighbor" {
  row =
    "<h1 id=a><p id=b></p></h1> text <!-- note --><p id=c></p><style></style><p id=d></p><p id=e>"
  expect ids("h1 + p", row) == "c"
  expect ids("h1 ~ p", row) == "cde"
  expect ids("p + p", row) == "e" and ids("style + *", row) == "d"
  expect ids("h1 ~ * + p", row) == "de" and ids("p ~ h1", row) == ""
  expect ids("p + div b", page) == "f" and ids("head + body > div ~ *", page) == "g"
  expect ids("p + *", "<table id=a><tr><p></p></table><b id=b>") == "a"
  expect ids("b + i", "<b></b><!--[if mso]><u></u><![endif]--><i id=a>") == "a"
}

test "a selector chooses by position" {
  row = "<div>text<b id=a></b><i id=b></i><!-- --><b id=c><s id=d></s></b><u id=e></u><b id=f></b>."
  (css, expected) = each(
    (":first-child", "ad"),
    (":last-child", "df"),
    (":only-child", "d"),
    (":nth-child(even)", "be"),
    (":nth-last-child(-n + 2)", "def"),
    (":first-of-type", "abde"),
    (":last-of-type", "bdef"),
    (":only-of-type", "bde"),
    (":nth-of-type(3)", "f"),
    (":nth-last-of-type(2n + 2)", "c"),
    ("b:nth-child(n + 2):nth-last-child(n + 2)", "c"),
    (":nth-child(3) > :first-child", "d"),
  )
  expect ids(css, row) == expected
}

test "a position counts a sheet, the head and an implied element, but not Outlook's tags" {
  expect ids(":nth-child(3)", "<div><style></style></p><b id=a></b><b id=b>") == "a"
  expect ids(":last-child", "<div><b id=a></b><style></style></div>") == ""
  expect ids(":nth-child(2)", "<html id=a><body id=b>") == "b"
  expect ids(":only-child", "<div><!--[if mso]><i></i><![endif]--><b id=a></b>") == "a"
  expect ids("tr:first-child", "<table><thead><tr id=a></thead><tr id=b><tr id=c>") == "ab"
}

test "a selector chooses by what an element isn't" {
  expect ids(":not(b)", page) == "abde"
  expect ids(":not(b.gold)", page) == "abcdeg" and ids(":not(b):not(.gold)", page) == "bde"
  expect ids("div:not(#a) :not([class])", page) == "e"
  expect ids(":not(:only-child)", page) == "abdg" and ids(":not(*)", page) == ""
}

test "a long selector that nearly matches a deep page is quick" {
  expect ids("p " + "div ".repeat(40), "<div id=a>".repeat(200)) == ""
}
