import ./document

fn read_test(css: Str) -> AttributeTest? { parse(tokens.tokenize(css)) }

// Whether the last element of the source passes.
fn holds(css: Str, source: Str) -> Bool {
  tree = document.parse(source).elements
  (read_test(css) else panic("the test's selector is understood")).passes(tree[tree.size - 1])
}

test "each operator has CSS's meaning" {
  values = ["", "a", "a b", "b\ta", "a-b", "-a", "ab", "bab"]
  (css, expected) = each(
    ("t", values.map(value => Text(value))),
    ("t=a", ["a"]),
    ("t~=a", ["a", "a b", "b\ta"]),
    ("t|=a", ["a", "a-b"]),
    ("t^=a", ["a", "a b", "a-b", "ab"]),
    ("t$=a", ["a", "b\ta", "-a"]),
    ("t*=ab", ["ab", "bab"]),
    ("t=''", [""]),
    ("t|=''", ["", "-a"]),
    ("t~='a b'", []),
    ("t~=''", []),
    ("t^=''", []),
    ("t$=''", []),
    ("t*=''", []),
  )
  expect values.filter(value => holds(css, "<p t='{value}'>")).map(value => Text(value)) == expected
  expect not holds(css, "<p u=a>")
}

test "a value's case matters, except with i or where HTML ignores it" {
  expect holds("TITLE=a", "<p Title=a>") and not holds("title=a", "<p title=A>")
  expect holds(each("title=aB i", "title='aB'I", "title ^= a/**/i "), "<p title=Ab>")
  expect not holds("title=é i", "<p title=É>")
  expect holds("align=Center", "<p align=CENTER>") and holds("type^=check", "<input type=CHECKBOX>")
  expect not holds("type=a", "<svg><g type=A>") and holds("viewBox", "<svg viewBox=1>")
}

test "references and escapes are decoded, and the first of two values counts" {
  expect holds(`href="?x&y"`, `<a href="?x&amp;y" href=z>`)
  expect not holds(`href*="&amp;"`, `<a href="?x&amp;y">`)
  expect holds(`xml\:lang='\41 \']` + "\\\r\nb'", `<p xml:lang="A']b">`)
}

test "a test of the style attribute isn't understood, and nor is a malformed one" {
  expect read_test(each("style", "STYLE*='a'", `\73tyle`)) is none
  expect read_test(each("", "1", "a b", "a=", "=a", "a==b", "a!=b", "a~ =b", "a~", "x|a", "'a'"))
    is none
  expect read_test(each("width=600", "a=b c", "a=b s", "a=b i i", "a=b.c", "a=#b", "a=(/**/)"))
    is none
}
