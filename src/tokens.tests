fn parts(css: Str) -> List<Text> {
  split(tokenize(css), token => token.is_symbol(";")).map(part => verbatim(part))
}

fn name_of(css: Str) -> Text? { tokenize(css)[0].name() }

test "a semicolon in a string, a comment, an escape or brackets separates nothing" {
  expect parts(`a ";" ; b ';\';' ; c /*;*/ d; e\;f; g(;[;]); url(data:;a'/*); h`)
    == [`a ";"`, `b ';\';'`, "c /*;*/ d", `e\;f`, "g(;[;])", "url(data:;a'/*)", "h"]
}

test "a string that isn't closed ends with its line, and a bracket runs to the end" {
  expect parts("a 'b;\n; c") == ["a 'b;\n", "c"]
  expect parts("a (b]; c ") == ["a (b]; c "]
  expect tokenize("(]").map(token => token.kind) == [:broken, :broken]
}

test "compact text keeps the spaces in strings" {
  expect compact(tokenize("a \n/* b */ 'c  d'/**/e")) == "a 'c  d' e"
}

test "a name's escapes are decoded, and it can't begin with a digit" {
  expect name_of(`sm\:w-1\/2`) == "sm:w-1/2"
  expect name_of(`\31 0\é`) == "10é"
  expect name_of("-x") == "-x"
  expect name_of("2col") is none and name_of("-2") is none and name_of(`\d800`) is none
}

test "the tokens of any text add up to that text" (css: Text) {
  tokens = tokenize(css)
  expect verbatim(tokens) == css
  for at, token in tokens { expect at + token.extent <= tokens.size }
}
