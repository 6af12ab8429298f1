fn formula_of(css: Str) -> Formula? { parse_formula(tokens.tokenize(css)) }

test "An+B can be written in all the ways that CSS allows" {
  (css, step, start) = each(
    ("odd", 2, 1),
    (" EVEN ", 2, 0),
    ("3", 0, 3),
    ("+03", 0, 3),
    ("-3", 0, -3),
    ("n", 1, 0),
    ("+N", 1, 0),
    ("-n + 2", -1, 2),
    ("-n-2", -1, -2),
    ("0n+5", 0, 5),
    ("+2n- 1", 2, -1),
    ("-2n -1", -2, -1),
    ("10n/**/+\n9", 10, 9),
  )
  expect formula_of(css) == Formula { step, start }
}

test "An+B isn't understood if it's written in a way that CSS doesn't allow" {
  expect formula_of(each("", "2n+", "2 n", "+ n", "- 1", "2n 1", "2n+-1", "n - +1", "1+n")) is none
  expect formula_of(each("--n", "nn", "1.0", "1e1", "1_0", "1/**/0", "'n'", "-odd", "né")) is none
  expect formula_of(each("2n of .a", "odd of p", "n+1 of p", "(n)", "9223372036854775808")) is none
}

test "a formula has the numbers that it gives for n = 0, 1, 2 and so on" (step: i8, start: i8) {
  given = Set.of(List.filled_by(200, n => Int(step) * n + start))
  for number in 1..50 {
    expect Formula { step, start }.has(number) == given.has(number)
  }
}

test "the largest numbers in An+B don't overflow" {
  expect Formula { step: 1, start: Int.min_value() }.has(5)
  expect Formula { step: -1, start: Int.max_value() }.has(5)
  expect not Formula { step: Int.min_value(), start: Int.min_value() }.has(5)
}
