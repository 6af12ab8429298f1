fn read_one(css: Str) -> Selector {
  parse(tokens.tokenize(css)) else panic("the test's selector is understood")
}

test "a selector is read into steps" {
  expect read_one("TD.a/**/.B#c /**/ * > a:Hover>b").steps == [
    Step { required: Part { tag: "td", ids: ["c"], classes: ["a", "B"] } },
    Step {},
    Step { relation: :child, required: Part { tag: "a" }, states: ["hover"] },
    Step { relation: :child, required: Part { tag: "b" } },
  ]
}

test "a combinator needs no spaces" {
  expect read_one(each("a+b~c", "a /**/+/**/ b ~ c")).steps.map(step => step.relation)
    == [:descendant, :next_sibling, :later_sibling]
}

test "specificity counts identifiers, then classes and states, then tags" {
  expect read_one("*").specificity() == Specificity {}
  expect read_one("#a td.b.b > * a:hover").specificity()
    == Specificity { ids: 1, classes: 3, tags: 2 }
  expect read_one("[id=a][ b /**/ = '>, ' ] > p[c]").specificity()
    == Specificity { classes: 3, tags: 1 }
  expect read_one(":only-child + :NTH-of-type(n + 1)").specificity() == Specificity { classes: 2 }
  expect read_one(":not(*):NOT( p#a:last-child ):not([b].c)").specificity()
    == Specificity { ids: 1, classes: 3, tags: 1 }
}

test "one selector that isn't understood spoils its list" {
  bad = each(
    "",
    "> a",
    "a >",
    "a > > b",
    "a + > b",
    "a ~~ b",
    "+ a",
    "a ~",
    "a[style]",
    "a[href",
    "[href]a",
    "a[href]*",
    ":root",
    "p:empty",
    ":is(a)",
    "a:has(b)",
    "li:first-child()",
    "li:nth-child",
    "li:nth-child (2)",
    "li:nth-child/**/(2)",
    "li:nth-child(2n+)",
    "li:nth-child(2 of .a)",
    "li::first-child",
    "a:hover(b)",
    "a.b(c)",
    "a::before",
    "a:not()",
    "a:not",
    "a:not(:hover)",
    "a:not(.b, .c)",
    "a:not(b c)",
    "a:not(b>c)",
    "a:not(:not(b))",
    "a:not([style])",
    "a:not(.b)c",
    ".2col",
    "#1",
    "a.",
    "a. b",
    "a/**/b",
    "a*",
    "a(/**/)",
    "svg|a",
  )
  expect parse_list(tokens.tokenize("p, {bad}")) is none
  expect parse_list(tokens.tokenize("p, a b"))?.size == 2
}
