fn rewritten(css: Str) -> Text { render(parse(css, 0, "").items, "\n") }
fn subjects(css: Str) -> List<Text> { parse(css, 0, "").notices.map(notice => notice.subject) }

fn conditions(css: Str, media: Str) -> List<Text> {
  parse(css, 0, media).items
    .filter_map(item => if item is :rule(rule) { rule.condition } else { none })
}

test "rules and groups are read and written" {
  css = `<!-- /* a */ p,a:hover{color:red;} @media (max-width:600px){ td{top:0!important} } -->`
  expect rewritten(css)
    == "\np, a:hover \{ color: red }\n@media (max-width:600px) \{\n  td \{ top: 0 !important }\n}\n"
  expect subjects(css).is_empty()
}

test "a rule knows the conditions that it's under" {
  css = `a{} @media m { b{} @supports (s) { c{} } d{} } e{}`
  expect conditions(css, " Screen") == ["", "@media m", "@media m @supports (s)", "@media m", ""]
  expect conditions(`a{}`, "print") == ["@media print"]
}

test "a rule that isn't understood is kept as it was written, and reported" {
  bad = each(
    `li:empty  {top:0}`,
    `@layer a { p {top:0} }`,
    `@media x;`,
    `} p {top:0}`,
    `{}`,
    `@import "a.css";`,
  )
  css = "a\{top:0} {bad} b\{top:0}"
  expect rewritten(css) == "\na \{ top: 0 }\n{bad}\nb \{ top: 0 }\n"
  expect subjects(css) == [bad]
}

test "an unfinished rule is kept with all that it swallows" {
  bad = each(`p { top: 0  b { top: 0 }`, `@media x { p { top: 0 }`, `p { top: calc(1 } b {}`, "p")
  expect rewritten("a\{top:0} {bad}") == "\na \{ top: 0 }\n{bad}\n"
  expect subjects(bad) == [bad]
  expect rewritten(`@media x { p } b {top:0}`) == "\n@media x \{\n  p\n}\nb \{ top: 0 }\n"
}

test "a rule that's commented out as HTML inside a media query doesn't come to life" {
  expect rewritten(`@media x { <!-- p {top:0} --> }`)
    == "\n@media x \{\n  <!-- p \{top:0}\n  -->\n}\n"
}

test "a media query loses nothing but its spaces and semicolons" (picks: List<u8>) {
  scraps = `p . , > : ; ! <!-- --> @x @media {} {top:0} {p{top:0}} (a) [a] 'a'`.words().list()
  css = "@media x\{{picks.map(pick => scraps[Int(pick) % scraps.size]).join(" ")}}"
  expect rewritten(css).replace(";", "").words().list().join("")
    == css.replace(";", "").replace(" ", "")
}

test "fonts and animations are kept without a report" {
  css = each(`@font-face { src: url(a) }`, `@keyframes a { to { top: 0 } }`)
  expect rewritten(css) == "\n{css}\n" and subjects(css).is_empty()
}

test "a declaration that isn't understood is reported where it is" {
  expect parse(`p { top: 0; color red }`, 100, "").notices
    == [Notice { at: 112, problem: :unread_declaration, subject: "color red" }]
}

test "a sheet lists the rules and declarations that aren't understood, but not an import" {
  sheet = parse(`@import "a"; p:empty {top:0} p { color red } @page {}`, 100, "")
  expect sheet.unread == [
    UnreadCss { at: 113, subject: `p:empty {top:0}`, pieces: [`p:empty {top:0}`] },
    UnreadCss { at: 133, subject: "color red", pieces: ["color red"] },
  ]
}
