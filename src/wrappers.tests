// Newsletters with wrappers that only some mail programs see.
import ./inliner { inline_styles }

fn reported(source: Str) -> List<Text> {
  inline_styles(source).notices
    .filter(notice => notice.problem.message.contains("hidden wrapper"))
    .map(notice => notice.subject)
}

test "a rule that lands through a hidden wrapper is still inlined, and is reported" {
  source = `<style>.dark{background:black} .dark p{color:white}</style>`
    + `<!--[if !mso]><!--><div class="dark"><!--<![endif]--><p>Sale</p>`
    + `<!--[if !mso]><!--></div><!--<![endif]-->`
  expect inline_styles(source).html
    == `<!--[if !mso]><!--><div class="dark" style="background: black"><!--<![endif]-->`
      + `<p style="color: white">Sale</p><!--[if !mso]><!--></div><!--<![endif]-->`
  expect reported(source) == [`.dark p { color: white }`]
}
