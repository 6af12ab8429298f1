import ./inliner { inline_styles }

fn inlined(css: Str, body: Str) -> Text { inline_styles("<style>{css}</style>{body}").html }

test "the color behind a gradient is kept" {
  expect inlined(
    `p{color:white}`,
    `<p style="background-color:#123;background:linear-gradient(red,blue)">x</p>`,
  )
    == `<p style="color: white; background-color: #123; background: linear-gradient(red,blue)">x</p>`
}

test "only the strongest loser is written, and without !important" {
  css = `p{background:#111} .h{background-color:#222 !important} `
    + `#t{background:radial-gradient(red,blue) !important}`
  expect inlined(css, `<p class="h" id="t">x</p><p class="h">y</p>`)
    == `<p class="h" id="t" style="background-color: #222; `
      + `background: radial-gradient(red,blue) !important">x</p>`
      + `<p class="h" style="background: #111; background-color: #222 !important">y</p>`
}

test "a repeated property is fallback enough, and a plain background needs none" {
  css = `p{background-color:#111} .h{background:#222;background:linear-gradient(red,blue)} `
    + `.k{background:#333}`
  expect inlined(css, `<p class="h">x</p><p class="k">y</p>`)
    == `<p class="h" style="background: #222; background: linear-gradient(red,blue)">x</p>`
      + `<p class="k" style="background: #333">y</p>`
}
