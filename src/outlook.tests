import ./inliner { inline_styles }

test "a sheet that's hidden from Outlook stays as it is, without a report" {
  source = `<!--[if !mso]><!--><style>.old{display:none}</style><!--<![endif]-->`
    + `<p class="old">For Outlook</p>`
  expect inline_styles(source) == inliner.Outcome { html: source, notices: [] }
}

test "such a sheet gains !important where it needs it, and the tags beside it are styled" {
  source = `<style>p{color:red}</style><![if !mso]><style>p{color:blue}</style><i>new</i><![endif]>`
    + `<style>b, i{color:gold}</style><p><b>x</b></p>`
  expect inline_styles(source).html
    == "<![if !mso]><style>\np \{ color: blue !important }\n</style>"
      + `<i style="color: gold">new</i><![endif]>`
      + `<p style="color: red"><b style="color: gold">x</b></p>`
}
