import random
import ./browser { View }
import ./comparison { check_against_model }
import ./helpers { inlined }
import ./inliner { inline_styles }
import ./writer { Variety, Writer }

test "the color behind a gradient is kept" {
  expect inlined(
    `p{color:white}`,
    `<p style="background-color:#123;background:linear-gradient(red,blue)">x</p>`,
  )
    == `<p style="color: white; background-color: #123; background: linear-gradient(red,blue)">x</p>`
}

test "a gradient's fallback is just the strongest loser, without !important" {
  css = `p{background:#111} .h{background-color:#222 !important} `
    + `#t{background:radial-gradient(red,blue) !important}`
  expect inlined(css, `<p class="h" id="t">x</p><p class="h">y</p>`)
    == `<p class="h" id="t" style="background-color: #222; `
      + `background: radial-gradient(red,blue) !important">x</p>`
      + `<p class="h" style="background: #111; background-color: #222 !important">y</p>`
}

test "a repeated property is fallback enough, and a plain background needs none" {
  css = `p{background-color:#111} .h{background:#222;background:linear-gradient(red,blue)} `
    + `.k{background:#333}`
  expect inlined(css, `<p class="h">x</p><p class="k">y</p>`)
    == `<p class="h" style="background: #222; background: linear-gradient(red,blue)">x</p>`
      + `<p class="k" style="background: #333">y</p>`
}

// Returns the style of a paragraph that has `own`, and is chosen by a rule with these declarations.
fn style(rule: Str, own: Str) -> Text {
  output = inlined("p\{{rule}}", "<p style=\"{own}\">")
  output.trim_prefix(`<p style="`).trim_suffix(`">`)
}

test "any kind of gradient counts, and nothing that's only named like one" {
  for value in [
    "REPEATING-Conic-Gradient(red,blue)",
    "-webkit-gradient(linear,0 0,0 100%)",
    "url(a.png), #fff -moz-linear-gradient(red,blue)",
    "var(--gold, radial-gradient(red,blue))",
  ] {
    expect style("background: red", own: "background: {value}")
      == "background: red; background: {value}"
  }

  for value in [
    "url(linear-gradient.png)", "url('linear-gradient(1).png')", "var(--gold-gradient)",
  ] {
    expect style("background: red", own: "background: {value}") == "background: {value}"
  }
}

const gradient = "background: linear-gradient(red,blue)"

test "a loser's gradients are passed over, and its other repeated values are kept together" {
  old_gradient = "background: -webkit-linear-gradient(red,blue)"
  expect style("background: red; {old_gradient}", own: gradient) == "background: red; {gradient}"
  expect style("background-color: red; top: 0; {old_gradient}", own: "{old_gradient}; {gradient}")
    == "top: 0; background-color: red; {old_gradient}; {gradient}"
  expect style("background-color: red; background-color: rgba(0,0,0,.5)", own: gradient)
    == "background-color: red; background-color: rgba(0,0,0,.5); {gradient}"
}

test "a fallback comes from what the gradient beats, and from no other property" {
  expect style("background-color: red !important", own: gradient)
    == "{gradient}; background-color: red !important"
  expect style("background-image: url(a); background-color: red; background-size: 0", own: gradient)
    == "background-color: red; {gradient}"
}

test "a tag whose fallback is its own gains nothing, and is left as it was" {
  own = "BACKGROUND-COLOR:#123!important;top:0;{gradient}!important"
  expect style("background: red", own) == own
}

test "a fallback doesn't gain !important with its gradient" {
  css = "p\{background: red} p:hover\{background: blue} #a\{{gradient}}"
  expect inlined(css, "<p></p><p id='a'>")
    .ends_with("<p id='a' style=\"background: red; {gradient} !important\">")
}

const backgrounds: List<Text> = [
  "background: linear-gradient(#N,red)",
  "background: #N -webkit-radial-gradient(#N1,red)",
  "background: #N",
  "background: url(N) #N",
  "background-color: #N",
  "background-image: url(N)",
]

fn background_colors(source: Str, view: View) -> List<Text> {
  browser.load(source).display(view).map(shown => shown.get("background-color") else "transparent")
}

// A mail program without gradients shows the colors that it did. The model checks that one with
// them shows all that it did.
fn check_backgrounds(seed: u64, variety: Variety) {
  var writer = Writer { rng: random.new(seed), variety, templates: backgrounds }
  source = writer.sheet("<style>", 8) + writer.element(0) + writer.element(1)
  output = inline_styles(source).html
  expect background_colors(output, View { knows_gradients: false, discards_sheets: true })
    == background_colors(source, View { knows_gradients: false })

  _ = check_against_model(source)
}

test "a background has the right color with gradients and without" (seed: u64, variety: Variety) {
  check_backgrounds(seed, variety)
}

test "a background has the right color with gradients and without, for 250 fixed seeds" {
  set_time_limit(120s)
  variety = each(Variety.varied, :for_outlook)
  for seed in 0..250 { check_backgrounds(u64(seed), variety) }
}
