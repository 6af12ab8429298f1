# Reviews

## 2027-01-08, at 62f3faf
I read the code, and ran the built program on about 60 hand-made newsletters: competing rules, hooks,
Outlook's comments, the edges of `--width-attributes`, merge tags, Shift_JIS, one document inside another,
and text that looks like markup. No browser or mail program was at hand, so the right answers below come
from the rules of CSS.

These showed nothing wrong:
- `-o` through symbolic and hard links, `..` and standard input, and piping the program into itself.
- 60,000 mangled newsletters, with no crash and no failed check on content.
- 5,000 drawn tables under staying rules that test `[width]`. Each rule selected the same tags afterward,
  and there were as many reports as missing attributes.
- 40,000 rules, 300 repeated sheets and a 20 MB image. None took over 2 seconds.

### Bugs, worst first
1. **A tag gains `!important`, and overrules an `!important` rule that used to beat it, without a report.**
   It happens to a hook, to a sheet for Outlook and to a rule that isn't understood, and an ordinary
   `a:hover` is enough to bring it on.

       <style>a{color:gold} a:hover{color:red} .nav .btn{color:black} [data-ogsc] .btn{color:white !important}</style><p class="nav"><a class="btn">Buy</a><a>More</a></p>

   - Right: where a mail program adds `data-ogsc` for dark mode, the button is still white, or else that's
     reported. README.md says that `!important` is added "where that keeps the same winners. Where it
     can't, that's reported."
   - Got: `<a class="btn" style="color: black !important">` and no report, so it's black in dark mode.

   These two give `<a … style="color: white !important">`, so the link is white where it was navy:

       <style>a{color:gold} a:hover{color:red}</style><!--[if mso]><style>a{color:navy !important}</style><![endif]--><a style="color:white">Buy</a><a>More</a>
       <style>a{color:gold} a:hover{color:red} a:is(.btn){color:navy !important}</style><a class="btn" style="color:white">Buy</a><a>More</a>

   README.md says of both that the tags beat them "unless you mark it `!important`", and these are marked.
   Each gets only its usual report, which for Outlook's sheet repeats that promise.

2. **A staying rule gains `!important`, and overrules the own style of a tag in an Outlook comment, without
   a report.**

       <style>a{color:gold} a:link{color:blue}</style><!--[if mso]><a href="/b" style="color:white">Buy</a><![endif]--><a href="/m">More</a>

   - Right: Outlook's link is still white, since a tag's own style beats `a:link`, or else that's reported,
     by the same sentence of README.md and by rule 5 of NOTES.md.
   - Got: `a:link { color: blue !important }` and no report, so by CSS it's blue.

3. **`word-wrap` is thrown away when `overflow-wrap` follows it, without a report.** Newsletters write this
   pair so that long words wrap in old and new mail programs alike.

       <style>p{word-wrap:break-word;overflow-wrap:break-word}</style><p>x</p>

   - Right: both are written. NOTES.md says that a newer name "is written beside what it overrides, since a
     mail program may know only one of them".
   - Got: `<p style="overflow-wrap: break-word">`. It's also taken out of a tag's own style if the tag gains
     anything, and `top:0;inset:0` loses `top` in the same way.

4. **In Shift_JIS, a sheet is misread at some common letters, such as マ, ボ and ソ, and one can be cut in half.**
   Save these in Shift_JIS:

       <meta charset="shift_jis"><style>p{font-family:マメロン;color:red}</style><p>x</p>
       <meta charset="shift_jis"><style>.ボタン{color:red} p{margin:0}</style><p class="ボタン">x</p>

   - Right: the same styles as in UTF-8, where both work, or a refusal as for ISO-2022.
   - Got: the first gives `<p style="font-family: \x83">`, with half of マ, and leaves `メロン;color:red}` as
     the sheet. So the font and the color are lost, and the file is no longer valid Shift_JIS. In the second
     nothing is inlined, not even `p`. Each exits with 0, and reports one rule as not understood.

5. **Some misspelled values of `display` and `color` displace a good one, without a report.**

       <style>a{display:block} .b{display:inline block}</style><a class="b">x</a>

   - Right: `display: block` on the tag, and a report. A browser ignores `inline block`, and NOTES.md says
     that a misspelled `display` isn't understood.
   - Got: `style="display: inline block"` alone. `color: rgb(10%,2,3)` displaces `color: red` in the same way.

### For the owner to decide
I saw each of these. They're deliberate or not ruled out, but could hurt.
- **A hook without `!important` is kept, but no longer wins, and isn't reported.** With
  `.btn{color:black} [data-ogsc] .btn{color:white}`, the black is now on the tag and beats it.
- **One staying rule can withhold every image's width.** `img[width]{height:auto}` does, even when it matches
  nothing. It's reported, and is the open question in NOTES.md.
- **An added width can disagree with a width that isn't understood.** Under `img{width:280px}`, both
  `<img style="width:600">` and `<img style="width:{{w}}px">` get `width="280"`. The declaration is reported,
  but the attribute isn't.
- **Merge tags in a `style` can be damaged if the tag gains anything.**
  `{% if a %}top:0;left:0;{% else %}top:1px;left:1px;{% endif %}` loses `left:0`, and the quotes in
  `{{ f|default:"Arial" }}` become `&quot;`. The reports say "kept as it is".
- **A fallback is lost unless it's straight ahead of its newer value.**
  `width:50%;min-width:50%;max-width:100%;width:calc(…)` loses `width:50%`, and so its attribute too. A later
  `display:-moz-inline-stack`, or a slip in an unchecked property such as `background:#ggg`, likewise takes
  the good value from an earlier rule with it. Only the missing attribute is reported.
- **An added `!important` can leave text invisible.** With
  `h1{opacity:0;animation:f 1s forwards} @keyframes f{to{opacity:1}} @media screen{h1{opacity:0}}`, the
  heading never fades in, and there's no report.
- **A nested condition ends the outer one.** In
  `<!--[if !mso]><!--><!--[if IE]>…<![endif]--><style>p{display:none}</style><!--<![endif]-->`, the rule is
  inlined, and hides the paragraphs from Outlook too, with no report.
- **A rule is lost to Outlook if it needs an ancestor in an Outlook comment,** as `.card p` may. That isn't
  reported if another selector in its list matches.
