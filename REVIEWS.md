# Reviews

## 2027-01-08, at 62f3faf
I read the code, and ran the built program on about 60 hand-made newsletters: competing rules, hooks,
Outlook's comments, the edges of `--width-attributes`, merge tags, Shift_JIS, one document inside another,
and text that looks like markup. No browser or mail program was at hand, so the right answers below come
from the rules of CSS.

These showed nothing wrong:
- `-o` through symbolic and hard links, `..` and standard input, and piping the program into itself.
- 60,000 mangled newsletters, with no crash and no failed check on content.
- 5,000 drawn tables under staying rules that test `[width]`. Each rule selected the same tags afterward,
  and there were as many reports as missing attributes.
- 40,000 rules, 300 repeated sheets and a 20 MB image. None took over 2 seconds.

### Bugs, worst first
1. **A tag gains `!important`, and overrules an `!important` rule that used to beat it, without a report.**
   It happens to a hook, to a sheet for Outlook and to a rule that isn't understood, and an ordinary
   `a:hover` is enough to bring it on.

       <style>a{color:gold} a:hover{color:red} .nav .btn{color:black} [data-ogsc] .btn{color:white !important}</style><p class="nav"><a class="btn">Buy</a><a>More</a></p>

   - Right: where a mail program adds `data-ogsc` for dark mode, the button is still white, or else that's
     reported. README.md says that `!important` is added "where that keeps the same winners. Where it
     can't, that's reported."
   - Got: `<a class="btn" style="color: black !important">` and no report, so it's black in dark mode.

   These two give `<a … style="color: white !important">`, so the link is white where it was navy:

       <style>a{color:gold} a:hover{color:red}</style><!--[if mso]><style>a{color:navy !important}</style><![endif]--><a style="color:white">Buy</a><a>More</a>
       <style>a{color:gold} a:hover{color:red} a:is(.btn){color:navy !important}</style><a class="btn" style="color:white">Buy</a><a>More</a>

   README.md says of both that the tags beat them "unless you mark it `!important`", and these are marked.
   Each gets only its usual report, which for Outlook's sheet repeats that promise.

2. **A staying rule gains `!important`, and overrules the own style of a tag in an Outlook comment, without
   a report.**

       <style>a{color:gold} a:link{color:blue}</style><!--[if mso]><a href="/b" style="color:white">Buy</a><![endif]--><a href="/m">More</a>

   - Right: Outlook's link is still white, since a tag's own style beats `a:link`, or else that's reported,
     by the same sentence of README.md and by rule 5 of NOTES.md.
   - Got: `a:link { color: blue !important }` and no report, so by CSS it's blue.

3. **`word-wrap` is thrown away when `overflow-wrap` follows it, without a report.** Newsletters write this
   pair so that long words wrap in old and new mail programs alike.

       <style>p{word-wrap:break-word;overflow-wrap:break-word}</style><p>x</p>

   - Right: both are written. NOTES.md says that a newer name "is written beside what it overrides, since a
     mail program may know only one of them".
   - Got: `<p style="overflow-wrap: break-word">`. It's also taken out of a tag's own style if the tag gains
     anything, and `top:0;inset:0` loses `top` in the same way.

4. **In Shift_JIS, a sheet is misread at some common letters, such as マ, ボ and ソ, and one can be cut in half.**
   Save these in Shift_JIS:

       <meta charset="shift_jis"><style>p{font-family:マメロン;color:red}</style><p>x</p>
       <meta charset="shift_jis"><style>.ボタン{color:red} p{margin:0}</style><p class="ボタン">x</p>

   - Right: the same styles as in UTF-8, where both work, or a refusal as for ISO-2022.
   - Got: the first gives `<p style="font-family: \x83">`, with half of マ, and leaves `メロン;color:red}` as
     the sheet. So the font and the color are lost, and the file is no longer valid Shift_JIS. In the second
     nothing is inlined, not even `p`. Each exits with 0, and reports one rule as not understood.

5. **Some misspelled values of `display` and `color` displace a good one, without a report.**

       <style>a{display:block} .b{display:inline block}</style><a class="b">x</a>

   - Right: `display: block` on the tag, and a report. A browser ignores `inline block`, and NOTES.md says
     that a misspelled `display` isn't understood.
   - Got: `style="display: inline block"` alone. `color: rgb(10%,2,3)` displaces `color: red` in the same way.

### For the owner to decide
I saw each of these. They're deliberate or not ruled out, but could hurt.
- **A hook without `!important` is kept, but no longer wins, and isn't reported.** With
  `.btn{color:black} [data-ogsc] .btn{color:white}`, the black is now on the tag and beats it.
- **One staying rule can withhold every image's width.** `img[width]{height:auto}` does, even when it matches
  nothing. It's reported, and is the open question in NOTES.md.
- **An added width can disagree with a width that isn't understood.** Under `img{width:280px}`, both
  `<img style="width:600">` and `<img style="width:{{w}}px">` get `width="280"`. The declaration is reported,
  but the attribute isn't.
- **Merge tags in a `style` can be damaged if the tag gains anything.**
  `{% if a %}top:0;left:0;{% else %}top:1px;left:1px;{% endif %}` loses `left:0`, and the quotes in
  `{{ f|default:"Arial" }}` become `&quot;`. The reports say "kept as it is".
- **A fallback is lost unless it's straight ahead of its newer value.**
  `width:50%;min-width:50%;max-width:100%;width:calc(…)` loses `width:50%`, and so its attribute too. A later
  `display:-moz-inline-stack`, or a slip in an unchecked property such as `background:#ggg`, likewise takes
  the good value from an earlier rule with it. Only the missing attribute is reported.
- **An added `!important` can leave text invisible.** With
  `h1{opacity:0;animation:f 1s forwards} @keyframes f{to{opacity:1}} @media screen{h1{opacity:0}}`, the
  heading never fades in, and there's no report.
- **A nested condition ends the outer one.** In
  `<!--[if !mso]><!--><!--[if IE]>…<![endif]--><style>p{display:none}</style><!--<![endif]-->`, the rule is
  inlined, and hides the paragraphs from Outlook too, with no report.
- **A rule is lost to Outlook if it needs an ancestor in an Outlook comment,** as `.card p` may. That isn't
  reported if another selector in its list matches.

## 2027-01-08, second review, at ff0ecf7
The code is as it was above, so those bugs still stand. I read it, and ran the built program on about 110
hand-made newsletters, chosen for what that review left out: tags that only some mail programs see,
attributes that a reader can change, merge tags outside a `style`, `media` attributes, escapes, byte order
marks, implied tags, SVG and nested CSS. Again there was no browser or mail program, so the right answers
come from the rules of HTML and CSS.

These showed nothing wrong:
- 60,000 drawn newsletters, in a model of the cascade that I wrote apart from the project's. They mixed
  borders, margins, `font`, gradients, `var()` and newer names with `!important`, `@media`, `:hover` and tags in
  Outlook's comments. In the 49,383 that reported no changed winner, no ordinary tag's winner changed.
- Bad arguments, unreadable input, and output that can't be written. Each gave the right exit code.
- A utility sheet of 40,000 rules on 3,000 tags, and 20,000 unclosed tags. None took over 2 seconds.

### Bugs, worst first
1. **A rule that needs a wrapper which is hidden from Outlook now reaches Outlook too, without a report.** It
   can leave text unreadable there.

       <style>.dark{background:black} .dark p{color:white}</style><!--[if !mso]><!--><div class="dark"><!--<![endif]--><p>Sale</p><!--[if !mso]><!--></div><!--<![endif]-->

   - Right: Outlook still shows black on white, or else the change is reported. It has no `.dark`, so
     neither rule selects anything there, and by rule 3 of NOTES.md a rule lands on no other tags.
   - Got: `<p style="color: white">`, while the black background is on the `<div>` that Outlook never sees.
     So "Sale" is white on white. With `.dark p{display:none}`, it's gone.

2. **A rule that depends on whether a `<details>` is open is fixed for good, without a report.** Text that
   the reader could reveal is then never shown.

       <style>details:not([open]) .less{display:none}</style><details><summary>Care <span class="less">(close)</span></summary>Polish it.</details>

   - Right: "(close)" still appears when the reader opens the section, since a click adds `open`. SPEC.md
     says that the visible text never changes.
   - Got: `<span class="less" style="display: none">`, and the sheet is removed. `details[open] .more` does the
     same to a section that begins open.

3. **A rule from the sheet gains `!important` on a tag, and beats that tag's own declaration if it isn't
   understood.** This is close to bug 1 above, but here the loser is on an ordinary tag, and it always loses.

       <style>a{color:black} .nav .btn{color:gold} a:hover{color:red}</style><p class="nav"><a class="btn" style="color:{{brand}}">Buy</a></p><a>More</a>

   - Right: the tag's own color still wins, by rule 2 of NOTES.md, or else the change is reported.
   - Got: `style="color: gold !important; color:{{brand}}"`, so it's gold. The only report says that
     `color:{{brand}}` is "kept as it is". Valid CSS with an escape, such as `font-family:\5B8B\4F53`, loses
     in the same way.

4. **A tag loses `!important`, and is overruled by a weaker rule for Outlook, without a report.** This is
   the reverse of bug 1 above.

       <style>.btn{color:white !important} .btn:hover{color:red !important}</style><!--[if mso]><style>a{color:navy !important}</style><![endif]--><a class="btn">Buy</a>

   - Right: the button is still white in Outlook, since `.btn` is more specific than `a`, or else that's
     reported. README.md says that `!important` is "taken away where that keeps the same winners".
   - Got: `style="color: white"`, so it's navy in Outlook. There's only the usual report on Outlook's sheet.

5. **After a missing `</svg>`, the next cell and its contents lose styles and a width, without a report.**
   Run this with `--width-attributes`:

       <style>td{width:280px} td p{color:red}</style><table><tr><td><p>a</p><svg><path/></td><td><p>b</p></td></tr></table>

   - Right: both paragraphs are red, and both cells get `width="280"`. A browser ends the SVG at `</td>`.
     NOTES.md says that elements nest as in a browser, and this isn't among its exceptions.
   - Got: the second cell has no attribute, and its paragraph has no style.

### For the owner to decide
I saw each of these. They're deliberate or not ruled out, but could hurt.
- **A merge tag in a link can be cut in two, with no report.** Under `a{color:gold}`,
  `<a href="{{ "/rings" | url }}">` becomes `<a href="{{ " style="color: gold"/rings" | url }}">`. The check on
  links passes, since to a browser the address was only `{{ ` all along. But if templates are inlined before
  they're filled in, the link is broken. Likewise the style lands inside `{% if x %}target="_blank"{% endif %}`.
- **A template's branches in a sheet are merged.** Of
  `{% if dark %} p{color:white} {% else %} p{color:black} {% endif %}`, black is always inlined. Only the three
  markers are reported.
- **A sheet that's repeated with each product takes a great deal of memory.** With five short rules ahead of each
  card, one of them under `@media`, 300 cards took 1.2 GB, and 500 cards (158 KB) took 3.1 GB and 8 seconds.
  100 small newsletters joined in one (262 KB) took 5.5 GB and 18 seconds.
- **`<!--[endif]-->`, as in lists that are pasted from Word, doesn't end a condition.** After
  `<!--[if !supportLists]-->1.<!--[endif]-->`, no later sheet is inlined, and there's no report.
- **A sheet for screens can overrule one for print.** With `<style media="print">p{color:black}</style>` and then
  `<style media="screen">p{color:white}</style>`, the text now prints white, and there's no report.
- **An added width can distort an image that has a `height` attribute.** Under `img{width:280px;height:auto}`,
  `<img height="600">` gets `width="280"`, so a program that goes by the attributes makes it 280 by 600.
- **An alternative sheet is inlined.** Of `<style title="a">` and `<style title="b">`, a browser uses only the
  first. Both are inlined, so the second wins, with no report.
