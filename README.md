# inline-styles

Moves a newsletter's `<style>` sheet onto its HTML tags, for mail programs that discard sheets.

Build it with `stet release -o out/inline-styles`, and then run:

    out/inline-styles examples/spring.html -o ready.html
    out/inline-styles < examples/spring.html

Both give [examples/spring.inlined.html](examples/spring.inlined.html), and have nothing to report. A
report looks like this:

    news.html:16: this rule isn't understood, and is kept in the sheet: p:empty { margin: 0 }

- Rules are matched by tag, `.class`, `#identifier`, `*` and ancestry (`a b` and `a > b`), and by these
  further forms:
  - Neighbors: `a + b` and `a ~ b`.
  - Positions: `:first-child`, `:last-child`, `:only-child`, `:nth-child()`, `:nth-last-child()`, and their
    five `-of-type` forms. The parentheses take `odd`, `even` or any `An+B`.
  - Attributes: `[name]`, and `[name=value]` with `=`, `~=`, `|=`, `^=`, `$=` or `*=`. The value may be
    quoted, and may be followed by `i`.
  - `:not()` around one part, such as `:not(p:last-child)`, with no comma, combinator, other `:not()` or
    state such as `:hover` inside.
- A test of the `style` attribute isn't understood, since inlining changes it. Nor are `:root`, `:empty`,
  `:is()`, `:has()`, `:nth-child(… of …)` and pseudo-elements.
- Siblings are counted as a browser sees them in the original. A `<style>` in the body counts, so an
  emptied one is left there if an understood rule that stays uses a position or a neighbor.
- The winner is chosen by `!important`, then the tag's own `style`, then specificity, then order.
- A `margin`, `padding` or `border` that loses some of its sides is written as the sides that it wins.
- A newer or prefixed name is written beside what it overrides, with the winner last, since a mail program
  may know only one of them. So it is with `word-wrap` and `overflow-wrap`, `top` and `inset`, `margin-left`
  and `margin-inline`, or `-webkit-transform` and `transform`.
- A `background` with a gradient gets a fallback. The strongest `background` or `background-color` that
  it beats and that has no gradient is written just ahead of it, without `!important`. Other losers are
  dropped.
- Rules under `@media`, or with a state such as `:hover`, stay in the sheet. `!important` is added or
  taken away where that keeps the same winners. Where it can't, that's reported.
- A test of the `open` attribute counts as a state, also inside `:not()`, since a click on a `<details>`
  changes it. It makes no difference whether the tag begins open.
- Any other rule or declaration is kept as it is, and reported. The styles on the tags will now beat
  it, unless you mark it `!important` and the tag has no `!important` for that property.
- A rule that matches nothing is dropped and reported. `--keep-unused` keeps it, which suits rules
  such as `#outlook a`. A rule that uses any of the further forms is always treated that way, without a
  report, since it may aim at markup that a mail program adds, as `u + .body a` does.
- A sheet under a condition, such as `<!--[if !mso]><!-->`, stays as if it were under `@media`.
- A selector is inlined and also stays in the sheet if its last part fits a start tag in a comment that
  begins `<!--[if`. Such tags' nesting can't be known, so ancestry and neighbors aren't looked at, and
  positions and `:not()` are taken to hold. `.card td` stays for any `<td>` there. But `.card p` doesn't
  stay for a `.card` there that surrounds an ordinary `<p>`, nor `tbody` for one that's only implied.
- Such a comment is reported if it holds a `<style>`. That sheet isn't read, and the styles on the tags
  beat it in the same way as a rule that isn't understood.

## Hidden wrappers
Outlook never sees the wrapper in `<!--[if !mso]><!--><div class="dark"><!--<![endif]--><p>`. But once
`.dark p` is inlined, it applies there too. No output suits every mail program, so the rule is inlined as
usual, and is reported once with the words `hidden wrapper`. That happens if it lands on some tag only through
an ancestor whose start tag is under a condition that the tag's isn't under.

- Conditions are compared by their wording and never evaluated. So the report may name a wrapper that every
  mail program sees, or one whose condition follows from the tag's.
- Only the ancestors that a selector names are looked at. There's no report if a hidden tag matters as a
  neighbor, to a position, or because a tag inherits from it.
- Nor is there one if another selector in the rule's list reaches the tag, even a less specific one.
- A wrapper that's wholly inside a comment for Outlook isn't an ancestor, so no rule lands through it.

## When a tag gains `!important`
If `a:hover` gains `!important`, a tag's style that used to beat it gains it too. That could overrule a rule
which you marked yourself:

- A tag doesn't gain it for a property that's marked under a kept selector that matches nothing, such as
  `[data-ogsc] .btn`, if that selector's last part fits the tag. Positions and `:not()` are taken to hold.
  If `a:hover` may then win where it used to lose, that's reported.
- A sheet for Outlook, a sheet that isn't inlined, and a rule or a declaration that isn't understood change
  nothing in the output. But each is reported with the words `may be overruled` if it marks a property for
  which any tag gains `!important`, even a tag that it doesn't select.
- So is a tag's own declaration that isn't understood, such as `color: {{brand}}`, if it now loses to a gain.

These can still lose to a gain without a report:

- A linked or imported sheet, which isn't read, and an animation.
- A selector whose last part only fits once a mail program or your template changes the tag, as
  `.btn[data-ogsc]` does.
- A selector that matches some of your tags, and would match another in markup that a mail program adds.

Only a tag's gain is looked at. A hook, a sheet for Outlook or a rule that isn't understood can also lose to
an inlined `!important` that you wrote, or to one that a staying rule gains. And it can win over a tag that
has lost one. None of that is reported.

## Width attributes for Outlook
Outlook for Windows goes by an image's `width` attribute and ignores its style. With `--width-attributes`,
an `<img>`, `<table>`, `<td>` or `<th>` that has no such attribute gets one. It goes just ahead of the
`style`, unless the tag holds template code:

    <img src="ring.png" width="280" style="width: 280px; height: auto">

- The width is the one that wins in the tag's finished style, from the sheet or the tag itself. `max-width`
  doesn't count. An attribute that you wrote is left as it is, and tags in Outlook's comments get none.
- `280px` gives `width="280"`. `33.33%` gives `width="33.33%"`, though not on an image, where Outlook takes
  a percentage of the picture's own size. The number has to be above zero, in digits with perhaps a point
  between them. Other values, such as `40em` or `calc()`, give no attribute.
- A tag doesn't get one if that would change what an understood rule that stays in the sheet selects, as it
  can with `img[width]` or `img:not([width])`.
- If such a tag has a width other than `auto` and is left without the attribute, that's reported with the
  words `no width attribute`.

## Template code
You can inline before a template is filled in. The marks of template code are `{{`, `{%` and `*|`.

- In a start tag that holds a mark anywhere, a new `style` or `width` goes straight after the tag's name. An
  existing `style` stays where it is.
- A tag whose name runs into a mark, as in `<a{% if`, gets no new attribute. A tag that's itself inside some
  code in the text, as in `{{ note | append: "<br>" }}`, is left alone.
- Both are reported with the words `template code`, and so is any tag with a mark outside its quoted values.

The template is never run, which has these limits:

- Tags are read as a browser would read them unfilled. A rule can miss a class or an attribute that the code
  supplies, or go by one that it takes away. A `style` that the code supplies loses to the new one, which
  comes first. A `>` inside the code ends the tag, and a quote inside it can end a value.
- All branches count as present, and a loop as running once. An implied tag that's written out, such as
  `<tbody>`, can be inside a branch or a loop with its row.
- Code in a sheet or in a `style` is read as CSS. It can be damaged if the tag gains anything, as when
  its double quotes become `&quot;`.
- Other marks, such as `<%` and `${`, aren't known.

## Reports and exit codes
Reports go to standard error. The exit code is 0 if the result was written, with or without reports,
1 if the check on text and links failed, 2 for a bad option or input, and 3 if the output couldn't be
written. `-o` refuses to overwrite the newsletter itself. It can't tell if the newsletter comes through
a pipe, and nothing protects it from the shell's `>` or `>>`.

## What's checked on every run
The result is read again and compared with the original. If any text, link, comment, tag or attribute
differs, apart from the styles, nothing is written. All that may be added is a tag that HTML can imply
at that place, such as `<tbody>` just ahead of a row, and with `--width-attributes` a `width` on an image,
a table or a cell that had none.

## What's proved, and where each proof stops
The numbers are those of the rules in [NOTES.md](NOTES.md). The proofs share these limits:

- They start from HTML and CSS that have been read, and from the list of shorthands in src/shorthands.stet.
  They don't rule out a crash.
- Those about what wins cover your ordinary tags, and the understood declarations that select them. They
  leave out Outlook's tags and sheets, rules for markup that a mail program adds, and whatever isn't
  understood. Such a rule can stay in the sheet and still lose where it used to win, even if you marked it
  `!important`. "When a tag gains `!important`" says which of those changes are reported.
- They take the tags as a browser reads them, with the template unfilled and every wrapper there.
- They assume a mail program that knows every property and value. An older one may miss a declaration that
  was dropped for a newer value in another rule.
- They take an older and a newer name, such as `word-wrap` and `overflow-wrap`, for two properties. That the
  right one of the two wins is only tested.

For each rule, this much is proved:

1. **Text and links.** This is checked on every run, and the check can't be skipped. A result that passes
   has the same text, the same `href` on each `<a>`, `<area>` and `<base>` in the same order, and no fewer
   tags of any kind but `<style>`. Apart from 14 and 15, the rest of the check is only tested. So are
   decoding the file, encoding the result, and that results do pass. The check doesn't ask whether a style
   hides any text.
2. **The winner.** The style that's worked out for an element sets every property that its own style
   or an inlined rule declares for it. A mail program that reads that style takes each property from
   the declaration that ranks highest, even after `!important` has been added or taken away. Writing the
   style onto the tag, or leaving alone a tag that gains nothing, is only tested. So are keeping and
   ranking the tag's own declarations that aren't understood.
3. **Where a rule lands.** Given the elements, their nesting and their order, a selector chooses exactly
   those that CSS says it does, of the ones that can be styled, with states such as `:hover` and any test of
   `open` taken to hold. A tag that gets no style because of template code can't be styled. That covers
   neighbors, counting siblings, `An+B` and `:not()`. Whether an attribute passes its test is only tested.
   An element's style comes only from its own, and from rules that choose it and wait for no screen or
   state.
4. **Shorthands.** A margin, padding or border that can be split is written as parts that set every side
   that it wins, and no other. Which ones can be split, and the value that each side gets, are only
   tested. Any other declaration that's written keeps its value.
5. **Screen width and hovering.** Such a rule keeps each of its declarations in the sheet, and none loses
   `!important`. That it wins and loses as before, or else is reported, is only tested, apart from one step:
   given how a tag's declarations rank before and after inlining, the search for a changed winner misses
   none, on any screen and in any state.
6. **Keeping and reporting.** A rule or a declaration in a sheet that wasn't understood is among what
   stays, and so is an unused rule under `--keep-unused`. A report is made for a rule that would be
   dropped whole for matching nothing, unless it has nothing to lose. Gathering the reports, making those
   on what isn't understood, and writing the sheet are only tested.
7. **The original.** Only one function writes files, and it's always told which file was read. Recognizing
   that file, and refusing to overwrite it, are only tested.
8. **Sheets under a condition.** Every rule that's read from such a sheet waits for that condition, and by
   3 a rule that waits lands on no tag. Finding which sheets are under one is only tested.
9. **Outlook's tags.** A selector that would choose one of them, however it was nested, keeps each of its
   declarations in the sheet, though not always their `!important`, and its rule isn't reported as
   matching nothing. Finding those tags, and that what stays changes no winner elsewhere, are only tested.
10. **Fallbacks.** One is added after the style in 2 is worked out. A mail program that knows every value
    takes each property from the same declaration with it as without it. Telling a gradient, and choosing
    its fallback, are only tested.
11. **What a staying rule selects.** A test of the `style` attribute is never read as understood. The rest
    is only tested, including which emptied sheets are left and which `width` attributes are withheld.
12. **Hooks.** In a rule that uses any of the further forms, a selector that matches nothing keeps each of
    its declarations among what stays, and the rule isn't reported as matching nothing.
13. **Added widths.** The value that's chosen for a `width` attribute is the number of pixels, or the
    percentage, of the `width` that wins in the style in 2. A width that isn't understood, such as
    `width: 600`, doesn't count. Which tags and values get one, giving way to `inline-size` and the like,
    writing it on the tag and the reports are only tested.
14. **Your attributes.** This is checked on every run. In a result that passes, every start tag but `<style>`
    is still there, in the same order. It has the same attributes and values, apart from `style` and an
    added `width`.
15. **Without `--width-attributes`,** a result that passes has no added `width` either. That there's then no
    report about one is only tested.
16. **Template code.** Nothing is proved. The check on every run reads tags as a browser does, so it can't
    see template code being cut.
17. **A gained `!important`.** Among the understood rules that select the tag, 2 and 5 cover it. Holding a tag
    back for a hook, and the reports with `may be overruled`, are only tested.
18. **Open or closed.** A selector that tests `open` anywhere, even inside `:not()`, gives nothing to any
    element's style, and keeps each of its declarations in the sheet. That it wins and loses as before is
    covered as far as in 5.

## What's only tested
Besides the above: reading HTML and CSS, telling a misspelled value, nesting and ordering the elements,
and the lists of shorthands. No real mail program was used.

- Generated newsletters are compared before and after in a plain model of a mail program: at four widths,
  light and dark, with the pointer over each element in turn, with the focus in various places, and with the
  sheet discarded. A property may differ only where the declaration that now wins it was reported. The
  remaining sheet, and the reports on what's unused or isn't understood, have to be just the expected ones,
  with and without `--keep-unused`. Some have tags in Outlook's comments, and are also read as Outlook reads
  them. Some have gradients, and have to keep their background colors in a program without them. Some use
  the further forms, and have sheets in the body. Each understood selector that stays has to select the tags
  that it did.
- Generated newsletters with tables and images are inlined with and without `--width-attributes`. The two
  results may differ only by the added attributes. Each has to be the width that the model shows, each that's
  missing has to be reported at its tag, and each staying selector has to select the same tags.
- Generated newsletters with a hook, a sheet for Outlook or something that isn't understood are read as a mail
  program that applies it would. A gained `!important` may change a winner only with a report, and never a
  hook's. Others test `open`, and are compared with different tags opened.
- In generated newsletters with tags under conditions, just the rules that need a hidden wrapper in the model
  have to be reported.
- Generated templates have to give the same tags whether they're inlined before or after they're filled in.
- Older and newer names are declared at every rank and in either order. The older one has to be written, and
  the stronger one has to come later.
- Each shorthand for a margin, padding or border is split for every set of sides that it could win, and
  compared in the same model.
- Mangled HTML has to keep its content and its nesting, and every sibling while a rule that counts them
  stays. Mangled CSS that isn't inlined has to be kept or reported.
