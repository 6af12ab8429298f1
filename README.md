# inline-styles

Some mail programs discard a newsletter's `<style>` sheet. This command lets you write the newsletter with one
tidy sheet all the same. It works out which declarations win on each tag, and writes them in that tag's `style`
attribute. Rules that can't go on a tag, such as those for hovering or for a narrow screen, stay in a small
sheet.

## Running it
Build the program with `stet release -o out/inline-styles`. Then save this as news.html:

```html
<style>
  p { color: navy; margin: 0 }
  .price { color: gold }
  a { color: teal }
  a:hover { color: red }
  .old { color: gray }
</style>
<p class="price">From $240</p>
<a href="/rings">See the rings</a>
```

Run this command:

```sh
out/inline-styles news.html
```

It prints the newsletter that you can send. The price is gold, since `.price` is more specific than `p`. The
rule for hovering has gained `!important`, so that it still beats the color on the link.

```html
<style>
a:hover { color: red !important }
</style>
<p class="price" style="margin: 0; color: gold">From $240</p>
<a href="/rings" style="color: teal">See the rings</a>
```

It also writes a report on standard error about anything that you should look at:

```text
news.html:6: this rule matches nothing, and is dropped: .old { color: gray }
```

If you name no file, it reads standard input. There's a longer example in
[examples/spring.html](examples/spring.html), with [its result](examples/spring.inlined.html).

| Option | What it does |
|-|-|
| `-o FILE` | It saves the result in a file. It refuses to overwrite the newsletter itself. |
| `--keep-unused` | It keeps the rules that match nothing, which suits rules such as `#outlook a`. |
| `--width-attributes` | It copies the widths of images, tables and cells to attributes, for Outlook. |

The exit code is 0 if the result was written, with or without reports. It's 1 if the check that's described
next failed, 2 for a bad option or input, and 3 if the output couldn't be written.

## What's proved, and what's only tested
**Your content is checked on every run.** The result is read again and compared with the original. If any text,
link, comment, tag or attribute differs, apart from the styles, nothing is written. All that may be added is a
tag that HTML implies at that place, such as `<tbody>`, and a `width` that you asked for.

It's proved that this check can't be skipped. It's also proved that a result which passes has the same text,
and every start tag but `<style>` in the same order. Each has the same link address and other attributes,
apart from `style` and a `width` that you asked for. The rest of the check is only tested, and so is the fact
that results do pass. The check doesn't ask whether a style hides any text.

**These things are proved for every newsletter,** each as far as it says:

- **A selector chooses exactly the tags that CSS says it does,** among those that can be styled, with states
  such as `:hover` taken to hold. That covers ancestors, neighbors, positions and `:not()`. Whether an attribute
  passes its test is only tested.
- **The right declaration wins.** The style that's worked out for a tag sets every property that's declared for
  it, and takes each from the declaration that ranks highest, even after `!important` has been added or taken
  away. It comes only from the tag's own style and from rules that choose the tag.
- **A rule that waits for something never lands on a tag.** It may wait for a kind of screen, for a state such
  as `:hover` or `[open]`, or for a condition that its sheet is under. It keeps each of its declarations in the
  sheet, and none loses `!important`. Finding the sheets that are under a condition is only tested. So is the
  fact that such a rule wins and loses as before or else is reported, apart from one step: given the ranks
  before and after inlining, the search for a changed winner misses none.
- **A margin, padding or border that's split sets every side that it wins, and no other.** Which ones can be
  split, and the value that each side gets, are only tested. Any other declaration keeps its value.
- **What's meant to stay is among what stays.** That covers whatever isn't understood, an unused rule under
  `--keep-unused`, an unused selector in a rule that uses the [further forms](#selectors), and a selector that
  could choose a tag in one of Outlook's comments. The last of these may lose `!important`. Finding Outlook's
  tags, and the fact that what stays for them changes no winner on other tags, are only tested.
- **A rule gets a report as unused just when it's dropped whole for matching nothing,** unless it has nothing
  to lose.
- **A gradient's fallback changes nothing in a mail program that knows gradients.** Telling a gradient and
  choosing its fallback are only tested.
- **The value that's chosen for a `width` attribute is that of the `width` that wins,** among those that are
  understood. Which tags and values get one, and giving way to `inline-size` and the like, are only tested.
- **A test of the `style` attribute is never read as understood,** since inlining changes that attribute. That
  a staying rule selects the same tags in all other ways is only tested.
- **Only one function writes files, and it's always told which file was read.** Recognizing that file, and
  refusing to overwrite it, are only tested.

The proofs start from HTML and CSS that have been read, and from the lists in src/shorthands.stet. They take
the tags as a browser reads them, with any template unfilled, and they assume a mail program that knows every
property and value. Those about winners cover your ordinary tags and the declarations that are understood.
They leave out Outlook's tags and sheets, and markup that a mail program adds. They don't rule out a crash.

**Everything else is only tested.** That includes reading HTML and CSS, encodings, nesting the elements,
telling a misspelled value, ranking a tag's own declarations that aren't understood, and which of an older and
a newer name wins. It includes writing the tags and the sheet, template code, holding a tag back from
`!important`, and gathering the reports and making the other kinds. No real mail program or template engine
was used.

## Limits
Most of these come without a report.

**Reading**
- A sheet in Shift_JIS can be misread, and a letter can be cut in half. UTF-8 is safe.
- Some bad values displace a good one, as `display: inline block`, `color: rgb(10%,2,3)` and
  `background: #ggg` do. So does a newer value that a mail program may not know, unless its fallback is
  straight ahead of it in the same rule.
- A missing `</svg>` can cost the next cell its styles and its `width` attribute.
- A sheet for all screens is inlined, so it applies in print too and can overrule a sheet for print.
  Alternative sheets, as in `<style title="b">`, are all inlined.
- A sheet that's repeated hundreds of times, as with each product, can take gigabytes of memory.

**Changed winners**
- A staying rule that gains `!important` can overrule the own style of a tag in an Outlook comment. It can
  also stop an animation, and so leave text invisible.
- A tag that loses `!important` can be overruled by Outlook's sheet, by a [hook](#selectors) or by a rule that
  isn't understood.
- Outlook's sheet, a hook and a rule that isn't understood lose to the styles on the tags, unless you mark them
  `!important`. Even then they lose to an inlined `!important` that you wrote, and can lose to one that a
  staying rule gains.
- A tag that gains `!important` can overrule a linked or imported sheet, an animation, or a selector such as
  `.btn[data-ogsc]`, whose last part fits no tag as it's written. It can also overrule a selector that matches
  some of your tags, and would match that one in markup that a mail program adds.

**Outlook**
- A rule is lost to Outlook if it needs an ancestor that's in an Outlook comment, as `.card p` may, or an
  element that's only implied there. It's reported only if the whole rule matches nothing.
- A nested condition's `<![endif]` ends the outer one too, so a sheet after it is inlined. Word's
  `<!--[endif]-->` ends nothing, so no sheet after it is.
- A [hidden wrapper](#outlooks-comments-and-conditions) isn't noticed if it matters only as a neighbor, to a
  position or by inheritance, or if another selector in the rule's list reaches the tag.
- An added `width` can disagree with one that isn't understood, such as `width: 600`, and can distort an image
  that has a `height` attribute.

**Templates**
- The template is never run, so all its branches count as present, even in a sheet, and a loop runs once. A rule
  can miss an attribute that the code supplies, or go by one that it takes away. An added `<tbody>` can land
  inside a branch or a loop, and a `style` that the code supplies loses to the new one.
- Code in a sheet or a `style` is read as CSS. It can lose a declaration, or its double quotes can become
  `&quot;`. In a tag, a `>` inside the code ends the tag, and a quote can end a value.
- Other marks than `{{`, `{%` and `*|`, such as `<%` and `${`, aren't known. The check on content can't see
  code being cut.

**Files**
- `-o` can't recognize a newsletter that comes through a pipe, and nothing protects it from the shell's `>` or
  `>>`.

## Details
[NOTES.md](NOTES.md) has the rules that must always hold, and the finer points that this page leaves out.

### Selectors
Rules are matched by tag, `.class`, `#identifier`, `*` and ancestry (`a b` and `a > b`), and by these *further
forms*:

- The neighbors are `a + b` and `a ~ b`.
- The positions are `:first-child`, `:last-child`, `:only-child`, `:nth-child()`, `:nth-last-child()`, and their
  five `-of-type` forms. The parentheses take `odd`, `even` or any `An+B`.
- An attribute is tested by `[name]`, or by `[name=value]` with `=`, `~=`, `|=`, `^=`, `$=` or `*=`. The value
  may be quoted, and may be followed by `i`.
- `:not()` takes one part, as in `:not(p:last-child)`, with no comma, combinator, other `:not()` or state such
  as `:hover` inside.

A rule that uses a further form may aim at markup that a mail program adds, as `u + .body a` and
`[data-ogsc] .btn` do. So its selectors that match nothing are kept without a report. A selector that's kept
although it matches nothing is called a *hook*.

`[style]`, `:root`, `:empty`, `:is()`, `:has()`, `:nth-child(… of …)` and pseudo-elements aren't understood. Any
rule or declaration that isn't understood is kept as it is, and is reported.

### What's written on a tag
The winner is chosen by `!important`, then the tag's own `style`, then specificity, then order. What loses is
dropped, with these exceptions:

- A `margin`, `padding` or `border` that loses only some of its sides is written as the sides that it wins.
- A newer or prefixed name is written beside what it overrides, with the winner last, since a mail program may
  know only one of them. So it is with `word-wrap` and `overflow-wrap`, `top` and `inset`, `margin-left` and
  `margin-inline`, or `-webkit-transform` and `transform`.
- A `background` with a gradient gets a fallback. The strongest `background` or `background-color` that it beats
  and that has no gradient is written just ahead of it, without `!important`.

### Rules that stay, and `!important`
Rules under `@media`, or with a state such as `:hover`, stay in the sheet. A test of the `open` attribute counts
as a state, also inside `:not()`, since a click on a `<details>` changes it.

A style on a tag beats any ordinary rule, so `!important` is added or taken away to keep the same winners among
your ordinary tags and the rules that are understood. Where that can't be done, a report says that a declaration
`may win where it used to lose`.

If `a:hover` gains `!important`, a tag's style that used to beat it gains it too. That could overrule a rule
which you marked yourself, so two things guard against it:

- A tag is held back from gaining it for a property that a hook marks, if the hook's last part fits the tag.
  Positions and `:not()` are taken to hold.
- A sheet for Outlook, a sheet that isn't inlined, and a rule or a declaration that isn't understood hold no tag
  back. But each is reported with the words `may be overruled` if it marks a property for which any tag gains
  `!important`, even a tag that it doesn't select. So is a tag's own declaration that isn't understood, such as
  `color: {{brand}}`, if it now loses to a gain.

### Outlook's comments and conditions
Only Outlook reads the tags in a comment that begins `<!--[if`, and they're never written on. A selector is
inlined and also stays in the sheet if its last part fits one of them. Their nesting can't be known, so ancestry
and neighbors aren't looked at, and positions and `:not()` are taken to hold. That means that `.card td` stays
for any `<td>` there. A `<style>` in such a comment isn't read, and is reported.

A sheet under a condition, such as `<!--[if !mso]><!-->`, stays as if it were under `@media`.

Outlook never sees the wrapper in `<!--[if !mso]><!--><div class="dark"><!--<![endif]--><p>`. But once `.dark p`
is inlined, it applies there too. No output suits every mail program, so the rule is inlined as usual, and is
reported once with the words `hidden wrapper`. That happens if it lands on some tag only through an ancestor
whose start tag is under a condition that the tag's isn't under.

### Width attributes
Outlook for Windows goes by an image's `width` attribute and ignores its style. With `--width-attributes`, an
`<img>`, `<table>`, `<td>` or `<th>` that has no such attribute gets one, just ahead of its `style`:

    <img src="ring.png" width="280" style="width: 280px; height: auto">

- The width is the one that wins in the tag's finished style. `max-width` doesn't count.
- `280px` gives `width="280"`. `33.33%` gives `width="33.33%"`, though not on an image, where Outlook takes a
  percentage of the picture's own size. The number has to be above zero, in digits with perhaps a point between
  them. Other values, such as `40em` or `calc()`, give no attribute.
- A tag doesn't get one if that would change what an understood rule that stays in the sheet selects. So one
  rule such as `img[width]` can withhold every image's attribute.
- If such a tag has a width other than `auto` and is left without the attribute, that's reported with the words
  `no width attribute`.

### Template code
You can inline before a template is filled in. In a start tag that holds template code anywhere, a new `style`
or `width` goes straight after the tag's name. An existing `style` stays where it is.

A tag whose name runs into the code, as in `<a{% if`, gets no new attribute. A tag that's itself inside some
code in the text, as in `{{ note | append: "<br>" }}`, is left alone. Both are reported with the words
`template code`, and so is any tag with code outside its quoted values.

### How it's tested
`stet prove` checks the proofs, and `stet test --scripts` runs the tests. Besides cases that are written by hand,
these include:

- Generated newsletters are compared before and after inlining in a plain model of a mail program. It tries four
  screen widths, light and dark, the pointer over each element, various places for the focus, and discarding the
  sheet. A property may differ only where the declaration that now wins it was reported. The remaining sheet,
  what it selects, and the reports on what's unused or isn't understood have to be just the expected ones.
- Others are generated for Outlook's comments, gradients, the further forms, `open`, a gained `!important`,
  hidden wrappers and width attributes, and are checked in the same model.
- Generated templates have to give the same tags whether they're inlined before or after they're filled in.
- Older and newer names are declared at every rank and in either order. Each shorthand for a margin, padding or
  border is split for every set of sides that it could win.
- Mangled HTML has to keep its content and its nesting, and mangled CSS that isn't inlined has to be kept or
  reported.
