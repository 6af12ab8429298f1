# Notes

## Rules that must always hold
The limits in README.md say where the program falls short of these.

1. My visible text and my link addresses never change.
2. Each tag gets the declaration that wins: by importance, then the tag's own style, then
   specificity, then order.
3. A rule lands on the tags that it selects, and on no others. It lands on none if its sheet is under a
   condition, or if it depends on whether something is open.
4. A shorthand margin or border keeps just the sides that it wins.
5. My rules for screen width and hovering stay in the sheet, and win and lose where they did before.
   If that can't be arranged, I'm told.
6. A rule that can't be understood is kept, and I'm told about it.
7. `-o` never overwrites the file that my newsletter is read from.
8. A selector is never dropped if it selected a tag in my Outlook comments. Nor is it dropped for matching
   nothing if its rule uses a position, a neighbor, an attribute or `:not()`.
9. A fallback never changes what's shown by a mail program that knows gradients.
10. A rule that's understood and stays in the sheet selects the same tags in the result as it did in my
    newsletter.
11. Apart from `style`, an attribute that I wrote is never changed or removed. The only other one that's added
    is a `width` under `--width-attributes`, and it says the same width as the tag's style.
12. A new attribute never lands inside my template code.
13. An `!important` that a tag gains never changes a winner without a report, within these limits. One that
    I wrote doesn't give way to a hook. No tag is held back, and nothing is reported, for a selector such as
    `.btn[data-ogsc]`, whose last part fits no tag as it's written, or for a linked sheet or an animation.

## Other rules
### Reading HTML
- Elements nest as in a browser in standards mode. So classes are case-sensitive, `table > tr` matches
  nothing, and a cell outside any table is ignored. Overlapping tags, as in `<b><p></b></p>`, are
  reported, since a browser may nest what follows them differently. Some rarer repairs aren't imitated
  or reported: `</br>` gets no style, a nested `<form>` or a `<frameset>` is an ordinary element, and the
  end of a cell doesn't end an SVG.
- Siblings are the elements that a browser sees in the newsletter as it was written. So the head, a
  `<style>`, `<script>`, `<meta>` or `<template>` in the body, a `</br>` and an implied element all count.
  Text, comments and the tags in Outlook's comments don't. A tag that's astray in a table comes just ahead
  of the table, unless it's a `<style>`, `<script>`, `<template>`, `<form>` or hidden `<input>`.
- Nothing in a `<template>` or in the head is styled, and a sheet in a `<template>` isn't read.
- The output has the input's encoding. UTF-16, UTF-32 and ISO-2022 (as in Japanese mail) are refused.
- Unless a newsletter is in UTF-8 or a Western encoding, a class or another attribute that's spelled with
  a reference, such as `&eacute;`, doesn't match one that's spelled without.

### Reading CSS
- A `<style>` is inlined if its `media` holds on every screen. Otherwise it stays, as if it were an `@media`.
- Linked and imported sheets aren't read, and are reported. So is a `<style>` that's inside an SVG,
  isn't closed or isn't CSS. An `@import` that came too late to count can count once the rules ahead of
  it are inlined.
- If one selector in a list isn't understood, the whole rule is kept. If one declaration isn't, only
  that declaration is kept, and the rule's others are inlined.
- Values are checked for misspellings in a margin, padding, border, `color`, `background-color`, width,
  height, `font-size`, `font-weight`, `font-style`, `line-height`, `letter-spacing`, `text-align`,
  `text-transform`, `vertical-align` or `display`. One that's caught isn't understood, and nor is a length
  with no unit, such as `width: 600`. What's inside `calc()` and the like is taken on trust.
- A position or an attribute is as specific as a class, and `:not()` as what's inside it.
- An attribute's references are decoded before it's compared, and its name's case never matters. Its
  value's does, except with `i`, or where HTML ignores it, as for `align` and `type` outside an SVG.
- An `An+B` isn't understood if it has an escape, or a number that doesn't fit in 64 bits.

### Writing tags
- A tag that gains nothing stays byte for byte. An implied element, such as a `<tbody>` that was left out,
  gets a tag if a rule styles it.
- A property that one rule repeats straight away is taken as a fallback, and both values are written.
- A gradient's fallback is chosen among the declarations that are understood, and keeps each of its
  repeated values that has no gradient. A `background` whose own repeated values include a plain one
  gets no other fallback, and nor does a `background-image`.
- A shorthand that can't be split, such as `font` or any that uses `var()`, is written whole, before whatever
  overrides a part of it. A `border` that's split doesn't cancel a `border-image`.
- `gap` counts as newer than `column-gap` and `row-gap`. `overflow`, `background-position` and
  `text-decoration` are older than their longhands, so they're written even if those override all of them.

### What stays in the sheet
- `@media screen`, `a:link`, `@supports`, `@container`, fonts, animations, `@page` and `@charset` all stay
  without a report. The rules in `@supports` and `@container` are treated as those in `@media` are.
- A test of `open` waits on any tag, whether or not it begins open, and not just on a `<details>` or a
  `<dialog>`. A `:not()` that has one is taken to hold, whatever else is in it.
- A selector that matches nothing is dropped without a report if another in its list matches or stays.
  An empty rule that doesn't stay is dropped without one too. A selector that selects only what's never
  styled, such as a `<style>`, is taken to match nothing.
- If `.aBn` is all that stays of `a[href], .aBn`, a second run on the result drops and reports it.
- A sheet in which nothing changes stays byte for byte. One that changes is laid out afresh without its
  comments. An emptied one is removed, unless that could change the text around it, or it's in the body and
  an understood rule that stays uses a position, `+` or `~`. Then it holds just a line break.

### `!important`
- `!important` stays on an inlined declaration unless a rule in the sheet has to beat it. Any declaration on
  a tag may gain it, to stay ahead of a rule that gained it. Only that counts as a gain.
- Older and newer names override each other when `!important` is placed, with text taken to run from left to
  right. A shorthand that src/shorthands.stet doesn't list, such as `scroll-margin`, overrides only itself.
- A hook holds a tag back whatever it's kept for, and however specific it is. It does so for any property
  that overlaps the marked one, such as `margin` for `margin-top`.
- A selector that stays for a tag in an Outlook comment changes no winner on ordinary tags. So it doesn't
  gain `!important` with the rest of its list. And it loses `!important` if it would otherwise overrule
  a stronger style that had to give up its own, which can change a winner on Outlook's tags.
- A report with `may be overruled` is made once for each comment, rule or declaration. In what isn't
  understood, any name ahead of a colon is taken for a property.
- The report of a changed winner treats differently worded media queries as unrelated, so it may name
  two that never hold together. So it does `[open]` and `:not([open])`.

### Conditions
- A comment's `<!--[if` counts in either case, and no other comment is looked into for tags.
- A condition opens with `<![if …]>`, or with any comment that begins `<!--[if` and has no `<![endif]` in
  it. It ends at the next `<![endif]`, or else with the newsletter. Ordinary tags inside it are styled.
- Conditions are never evaluated, and two are the same if their wordings differ only in case. So a report may
  name a hidden wrapper that every mail program sees, or one whose condition follows from the tag's.
- A rule that needs a hidden wrapper is reported even if its declarations all lose on that tag. Neither an
  implied element nor a tag in an Outlook comment is ever a hidden wrapper.

### Width attributes
- Of a repeated `width`, the last value is the one for the attribute. A misspelled one, such as `width: 600`,
  by itself is reported as giving no attribute. A width gives none either if `inline-size`, `all` or a width
  that's written with an escape, such as `w\idth`, overrides it.
- A tag in an Outlook comment or a `<template>`, a cell outside any table and a `<td>` of SVG or MathML get
  no `width` attribute, and no report about it.
- Whether a `width` attribute would change what a staying rule selects is judged as a browser sees the tags.
  If several have a part in the change, as for `td[width] + td[width]`, none of them is added. If the rule
  waits for a state of another tag, as `td[width]:hover ~ td` does, any new or lost way to match counts as a
  change.

### Template code
- A tag that gets no style because of template code is exempt from rules 2 and 3. It still counts as an
  ancestor and a sibling.
- Template code in the text runs from a mark to its `}}`, `%}` or `|*`. A mark that isn't closed ahead of the
  next of its kind is just text. Tags in the head and in Outlook's comments are reported for template code
  too, but not those in a `<template>`.
