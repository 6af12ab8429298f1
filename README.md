# inline-styles

Moves a newsletter's `<style>` sheet onto its HTML tags, for mail programs that discard sheets.

Build it with `stet release -o out/inline-styles`, and then run:

    out/inline-styles examples/spring.html -o ready.html
    out/inline-styles < examples/spring.html

Both give [examples/spring.inlined.html](examples/spring.inlined.html), and report one rule. The
first says:

    examples/spring.html:16: this rule isn't understood, and is kept in the sheet: h1 + p { font-style: italic }

- Rules are matched by tag, `.class`, `#identifier`, `*` and ancestry (`a b` and `a > b`).
- The winner is chosen by `!important`, then the tag's own `style`, then specificity, then order.
- A `margin`, `padding` or `border` that loses some of its sides is written as the sides that it wins.
- Rules under `@media`, or with a state such as `:hover`, stay in the sheet. `!important` is added or
  taken away where that keeps the same winners. Where it can't, that's reported.
- Any other rule or declaration is kept as it is, and reported. The styles on the tags will now beat
  it, unless you mark it `!important`.
- A rule that matches nothing is dropped and reported. `--keep-unused` keeps it, which suits rules
  such as `#outlook a`.

Reports go to standard error. The exit code is 0 if the result was written, with or without reports,
1 if the check on text and links failed, 2 for a bad option or input, and 3 if the output couldn't be
written. `-o` refuses to overwrite the newsletter itself.

## What's proved
- Given the elements and their nesting, a selector that has been read chooses exactly the elements
  that CSS says it does, with states such as `:hover` taken to hold.
- Of the declarations that apply to an element, the one that ranks highest wins each property, and
  no property is left without a winner. The ranking is the one above.
- Given the declarations' ranks before and after inlining, the search for a changed winner misses
  none, whichever screen and hover conditions hold together. Working out those ranks and conditions,
  and printing the report, are only tested.

## What's checked on every run
The result is read again and compared with the original. If any text, link, comment or attribute
other than `style` differs, nothing is written. It's proved that the inliner can't return a result
that hasn't passed this check. Decoding the file before it, and encoding the result after it, are
only tested.

## What's only tested
Reading HTML and CSS, nesting the elements, counting specificity, knowing and expanding shorthands,
placing `!important`, writing the attributes and the remaining sheet, keeping and reporting what isn't
understood, and protecting the original file. Generated newsletters are compared before and after in
a plain model of a mail program, wide and narrow, hovered and not, and with the sheet discarded. No
real mail program was used.
