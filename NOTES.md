# Notes

## Open questions
- **May a rule that stays in the sheet be changed?** A style on a tag beats any ordinary rule in a
  sheet, so `a:hover` would stop working once `a` was inlined. For now such a declaration gains
  `!important`, but only where it needs it.
- **What becomes of a rule that matches nothing?** For now it's dropped and reported, to keep the
  remaining sheet small. Rules such as `#outlook a` are aimed at tags that a mail program adds, so
  `--keep-unused` keeps them.
- **Is a reported rule a failure?** For now it isn't. The output is complete, and the exit code is 0.

## Rules that must always hold
1. My visible text and my link addresses never change.
2. Each tag gets the declaration that wins: by importance, then the tag's own style, then
   specificity, then order.
3. A rule lands on the tags that it selects, and on no others.
4. A shorthand margin or border keeps just the sides that it wins.
5. My rules for screen width and hovering stay in the sheet, and win and lose where they did before.
   If that can't be arranged, I'm told.
6. A rule that can't be understood is kept, and I'm told about it.
7. My original newsletter is never overwritten.
