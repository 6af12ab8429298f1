// Finds template code, which is replaced after inlining and mustn't be cut in two.

// Each mark, with what closes it.
const marks: List<(Text, Text)> = [(`{{`, `}}`), (`{%`, `%}`), ("*|", "|*")]

pub fn has_mark(text: Str) -> Bool { marks.any(((mark, _)) => text.contains(mark)) }

// Returns where the code ends that's the last to begin in `source[start..end]`, or 0 if there's
// none. A mark that isn't closed ahead of the next of its kind is just text.
pub fn end_of_code(source: Str, start: Size, end: Size) -> Size {
  var last = 0
  for (mark, closing) in marks {
    (ahead, some(_)) = source[start..end].cut_last_text(mark) else continue
    inside = start + ahead.size + mark.size
    (code, some(_)) = source[inside..].cut_text(mark).0.cut_text(closing) else continue
    last = max(last, inside + code.size)
  }

  last
}
