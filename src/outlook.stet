// Reads Outlook's conditions, which show a part of a newsletter to some mail programs only.
import html/editing { Span }

// Only Outlook reads what's inside such a comment.
pub fn is_conditional_comment(source: Str, span: Span) -> Bool {
  span.token is :comment(_) and source[span.lo..].starts_with_no_case_ascii("<!--[if")
}

const condition_end = "<![endif]"

// Returns the condition that holds after this span, given the one that held before it. Its wording
// is never evaluated, and only tells which sheets apply together.
pub fn condition_after(source: Str, span: Span, take before: Text?) -> Text? {
  text = source[span.lo..span.hi].lower_ascii()
  (ahead, behind) = text.cut_last_text(condition_end)
  still_open = if behind is none { before } else { none }
  if span.token is not :comment(_) { return still_open }

  unended = if behind is none { wording_of(text) } else { none }
  wording = opened_by(behind else ahead) else unended else return still_open

  // A condition inside another can fail where the same wording holds elsewhere.
  if still_open is none { "[if{wording}]" } else { "[if{wording}] at {span.lo}" }
}

// Returns the wording of the condition that this comment begins with.
fn wording_of(comment: Str) -> Str? { (try comment.strip_prefix("<!--[if")).cut(']').0 }

// Returns the wording of the condition that this comment leaves open for the tags after it.
fn opened_by(comment: Str) -> Str? {
  (start, some(end)) = comment.cut_last(']') else return none
  match end.words().list().join("") {
    ">" => start.strip_prefix("<![if")
    "><!-->" | "><!---->" => start.cut_last_text("<!--[if").1
    else => none
  }
}
