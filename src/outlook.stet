// Reads Outlook's conditions, which show a part of a newsletter to some mail programs only.
import html/editing { Span }

// Only Outlook reads what's inside such a comment.
pub fn is_conditional_comment(source: Str, span: Span) -> Bool {
  span.token is :comment(_) and source[span.lo..].starts_with_no_case_ascii("<!--[if")
}

const condition_end = "<![endif]"

// The conditions that end at the same `<![endif]`, or else with the newsletter. `openings` has the
// offset from which each wording holds.
data Stretch { start: Size, end: Size, openings: Map<Text, Size> }

// A wording is never evaluated, and only tells what applies together. `nested_at` is where the
// condition opens if that's inside another, since it can then fail where the same wording holds.
pub data Condition { wording: Text, nested_at: Size? = none }

// Two sheets whose conditions have the same label always apply together.
pub fn Condition.label(self) -> Text {
  if @nested_at is some(at) { "[if{@wording}] at {at}" } else { "[if{@wording}]" }
}

// Where the conditions hold, as far as the newsletter has been read. `innermost` is the last to
// have opened, unless they've all ended.
pub type Conditions { pub readonly innermost: Condition? = none, stretches: List<Stretch> = [] }

pub fn Conditions.new() -> Conditions { Conditions {} }

// The newsletter's spans have to be read in order.
pub fn Conditions.read_span(edit self, source: Str, span: Span) {
  text = source[span.lo..span.hi].lower_ascii()
  (ahead, behind) = text.cut_last_text(condition_end)
  if behind is not none and @innermost is not none {
    @innermost = none
    @stretches[@stretches.size - 1].end = span.lo
  }

  if span.token is not :comment(_) { return }

  unended = if behind is none { wording_of(text) } else { none }
  wording = opened_by(behind else ahead) else unended else return
  is_nested = @innermost is not none
  @innermost = Condition { wording, nested_at: if is_nested { span.lo } else { none } }
  if not is_nested {
    @stretches.push(Stretch { start: span.hi, end: source.size, openings: Map() })
  }

  _ = @stretches[@stretches.size - 1].openings.get_or_insert(wording, span.hi)
}

fn Conditions.stretch_at(self, at: Size) -> read Stretch? {
  stretch = try @stretches.get(@stretches.partition_point(each => each.end <= at))
  if stretch.start <= at { stretch } else { none }
}

// Returns those of the wordings that hold at this offset.
pub fn Conditions.holding_at(self, at: Size, among: Set<Text>) -> List<Text> {
  stretch = @stretch_at(at) else return []
  among.filter_map(wording => {
    if stretch.openings.get(wording) is some(start) and start <= at { wording } else { none }
  })
}

// Returns the wordings that may hold at `from` and not at `to`.
pub fn Conditions.ended_between(self, from: Size, to: Size) -> List<Text> {
  stretch = @stretch_at(from) else return []
  if from <= to < stretch.end { [] } else { stretch.openings.keys() }
}

// Returns the wording of the condition that this comment begins with.
fn wording_of(comment: Str) -> Str? { (try comment.strip_prefix("<!--[if")).cut(']').0 }

// Returns the wording of the condition that this comment leaves open for the tags after it.
fn opened_by(comment: Str) -> Str? {
  (start, some(end)) = comment.cut_last(']') else return none
  match end.words().list().join("") {
    ">" => start.strip_prefix("<![if")
    "><!-->" | "><!---->" => start.cut_last_text("<!--[if").1
    else => none
  }
}
