// Reads a newsletter's HTML, and finds its elements and its style sheets.
import html
import html/editing { Span }
import ./elements { Element }
import ./nesting { Builder }
import ./notices { Notice, Problem }
import ./outlook { Condition, Conditions }
import ./overruling { UnreadCss }
import ./tags
import ./templates { Tracker }

// A `<style>` element, which is at `start..end`. Its text is at `css_start..css_end`.
// It's removable if the text on either side of it would mean the same without it. `condition` is
// the one of Outlook's that it's under, if any.
pub data StyleElement {
  start: Size,
  css_start: Size,
  css_end: Size,
  end: Size,
  media: Text,
  condition: Condition? = none,
  is_removable: Bool,
  is_in_body: Bool,
}

// `outlook_tags` has the start tags in Outlook's comments. Their nesting can't be known, so they
// have no parents, and they're never written on. `unread_sheets` has the sheets in those comments,
// and any others that are CSS and aren't inlined.
pub data Document {
  elements: List<Element> = [],
  outlook_tags: List<Element> = [],
  sheets: List<StyleElement> = [],
  unread_sheets: List<UnreadCss> = [],
  conditions: Conditions = Conditions(),
  notices: List<Notice> = [],
}

type Reader {
  source: Str,
  code: Tracker,
  tree: Builder = Builder(),
  document: Document = Document {},
}

pub fn parse(source: Str) -> Document {
  var reader = Reader { source, code: Tracker(source) }
  var template_depth = 0, is_in_metadata = false
  spans = find_spans(source)
  for index, span in spans {
    reader.document.conditions.read_span(source, span)
    if outlook.is_conditional_comment(source, span) { reader.read_outlook_comment(span) }

    // A `<template>`'s contents aren't part of the document.
    if span.is_start_tag("template") and span.token is :start(tag) {
      if template_depth == 0 {
        reader.tree.add_unstyled(reader.code.read_tag(tag, span.lo, span.hi).element)
      }

      template_depth += 1
    }

    if template_depth > 0 {
      if span.is_end_tag("template") { template_depth -= 1 }
      continue
    }

    gap = reader.code.gap_at(span.lo)
    match span.token {
      :start(tag) => {
        element = reader.read_tag(tag, span.lo, span.hi)
        reader.look_for_sheet(tag, spans[index..])
        reader.tree.start_tag(tag, element, gap)
        is_in_metadata = tags.metadata_with_text.has(tag.name) and not tag.foreign
      }
      :end(_) if is_in_metadata => is_in_metadata = false
      :end(name) => reader.tree.end_tag(name, gap)
      :text(run) => if not is_in_metadata and not run.is_blank() {
        reader.tree.begin_body(gap)
        reader.code.read_text(span.lo, span.hi)
      }
      :comment(_) => {}
    }
  }

  var document = take reader.document
  document.notices.extend(reader.tree.notices)
  document.elements = reader.tree.finish()
  document
}

// The tokenizer ignores `</>`, and counts it as part of whatever follows. The span of a start tag
// or a comment has to begin with the thing itself, since it's read again from there.
fn find_spans(source: Str) -> List<Span> {
  var spans = editing.spans_of(source)
  for edit span in spans {
    while span.token is :start(_) | :comment(_) and source[span.lo..].starts_with("</>") {
      span.lo += 3
    }
  }

  spans
}

fn Reader.read_outlook_comment(edit self, comment: Span) {
  start = comment.lo + "<!--".size
  inside = @source[start..comment.hi]
  spans = find_spans(inside)
  var sheets = List<Text>()
  for index, span in spans {
    :start(tag) = span.token else continue
    element = @read_tag(tag, start + span.lo, start + span.hi)
    @document.outlook_tags.push(element)
    if tag.name == "style" { sheets.push(text_after(inside, spans[index..])) }
  }

  if not sheets.is_empty() {
    subject = @source[comment.lo..comment.hi]
    @report(comment.lo, :outlook_sheet, subject)
    @document.unread_sheets.push(UnreadCss { at: comment.lo, subject, pieces: sheets })
  }
}

// Returns the text between the first of these spans and the next tag.
fn text_after(source: Str, spans: [Span]) -> Str {
  next = spans[1..].first_where(span => span.token is :start(_) | :end(_))
  source[spans[0].hi..next?.lo else source.size]
}

// The start tag is at `start..end`.
fn Reader.read_tag(edit self, tag: html.Tag, start: Size, end: Size) -> Element {
  reading = @code.read_tag(tag, start, end)
  if reading.problem is some(problem) { @report(start, problem, @source[start..end]) }
  reading.element
}

// `spans` begins with `tag`.
fn Reader.look_for_sheet(edit self, tag: html.Tag, spans: [Span]) {
  start = spans[0].lo
  css_start = spans[0].hi
  if tag.name == "link" and (tag.get("rel") else "").lower_ascii().words().has("stylesheet") {
    @report(start, :linked_sheet, @source[start..css_start])
  }

  if tag.name != "style" { return }

  is_css = (tag.get("type") else "").lower_ascii() is "" | "text/css"
  if is_css
      and not tag.foreign
      and spans.first_where(span => span.is_end_tag("style")) is some(last) {
    media = tag.get("media") else ""
    @document.sheets.push(StyleElement {
      start,
      css_start,
      css_end: last.lo,
      end: last.hi,
      media,
      condition: @document.conditions.innermost,
      is_removable: @is_removable(start, last.hi),
      is_in_body: @tree.is_in_body(),
    })
  } else {
    subject = @source[start..css_start]
    @report(start, :skipped_sheet, subject)
    if is_css {
      pieces: List<Text> = [text_after(@source, spans)]
      @document.unread_sheets.push(UnreadCss { at: start, subject, pieces })
    }
  }
}

const byte_order_mark = "\u{feff}"

// Taking an element out of `&am<style></style>p;` would change the text. So would moving a line
// break to the start of a `<pre>`, or a byte order mark to the start of the file.
fn Reader.is_removable(self, start: Size, end: Size) -> Bool {
  before = @source[..start].trim_prefix(byte_order_mark)
  before.bytes.last() is none | some('>' | ' ' | '\t' | '\n')
    and not @source[end..].starts_with(byte_order_mark)
    and not @tree.is_preformatted()
}

fn Reader.report(edit self, at: Size, problem: Problem, subject: Str) {
  @document.notices.push(Notice { at, problem, subject })
}
