// Helpers for the tests that inline a whole newsletter.
import ./inliner { inline_styles }
import ./notices { Problem }

pub fn with_sheet(css: Str, body: Str) -> Text { "<style>{css}</style>{body}" }

// Returns the whole result, with no options.
pub fn inlined(css: Str, body: Str) -> Text { inline_styles(with_sheet(css, body)).html }

// Returns the remaining sheet, without its tags, and then the body, on one line.
pub fn on_one_line(css: Str, body: Str) -> Text {
  inlined(css, body).replace("<style>", "").replace("</style>", "").words().list().join(" ")
}

// Returns the kind of each report.
pub fn problems(source: Str, width_attributes: Bool = false) -> List<Problem> {
  inline_styles(source, width_attributes: width_attributes).notices.map(notice => notice.problem)
}

// Returns the subjects of the reports that are of these kinds.
pub fn reported(kinds: [Problem], source: Str) -> List<Text> {
  inline_styles(source).notices
    .filter(notice => kinds.has(notice.problem))
    .map(notice => notice.subject)
}
