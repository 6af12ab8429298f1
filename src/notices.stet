// What the writer of the newsletter is told about. None of these stops the work.

pub table Problem | message: Str {
  misnested       | "this tag isn't closed where it should be, so rules may miss what follows it"
  linked_sheet    | "a sheet in another file isn't inlined"
  skipped_sheet   | "this sheet isn't inlined, and is kept as it is"
}

// `at` is an offset in the newsletter, and `subject` is the text that the notice is about.
pub data Notice { at: Size, problem: Problem, subject: Text }
