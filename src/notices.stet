// What the writer of the newsletter is told about. None of these stops the work.
import ./declarations { Entry }

pub table Problem    | message: Str {
  unread_rule        | "this rule isn't understood, and is kept in the sheet"
  unread_declaration | "this declaration isn't understood, and is kept as it is"
  unused_rule        | "this rule matches nothing, and is dropped"
  upset              | "this declaration is !important in the output, and may win where it used to lose"
  overruled          | "this may be overruled by an !important that a tag gains"
  hidden_wrapper     | "this rule needs a hidden wrapper, but now applies in mail programs that don't see it"
  misnested          | "this tag isn't closed where it should be, so rules may miss what follows it"
  linked_sheet       | "a sheet in another file isn't inlined"
  skipped_sheet      | "this sheet isn't inlined, and is kept as it is"
  outlook_sheet      | "this sheet for Outlook isn't read, and styles on tags beat it unless it's marked !important"
  uncopied_width     | "this tag gets no width attribute, since its style has no width that Outlook can use"
  withheld_width     | "this tag gets no width attribute, since a rule in the sheet would then select other tags"
  unquoted_code      | "this tag has template code outside its quoted values, so its attributes can't be known"
  inside_code        | "this tag is inside template code, and gets no style"
}

// `at` is an offset in the newsletter, and `subject` is the text that the notice is about.
pub data Notice { at: Size, problem: Problem, subject: Text }

// `entries` is the style of the tag that's at this offset.
pub fn about_unread(entries: [Entry], at: Size) -> List<Notice> {
  entries.filter_map(entry => {
    :unread(unread) = entry else return none
    Notice { at, problem: :unread_declaration, subject: unread.text }
  })
}
