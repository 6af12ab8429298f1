// Other tests pick a report by its kind, so the words that users look for are checked here.
test "each phrase that names some reports is in just those kinds" {
  (phrase, kinds) = each<(Str, List<Problem>)>(
    ("isn't understood", [:unread_rule, :unread_declaration]),
    ("matches nothing", [:unused_rule]),
    ("used to lose", [:upset]),
    ("may be overruled", [:overruled]),
    ("hidden wrapper", [:hidden_wrapper]),
    ("sheet for Outlook", [:outlook_sheet]),
    ("no width attribute", [:uncopied_width, :withheld_width]),
    ("template code", [:unquoted_code, :inside_code]),
  )
  expect Problem.all.filter(problem => problem.message.contains(phrase)) == kinds
}
