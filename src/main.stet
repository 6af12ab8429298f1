// inline-styles [FILE] [-o OUT] [--keep-unused] [--width-attributes]
import cli
import io
import printf
import scan
import system
import ./encoding
import ./inliner
import ./notices { Notice }

// Moves a newsletter's style sheet onto its HTML tags. Reads standard input if there's no FILE.
data Options {
  file: cli.FileOrDash?,
  out: cli.FileOrDash?,    // save the result here, and don't print it
  keep_unused: Bool,       // keep the rules that match nothing
  width_attributes: Bool,  // copy the widths of images, tables and cells to attributes, for Outlook
}

Options is cli.Cli { file as "FILE", out as "-o --out OUT" }

type Failure = content_changed | bad_input(Text) | write_failed(Text)

const max_excerpt_chars = 60

// Only `save` writes a file, so its test for the original can't be bypassed.
claim never uses files except [files.read, save]

fn run(options: Options) {
  // Nothing is saved unless the check on content passed, and `save` knows which file was read.
  claim before save(_, _, protected) {
    inliner.inline_styles returned _
      and any read_input(_) returned input { identical(input.1, protected) }
  }

  out = options.out?.path()
  (bytes, original) = read_input(options.file?.path()) catch e { fail Failure.bad_input("{e}") }
  (source, charset) = encoding.decode(bytes)
    else fail Failure.bad_input("the newsletter is in UTF-16, UTF-32 or ISO-2022; save it as UTF-8")

  outcome = inliner.inline_styles(source, options.keep_unused, options.width_attributes) catch _ {
    fail Failure.content_changed
  }

  save(out, charset.encode(outcome.html), original) catch io.Error(e) {
    fail Failure.write_failed("{e}")
  }

  print_notices(options.file?.text() else "-", source, outcome.notices)
}

// Also returns which file was read, if it was one, as it is after `< FILE`.
fn read_input(path: Path?) -> (List<u8>, io.Stat?) {
  if path is some(named) { return (io.reader(named).read_all(), io.stat(named)) }
  file = io.open_stdin() else return (io.read_stdin(), none)
  (file.read_all(), file.stat())
}

fn save(out: Path?, contents: [u8], original: io.Stat?) {
  if out is some(path)
      and io.stat(path) is some(target)
      and original?.is_same_file(target) == true {
    fail Failure.bad_input("the output is the newsletter itself, which would lose its style sheet")
  }

  io.save_or_print(out, add => add(contents))
}

fn print_notices(file_name: Str, source: Str, found: [Notice]) {
  lines = scan.LineIndex.new(source)
  for notice in found {
    message =
      "{file_name}:{lines.line_at(notice.at)}: {notice.problem.message}: {excerpt(notice.subject)}"
    io.print_error(printf.replace_control_chars(message))
  }
}

fn excerpt(text: Str) -> Text {
  line = text.words().list().join(" ")
  start = line.first_chars(max_excerpt_chars)
  if start.size < line.size { "{start}..." } else { line }
}

fn report_error(exit_code: u8, message: Str) -> u8 {
  io.report(exit_code, "inline-styles: {system.unquoted_line(message)}")
}

fn main() -> u8 {
  options = cli.read<Options>("inline-styles") catch e { return cli.report(e) }
  run(options) catch failure {
    return match failure {
      :content_changed =>
        report_error(1, "a bug would have changed the text or a link, so nothing was written")
      :bad_input(message) => report_error(2, message)
      :write_failed(message) => report_error(3, message)
    }
  }

  0
}
