// These tests run the real main on a simulated machine.
import server/scenarios {
  CommandResult, check_all_or_nothing, check_concurrent, read_file, read_file_bytes, run_command,
  write_file,
}

const newsletter = `<style>p { color: gold }</style><p>Rings</p>`
const inlined = `<p style="color: gold">Rings</p>`

fn with_tool(scene: fn()) {
  files = [("in", newsletter), ("other", "<p>Pins</p>"), ("out", "old")]
  scenarios.run(main, autostart: false, files: files.map(x => (x.0, x.1.bytes)), scene)
}

test "it reads a file or standard input, and prints or saves" with scenarios {
  with_tool(() => {
    expect run_command("in") == CommandResult { stdout: inlined }
    expect run_command("", input: newsletter) == CommandResult { stdout: inlined }
    expect run_command("- -o -", input: newsletter) == CommandResult { stdout: inlined }
    expect run_command("", input: "") == CommandResult {}
    expect run_command("in -o out") == CommandResult {}
    expect read_file("out") == inlined
    expect run_command("--help").stdout.contains("--keep-unused")
  })
}

test "each notice is one line, which says where to look" with scenarios {
  with_tool(() => {
    write_file("in", "<style>\n.a \{ top: 0 }\np:has \{\n  top: \u{1b}{"0".repeat(60)}\n}</style>")
    result = run_command("in")
    expect result.exit_code == 0
    expect result.stderr.lines() == [
      "in:2: this rule matches nothing, and is dropped: .a \{ top: 0 }",
      "in:3: this rule isn't understood, and is kept in the sheet: p:has \{ top: \u{fffd}{"0".repeat(46)}...",
    ]
    expect run_command("in --keep-unused").stdout.contains(".a \{ top: 0 }")
  })
}

test "a sheet for Outlook is reported at the first line of its comment" with scenarios {
  with_tool(() => {
    comment = "\n<!--[if mso]>\n<style>p\{font-family:Arial}</style><![endif]-->"
    expect run_command("", input: "<style>p\{font-family:Lora}</style>{comment}<p>x</p>")
      == CommandResult {
        stdout: "{comment}<p style=\"font-family: Lora\">x</p>",
        stderr: "-:2: this sheet for Outlook isn't read, and styles on tags beat it unless it's "
          + "marked !important: <!--[if mso]> <style>p\{font-family:Arial}</style><![endif]--...\n",
      }
  })
}

test "widths are copied to attributes on request" with scenarios {
  with_tool(() => {
    write_file("in", "<img style=width:48px>")
    expect run_command("in --width-attributes")
      == CommandResult { stdout: `<img width="48" style=width:48px>` }
    expect run_command("in") == CommandResult { stdout: "<img style=width:48px>" }
    expect run_command("--help").stdout.contains("--width-attributes")
  })
}

test "a tag that's left without its width attribute is reported at its first line" with scenarios {
  with_tool(() => {
    source = "<style>table \{ width: 40em } td \{ width: auto } img \{ width: 100% }</style>\n"
      + "<table><tr><td>\n<img\nsrc=\"a.png\"\n></td></tr></table>"
    message = "this tag gets no width attribute, since its style has no width that Outlook can use"
    expect run_command("--width-attributes", input: source) == CommandResult {
      stdout: "\n<table style=\"width: 40em\"><tr><td style=\"width: auto\">\n"
        + "<img\nsrc=\"a.png\" style=\"width: 100%\"\n></td></tr></table>",
      stderr: "-:2: {message}: <table> width: 40em\n-:3: {message}: <img> width: 100%\n",
    }
  })
}

test "an older encoding is kept, and UTF-16 is refused" with scenarios {
  with_tool(() => {
    write_file("in", concat([newsletter, [0xa3, 0x80]]))
    expect run_command("in -o out") == CommandResult {}
    expect read_file_bytes("out") == concat([inlined, [0xa3, 0x80]])

    write_file("in", [0xff, 0xfe, '<', 0])
    expect run_command("in") == CommandResult {
      exit_code: 2,
      stderr: "inline-styles: the newsletter is in UTF-16, UTF-32 or ISO-2022; save it as UTF-8\n",
    }
  })
}

test "an encoding whose text can pass for tags, or whose tags for text, is refused" with scenarios {
  with_tool(() => {
    // In ISO-2022-JP, `<j` is the character for "hand".
    japanese = "<style>*\{top:0}</style><p>\u{1b}$B<j\u{1b}(B</p>"
    expect run_command("", input: japanese) == CommandResult {
      exit_code: 2,
      stderr: "inline-styles: the newsletter is in UTF-16, UTF-32 or ISO-2022; save it as UTF-8\n",
    }

    write_file("in", ['\n', 0, '<', 0, 'p', 0, '>', 0])
    expect run_command("in").exit_code == 2
  })
}

test "the original is never overwritten" with scenarios {
  with_tool(() => {
    expect run_command("in -o ./in") == CommandResult {
      exit_code: 2,
      stderr: "inline-styles: the output is the newsletter itself, which would lose its style sheet\n",
    }

    expect read_file("in") == newsletter
  })
}

test "a file that can't be read or written has its own exit code" with scenarios {
  with_tool(() => {
    expect run_command("x -o out")
      == CommandResult { exit_code: 2, stderr: "inline-styles: \"x\": no such file or folder\n" }
    expect read_file("out") == "old"
    expect run_command("in -o nowhere/out").exit_code == 3
  })
}

test "whatever fails, the output is the old one or the new one" with scenarios {
  with_tool(() => check_all_or_nothing("in -o out", reads: ["out"]))
}

test "two runs that save the same file act as if one ran after the other" with scenarios {
  with_tool(() => check_concurrent("in -o out", "other -o out"))
}

const example: [u8] = embed "../examples/spring.html"
const example_inlined: [u8] = embed "../examples/spring.inlined.html"

test "the example newsletter" with scenarios {
  with_tool(() => {
    write_file("in", example)
    expect run_command("in -o out") == CommandResult {}
    expect read_file_bytes("out") == example_inlined
  })
}
