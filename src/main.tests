// These tests run the real main on a simulated machine.
import server/scenarios {
  CommandResult, check_all_or_nothing, check_concurrent, read_file, read_file_bytes, run_command,
  write_file,
}

const newsletter = `<style>p { color: gold }</style><p>Rings</p>`
const inlined_newsletter = `<p style="color: gold">Rings</p>`

fn with_tool(scene: fn()) {
  files = [("in", newsletter), ("other", "<p>Pins</p>"), ("out", "old")]
  scenarios.run(main, autostart: false, files: files.map(x => (x.0, x.1.bytes)), scene)
}

test "the tool reads a file or standard input, and prints or saves" with scenarios {
  with_tool(() => {
    expect run_command("in") == CommandResult { stdout: inlined_newsletter }
    expect run_command("", input: newsletter) == CommandResult { stdout: inlined_newsletter }
    expect run_command("- -o -", input: newsletter) == CommandResult { stdout: inlined_newsletter }
    expect run_command("", input: "") == CommandResult {}
    expect run_command("in -o out") == CommandResult {}
    expect read_file("out") == inlined_newsletter
    expect run_command("--help").stdout.contains("--keep-unused")
  })
}

test "each notice is one line, which says where to look" with scenarios {
  with_tool(() => {
    write_file("in", "<style>\n.a \{ top: 0 }\np:has \{\n  top: \u{1b}{"0".repeat(60)}\n}</style>")
    result = run_command("in")
    expect result.exit_code == 0
    expect result.stderr.lines() == [
      "in:2: this rule matches nothing, and is dropped: .a \{ top: 0 }",
      "in:3: this rule isn't understood, and is kept in the sheet: p:has \{ top: \u{fffd}{"0".repeat(46)}...",
    ]
    expect run_command("in --keep-unused").stdout.contains(".a \{ top: 0 }")
  })
}

test "a sheet for Outlook is reported at the first line of its comment" with scenarios {
  with_tool(() => {
    comment = "\n<!--[if mso]>\n<style>p\{font-family:Arial}</style><![endif]-->"
    expect run_command("", input: "<style>p\{font-family:Lora}</style>{comment}<p>x</p>")
      == CommandResult {
        stdout: "{comment}<p style=\"font-family: Lora\">x</p>",
        stderr: "-:2: this sheet for Outlook isn't read, and styles on tags beat it unless it's "
          + "marked !important: <!--[if mso]> <style>p\{font-family:Arial}</style><![endif]--...\n",
      }
  })
}

test "widths are copied to attributes on request" with scenarios {
  with_tool(() => {
    write_file("in", "<img style=width:48px>")
    expect run_command("in --width-attributes")
      == CommandResult { stdout: `<img width="48" style=width:48px>` }
    expect run_command("in") == CommandResult { stdout: "<img style=width:48px>" }
    expect run_command("--help").stdout.contains("--width-attributes")
  })
}

test "a tag that's left without its width attribute is reported at its first line" with scenarios {
  with_tool(() => {
    source = "<style>table \{ width: 40em } td \{ width: auto } img \{ width: 100% }</style>\n"
      + "<table><tr><td>\n<img\nsrc=\"a.png\"\n></td></tr></table>"
    message = "this tag gets no width attribute, since its style has no width that Outlook can use"
    expect run_command("--width-attributes", input: source) == CommandResult {
      stdout: "\n<table style=\"width: 40em\"><tr><td style=\"width: auto\">\n"
        + "<img\nsrc=\"a.png\" style=\"width: 100%\"\n></td></tr></table>",
      stderr: "-:2: {message}: <table> width: 40em\n-:3: {message}: <img> width: 100%\n",
    }
  })
}

test "an older encoding is kept, and UTF-16 is refused" with scenarios {
  with_tool(() => {
    write_file("in", concat([newsletter, [0xa3, 0x80]]))
    expect run_command("in -o out") == CommandResult {}
    expect read_file_bytes("out") == concat([inlined_newsletter, [0xa3, 0x80]])

    write_file("in", [0xff, 0xfe, '<', 0])
    expect run_command("in") == CommandResult {
      exit_code: 2,
      stderr: "inline-styles: the newsletter is in UTF-16, UTF-32 or ISO-2022; save it as UTF-8\n",
    }
  })
}

test "an encoding whose text can pass for tags, or whose tags for text, is refused" with scenarios {
  with_tool(() => {
    // In ISO-2022-JP, `<j` is the character for "hand".
    japanese = "<style>*\{top:0}</style><p>\u{1b}$B<j\u{1b}(B</p>"
    expect run_command("", input: japanese) == CommandResult {
      exit_code: 2,
      stderr: "inline-styles: the newsletter is in UTF-16, UTF-32 or ISO-2022; save it as UTF-8\n",
    }

    write_file("in", ['\n', 0, '<', 0, 'p', 0, '>', 0])
    expect run_command("in").exit_code == 2
  })
}

test "the original is never overwritten" with scenarios {
  with_tool(() => {
    write_file("news.html", newsletter)
    expect run_command("news.html -o ./news.html") == CommandResult {
      exit_code: 2,
      stderr: "inline-styles: the output is the newsletter itself, which would lose its style sheet\n",
    }

    expect read_file("news.html") == newsletter
  })
}

test "a file that can't be read or written has its own exit code" with scenarios {
  with_tool(() => {
    expect run_command("x -o out")
      == CommandResult { exit_code: 2, stderr: "inline-styles: \"x\": no such file or folder\n" }
    expect read_file("out") == "old"
    expect run_command("in -o nowhere/out").exit_code == 3
  })
}

test "whatever fails, the output is the old one or the new one" with scenarios {
  with_tool(() => check_all_or_nothing("in -o out", reads: ["out"]))
}

test "two runs that save the same file act as if one ran after the other" with scenarios {
  with_tool(() => check_concurrent("in -o out", "other -o out"))
}

test "an unused rule that's kept holds a tag back, and the upset is reported" with scenarios {
  with_tool(() => {
    write_file(
      "news.html",
      `<style>a{color:gold} a:hover{color:red} .nav .btn{color:black} `
        + `#outlook a{color:navy !important} .old{margin:0}</style>`
        + "<p class=\"nav\"><a class=\"btn\">Buy</a></p><a>More</a>\n",
    )
    expect run_command("news.html --keep-unused") == CommandResult {
      stdout: "<style>\na:hover \{ color: red !important }\n"
        + "#outlook a \{ color: navy !important }\n.old \{ margin: 0 }\n</style>"
        + `<p class="nav"><a class="btn" style="color: black">Buy</a></p>`
        + "<a style=\"color: gold\">More</a>\n",
      stderr: "news.html:1: this declaration is !important in the output, and may win where it "
        + "used to lose: color: red\n",
    }
  })
}

// Pipes one line through the tool, and expects these reports about it.
fn check_line(arguments: Str, input: Str, output: Str, reports: List<Text> = []) {
  expect run_command(arguments, input: "{input}\n") == CommandResult {
    stdout: "{output}\n",
    stderr: reports.map(report => "-:1: {report}\n").join(""),
  }
}

test "a border is split, while a misspelled color stays in the sheet" with scenarios {
  with_tool(
    () => check_line(
      "",
      input: `<style>div{border:1px solid gold;color:navy} .top{border-top:0;color:glod}</style>`
        + `<div class="top">Rings</div>`,
      output: "<style>\n.top \{ color:glod }\n</style>"
        + `<div class="top" style="border-right: 1px solid gold; border-bottom: 1px solid gold; `
        + `border-left: 1px solid gold; color: navy; border-top: 0">Rings</div>`,
      reports: ["this declaration isn't understood, and is kept as it is: color:glod"],
    )
  )
}

test "only the image that a staying rule would select goes without its width" with scenarios {
  with_tool(
    () => check_line(
      "--width-attributes",
      input: `<style>img{width:280px} @media (max-width:600px){.hero img[width]{height:auto}}</style>`
        + `<div class="hero"><img src="a.png"></div><img src="b.png">`,
      output: "<style>\n@media (max-width:600px) \{\n  .hero img[width] \{ height: auto }\n}\n</style>"
        + `<div class="hero"><img src="a.png" style="width: 280px"></div>`
        + `<img src="b.png" width="280" style="width: 280px">`,
      reports: [
        "this tag gets no width attribute, since a rule in the sheet would then select other tags: "
          + "<img> width: 280px",
      ],
    )
  )
}

test "a rule that stays for Outlook gives up !important along with the tag" with scenarios {
  comment = `<!--[if mso]><a href="/o">Outlook</a><![endif]-->`
  with_tool(
    () => check_line(
      "",
      input: `<style>a{color:gold !important} .btn{color:navy !important} `
        + "a:hover\{color:red !important}</style>{comment}<a class=\"btn\">Buy</a>",
      output: "<style>\na \{ color: gold }\na:hover \{ color: red !important }\n</style>{comment}"
        + `<a class="btn" style="color: navy">Buy</a>`,
    )
  )
}

test "neither a width nor a style lands inside template code" with scenarios {
  with_tool(
    () => check_line(
      "--width-attributes",
      input: `<style>br{clear:both} img{width:48px}</style>`
        + `<p>{{ note | replace: "/", "<br>" }}<br><IMG src="{{ logo }}" style="border:0"></p>`,
      output: `<p>{{ note | replace: "/", "<br>" }}<br style="clear: both">`
        + `<IMG width="48" src="{{ logo }}" style="width: 48px; border: 0"></p>`,
      reports: ["this tag is inside template code, and gets no style: <br>"],
    )
  )
}

test "a tag's own declaration is reported first as unread, and then as overruled" with scenarios {
  with_tool(
    () => check_line(
      "",
      input: `<style>a{color:black} .nav .btn{color:gold} a:hover{color:red} `
        + `a:is(.x){margin:0 !important}</style>`
        + `<p class="nav"><a class="btn" style="color:{{brand}}">Buy</a></p><a>More</a>`,
      output: "<style>\na:hover \{ color: red !important }\na:is(.x)\{margin:0 !important}\n</style>"
        + `<p class="nav"><a class="btn" style="color: gold !important; color:{{brand}}">Buy</a></p>`
        + `<a style="color: black">More</a>`,
      reports: [
        `this rule isn't understood, and is kept in the sheet: a:is(.x){margin:0 !important}`,
        `this declaration isn't understood, and is kept as it is: color:{{brand}}`,
        `this may be overruled by an !important that a tag gains: color:{{brand}}`,
      ],
    )
  )
}

test "newer names are written beside older ones, while a shorthand displaces" with scenarios {
  with_tool(
    () => check_line(
      "",
      input: `<style>p{overflow:hidden;background-position:0 0;column-gap:4px} `
        + `.a{overflow-x:auto;overflow-y:scroll;background:white;gap:8px}</style><p class="a">Rings</p>`,
      output: `<p class="a" style="overflow: hidden; column-gap: 4px; overflow-x: auto; `
        + `overflow-y: scroll; background: white; gap: 8px">Rings</p>`,
    )
  )
}

const example: [u8] = embed "../examples/spring.html"
const example_inlined: [u8] = embed "../examples/spring.inlined.html"

test "examples/spring.html gives examples/spring.inlined.html" with scenarios {
  with_tool(() => {
    write_file("in", example)
    expect run_command("in -o out") == CommandResult {}
    expect read_file_bytes("out") == example_inlined
  })
}

const readme: [u8] = embed "../README.md"

test "the example in README.md runs as it's shown" with scenarios {
  // Each fenced block begins with a line that names its language.
  parts = readme.utf8_lossy().split_text("```").map(part => Text(part.cut('\n').1 else ""))
  [_, input, _, command, _, stdout, _, stderr, _] = parts else panic("README.md has four blocks")
  with_tool(() => {
    write_file("news.html", input)
    expect run_command(command.trim().trim_prefix("out/inline-styles "))
      == CommandResult { stdout, stderr }
  })
}
