import system { FakeDisk }

with Fs, Disk, FileInfo, FileControl = FakeDisk.new()

// How a line may be written.
table Layout | before: Str | between: Str | after: Str {
  plain      | ""          | " "          | "\n"
  tabs       | "\t"        | "\t\t"       | "\t\n"
  windows    | ""          | " "          | "\r\n"
  spacious   | "  "        | "   "        | " \n\n"
  comment    | " #"        | " "          | "\n"
}

type Spelling = token | hash | upper_case_hash

fn Spelling.of(self, token: Str) -> Text {
  hex = codec.hex(sha256.sha256(token))
  match self {
    :token => token
    :hash => "sha256:{hex}"
    :upper_case_hash => "sha256:{hex.upper_ascii()}"
  }
}

test "a token is given to the name on its line and no other, however that's written" (
  lines: List<(Layout, Spelling)>,
  has_byte_order_mark: Bool,
) {
  var text: Text = if has_byte_order_mark { "\u{feff}" } else { "" }
  for i, (layout, spelling) in lines {
    words: List<Text> = ["m{i % 2}", "1", spelling.of("0123456789abcdef-{i}")]
    text.add("{layout.before}{words.join(layout.between)}{layout.after}")
  }

  io.save("roster", "{text}lab 3 0123456789abcdef-lab")
  roster = read_roster("roster")
  for i, (layout, _) in lines {
    hash = sha256.sha256("0123456789abcdef-{i}")
    expect roster.gives(hash, Name("m{i % 2}")) == (layout is not :comment)
    expect not roster.gives(hash, Name("m{(i + 1) % 2}"))
  }

  expect roster.tokens.names() == roster.roles.keys().map(name => Text(name)).sorted()
}
