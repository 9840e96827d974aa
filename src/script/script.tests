const every_kind_of_line = """
  # A comment.
  segment 500
  latency 7   # one way
  nagle off
  server nagle on
  ack-delay 40
  client ack-delay 0
  tail send
  server tail hold

  client write 100
  server read 100
    client wait 0
  """

test "every kind of line is read" {
  expect parse(every_kind_of_line) == Script {
    segment_size: 500,
    latency: 7,
    client: Plan {
      nagle: false,
      tail: :send,
      ack_delay: 0,
      steps: [Step { line: 11, action: :write(100) }, Step { line: 13, action: :wait(0) }],
    },
    server: Plan {
      nagle: true,
      tail: :hold,
      ack_delay: 40,
      steps: [Step { line: 12, action: :read(100) }],
    },
  }
}

test "what a script leaves out has a default" {
  plan = Plan { nagle: true, tail: :hold, ack_delay: 200, steps: [] }
  expect parse("") == Script { segment_size: 1460, latency: 1, client: plan, server: plan }
}

test "the last setting wins" {
  expect parse("client nagle off\nnagle on").client.nagle
  expect parse("client tail send\ntail hold") == parse("")
  expect parse("client tail hold\ntail send") == parse("client tail send\nserver tail send")
  expect parse("latency 3\nlatency 4").latency == 4
}

test "a file from a Windows editor is read" {
  expect parse("\u{feff}latency 3\r\nclient\twrite 1\r\n") == parse("latency 3\nclient write 1")
}

fn mistake_in(source: [u8]) -> BadLine? {
  _ = parse(source) catch e { return e }
  none
}

test "a mistake is reported with its line" {
  (text, problem) = each(
    ("client send 5", Problem.unknown_word),
    ("client", Problem.not_one_value),
    ("client write", Problem.not_one_value),
    ("client write 5 6", Problem.not_one_value),
    ("write 5", Problem.needs_side),
    ("server segment 5", Problem.has_side),
    ("client latency 5", Problem.has_side),
    ("nagle yes", Problem.not_on_or_off),
    ("tail off", Problem.unknown_tail),
    ("client tail", Problem.not_one_value),
    ("tail hold send", Problem.not_one_value),
    ("client wait 200ms", Problem.not_a_number),
    ("client wait -1", Problem.not_a_number),
    ("client write 0", Problem.zero),
    ("client read 0", Problem.zero),
    ("segment 0", Problem.zero),
    ("latency 0", Problem.zero),
    ("client write 9223372036854775808", Problem.too_large),
  )
  expect mistake_in("# first\n\n{text}\n") == BadLine { line: 3, problem }
}

expect parse("server wait 1\nclient nagle off") fails BadLine { line: 2, problem: :late_setting }
expect parse("server wait 1\ntail send") fails BadLine { line: 2, problem: :late_setting }
expect parse([0xff]) fails BadLine { line: 1, problem: :not_utf8 }

test "damaged text is read or refused" (position: u16, new_byte: u8?) {
  var source = copy every_kind_of_line.bytes
  index = Int(position) % source.size
  if new_byte is some(byte) { source[index] = byte } else { source.truncate(index) }
  if mistake_in(source) is some(mistake) {
    expect 1 <= mistake.line <= source.count(byte => byte == '\n') + 1
  }
}

// These are all the line breaks that Unicode has.
const line_breaks = ["\n", "\r\n", "\r", "\u{b}", "\u{c}", "\u{85}", "\u{2028}", "\u{2029}"]

test "however a line ends, the step after it is read or the line is refused" (comment: Text) {
  step_first = each("", "server wait 1 ")
  first_line = "{step_first}# {comment.lines().first() else ""}"
  script = parse("{first_line}{each(line_breaks)}client write 7") catch e {
    expect e.line == 1
    return
  }

  expect script.client.steps == [Step { line: 2, action: :write(7) }]
}

test "a comment may have any other text, and a line may end in spare breaks" {
  line = each("# é — 数据\t#", "# doubled\r\r", "\u{c}", "\u{c}# a new page")
  expect parse("{line}\nclient write 7") == parse("\nclient write 7")
  expect parse(concat(["# Latin-1: ", [0xe9, 0x85]])) == parse("")
}

test "a misspelled word is blamed, and not the rest of its line" (position: u8, letter: u8) {
  good_line = each(every_kind_of_line.lines()).cut('#').0
  var words: List<Text> = good_line.words().map(word => "{word}")
  if words.is_empty() { return }

  // Any word but the value gets an extra letter, and the message has to offer the right word.
  index = each(0..words.size - 1)
  meant = copy words[index]
  words[index].insert(Int(position) % (meant.size + 1), "{Char('a' + letter % 26)}")
  mistake = mistake_in(words.join(" ")) else panic("a misspelled line was read")
  expect mistake.problem is not :not_one_value and mistake.problem.message.contains(meant)
}
