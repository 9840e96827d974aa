// What each side of a connection does, and how to read that from the developer's text.
pub module

const byte_order_mark = "\u{feff}"

// An editor may start a new line at any of these, so a comment that ran past one could hide a step.
const other_line_breaks = ["\r", "\u{b}", "\u{c}", "\u{85}", "\u{2028}", "\u{2029}"]

pub type Positive = Int where it >= 1
pub type NonNegative = Int where it >= 0

pub type Side = client | server

pub table Side.peer(self) -> Side {
  :client => :server
  :server => :client
}

pub type Action =
  | write(bytes: Positive)
  | read(bytes: Positive)  // blocks until that many unread bytes have arrived
  | wait(ms: NonNegative)

pub data Step { line: Int, action: Action }

// The line and the size of each write.
pub spec fn planned_writes(steps: [Step]) -> [(Int, Int)] {
  steps.flat_map(step => if step.action is :write(bytes) { [(step.line, Int(bytes))] } else { [] })
}

pub spec fn bytes_to_write(steps: [Step]) -> Int {
  steps.sum(step => if step.action is :write(bytes) { bytes } else { 0 })
}

pub spec fn bytes_to_read(steps: [Step]) -> Int {
  steps.sum(step => if step.action is :read(bytes) { bytes } else { 0 })
}

// What a socket does with the rest of a large write, after sending its full segments.
pub type Tail = hold | send

// One side's socket options, and the steps that it takes in order.
pub data Plan {
  nagle: Bool = true,
  tail: Tail = :hold,
  ack_delay: NonNegative = 200,
  steps: List<Step> = [],
}

pub data Script {
  segment_size: Positive = 1460,
  latency: Positive = 1,  // one way, in milliseconds
  client: Plan = Plan {},
  server: Plan = Plan {},
}

pub fn Script.plan(self, side: Side) -> edit Plan {
  match side {
    :client => @client
    :server => @server
  }
}

pub table Problem | message: Str {
  not_utf8        | "the text isn't UTF-8"
  odd_line_break  | "a line has to end with LF or CR LF, and not another line break"
  unknown_start   | "a line has to begin with client, server, segment, latency, nagle, tail or ack-delay"
  unknown_word    | "expected write, read, wait, segment, latency, nagle, tail or ack-delay"
  not_one_value   | "expected exactly one value, as in `client write 100` or `nagle off`"
  needs_side      | "a step has to begin with client or server"
  has_side        | "segment and latency are the same for both sides, so they take no side"
  late_setting    | "a setting lasts for the whole run, so it has to come before the first step"
  not_on_or_off   | "expected on or off"
  unknown_tail    | "expected hold or send"
  not_a_number    | "expected a whole number of bytes or milliseconds, in digits alone"
  zero            | "the number has to be at least 1"
  too_large       | "the number doesn't fit in 63 bits"
}

pub data BadLine { line: Int, problem: Problem }

pub fn parse(source: [u8]) -> Script fails BadLine {
  var script = Script {}, line = 0
  for bytes in (source.strip_prefix(byte_order_mark) else source).split('\n') {
    line += 1
    script.add_line(line, bytes.trim()) catch problem { fail BadLine { line, problem } }
  }

  script
}

fn Script.add_line(edit self, line: Int, bytes: [u8]) {
  if other_line_breaks.any(mark => bytes.contains(mark)) { fail Problem.odd_line_break }
  text = bytes.cut('#').0.utf8() else fail Problem.not_utf8
  words = text.words().list()
  first = words.first() else return
  side = Side.from_name(first)
  rest = words[if side is none { 0 } else { 1 }..]
  word = rest.first() else fail Problem.not_one_value
  values = rest[1..]
  match word {
    "write" => @add_step(side, Step { line, action: :write(positive(only(values))) })
    "read" => @add_step(side, Step { line, action: :read(positive(only(values))) })
    "wait" => @add_step(side, Step { line, action: :wait(number(only(values))) })
    else => @set(side, word, values)
  }
}

fn Script.add_step(edit self, side: Side?, step: Step) {
  @plan(side else fail Problem.needs_side).steps.push(step)
}

// An option that names no side is for both.
fn Script.set(edit self, side: Side?, word: Str, values: [Str]) {
  sides = Side.all.filter(one => side is none or side == one)
  match word {
    "segment" | "latency" if side is not none => fail Problem.has_side
    "segment" => @segment_size = positive(only(values))
    "latency" => @latency = positive(only(values))
    "nagle" => for one in sides { @plan(one).nagle = is_on(only(values)) }
    "tail" => for one in sides { @plan(one).tail = tail_named(only(values)) }
    "ack-delay" => for one in sides { @plan(one).ack_delay = number(only(values)) }
    else => fail if side is none { Problem.unknown_start } else { Problem.unknown_word }
  }

  if @client.steps.size + @server.steps.size > 0 { fail Problem.late_setting }
}

fn only(values: [Str]) -> Str {
  [value] = values else fail Problem.not_one_value
  value
}

fn number(word: Str) -> NonNegative {
  if not word.bytes.all(byte => byte.is_digit()) { fail Problem.not_a_number }
  NonNegative.of(word.to_int() else fail Problem.too_large) else panic("digits have no sign")
}

fn positive(word: Str) -> Positive { Positive.of(number(word)) else fail Problem.zero }

fn is_on(word: Str) -> Bool {
  match word {
    "on" => true
    "off" => false
    else => fail Problem.not_on_or_off
  }
}

fn tail_named(word: Str) -> Tail { Tail.from_name(word) else fail Problem.unknown_tail }
