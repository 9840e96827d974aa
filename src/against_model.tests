// These tests give the same generated script to the program's layers and to the plain model.
import comparison
import detector { Stall, find_stalls }
import script { Side, parse }
import simulator { Activity, Run }
import timeline
import comparison/trial { Figures, Trial }
import script/fix { Fix }
import ./model { Host, Scenario }
import ./model_comparison { Row }
import ./model_output

fn run_of(scenario: Scenario) -> Run { simulator.run(parse(scenario.script_text())) }

fn stalls_of(scenario: Scenario) -> List<Stall> { find_stalls(run_of(scenario)) }

fn lines_drawn(scenario: Scenario) -> List<Text> {
  run = run_of(scenario)
  var lines = List<Text>()
  timeline.draw(run, find_stalls(run), line => lines.push(line))
  lines
}

// The headings, and then the row of each millisecond.
fn rows_in(lines: [Text]) -> [Text] {
  first = lines.find_where(is_row) else panic("the timeline has no rows")
  last = lines.find_last_where(is_row) else panic("the timeline has no rows")
  lines[first..last + 1]
}

fn is_row(line: Text) -> Bool { line.has('|') }

fn segments_sent(activity: Activity) -> List<Int> {
  activity.events.flat_map(event => match event {
    :sent(burst) => List.filled(burst.segments(), Int(burst.segment_size))
    else => List<Int>()
  })
}

fn expect_same(activity: Activity, host: Host, peer: Host) {
  progress = activity.progress
  expect segments_sent(activity) == host.sent_now.filter(size => size > 0)
  expect activity.events.any(event => event is :sent(_) | :sent_ack(_)) == (host.sent_now.size > 0)
  expect progress.written == host.written
  expect progress.held_bytes() == host.buffer.size
  expect progress.sent - progress.acked == host.unacked.sum(segment => segment.size)
  expect progress.delivered == peer.received.size
  expect progress.holds_ack() == (peer.ack_due is not none)
}

test "every millisecond of a run is as in the model" (scenario: Scenario) {
  history = scenario.play()
  run = run_of(scenario)
  expect run.length() == history.size
  for frame in run.frames {
    for [client, server] in history[frame.start..frame.end] {
      expect_same(frame.client, client, server)
      expect_same(frame.server, server, client)
    }
  }

  for index, side in Side.all {
    has_finished = history[history.size - 1][index].steps_done == scenario.parties[index].steps.size
    expect (run.account(side).outcome is :finished(_)) == has_finished
    expect run.account(side).steps_done == history[history.size - 1][index].steps_done
  }
}

test "the recorded arrivals hold each written byte once, in order" (scenario: Scenario) {
  run = run_of(scenario)
  side = each(Side.all)
  var written = List<Int>(), arrived = List<Int>()
  for frame in run.frames {
    for event in frame.activity(side).events {
      if event is :wrote(_, bytes) {
        for _ in 0..bytes { written.push(written.size) }
      }
    }

    for event in frame.activity(side.peer()).events {
      if event is :received(burst) {
        for offset in burst.start..burst.end { arrived.push(offset) }
      }
    }
  }

  expect arrived == written
}

test "with nagle on, no two short segments are ever unacknowledged" (generated: Scenario) {
  var scenario = copy generated
  for edit party in scenario.parties { party.nagle = true }
  side = each(Side.all)
  var ends = List<Int>()
  for frame in run_of(scenario).frames {
    for event in frame.activity(side).events {
      if event is :sent(burst) and burst.segment_size < scenario.segment_size {
        ends.push(burst.end)
      }
    }

    expect ends.count(end => end > frame.activity(side).progress.acked) <= 1
  }
}

test "with nagle off, the tail setting makes no difference" (generated: Scenario) {
  var scenario = copy generated
  index = each(0, 1)
  scenario.parties[index].nagle = false
  scenario.parties[index].tail = :hold
  held = lines_drawn(scenario)
  scenario.parties[index].tail = :send
  expect lines_drawn(scenario) == held
}

test "the stalls are the model's stalled milliseconds" (scenario: Scenario) {
  stalls = stalls_of(scenario)
  for now, hosts in scenario.play() {
    covering = stalls.count(stall => stall.start <= now < stall.end)
    expect covering == if model.is_stalled(hosts) { 1 } else { 0 }
  }
}

test "no data is sent in a stall" (scenario: Scenario) {
  history = scenario.play()
  for stall in stalls_of(scenario) {
    for hosts in history[stall.start..stall.end] {
      expect hosts.all(host => host.sent_now.all(size => size == 0))
    }
  }
}

fn bytes_written(lines: [Str], side: Side) -> Int {
  lines.filter_map(line => line.strip_prefix("{side.name} write ")?.to_int()).sum()
}

test "a stall's causes are the writes that were stuck during it" (scenario: Scenario) {
  text = scenario.script_text()
  history = scenario.play()
  index = each(0, 1)
  for stall in stalls_of(scenario) {
    cause = stall.causes.first_where(one => one.sender.name == model.names[index])
    last_stuck = history[stall.start..stall.end].last_where(
      hosts => hosts[index].is_stuck_on(hosts[1 - index])
    )
    expect (cause is none) == (last_stuck is none)
    if cause is some(found) and last_stuck is some(hosts) {
      held = hosts[index].buffer
      start = bytes_written(text.lines()[..found.line - 1], found.sender)
      end = bytes_written(text.lines()[..found.line], found.sender)
      expect start <= held[0] < end
      expect (found.pattern is :small_write) == (end - start < scenario.segment_size)
      expect found.held_bytes == held.size
    }
  }
}

test "no cause outlasts the acknowledgment delay that it waits on" (scenario: Scenario) {
  script = parse(scenario.script_text())
  for stall in find_stalls(simulator.run(script)) {
    expect stall.causes.all(cause => cause.length() <= script.plan(cause.sender.peer()).ack_delay)
    expect stall.length() <= stall.causes.sum(cause => cause.length())
  }
}

// The milliseconds that a cause gives in its text, or else those of its stall.
fn time_given(cause_text: Str, stall: Stall) -> (Int, Int) {
  [.., "for", length, "ms", "from", from, "ms"] =
    cause_text.words().list() else return (stall.start, stall.end)
  start = from.to_int() else panic("a cause's start isn't a number")
  (start, start + (length.to_int() else panic("a cause's length isn't a number")))
}

test "a cause is true for exactly the time that its row gives" (scenario: Scenario) {
  history = scenario.play()
  lines = lines_drawn(scenario)
  rows = rows_in(lines)[1..]
  for stall in stalls_of(scenario) {
    (mark, _) = rows[stall.start].cut(';')
    (_, some(causes)) = mark.cut(':') else panic("a stall's first row has no causes")
    for cause in causes.split_text(", and ") {
      index = if cause.contains("client") { 0 } else { 1 }
      (start, end) = time_given(cause, stall)
      expect stall.start <= start < end <= stall.end
      for now in stall.start..stall.end {
        host = history[now][index]
        is_true = host.is_stuck_on(history[now][1 - index])
          and cause.contains("(line {host.line_of_byte[host.buffer[0]]})")
        expect is_true == (start <= now < end)
      }
    }
  }
}

// This and `expect_models_summary` also check what the whole command prints.
pub fn expect_models_rows(lines: [Text], history: [[Host; 2]]) {
  rows = rows_in(lines)
  expected = model_output.rows(history)
  expect rows.size == expected.size
  for index, row in rows { expect row == expected[index] }
}

test "each row has the model's holdings, wire, mark and events" (scenario: Scenario) {
  expect_models_rows(lines_drawn(scenario), scenario.play())
}

pub fn expect_models_summary(lines: [Text], scenario: Scenario, history: [[Host; 2]]) {
  start = lines.find("SUMMARY") else panic("the timeline has no summary")
  summary =
    lines[start..].map(line => line.words().list().join(" ")).filter(line => not line.is_empty())
  expected = model_output.summary(scenario, history)
  expect summary.first_items(expected.size) == expected

  // The rest is two lines of advice for each pattern that the model found.
  advice = summary[expected.size..]
  has_small_write = expected.any(line => line.contains("holds a small write"))
  has_tail = expected.any(line => line.contains("holds the tail"))
  expect advice.any(line => line.starts_with("A small write")) == has_small_write
  expect advice.any(line => line.starts_with("A tail")) == has_tail
  expect advice.size == 2 * [has_small_write, has_tail].count(is_found => is_found)
}

test "the summary has the model's figures" (scenario: Scenario) {
  expect_models_summary(lines_drawn(scenario), scenario, scenario.play())
}

fn as_row(tried: Trial) -> Row {
  Figures { stalls, stalled, done, segments } = tried.figures
  Row { fixes: tried.fixes.map(fix => "{fix.label}"), stalls, stalled, done, segments }
}

test "a trial has the model's figures" (generated: Scenario, is_chosen: [Bool; 6]) {
  scenario = model_comparison.finishing(generated)
  row = model_comparison.row(scenario, model.chosen_fixes(is_chosen))
  fixes = Fix.all.filter(fix => row.fixes.has(fix.label))
  expect as_row(trial.try_fixes(parse(scenario.script_text()), fixes)) == row
}

test "a comparison has the model's rows and best" (generated: Scenario) {
  scenario = model_comparison.finishing(generated)
  side = each("", "client", "server")
  found = comparison.compare(parse(scenario.script_text()), Side.from_name(side))
  expect (found.rows.map(as_row), as_row(found.best)) == model_comparison.compare(scenario, side)
}

test "running the best leaves no side stuck" (generated: Scenario) {
  scenario = model_comparison.finishing(generated)
  side = Side.from_name(each("", "client", "server"))
  best = comparison.compare(parse(scenario.script_text()), side).best
  for [client, server] in scenario.play(as_row(best).fixes) {
    expect not client.is_stuck_on(server) and not server.is_stuck_on(client)
  }
}
