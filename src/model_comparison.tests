// What a comparison of the fixes should show, worked out from the plain model's histories. Like
// the model, it shares no code with the program.
import ./model { Scenario, fix_names, is_stalled, names }

// Shortens or drops reads until every one of them ends, since few generated scripts finish.
pub fn finishing(take scenario: Scenario) -> Scenario {
  loop {
    history = scenario.play()
    last = history[history.size - 1]
    index = [0, 1].find_where(i => last[i].steps_done < scenario.parties[i].steps.size)
      else return scenario
    unread = last[index].received.size - last[index].bytes_read
    scenario.parties[index].steps[last[index].steps_done] = if unread > 0 {
      :read(unread)
    } else {
      :wait(0)
    }
  }
}

pub data Row {
  fixes: List<Text>,
  stalls: Int = 0,
  stalled: Int = 0,
  done: Int = 0,
  segments: Int = 0,
}

pub fn row(scenario: Scenario, fixes: [Text]) -> Row {
  var found = Row { fixes }, was_stalled = false
  for now, hosts in scenario.play(fixes) {
    if is_stalled(hosts) {
      found.stalled += 1
      if not was_stalled { found.stalls += 1 }
    }

    was_stalled = is_stalled(hosts)
    for host in hosts {
      found.segments += host.sent_now.count(size => size > 0)
      gets_data = host.events.any(event => event.starts_with("gets") and event != "gets ack")
      if gets_data or host.last_step_at == now { found.done = now }
    }
  }

  found
}

fn is_listed(scenario: Scenario, fix: Str) -> Bool {
  index = if fix.starts_with("client") { 0 } else { 1 }
  party = scenario.parties[index]
  kinds = party.steps.map(step => if step is :write(_) { "w" } else { "." }).join("")
  (fix == "{names[index]}-join" and kinds.contains("ww"))
    or (fix == "{names[index]}-nodelay" and party.nagle)
    or (fix == "{names[index]}-quickack" and party.ack_delay != 0)
}

// All the sets of that size, ordered by their first fix, then by their second, and so on.
fn sets_of(fixes: [Text], size: Int) -> List<List<Text>> {
  if size == 0 { return [[]] }
  var sets = List<List<Text>>()
  for index, first in fixes {
    for rest in sets_of(fixes[index + 1..], size - 1) { sets.push([first] + rest) }
  }

  sets
}

// Unlike the program, this doesn't assume that two fixes are enough.
fn best_row(scenario: Scenario, listed: [Text]) -> Row {
  for size in 0..=listed.size {
    rows = sets_of(listed, size).map(set => row(scenario, set))
    in_order = rows.sorted_by(one => one.segments).sorted_by(one => one.done)
    if in_order.first_where(one => one.stalled == 0) is some(best) { return best }
  }

  panic("no set of fixes ends the model's stalls")
}

// Returns the rows of the table, and the best. `side` is empty for both sides' fixes.
pub fn compare(scenario: Scenario, side: Str) -> (List<Row>, Row) {
  listed: List<Text> =
    fix_names.filter(fix => fix.starts_with(side) and is_listed(scenario, fix)).map(fix => "{fix}")
  var rows = (sets_of(listed, 0) + sets_of(listed, 1)).map(set => row(scenario, set))
  best = best_row(scenario, listed)
  if best.fixes.size > 1 { rows.push(best) }
  (rows, best)
}

fn Row.name(self) -> Text {
  if @fixes.size == 0 { "none" } else { @fixes.join(",") }
}

pub fn text(scenario: Scenario, side: Str) -> Text {
  (rows, best) = compare(scenario, side)
  var cells: List<[Text; 6]> = [["fix", "stalls", "stalled", "done", "saves", "segments"]]
  for one in rows {
    saves = row(scenario, []).done - one.done
    cells.push([
      one.name(),
      "{one.stalls}",
      "{one.stalled} ms",
      "{one.done} ms",
      "{saves} ms",
      "{one.segments}",
    ])
  }

  var output = ""
  for line in cells {
    for column, cell in line {
      width = cells.map(other => other[column].size).max() else 0
      output.add(if column == 0 { cell.pad_end(width) } else { cell.pad_start(2 + width) })
    }

    output.add("\n")
  }

  var quickest = copy best
  for one in rows {
    if one.done < quickest.done { quickest = one }
  }

  output.add("\n")
  if quickest != best {
    output.add("Quickest: {quickest.name()}, {best.done - quickest.done} ms sooner than the best\n")
  }

  "{output}Best: {best.name()}\n"
}
