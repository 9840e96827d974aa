// What a comparison of the fixes should show, worked out from the plain model's histories. Like
// the model, it shares no code with the program.
import ./model { Scenario, Step, is_stalled }

// Shortens or drops reads until every one of them ends, since few generated scripts finish.
pub fn finishing(take scenario: Scenario) -> Scenario {
  loop {
    history = scenario.play()
    last = history[history.size - 1]
    index = [0, 1].find_where(i => last[i].steps_done < scenario.parties[i].steps.size)
      else return scenario
    unread = last[index].received.size - last[index].bytes_read
    scenario.parties[index].steps[last[index].steps_done] = if unread > 0 {
      :read(unread)
    } else {
      :wait(0)
    }
  }
}

pub data Row {
  fixes: List<Text>,
  stalls: Int = 0,
  stalled: Int = 0,
  done: Int = 0,
  segments: Int = 0,
}

pub fn row(scenario: Scenario, fixes: [Text]) -> Row {
  var found = Row { fixes }, was_stalled = false
  for now, hosts in scenario.play(fixes) {
    if is_stalled(hosts) {
      found.stalled += 1
      if not was_stalled { found.stalls += 1 }
    }

    was_stalled = is_stalled(hosts)
    for host in hosts {
      found.segments += host.sent_now.count(size => size > 0)
      gets_data = host.events.any(event => event.starts_with("gets") and event != "gets ack")
      if gets_data or host.last_step_at == now { found.done = now }
    }
  }

  found
}
