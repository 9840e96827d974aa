// The phrases that the timeline is made of.
import detector { Cause, Stall }
import simulator/event { Event }
import simulator/flow { Burst }

internal fn event_text(event: Event) -> Text {
  match event {
    :wrote(line, bytes) => "writes {bytes} B (line {line})"
    :read(line, bytes) => "reads {bytes} B (line {line})"
    :sent(burst) => "sends {burst_text(burst)}"
    :received(burst) => "gets {burst_text(burst)}"
    :sent_ack(:second_segment) => "acks (2nd segment)"
    :sent_ack(:with_data) => "acks (with the data)"
    :sent_ack(:timer) => "acks (timer)"
    :received_ack => "gets ack"
  }
}

fn burst_text(burst: Burst) -> Text {
  if burst.segments() == 1 {
    "{burst.segment_size} B"
  } else {
    "{burst.segments()} x {burst.segment_size} B"
  }
}

internal fn causes_text(stall: Stall) -> Text {
  stall.causes.map(cause => cause_text(cause, stall)).join(", and ")
}

fn cause_text(cause: Cause, stall: Stall) -> Text {
  pattern = match cause.pattern {
    :small_write => "a small write"
    :large_write => "the tail of a write"
  }

  var text = "{cause.sender} holds {pattern} (line {cause.line})"
  if cause.start > stall.start or cause.end < stall.end {
    text.add(" for {cause.length()} ms from {cause.start} ms")
  }

  text
}
