// A comparison as text: its table, the quickest row if that beats the best, and then the best.
pub module

import unicode
import ./comparison { Comparison }
import ./trial { Trial }

pub fn text(comparison: Comparison) -> Text {
  as_written = comparison.rows[0].figures
  var rows: List<List<Text>> = [["fix", "stalls", "stalled", "done", "saves", "segments"]]
  for trial in comparison.rows {
    figures = trial.figures
    rows.push([
      name(trial),
      "{figures.stalls}",
      "{figures.stalled} ms",
      "{figures.done} ms",
      "{as_written.done - figures.done} ms",
      "{figures.segments}",
    ])
  }

  columns = unicode.format_table(rows, [:left, :right, :right, :right, :right, :right])
  "{columns}\n{quickest_line(comparison)}Best: {name(comparison.best)}\n"
}

// This is empty unless a row is done sooner than the best. A tie goes to the earlier row.
fn quickest_line(comparison: Comparison) -> Text {
  quickest = comparison.rows.min_by(trial => trial.figures.done) else panic("a table has no rows")
  sooner = comparison.best.figures.done - quickest.figures.done
  if sooner > 0 {
    "Quickest: {name(quickest)}, {sooner} ms sooner than the best\n"
  } else {
    ""
  }
}

// A pair is named as `--fix` takes it.
fn name(trial: Trial) -> Text {
  if trial.fixes.is_empty() { "none" } else { trial.fixes.map(fix => fix.label).join(",") }
}
