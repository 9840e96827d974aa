// A comparison as text: its table, and then the name of the best.
pub module

import unicode
import ./comparison { Comparison }
import ./trial { Trial }

pub fn text(comparison: Comparison) -> Text {
  as_written = comparison.rows[0].figures
  var rows: List<List<Text>> = [["fix", "stalls", "stalled", "done", "saves", "segments"]]
  for trial in comparison.rows {
    figures = trial.figures
    rows.push([
      name(trial),
      "{figures.stalls}",
      "{figures.stalled} ms",
      "{figures.done} ms",
      "{as_written.done - figures.done} ms",
      "{figures.segments}",
    ])
  }

  columns = unicode.format_table(rows, [:left, :right, :right, :right, :right, :right])
  "{columns}\nBest: {name(comparison.best)}\n"
}

// A pair is named as `--fix` takes it.
fn name(trial: Trial) -> Text {
  if trial.fixes.is_empty() { "none" } else { trial.fixes.map(fix => fix.label).join(",") }
}
