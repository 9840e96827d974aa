// A comparison as text: its table, the quickest row if that beats the best, and then the best.
pub module

import unicode
import script/fix_list
import ./comparison { Comparison }

pub fn text(comparison: Comparison) -> Text {
  as_written = comparison.rows[0].figures
  var rows: List<List<Text>> = [["fix", "stalls", "stalled", "done", "saves", "segments"]]
  for trial in comparison.rows {
    figures = trial.figures
    rows.push([
      fix_list.text(trial.fixes),
      "{figures.stalls}",
      "{figures.stalled} ms",
      "{figures.done} ms",
      "{as_written.done - figures.done} ms",
      "{figures.segments}",
    ])
  }

  columns = unicode.format_table(rows, [:left, :right, :right, :right, :right, :right])
  "{columns}\n{quickest_line(comparison)}Best: {fix_list.text(comparison.best.fixes)}\n"
}

// This is empty unless a row is done sooner than the best. A tie goes to the earlier row.
fn quickest_line(comparison: Comparison) -> Text {
  quickest = comparison.rows.min_by(trial => trial.figures.done) else panic("a table has no rows")
  sooner = comparison.best.figures.done - quickest.figures.done
  if sooner > 0 {
    "Quickest: {fix_list.text(quickest.fixes)}, {sooner} ms sooner than the best\n"
  } else {
    ""
  }
}
