// Tries the fixes on a script, and finds the smallest set of them that leaves no stall.
pub module

import script { Script, Side }
import simulator { EndlessRead }
import script/fix { Fix, JoinTooLarge }
import simulator/flow { TooLarge }
import ./trial { TooManySegments, Trial, try_fixes }

// The rows are the script as written, each listed fix alone, and then the best if it's a pair.
pub data Comparison { rows: List<Trial>, best: Trial }

// With a side, only its fixes are listed, though both sides' stalls count.
pub fn compare(script: Script, side: Side? = none) -> Comparison
    fails EndlessRead | JoinTooLarge | TooLarge | TooManySegments {
  listed = Fix.all.filter(fix => (side is none or side == fix.side) and fix.changes(script))
  var rows: List<Trial> = [try_fixes(script, [])]
  for fix in listed { rows.push(try_fixes(script, [fix])) }
  if best_of(rows) is some(best) { return Comparison { rows, best } }

  // Two fixes are always enough, even of one side. Its nodelay ends the stalls of what it sends,
  // and its quickack ends those of what it receives.
  best = best_of(try_pairs(script, listed)) else panic("no pair of fixes ends the stalls")
  rows.push(best)
  Comparison { rows, best }
}

fn try_pairs(script: Script, fixes: [Fix]) -> List<Trial> {
  var trials = List<Trial>()
  for at, first in fixes {
    for second in fixes[at + 1..] { trials.push(try_fixes(script, [first, second])) }
  }

  trials
}

// A tie goes to the earlier trial.
fn best_of(trials: [Trial]) -> Trial? {
  trials
    .filter(trial => trial.figures.stalls == 0)
    .min_by(trial => (trial.fixes.size, trial.figures.done, trial.figures.segments))
}
