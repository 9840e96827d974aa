// Tries the fixes on a script, and finds the smallest set of them that leaves no stall.
pub module

import detector { is_stalled_spec }
import script { Script, Side }
import simulator { EndlessRead }
import script/fix { Fix, JoinTooLarge }
import simulator/flow { TooLarge }
import ./trial { TooManySegments, Trial, try_fixes }

// The rows are the script as written, each listed fix alone, and then the best if it's a pair.
pub data Comparison { rows: List<Trial>, best: Trial }

spec fn listed_fixes(script: Script, side: Side?) -> [Fix] {
  Fix.all.filter(fix => fix.changes(script) and if side is some(only) { fix.side == only })
}

// The other trial has a stall, or more fixes, or else it's neither earlier nor as early with fewer
// segments.
spec fn is_no_worse(best: Trial, other: Trial) -> Bool {
  other.figures.stalls > 0
    or (best.fixes.size, best.figures.done, best.figures.segments)
      <= (other.fixes.size, other.figures.done, other.figures.segments)
}

// With a side, only its fixes are listed, though both sides' stalls count.
pub fn compare(script: Script, side: Side? = none) -> Comparison
    fails EndlessRead | JoinTooLarge | TooLarge | TooManySegments {
  spec offered = listed_fixes(script, side)

  claim if succeeds {
    every row in result.rows { row == try_fixes(script, row.fixes) }
  }

  claim if succeeds {
    result.rows.size == offered.size + (if result.best.fixes.size == 2 { 2 } else { 1 })
      and result.rows[0].fixes.is_empty()
      and every at, fix in offered { result.rows[at + 1].fixes == [fix] }
  }

  // The best has a row, leaves no stall, and is at most two of the listed fixes.
  claim if succeeds {
    result.rows.has(result.best)
      and result.best.figures.stalls == 0
      and result.best.fixes.size <= 2
      and every fix in result.best.fixes { offered.has(fix) }
  }

  // Running the best leaves no side stuck.
  claim if succeeds {
    run = simulator.run(fix.apply(script, result.best.fixes))
    every frame in run.frames { not is_stalled_spec(run, frame) }
  }

  // No smaller set leaves no stall, and none of the same size does better.
  claim if succeeds { is_no_worse(result.best, try_fixes(script, [])) }
  claim if succeeds {
    every fix in offered { is_no_worse(result.best, try_fixes(script, [fix])) }
  }

  claim if succeeds and result.best.fixes.size == 2 {
    every i in 0..offered.size {
      every j in i + 1..offered.size {
        is_no_worse(result.best, try_fixes(script, [offered[i], offered[j]]))
      }
    }
  }

  listed = Fix.all.filter(fix => (side is none or side == fix.side) and fix.changes(script))
  var rows = try_each(script, [List<Fix>()] + listed.map(fix => List.filled(1, fix)))
  prove identical(listed, offered)
  prove every at, fix in offered { rows[at + 1] == try_fixes(script, [fix]) }
  if best_of(rows) is some(best) { return Comparison { rows, best } }

  // Two fixes are always enough, even of one side. Its nodelay ends the stalls of what it sends,
  // and its quickack ends those of what it receives.
  pairs = pairs_of(listed)
  trials = try_each(script, pairs)
  best = best_of(trials) else panic("no pair of fixes ends the stalls")
  prove every at, pair in pairs { trials[at] == try_fixes(script, pair) }
  prove every pair in pairs { is_no_worse(best, try_fixes(script, pair)) }
  prove every i in 0..offered.size {
    every j in i + 1..offered.size {
      is_no_worse(best, try_fixes(script, [offered[i], offered[j]]))
    }
  }

  rows.push(best)
  Comparison { rows, best }
}

fn try_each(script: Script, sets: [List<Fix>]) -> List<Trial> {
  claim if succeeds {
    result.size == sets.size and every at, trial in result {
      identical(trial.fixes, sets[at]) and trial == try_fixes(script, trial.fixes)
    }
  }

  sets.map(fixes => try_fixes(script, fixes))
}

// They're ordered by their first fix, and then by their second.
fn pairs_of(fixes: [Fix]) -> List<List<Fix>> {
  claim every pair in result { pair.size == 2 and fixes.has(pair[0]) and fixes.has(pair[1]) }
  claim every i in 0..fixes.size {
    every j in i + 1..fixes.size {
      any pair in result { identical(pair, [fixes[i], fixes[j]]) }
    }
  }

  var pairs = List<List<Fix>>()
  for first in 0..fixes.size {
    for second in first + 1..fixes.size { pairs.push([fixes[first], fixes[second]]) }
  }

  pairs
}

// A tie goes to the earlier trial.
fn best_of(trials: [Trial]) -> Trial? {
  claim if result is some(best) {
    trials.has(best)
      and best.figures.stalls == 0
      and every other in trials { is_no_worse(best, other) }
  } else {
    every trial in trials { trial.figures.stalls > 0 }
  }

  trials
    .filter(trial => trial.figures.stalls == 0)
    .min_by(trial => (trial.fixes.size, trial.figures.done, trial.figures.segments))
}
