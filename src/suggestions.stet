// Decides which unit corrections to suggest, by running the failed tests again with each of them.
import ./findings { Check, Correction, Finding, is_about_matter }

const most_suggestions = 2

// A correction, and the findings that remain with it.
data Trial { correction: Correction, remaining: List<Finding> }

fn has_check(found: [Finding], check: Check) -> Bool { found.any(each => each.check == check) }

// Adds the best of the `candidates` to each finding. `retest` runs the tests that gave `found` on
// the corrected text. A finding is left out if an earlier one's corrections clear it too, since one
// slip often fails several tests. An impossible mass or inertia is never left out.
pub fn with_corrections(
  found: [Finding],
  candidates: [Correction],
  retest: fn(Correction) -> List<Finding>,
) -> List<Finding> {
  // A correction is suggested only if it clears the failed test, and fails no test that had passed.
  claim every finding in result {
    every correction in finding.corrections {
      every after in retest(correction) {
        after.check != finding.check and any before in found { before.check == after.check }
      }
    }
  }

  // A faulty part is never made to look sound.
  claim result.is_empty() == found.is_empty()

  // No finding is made up or moved, and one about impossible matter is always kept.
  claim every finding in result {
    any before in found {
      before.check == finding.check and before.line == finding.line
    }
  }

  claim every before in found {
    if is_about_matter(before.check) {
      any finding in result {
        before.check == finding.check and before.line == finding.line
      }
    }
  }

  var trials = List<Trial>()
  for correction in candidates {
    invariant every trial in trials {
      trial.remaining == retest(trial.correction) and every after in trial.remaining {
        any before in found { before.check == after.check }
      }
    }

    remaining = retest(correction)
    if remaining.all(each => has_check(found, each.check)) {
      trials.push(Trial { correction, remaining })
    }
  }

  var reported = List<Finding>(), explained = List<Check>()
  for at, finding in found {
    invariant if reported.is_empty() { at == 0 and explained.is_empty() } else { at > 0 }

    is_impossible = finding.check is :impossible_mass | :impossible_inertia
    if explained.has(finding.check) and not is_impossible { continue }
    chosen = best(trials.filter(trial => not has_check(trial.remaining, finding.check)))
    reported.push(Finding { ..finding, corrections: chosen.map(trial => trial.correction) })
    if not chosen.is_empty() {
      explained.extend(found
        .map(each => each.check)
        .filter(check => { not chosen.any(trial => has_check(trial.remaining, check)) }))
    }
  }

  reported
}

// Takes the likeliest of the trials that leave the fewest findings, and any rival that clears the
// same ones. Each cause appears once, with its fewest edits.
fn best(trials: [Trial]) -> List<Trial> {
  claim every trial in result { trials.has(trial) }

  leader = trials.min_by(trial => trial.remaining.size) else return []
  var chosen = List<Trial>()
  for trial in trials {
    if not trial.remaining.all(each => has_check(leader.remaining, each.check)) { continue }
    if chosen.find_where(each => each.correction.cause == trial.correction.cause) is some(at) {
      if trial.correction.edits.size < chosen[at].correction.edits.size { chosen[at] = trial }
    } else if chosen.size < most_suggestions {
      chosen.push(trial)
    }
  }

  chosen
}
