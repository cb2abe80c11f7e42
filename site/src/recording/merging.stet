// Keeps one result for each case, when rewriting their settings puts two on the same one.
import ./results { Result }
import ./settings { Setting }

// Why the results were rewritten, and how a note introduces the one of two that gave way.
pub table Cause | heading: Str {
  new_step      | "In another step"
  filling_in    | "Earlier result"
}

// A result after the rewrite, which either moved it to other settings or left it as it was.
pub data Rewritten { result: Result, has_moved: Bool }

pub fn one_per_case(rewritten: [Rewritten], cause: Cause) -> List<Result> {
  // No result is lost, or hidden by an older mark.
  claim every was in rewritten {
    any now in result {
      now.settings == was.result.settings and may_stand_for(now, was.result)
    }
  }

  // Nothing is made up, and no mark goes to another case.
  claim every now in result {
    any was in rewritten { differs_only_in_note(now, was.result) }
  }

  claim every later in 0..result.size {
    every earlier in 0..later { result[earlier].settings != result[later].settings }
  }

  var by_case = Map<List<Setting>, Result>()
  for at, next in rewritten {
    invariant every was in rewritten[..at] {
      by_case.get(was.result.settings) is some(now) and may_stand_for(now, was.result)
    }

    invariant every settings, now in by_case {
      now.settings == settings and any was in rewritten { differs_only_in_note(now, was.result) }
    }

    by_case[next.result.settings] = match by_case.get(next.result.settings) {
      none => next.result
      some(other) if next.has_moved => merged(other, next.result, cause)
      some(other) => merged(next.result, other, cause)
    }
  }

  by_case.values()
}

// A mark only gives way to one that was pressed later. If that isn't known, a Fail never does.
pub spec fn may_stand_for(now: Result, was: Result) -> Bool {
  match was.outcome {
    :not_run => true
    :passed => now.outcome != :not_run and now.turn >= was.turn
    :failed => (now.outcome == :failed and now.turn >= was.turn)
      or (now.outcome == :passed and now.turn > was.turn)
  }
}

// It's the same press of Pass or Fail, for the same behavior.
pub spec fn has_mark_of(now: Result, was: Result) -> Bool {
  now.outcome == was.outcome and now.behavior == was.behavior and now.turn == was.turn
}

spec fn differs_only_in_note(now: Result, was: Result) -> Bool {
  now.settings == was.settings and has_mark_of(now, was) and now.was_ordinary == was.was_ordinary
}

// Makes one result of a case's `own` and one that has moved to it. The last mark stands, and
// whatever else the other result says goes into the note.
fn merged(own: Result, moved: Result, cause: Cause) -> Result {
  claim may_stand_for(result, own) and may_stand_for(result, moved)

  // A note on a case that she has yet to run is no "Earlier result", so it gets no such heading.
  if cause == :filling_in and own.outcome == :not_run { return with_both_notes(moved, own) }
  if precedence(moved) > precedence(own) { return with_aside(moved, own, cause) }
  with_aside(own, moved, cause)
}

fn precedence(run: Result) -> (Bool, Int, Bool) {
  (run.outcome != :not_run, run.turn, run.outcome == :failed)
}

fn with_both_notes(shown: Result, other: Result) -> Result {
  Result { ..shown, note: [shown.note, other.note].filter(note => not note.is_blank()).join("; ") }
}

fn with_aside(shown: Result, other: Result, cause: Cause) -> Result {
  if other.outcome == shown.outcome and other.note.is_blank() { return shown }
  aside = "{cause.heading}: {other.outcome.label}. {other.note}".trim()
  Result { ..shown, note: "{shown.note} ({aside})".trim() }
}
