// Makes one result of two that turn out to be for the same case.
import ./results { Result }

// A mark only gives way to one that was pressed later. If that isn't known, a Fail never does.
pub spec fn may_stand_for(now: Result, was: Result) -> Bool {
  match was.outcome {
    :not_run => true
    :passed => now.outcome != :not_run and now.turn >= was.turn
    :failed => (now.outcome == :failed and now.turn >= was.turn)
      or (now.outcome == :passed and now.turn > was.turn)
  }
}

// Makes one result of two for the same case. The last mark stands, and whatever else the other
// result says goes into the note.
pub fn merged(first: Result, second: Result, heading: Str) -> Result {
  claim may_stand_for(result, first) and may_stand_for(result, second)

  if precedence(second) > precedence(first) { return with_aside(second, first, heading) }
  with_aside(first, second, heading)
}

fn with_aside(shown: Result, other: Result, heading: Str) -> Result {
  if other.outcome == shown.outcome and other.note.is_blank() { return shown }
  aside = "{heading}: {other.outcome.label}. {other.note}".trim()
  Result { ..shown, note: "{shown.note} ({aside})".trim() }
}

fn precedence(run: Result) -> (Bool, Int, Bool) {
  (run.outcome != :not_run, run.turn, run.outcome == :failed)
}
