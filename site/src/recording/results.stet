// A case's mark and note.
import json { Json }
import ../describing/feature { Feature }
import ../planning/model { Model, Value }
import ../planning/plan { is_sound }
import ./settings { Setting, row_of }

pub table Outcome | label: Str {
  not_run         | "Not run"
  passed          | "Passed"
  failed          | "Failed"
}

pub Outcome is Json

pub data Result {
  settings: List<Setting>,
  outcome: Outcome = :not_run,
  note: Text = "",
  // What the case expected when it was marked. Older work lacks it until it's been `upgraded`.
  behavior: Text? = none,
  // Its invalid value was filled in after it was marked, so the mark is for a case that should
  // work.
  was_ordinary: Bool = false,
  // A mark that was pressed later has a higher turn. Older work didn't say, so its marks share 0.
  turn: Size = 0,
}

pub Result is Json

// What a case expects besides working or being rejected, in her words. It has no input's name and
// no value in it, so that only a rewording changes it.
pub fn behavior_of(row: [Value]) -> Text {
  if row.first_where(value => not value.is_valid) is some(fault) { return fault.behavior }
  row.map(value => value.behavior).filter(text => not text.is_empty()).join("; ")
}

// `row` is the case as she saw it, and `recorded` is all the results so far.
pub fn Result.mark(edit self, outcome: Outcome, row: [Value], recorded: [Result]) {
  claim @outcome == outcome and @outcome_for(row) == outcome
  claim @settings == old @settings and @note == old @note
  claim outcome == :not_run or every other in recorded { @turn > other.turn }

  (@outcome, @behavior) = (outcome, if outcome == :not_run { none } else { behavior_of(row) })
  @was_ordinary = false
  @turn = if outcome == :not_run { 0 } else { (recorded.map(it => it.turn).max() else 0) + 1 }
}

// The mark only counts while its case expects what it did.
pub fn Result.outcome_for(self, row: [Value]) -> Outcome {
  if @behavior == behavior_of(row) and not @was_ordinary { @outcome } else { :not_run }
}

// A value goes without a name if its input has been removed.
pub fn Result.summary(self, feature: Feature) -> Text {
  values = @settings.map(setting => {
    feature.input(setting.input).map(input => "{input.name}: {setting.text}") else setting.text
  })

  "{@outcome.label}: {values.join(", ")}"
}

// The case that was run, if the model still allows it.
pub fn Result.row_in(self, model: Model) -> List<Value>? {
  row = try row_of(@settings, model)
  if is_sound(row, model) { row } else { none }
}

pub fn Result.fits(self, model: Model) -> Bool { @row_in(model) is not none }
