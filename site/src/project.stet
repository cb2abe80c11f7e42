// A feature, together with how its testing is going. This is what gets saved.
import json { Json }
import ./describing/feature { Feature }
import ./planning/model { Model, Value }

pub table Outcome | label: Str {
  not_run         | "Not run"
  passed          | "Passed"
  failed          | "Failed"
}

pub Outcome is Json

// A result belongs to the values that were entered, and not to a place in the list. So however the
// list changes, a tick never moves to a case that wasn't run.
pub data Setting { input: Int, text: Text, is_valid: Bool }
pub Setting is Json

pub data Result { settings: List<Setting>, outcome: Outcome = :not_run, note: Text = "" }
pub Result is Json

pub fn Result.summary(self) -> Text {
  "{@outcome.label}: {@settings.map(setting => setting.text).join(", ")}"
}

pub type Minutes = Int where 0 <= it <= 1_000_000, "Give a whole number of minutes."
pub type Pace = Int where 1 <= it <= 1000, "Give a whole number of minutes, from 1 to 1000."

pub data Project {
  feature: Feature,
  results: List<Result> = [],
  // The cases that had results when the answers last changed. The planner builds around these, and
  // not around `results`, so that ticking a case never reshuffles the list.
  kept: List<List<Setting>> = [],
  minutes: Minutes = 180,
  minutes_per_case: Pace = 10,
}

pub Project is Json

pub fn settings_of(row: [Value], model: Model) -> List<Setting> {
  row.map(value => {
    Setting { input: model.factors[value.input].id, text: value.text, is_valid: value.is_valid }
  })
}

// Call this after any change to the feature, with the model that it had before.
pub fn Project.keep_results(edit self, before: Model) {
  if @feature.model() != before { @kept = @results.map(result => result.settings) }
}

// The kept cases whose values are all still in the model.
pub fn Project.kept_rows(self) -> List<List<Value>> {
  model = @feature.model()
  @kept.filter_map(settings => row_of(settings, model))
}

fn row_of(settings: [Setting], model: Model) -> List<Value>? {
  if settings.size != model.factors.size { return none }
  var row = List<Value>()
  for at, setting in settings {
    factor = model.factors[at]
    if factor.id != setting.input { return none }
    row.push(try factor.values.first_where(value => {
      value.text == setting.text and value.is_valid == setting.is_valid
    }))
  }

  row
}

pub fn Project.result_of(self, settings: [Setting]) -> Result {
  claim result.settings == settings

  @results.first_where(it => it.settings == settings) else Result { settings }
}

// A result that says nothing isn't kept.
pub fn Project.record(edit self, latest: Result) {
  at = @results.find_where(it => it.settings == latest.settings) else @results.size
  if at < @results.size { _ = @results.remove(at) }
  if latest.outcome != :not_run or not latest.note.is_blank() { @results.insert(at, latest) }
}

// How many cases there's time for.
pub fn Project.case_budget(self) -> Int {
  claim result * @minutes_per_case <= @minutes < (result + 1) * @minutes_per_case

  @minutes / @minutes_per_case
}
