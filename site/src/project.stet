// A feature, together with how its testing is going. This is what gets saved.
import json { Json }
import ./describing/feature { Feature, tell_lengths_apart }
import ./describing/interview { excuse_older_work }
import ./planning/model { Model, Value, absent_at }
import ./planning/plan { is_sound }
import ./timing { Minutes, Pace }

pub table Outcome | label: Str {
  not_run         | "Not run"
  passed          | "Passed"
  failed          | "Failed"
}

pub Outcome is Json

// A result belongs to the values that were entered, and not to a place in the list. So however the
// list changes, a tick never moves to a case that wasn't run. An input that doesn't apply has no
// setting.
pub data Setting { input: Int, text: Text, is_valid: Bool }
pub Setting is Json

pub data Result {
  settings: List<Setting>,
  outcome: Outcome = :not_run,
  note: Text = "",
  // What the case expected when it was marked. Older work lacks it until it's been `upgraded`.
  behavior: Text? = none,
  // Its invalid value was filled in after it was marked, so the mark is for a case that should
  // work.
  was_ordinary: Bool = false,
  // A mark that was pressed later has a higher turn. Older work didn't say, so its marks share 0.
  turn: Size = 0,
}

pub Result is Json

// What a case expects besides working or being rejected, in her words. It has no input's name and
// no value in it, so that only a rewording changes it.
pub fn behavior_of(row: [Value]) -> Text {
  if row.first_where(value => not value.is_valid) is some(fault) { return fault.behavior }
  row.map(value => value.behavior).filter(text => not text.is_empty()).join("; ")
}

// `row` is the case as she saw it, and `recorded` is all the results so far.
pub fn Result.mark(edit self, outcome: Outcome, row: [Value], recorded: [Result]) {
  claim @outcome == outcome and @outcome_for(row) == outcome
  claim @settings == old @settings and @note == old @note
  claim outcome == :not_run or every other in recorded { @turn > other.turn }

  (@outcome, @behavior) = (outcome, if outcome == :not_run { none } else { behavior_of(row) })
  @was_ordinary = false
  @turn = if outcome == :not_run { 0 } else { (recorded.map(it => it.turn).max() else 0) + 1 }
}

// The mark only counts while its case expects what it did.
pub fn Result.outcome_for(self, row: [Value]) -> Outcome {
  if @behavior == behavior_of(row) and not @was_ordinary { @outcome } else { :not_run }
}

// A value goes without a name if its input has been removed.
pub fn Result.summary(self, feature: Feature) -> Text {
  values = @settings.map(setting => {
    feature.input(setting.input).map(input => "{input.name}: {setting.text}") else setting.text
  })

  "{@outcome.label}: {values.join(", ")}"
}

pub data Project {
  feature: Feature,
  results: List<Result> = [],
  // The cases that had results when the answers last changed. The planner builds around these, and
  // not around `results`, so that ticking a case never reshuffles the list.
  kept: List<List<Setting>> = [],
  minutes: Minutes = 180,
  minutes_per_case: Pace = 10,
}

pub Project is Json

// The settings are of just this row: the inputs that it sets, with the same thing entered for each,
// and the same word on whether that's valid.
pub spec fn are_settings_of(settings: [Setting], row: [Value], model: Model) -> Bool {
  entered = row.filter(value => value.is_set())
  settings.size == entered.size and every at, setting in settings {
    setting.input == model.factors[entered[at].input].id
      and setting.text == entered[at].text
      and setting.is_valid == entered[at].is_valid
  }
}

pub fn settings_of(row: [Value], model: Model) -> List<Setting> {
  claim if model.is_row(row) { are_settings_of(result, row, model) }

  row.filter(value => value.is_set()).map(value => {
    Setting { input: model.factors[value.input].id, text: value.text, is_valid: value.is_valid }
  })
}

// Call this on whatever is read, since an earlier release may have saved it.
pub fn upgraded(take project: Project) -> Project {
  for edit result in project.results {
    if result.outcome != :not_run and result.behavior is none {
      result.behavior = behavior_under(project.feature, result.settings)
    }
  }

  project.follow_steps()
  tell_lengths_apart(edit project.feature)
  excuse_older_work(edit project.feature)
  project
}

// What these answers expect of a case, even if it's not on their list.
fn behavior_under(feature: Feature, settings: [Setting]) -> Text {
  behavior_of(settings.map(setting => {
    behavior = feature.input(setting.input)?.behavior_at(setting.text) else ""
    Value { part: 0, text: setting.text, behavior, is_valid: setting.is_valid }
  }))
}

// The same settings, with each number written in the step that its input has now.
pub fn in_steps_of(feature: Feature, settings: [Setting]) -> List<Setting> {
  settings.map(setting => {
    text = feature.input(setting.input)?.scale?.respelled(setting.text) else setting.text
    Setting { ..setting, text }
  })
}

// A new step changes no number, so each result is respelled to stay on its case.
pub fn Project.follow_steps(edit self) {
  claim identical(self, Project { ..old self, results: @results })

  // No result is lost or hidden by an older mark, and no case gets a mark that was made on other
  // numbers or for other behavior.
  claim every was in old @results {
    any now in @results {
      now.settings == in_steps_of(@feature, was.settings) and may_stand_for(now, was)
    }
  }

  claim every now in @results {
    any was in old @results { has_mark_of(now, was, @feature) }
  }

  // Older work, or a tab that was asleep, can leave two results for one case in different steps.
  var by_case = Map<List<Setting>, Result>()
  for at, result in @results {
    invariant every was in @results[..at] {
      by_case.get(in_steps_of(@feature, was.settings)) is some(now) and may_stand_for(now, was)
    }

    invariant every settings, now in by_case {
      now.settings == settings and any was in @results { has_mark_of(now, was, @feature) }
    }

    moved = Result { ..result, settings: in_steps_of(@feature, result.settings) }
    by_case[moved.settings] = match by_case.get(moved.settings) {
      none => moved
      some(other) => if moved == result {
        merged(moved, other, "In another step")
      } else {
        merged(other, moved, "In another step")
      }
    }
  }

  @results = by_case.values()
}

spec fn has_mark_of(now: Result, was: Result, feature: Feature) -> Bool {
  now.settings == in_steps_of(feature, was.settings)
    and now.outcome == was.outcome
    and now.behavior == was.behavior
    and now.was_ordinary == was.was_ordinary
    and now.turn == was.turn
}

// A mark only gives way to one that was pressed later. If that isn't known, a Fail never does.
pub spec fn may_stand_for(now: Result, was: Result) -> Bool {
  match was.outcome {
    :not_run => true
    :passed => now.outcome != :not_run and now.turn >= was.turn
    :failed => (now.outcome == :failed and now.turn >= was.turn)
      or (now.outcome == :passed and now.turn > was.turn)
  }
}

// Makes one result of two for the same case. The last mark stands, and whatever else the other
// result says goes into the note.
pub fn merged(first: Result, second: Result, heading: Str) -> Result {
  claim may_stand_for(result, first) and may_stand_for(result, second)

  if precedence(second) > precedence(first) { return with_aside(second, first, heading) }
  with_aside(first, second, heading)
}

fn with_aside(shown: Result, other: Result, heading: Str) -> Result {
  if other.outcome == shown.outcome and other.note.is_blank() { return shown }
  aside = "{heading}: {other.outcome.label}. {other.note}".trim()
  Result { ..shown, note: "{shown.note} ({aside})".trim() }
}

fn precedence(run: Result) -> (Bool, Int, Bool) {
  (run.outcome != :not_run, run.turn, run.outcome == :failed)
}

// Call this after any change to the feature, with the model that it had before.
pub fn Project.keep_results(edit self, before: Model) {
  claim identical(self, Project { ..old self, kept: @kept })
  claim @kept
    == if @feature.model().has_same_cases(before) {
      old @kept
    } else {
      @results.map(it => it.settings)
    }

  if not @feature.model().has_same_cases(before) { @keep_all_results() }
}

pub fn Project.keep_all_results(edit self) { @kept = @results.map(result => result.settings) }

// Whether the model still allows the case that was run.
pub fn Result.fits(self, model: Model) -> Bool {
  row_of(@settings, model) is some(row) and is_sound(row, model)
}

// The marks that she has made, less those on cases to check again.
pub fn Project.run_count(self) -> Int {
  model = @feature.model()
  @results.count(result => {
    if row_of(result.settings, model) is some(row) and is_sound(row, model) {
      result.outcome_for(row) != :not_run
    } else {
      result.outcome != :not_run
    }
  })
}

// The kept cases whose values are all still in the model.
pub fn Project.kept_rows(self) -> List<List<Value>> {
  claim every settings in @kept {
    if row_of(settings, @feature.model()) is some(row) { result.has(row) }
  }

  model = @feature.model()
  @kept.filter_map(settings => row_of(settings, model))
}

fn row_of(settings: [Setting], model: Model) -> List<Value>? {
  claim if result is some(row) { model.is_row(row) and are_settings_of(settings, row, model) }
  claim if result is none and model.has_distinct_ids() {
    every row: List<Value> {
      not (model.is_row(row) and are_settings_of(settings, row, model))
    }
  }

  var row = List<Value>(), used = 0
  for at, factor in model.factors {
    invariant row.size == at and used <= settings.size
    invariant every done in 0..at { model.offers(done, row[done]) }
    invariant are_settings_of(settings[..used], row, model)
    invariant every other: List<Value> {
      if model.has_distinct_ids()
          and model.is_row(other)
          and are_settings_of(settings, other, model) {
        used == other[..at].count(value => value.is_set())
      }
    }

    prove every other: List<Value> {
      if model.has_distinct_ids()
          and model.is_row(other)
          and are_settings_of(settings, other, model)
          and used == other[..at].count(value => value.is_set()) {
        is_next(settings.get(used), other[at], factor.id)
      }
    } by {
      next_setting(settings, other, model, at)
    }

    if settings.get(used) is some(setting) and setting.input == factor.id {
      row.push(try factor.values.first_where(value => {
        value.text == setting.text and value.is_valid == setting.is_valid
      }))

      used += 1
    } else if factor.only_when.is_empty() {
      return none
    } else {
      row.push(absent_at(at))
    }
  }

  if used == settings.size { row } else { none }
}

// The setting is for the input with this id exactly if the value is set, and then it's that value.
spec fn is_next(setting: Setting?, value: Value, id: Int) -> Bool {
  if value.is_set() {
    setting == Setting { input: id, text: value.text, is_valid: value.is_valid }
  } else {
    setting?.input != id
  }
}

proof fn next_setting(settings: [Setting], row: [Value], model: Model, at: Size) {
  require model.has_distinct_ids() and model.is_row(row) and are_settings_of(settings, row, model)
  require at < row.size
  claim is_next(
    settings.get(row[..at].count(value => value.is_set())),
    row[at],
    model.factors[at].id,
  )

  after = row[at + 1..].filter(value => value.is_set())
  prove every value in after { at < value.input < row.size }
}

pub fn Project.result_of(self, settings: [Setting]) -> Result {
  claim result.settings == settings
  claim @results.has(result)
    or (result == Result { settings, outcome: :not_run, note: "" }
      and every it in @results { it.settings != settings })

  @results.first_where(it => it.settings == settings) else Result { settings }
}

// A result that says nothing isn't kept.
pub fn Project.record(edit self, latest: Result) {
  claim identical(self, Project { ..old self, results: @results })
  claim every other: Result {
    if other.settings != latest.settings { @results.has(other) == (old @results).has(other) }
  }

  claim every it in @results { it.settings != latest.settings or it == latest }
  claim @results.has(latest) == (latest.outcome != :not_run or not latest.note.is_blank())

  at = @results.find_where(it => it.settings == latest.settings) else @results.size
  @results.retain(it => it.settings != latest.settings)
  if latest.outcome != :not_run or not latest.note.is_blank() { @results.insert(at, latest) }
}
