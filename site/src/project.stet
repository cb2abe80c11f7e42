// A feature, together with how its testing is going. This is what gets saved.
import json { Json }
import ./describing/feature { Feature }
import ./describing/modeling { model_for }
import ./planning/model { Model, Value }
import ./recording/merging { Rewritten, has_mark_of, may_stand_for, one_per_case }
import ./recording/results { Result }
import ./recording/settings { Setting, in_steps_of, row_of }
import ./timing { Minutes, Pace }

pub data Project {
  feature: Feature,
  results: List<Result> = [],
  // The cases that had results when the answers last changed. The planner builds around these, and
  // not around `results`, so that ticking a case never reshuffles the list.
  kept: List<List<Setting>> = [],
  minutes: Minutes = 180,
  minutes_per_case: Pace = 10,
}

pub Project is Json

// The project after a change, with its results kept on their cases. It's none if nothing changed.
pub fn Project.changed<E>(self, make_change: fn(edit Project) fails E) -> Project? fails E {
  var after = copy self
  make_change(edit after)
  if after == self { return none }

  if after.feature != @feature { after.follow_steps() }
  after.keep_results(model_for(@feature))
  after
}

// A new step changes no number, so each result is respelled to stay on its case.
pub fn Project.follow_steps(edit self) {
  claim identical(self, Project { ..old self, results: @results })

  // No result is lost or hidden by an older mark, and no case gets a mark that was made on other
  // numbers or for other behavior.
  claim every was in old @results {
    any now in @results {
      now.settings == in_steps_of(@feature, was.settings) and may_stand_for(now, was)
    }
  }

  claim every now in @results {
    any was in old @results {
      now.settings == in_steps_of(@feature, was.settings)
        and has_mark_of(now, was)
        and now.was_ordinary == was.was_ordinary
    }
  }

  respelled = @results.map(was => {
    settings = in_steps_of(@feature, was.settings)
    Rewritten { has_moved: settings != was.settings, result: Result { ..was, settings } }
  })

  // Older work, or a tab that was asleep, can leave two results for one case in different steps.
  @results = one_per_case(respelled, :new_step)
}

// Call this after any change to the feature, with the model that it had before.
pub fn Project.keep_results(edit self, before: Model) {
  claim identical(self, Project { ..old self, kept: @kept })
  claim @kept
    == if model_for(@feature).has_same_cases(before) {
      old @kept
    } else {
      @results.map(it => it.settings)
    }

  if not model_for(@feature).has_same_cases(before) { @keep_all_results() }
}

pub fn Project.keep_all_results(edit self) { @kept = @results.map(result => result.settings) }

// The marks that she has made, less those on cases to check again.
pub fn Project.run_count(self) -> Int {
  model = model_for(@feature)
  @results.count(result => {
    outcome = result.row_in(model).map(row => result.outcome_for(row)) else result.outcome
    outcome != :not_run
  })
}

// The kept cases whose values are all still in the model.
pub fn Project.kept_rows(self) -> List<List<Value>> {
  claim every settings in @kept {
    if row_of(settings, model_for(@feature)) is some(row) { result.has(row) }
  }

  model = model_for(@feature)
  @kept.filter_map(settings => row_of(settings, model))
}

pub fn Project.result_of(self, settings: [Setting]) -> Result {
  claim result.settings == settings
  claim @results.has(result)
    or (result == Result { settings, outcome: :not_run, note: "" }
      and every it in @results { it.settings != settings })

  @results.first_where(it => it.settings == settings) else Result { settings }
}

// A result that says nothing isn't kept.
pub fn Project.record(edit self, latest: Result) {
  claim identical(self, Project { ..old self, results: @results })
  claim every other: Result {
    if other.settings != latest.settings { @results.has(other) == (old @results).has(other) }
  }

  claim every it in @results { it.settings != latest.settings or it == latest }
  claim @results.has(latest) == (latest.outcome != :not_run or not latest.note.is_blank())

  at = @results.find_where(it => it.settings == latest.settings) else @results.size
  @results.retain(it => it.settings != latest.settings)
  if latest.outcome != :not_run or not latest.note.is_blank() { @results.insert(at, latest) }
}
