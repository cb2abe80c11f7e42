// Says what an input was in the results that were recorded without it.
import ../checklist { Item }
import ../describing/feature { Feature }
import ../describing/modeling { model_for }
import ../planning/model { Factor, Model, holds }
import ../project { Project }
import ./merging { Rewritten, has_mark_of, may_stand_for, one_per_case }
import ./results { Result }
import ./settings { Setting }

// An input that the cases set, and how many earlier results are missing it.
pub data Blank { factor: Factor, count: Int }

pub fn blanks_in(earlier: [Result], items: [Item], model: Model) -> List<Blank> {
  model.factors
    .filter(factor => items.any(item => sets(item.result, factor.id)))
    .map(factor => Blank { factor, count: earlier.count(it => is_missing(it, factor.id, model)) })
    .filter(blank => blank.count > 0)
}

fn sets(run: Result, input: Int) -> Bool { run.settings.any(setting => setting.input == input) }

// The run has no value for the input, though that applies with the values that it does have.
pub fn is_missing(run: Result, input: Int, model: Model) -> Bool {
  claim not result or every setting in run.settings { setting.input != input }
  claim every factor in model.factors {
    if model.has_distinct_ids() and factor.id == input and factor.only_when.is_empty() {
      result == every setting in run.settings { setting.input != input }
    }
  }

  if sets(run, input) { return false }
  factor = model.factors.first_where(it => it.id == input) else return false
  entered = run.settings.filter_map(setting => {
    own = try model.factors.first_where(it => it.id == setting.input)
    own.values.first_where(it => it.text == setting.text and it.is_valid == setting.is_valid)
  })

  holds(factor.only_when, entered)
}

// Gives the picked value to each result that's missing its input, and says how many that brings
// back to the checklist.
pub fn fill_in(edit project: Project, picked: Setting) -> Int {
  claim identical(project, Project { ..old project, results: project.results, kept: project.kept })
  claim project.kept
    == if result == 0 { old project.kept } else { project.results.map(it => it.settings) }

  // No result is lost or hidden by an older mark, and each has the values that it had, with at
  // most the picked one added.
  claim every was in old project.results {
    any now in project.results {
      has_values_of(now.settings, was, picked, project.feature) and may_stand_for(now, was)
    }
  }

  // No case gets a mark that was made on other values or for other behavior. Nor does a mark count
  // for an error case that this has made.
  claim every now in project.results {
    any was in old project.results {
      has_values_of(now.settings, was, picked, project.feature)
        and has_mark_of(now, was)
        and now.was_ordinary == (was.was_ordinary or has_gained_a_fault(now, was))
    }
  }

  // No case has two results, which would hide one and spoil the saved file.
  claim every later in 0..project.results.size {
    every earlier in 0..later {
      project.results[earlier].settings != project.results[later].settings
    }
  }

  model = model_for(project.feature)
  rewritten = project.results.map(was => {
    has_moved = is_missing(was, picked.input, model)
    Rewritten {
      result: if has_moved { filled(was, picked, project.feature) } else { was },
      has_moved,
    }
  })

  prove every at, was in project.results {
    now = rewritten[at].result
    has_values_of(now.settings, was, picked, project.feature)
      and has_mark_of(now, was)
      and now.was_ordinary == (was.was_ordinary or has_gained_a_fault(now, was))
  }

  back = rewritten.count(it => it.has_moved and it.result.fits(model))
  project.results = one_per_case(rewritten, :filling_in)
  if back > 0 { project.keep_all_results() }
  back
}

spec fn has_values_of(settings: [Setting], was: Result, picked: Setting, feature: Feature) -> Bool {
  if is_missing(was, picked.input, model_for(feature)) {
    is_one_more(settings, was.settings, picked)
  } else {
    settings == was.settings
  }
}

spec fn is_one_more(settings: [Setting], before: [Setting], picked: Setting) -> Bool {
  any at in 0..=before.size { settings == before[..at] + [picked] + before[at..] }
}

spec fn has_gained_a_fault(now: Result, was: Result) -> Bool {
  any setting in now.settings { not setting.is_valid and not was.settings.has(setting) }
}

// Settings are in the inputs' order, as a case's values are.
fn filled(run: Result, picked: Setting, feature: Feature) -> Result {
  ids = feature.inputs.map(input => input.id)
  later = ids[(ids.find(picked.input) else panic("only an input that exists can be missing"))..]
  at = run.settings.find_where(setting => later.has(setting.input)) else run.settings.size
  var settings = run.settings
  settings.insert(at, picked)
  Result { ..run, settings, was_ordinary: run.was_ordinary or not picked.is_valid }
}
