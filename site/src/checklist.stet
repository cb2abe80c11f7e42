// The plan as the person sees it, with her results and her time laid over it.
import ./planning/model { Model, Target, Value }
import ./planning/plan { Case, Plan }
import ./planning/progress { Gain, gains }
import ./project { Project }
import ./recording/results { Outcome, Result, behavior_of }
import ./recording/settings { are_settings_of, settings_of }

// `result` is what she recorded, and `outcome` is what that counts as now.
pub data Item { number: Int, case: Case, gain: Gain, result: Result, outcome: Outcome }

pub fn Item.is_run(self) -> Bool { @outcome != :not_run }

pub fn items_of(plan: Plan, project: Project) -> List<Item> {
  claim are_items_of(result, plan)

  // A case only shows a mark or a note that was recorded for the very values that it has.
  claim every item in result {
    are_settings_of(item.result.settings, item.case.values, plan.model)
      and (project.results.has(item.result)
        or (item.result.outcome == :not_run and item.result.note == ""))
  }

  // If anything was recorded for those values, it shows that.
  claim every item in result {
    every recorded in project.results {
      if are_settings_of(recorded.settings, item.case.values, plan.model) {
        project.results.has(item.result)
      }
    }
  }

  // A case counts as passed or failed exactly if she marked it so, for what it now expects.
  claim every item in result {
    is_current =
      item.result.behavior == behavior_of(item.case.values) and not item.result.was_ordinary
    item.outcome == if is_current { item.result.outcome } else { :not_run }
  }

  gained = gains(plan)
  List.filled_by(plan.cases.size, at => {
    case = plan.cases[at]
    result = project.result_of(settings_of(case.values, plan.model))
    Item {
      number: at + 1,
      case,
      gain: gained[at],
      result,
      outcome: result.outcome_for(case.values),
    }
  })
}

// They're the plan's cases in order, numbered from 1.
pub spec fn are_items_of(items: [Item], plan: Plan) -> Bool {
  items.size == plan.cases.size
    and are_numbered(items)
    and every at, item in items { item.case == plan.cases[at] }
}

pub spec fn are_numbered(items: [Item]) -> Bool {
  every at, item in items { item.number == at + 1 }
}

// Results for cases that a change to the answers has taken off the list.
pub fn earlier_results(items: [Item], project: Project) -> List<Result> {
  claim every recorded in project.results {
    result.has(recorded) != any item in items { item.result.settings == recorded.settings }
  }

  project.results.filter(result => not items.any(item => item.result.settings == result.settings))
}

pub fn value_text(value: Value, model: Model) -> Text {
  "{model.factors[value.input].name}: {value.text}"
}

pub fn target_text(target: Target, model: Model) -> Text {
  first = value_text(target.first, model)
  if target.is_pair() { "{first} + {value_text(target.second, model)}" } else { first }
}

// What should happen, as far as the interview found out.
pub fn expectation(case: Case, model: Model) -> Text {
  expectation_with(behavior_of(case.values), case, model)
}

fn expectation_with(behavior: Str, case: Case, model: Model) -> Text {
  if case.fault() is some(fault) {
    reason = if behavior.is_empty() { "" } else { " ({behavior})" }
    return "Should be rejected because {model.factors[fault.input].name} is {fault.text}{reason}."
  }

  should_work(behavior)
}

fn should_work(behavior: Str) -> Text {
  if behavior.is_empty() { "Should work." } else { "Should work: {behavior}." }
}

// What to say of a mark that was made when its case expected something else.
pub fn check_again_text(item: Item, model: Model) -> Text? {
  claim (result is none) == (item.outcome == item.result.outcome)

  if item.outcome == item.result.outcome { return none }
  behavior = item.result.behavior else panic("a mark is upgraded as it's read")
  expected = if item.result.was_ordinary {
    should_work(behavior)
  } else {
    expectation_with(behavior, item.case, model)
  }

  "Check again: it {item.result.outcome.name} under “{expected}”"
}
