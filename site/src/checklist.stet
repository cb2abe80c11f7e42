// The plan as the person sees it, with her results and her time laid over it.
import ./planning/model { Model, Target, Value, tries }
import ./planning/plan { Case, Entry, Plan }
import ./planning/progress { Gain, gains, is_wanted, percent_tried, untested }
import ./project { Outcome, Project, Result, are_settings_of, behavior_of, settings_of }

// `result` is what she recorded, and `outcome` is what that counts as now.
pub data Item { number: Int, case: Case, gain: Gain, result: Result, outcome: Outcome }

pub fn Item.is_run(self) -> Bool { @outcome != :not_run }

pub fn items_of(plan: Plan, project: Project) -> List<Item> {
  claim are_items_of(result, plan)

  // A case only shows a mark or a note that was recorded for the very values that it has.
  claim every item in result {
    are_settings_of(item.result.settings, item.case.values, plan.model)
      and (project.results.has(item.result)
        or (item.result.outcome == :not_run and item.result.note == ""))
  }

  // If anything was recorded for those values, it shows that.
  claim every item in result {
    every recorded in project.results {
      if are_settings_of(recorded.settings, item.case.values, plan.model) {
        project.results.has(item.result)
      }
    }
  }

  // A case counts as passed or failed exactly if she marked it so, for what it now expects.
  claim every item in result {
    is_current =
      item.result.behavior == behavior_of(item.case.values) and not item.result.was_ordinary
    item.outcome == if is_current { item.result.outcome } else { :not_run }
  }

  gained = gains(plan)
  List.filled_by(plan.cases.size, at => {
    case = plan.cases[at]
    result = project.result_of(settings_of(case.values, plan.model))
    Item {
      number: at + 1,
      case,
      gain: gained[at],
      result,
      outcome: result.outcome_for(case.values),
    }
  })
}

// They're the plan's cases in order, numbered from 1.
pub spec fn are_items_of(items: [Item], plan: Plan) -> Bool {
  items.size == plan.cases.size
    and every at, item in items { item.case == plan.cases[at] and item.number == at + 1 }
}

// Results for cases that a change to the answers has taken off the list.
pub fn earlier_results(items: [Item], project: Project) -> List<Result> {
  claim every recorded in project.results {
    result.has(recorded) != any item in items { item.result.settings == recorded.settings }
  }

  project.results.filter(result => not items.any(item => item.result.settings == result.settings))
}

// Where things stand if she stops after a given case. One further down counts if it's been run.
pub data Forecast {
  stop_after: Int,
  counted: Int,
  left: List<Entry>,
  percent: Int,
  possible_pairs: Int,
}

pub fn forecast(plan: Plan, items: [Item], budget: Int) -> Forecast {
  claim every entry in plan.entries {
    result.left.has(entry)
      == (entry.status is not :impossible(_)
        and not was_tried(entry.target, items)
        and not is_in_time(entry.target, items, budget))
  }

  claim every entry in result.left { plan.entries.has(entry) }
  claim result.counted == items.count(item => item.is_run()) + to_run(items, budget)

  counted = items.filter(item => item.number <= budget or item.is_run())
  left = untested(plan, counted.map(item => item.case))
  Forecast {
    stop_after: min(budget, items.size),
    counted: counted.size,
    percent: percent_tried(plan, left),
    possible_pairs: plan.entries.count(entry => entry.target.is_pair() and is_wanted(entry)),
    left,
  }
}

// A case that tries it has passed or failed. A note alone doesn't count.
pub spec fn was_tried(target: Target, items: [Item]) -> Bool {
  any item in items {
    item.outcome is :passed | :failed and tries(item.case.values, target)
  }
}

pub spec fn is_in_time(target: Target, items: [Item], budget: Int) -> Bool {
  any item in items { item.number <= budget and tries(item.case.values, target) }
}

// How many cases from the top count as tried, once those that were run have taken their time. The
// checklist, Pairs and the Markdown all go by this.
pub fn budget_of(project: Project, items: [Item], is_stopping_now: Bool) -> Int {
  spec run = items.count(item => item.is_run())
  spec pace = project.minutes_per_case

  // No case that's still to run counts unless there's time for it, besides all that were run.
  claim if are_numbered(items) and to_run(items, result) > 0 {
    not is_stopping_now and (run + to_run(items, result)) * pace <= project.minutes
  }

  // Nor is one left out that there's time for.
  claim if are_numbered(items) and result < items.size and not is_stopping_now {
    (run + to_run(items, result) + 1) * pace > project.minutes
  }

  if is_stopping_now { return budget_so_far(items) }
  budget_for(items, max(project.case_budget() - items.count(item => item.is_run()), 0))
}

// Goes down the list until it comes to a case to run that's one more than `spare`.
fn budget_for(items: [Item], spare: Int) -> Int {
  require spare >= 0
  claim if are_numbered(items) {
    to_run(items, result) <= spare and (result == items.size or to_run(items, result) == spare)
  }

  var left = spare
  for at, item in items {
    invariant if are_numbered(items) { left == spare - to_run(items, at) }

    if item.is_run() { continue }
    if left == 0 { return at }
    left -= 1
  }

  items.size
}

spec fn are_numbered(items: [Item]) -> Bool {
  every at, item in items { item.number == at + 1 }
}

spec fn to_run(items: [Item], budget: Int) -> Int {
  items.count(item => item.number <= budget and not item.is_run())
}

// The budget for "If I stop now", under which only the cases that were run count.
fn budget_so_far(items: [Item]) -> Int {
  claim 0 <= result <= items.size
  claim every at in 0..result { items[at].outcome is :passed | :failed }
  claim result == items.size or items[result].outcome == :not_run

  items.find_where(item => not item.is_run()) else items.size
}

pub fn Forecast.pairs_left(self) -> Int { @left.count(entry => entry.target.is_pair()) }

pub fn Forecast.values_left(self, are_valid: Bool) -> Int {
  @left.count(entry => not entry.target.is_pair() and entry.target.first.is_valid == are_valid)
}

pub fn value_text(value: Value, model: Model) -> Text {
  "{model.factors[value.input].name}: {value.text}"
}

pub fn target_text(target: Target, model: Model) -> Text {
  first = value_text(target.first, model)
  if target.is_pair() { "{first} + {value_text(target.second, model)}" } else { first }
}

// What should happen, as far as the interview found out.
pub fn expectation(case: Case, model: Model) -> Text {
  expectation_with(behavior_of(case.values), case, model)
}

fn expectation_with(behavior: Str, case: Case, model: Model) -> Text {
  if case.fault() is some(fault) {
    reason = if behavior.is_empty() { "" } else { " ({behavior})" }
    return "Should be rejected because {model.factors[fault.input].name} is {fault.text}{reason}."
  }

  should_work(behavior)
}

fn should_work(behavior: Str) -> Text {
  if behavior.is_empty() { "Should work." } else { "Should work: {behavior}." }
}

// What to say of a mark that was made when its case expected something else.
pub fn check_again_text(item: Item, model: Model) -> Text? {
  claim (result is none) == (item.outcome == item.result.outcome)

  if item.outcome == item.result.outcome { return none }
  behavior = item.result.behavior else panic("a mark is upgraded as it's read")
  expected = if item.result.was_ordinary {
    should_work(behavior)
  } else {
    expectation_with(behavior, item.case, model)
  }

  "Check again: it {item.result.outcome.name} under “{expected}”"
}

pub fn duration_text(minutes: Int) -> Text {
  if minutes < 60 { return "{minutes} min" }
  if minutes % 60 == 0 { "{minutes / 60} h" } else { "{minutes / 60} h {minutes % 60} min" }
}
