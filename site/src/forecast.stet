// Where the stop line falls, and what stays untested below it.
import ./checklist { Item, are_numbered }
import ./planning/model { Target, tries }
import ./planning/plan { Entry, Plan }
import ./planning/progress { is_wanted, percent_tried, untested }
import ./project { Project }
import ./timing { cases_that_fit }

// Where things stand if she stops after a given case. One further down counts if it's been run.
pub data Forecast {
  stop_after: Int,
  // How many cases count, above the line or below it.
  counted: Int,
  left: List<Entry>,
  percent: Int,
  possible_pairs: Int,
}

pub fn forecast(plan: Plan, items: [Item], stop_after: Int) -> Forecast {
  claim every entry in plan.entries {
    result.left.has(entry)
      == (entry.status is not :impossible(_)
        and not was_tried(entry.target, items)
        and not is_in_time(entry.target, items, stop_after))
  }

  claim every entry in result.left { plan.entries.has(entry) }
  claim result.counted == items.count(item => item.is_run()) + to_run(items, stop_after)

  counted = items.filter(item => item.number <= stop_after or item.is_run())
  left = untested(plan, counted.map(item => item.case))
  Forecast {
    stop_after: min(stop_after, items.size),
    counted: counted.size,
    percent: percent_tried(plan, left),
    possible_pairs: plan.entries.count(entry => entry.target.is_pair() and is_wanted(entry)),
    left,
  }
}

// A case that tries it has passed or failed. A note alone doesn't count.
pub spec fn was_tried(target: Target, items: [Item]) -> Bool {
  any item in items {
    item.outcome is :passed | :failed and tries(item.case.values, target)
  }
}

pub spec fn is_in_time(target: Target, items: [Item], stop_after: Int) -> Bool {
  any item in items {
    item.number <= stop_after and tries(item.case.values, target)
  }
}

// The number of the last case above the stop line, once those that were run have taken their time.
// The checklist, Pairs and the Markdown all go by this.
pub fn stop_after_of(project: Project, items: [Item], is_stopping_now: Bool) -> Int {
  spec run = items.count(item => item.is_run())
  spec pace = project.minutes_per_case

  // No case that's still to run counts unless there's time for it, besides all that were run.
  claim if are_numbered(items) and to_run(items, result) > 0 {
    not is_stopping_now and (run + to_run(items, result)) * pace <= project.minutes
  }

  // Nor is one left out that there's time for.
  claim if are_numbered(items) and result < items.size and not is_stopping_now {
    (run + to_run(items, result) + 1) * pace > project.minutes
  }

  if is_stopping_now { return stop_after_running(0, items) }
  fitting = cases_that_fit(project.minutes, project.minutes_per_case)
  stop_after_running(max(fitting - items.count(item => item.is_run()), 0), items)
}

// Puts the line below `spare` cases that are still to run, and just above the next.
fn stop_after_running(spare: Int, items: [Item]) -> Int {
  require spare >= 0
  claim 0 <= result <= items.size
  claim result == items.size or items[result].outcome == :not_run
  claim spare > 0 or every at in 0..result { items[at].outcome is :passed | :failed }
  claim if are_numbered(items) {
    to_run(items, result) <= spare and (result == items.size or to_run(items, result) == spare)
  }

  var left = spare
  for at, item in items {
    invariant if are_numbered(items) { left == spare - to_run(items, at) }

    if item.is_run() { continue }
    if left == 0 { return at }
    left -= 1
  }

  items.size
}

spec fn to_run(items: [Item], stop_after: Int) -> Int {
  items.count(item => item.number <= stop_after and not item.is_run())
}

pub fn Forecast.pairs_left(self) -> Int { @left.count(entry => entry.target.is_pair()) }

pub fn Forecast.values_left(self, are_valid: Bool) -> Int {
  @left.count(entry => not entry.target.is_pair() and entry.target.first.is_valid == are_valid)
}
