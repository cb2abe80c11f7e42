// Where each value and each pair stands, in words, given the results and the time that's left.
import fields
import ./checklist { Item, are_items_of, target_text }
import ./describing/feature { Feature }
import ./describing/sentences { describe, read_back }
import ./forecast { forecast, is_in_time, was_tried }
import ./planning/bans { Grounds }
import ./planning/model { Model, tries }
import ./planning/plan { Entry, Plan }
import ./planning/risk { risk_of }

// These are in the order in which they need attention.
pub table Standing | label: Str {
  uncovered        | "Uncovered"
  out_of_time      | "Out of time"
  planned          | "Planned"
  run              | "Run"
  impossible       | "Impossible"
}

pub Standing is fields.Fields

// `first` and `second` are the values' indexes, which place a pair on the map.
pub data Line {
  first: Size,
  second: Size,
  what: Text,
  standing: Standing,
  case_number: Int?,
  reason: Text,
  is_unexplained: Bool,
  risk: Int,
}

pub Line is fields.Fields

pub fn Line.is_pair(self) -> Bool { @first != @second }

pub fn lines_of(plan: Plan, items: [Item], stop_after: Int, feature: Feature) -> List<Line> {
  claim result.size == plan.entries.size
  claim every at, entry in plan.entries { result[at].what == target_text(entry.target, plan.model) }
  claim if are_items_of(items, plan) {
    every at, entry in plan.entries {
      is_true(result[at].standing, result[at].case_number, entry, items, stop_after)
    }
  }

  run = items.filter(item => item.is_run())
  plan.entries.map(entry => {
    (standing, case_number) = standing_of(entry, run, stop_after)
    proof standing_is_true(plan, items, stop_after, entry, standing, case_number)
    Line {
      first: entry.target.first.index,
      second: entry.target.second.index,
      what: target_text(entry.target, plan.model),
      standing,
      case_number,
      reason: reason_for(entry, case_number, plan.model, feature),
      is_unexplained: entry.status is :unexplained(_),
      risk: risk_of(entry.target, plan.model),
    }
  })
}

// The standing means what the legend under Pairs says, and the case that's named tries the target.
spec fn is_true(
  standing: Standing,
  number: Int?,
  entry: Entry,
  items: [Item],
  stop_after: Int,
) -> Bool {
  named = items.filter(item => number == item.number and tries(item.case.values, entry.target))
  match standing {
    :run => was_tried(entry.target, named)
    :planned => is_in_time(entry.target, named, stop_after) and not was_tried(entry.target, items)
    :out_of_time => not named.is_empty()
      and not was_tried(entry.target, items)
      and not is_in_time(entry.target, items, stop_after)
    :uncovered => number is none and entry.status is :uncovered | :unexplained(_)
    :impossible => number is none and entry.status is :impossible(_)
  }
}

fn standing_of(entry: Entry, run: [Item], stop_after: Int) -> (Standing, Int?) {
  match entry.status {
    :uncovered | :unexplained(_) => (:uncovered, none)
    :impossible(_) => (:impossible, none)
    :covered(at) => if run.first_where(item => tries(item.case.values, entry.target))
        is some(item) {
      (:run, item.number)
    } else {
      (if at < stop_after { :planned } else { :out_of_time }, at + 1)
    }
  }
}

fn reason_for(entry: Entry, case_number: Int?, model: Model, feature: Feature) -> Text {
  if case_number is some(number) { return "Case {number}" }
  if entry.status is :unexplained(inputs) {
    numbers = inputs.map(input => {
      factor = model.factors[input]
      factor.unexplained.map(span => "{factor.name} {span}").join(" or ")
    })

    return "The rules would allow it with {numbers.join(", and ")}, which nobody has explained."
  }

  :impossible(because) = entry.status
    else return "No case has this. The list is full, or the rules were too tangled to find one."
  grounds_text(because, model, feature)
}

fn grounds_text(grounds: Grounds, model: Model, feature: Feature) -> Text {
  rules = grounds.rules.map(rule => "Never: {describe(rule.clauses, feature)}.")
  conditions = grounds.conditions.map(input => {
    "{model.factors[input].name}: {read_back(model.factors[input].only_when, feature)}."
  })

  stated = (rules + conditions).join(" ")
  if grounds.count() == 1 { return stated }
  var counts = List<Text>()
  if not rules.is_empty() { counts.push(rules.size.with_noun("rule", "rules")) }
  if not conditions.is_empty() {
    counts.push(conditions.size.with_noun("condition", "conditions"))
  }

  "It follows from {counts.join(" and ")}. {stated}"
}

proof fn standing_is_true(
  plan: Plan,
  items: [Item],
  stop_after: Int,
  entry: Entry,
  standing: Standing,
  number: Int?,
) {
  require plan.entries.has(entry)
  require standing_of(entry, items.filter(item => item.is_run()), stop_after) == (standing, number)
  claim if are_items_of(items, plan) { is_true(standing, number, entry, items, stop_after) }
}

// Pairs and the checklist agree: a line is out of time or uncovered exactly if the forecast has it.
pub proof fn lines_agree_with_forecast(
  plan: Plan,
  items: [Item],
  stop_after: Int,
  feature: Feature,
) {
  require are_items_of(items, plan)
  claim if lines_of(plan, items, stop_after, feature) returns lines {
    if forecast(plan, items, stop_after) returns outlook {
      every at, entry in plan.entries {
        (lines[at].standing is :out_of_time | :uncovered) == outlook.left.has(entry)
      }
    }
  }
}
