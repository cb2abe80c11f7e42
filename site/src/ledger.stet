// Where each value and each pair stands, in words, given the results and the time that's left.
import fields
import ./checklist { Item, target_text }
import ./describing/feature { Feature }
import ./planning/model { tries }
import ./planning/plan { Entry, Plan }
import ./planning/risk { risk_of }

// These are in the order in which they need attention.
pub table Standing | label: Str {
  uncovered        | "Uncovered"
  out_of_time      | "Out of time"
  planned          | "Planned"
  run              | "Run"
  impossible       | "Impossible"
}

pub Standing is fields.Fields

// `first` and `second` are the values' indexes, which place a pair on the map.
pub data Line {
  first: Size,
  second: Size,
  what: Text,
  standing: Standing,
  case_number: Int?,
  reason: Text,
  risk: Int,
}

pub Line is fields.Fields

pub fn Line.is_pair(self) -> Bool { @first != @second }

pub fn lines_of(plan: Plan, items: [Item], budget: Int, feature: Feature) -> List<Line> {
  run = items.filter(item => item.is_run())
  plan.entries.map(entry => {
    (standing, case_number) = standing_of(entry, run, budget)
    Line {
      first: entry.target.first.index,
      second: entry.target.second.index,
      what: target_text(entry.target, plan.model),
      standing,
      case_number,
      reason: reason_for(entry, case_number, feature),
      risk: risk_of(entry.target, plan.model),
    }
  })
}

fn standing_of(entry: Entry, run: [Item], budget: Int) -> (Standing, Int?) {
  match entry.status {
    :uncovered => (:uncovered, none)
    :impossible(_) => (:impossible, none)
    :covered(at) => if run.first_where(item => tries(item.case.values, entry.target))
        is some(item) {
      (:run, item.number)
    } else {
      (if at < budget { :planned } else { :out_of_time }, at + 1)
    }
  }
}

fn reason_for(entry: Entry, case_number: Int?, feature: Feature) -> Text {
  if case_number is some(number) { return "Case {number}" }
  :impossible(because) = entry.status
    else return "No case has this. The list is full, or the rules were too tangled to find one."
  rules = because.map(rule => "Never: {feature.describe(rule.conditions)}.").join(" ")
  if because.size == 1 { rules } else { "It follows from {because.size} rules. {rules}" }
}
