// A plain record of what she said and did, and what the checklist has to show for it. This is a
// slow model of the code, so it works its answers out in its own way.
import json
import ../checklist { earlier_results, items_of }
import ../describing/conditions { Conditions }
import ../describing/feature { Feature }
import ../describing/input { Input }
import ../describing/interview { loose_ends }
import ../describing/modeling { model_for, planned_inputs }
import ../ledger { lines_of }
import ../planning/model { Rule, Target, Value }
import ../planning/plan { Plan }
import ../planning/samples { allowed_rows, has_cleanly }
import ../project { Project }
import ../project_file { read_project }
import ../recording/results { Outcome }

// What's entered for each input, by its id, and whether that's valid.
pub type Entered = List<(Int, Text, Bool)>

// A mark, what the card said should happen when she made it, and how many she had made before.
pub data Seen { outcome: Outcome, promised: List<Text>, is_error: Bool, turn: Int }

pub data Record {
  // The rules as they were first stated, whatever has become of their values.
  rules: List<Rule> = [],
  // By their inputs' ids, less the values that have dropped out.
  conditions: Conditions = Map(),
  marks: Map<Entered, Seen> = Map(),
  turns: Int = 0,
}

// Takes up each input once those that it depends on have been, so none that's in a loop is reached.
pub fn reached(inputs: [Input], conditions: Conditions) -> List<Int> {
  var ids = List<Int>(), parts = List<Int>()
  for _ in 0..inputs.size {
    for input in inputs {
      needed = (conditions.get(input.id) else []).flat_map(clause => clause)
      if ids.has(input.id) or not needed.all(part => parts.has(part)) { continue }
      ids.push(input.id)
      parts.append(input.parts().map(it => it.part.id))
    }
  }

  ids.sorted()
}

// The cases have the inputs that they can, with the conditions that she gave. The rest are listed.
fn expect_right_inputs(record: Record, feature: Feature, plan: Plan) {
  usable = feature.inputs.filter(input => {
    input.parts().any(it => it.part.verdict == :accepted)
      and not (record.conditions.get(input.id) else []).has([])
  })

  ids = reached(usable, record.conditions)
  expect plan.model.factors.map(factor => factor.id) == ids
  for factor in plan.model.factors {
    expect factor.only_when == (record.conditions.get(factor.id) else [])
  }

  for input in feature.inputs {
    is_listed = loose_ends(feature).any(end => {
      end.text == "When does {input.name} apply?"
        or ["has no accepted value", "depends on"].any(
          why => end.text.starts_with("{input.name} {why}")
        )
    })

    expect is_listed != ids.has(input.id)
  }
}

pub fn entered(row: [Value], plan: Plan) -> Entered {
  row.filter(value => value.presence == :known).map(value => {
    // A whole number is the same number when it's written in tenths.
    text = value.text.replace(".0", "").replace("characters", "character")
    (plan.model.factors[value.input].id, text, value.is_valid)
  })
}

// An error case is only about its invalid value.
pub fn promised(row: [Value], feature: Feature) -> List<Text> {
  invalid = row.filter(value => not value.is_valid)
  parts = (if invalid.is_empty() { row } else { invalid }).map(value => value.part)
  feature.inputs
    .flat_map(input => input.ranges.all)
    .filter(range => parts.has(range.part.id) and range.part.name != "")
    .map(range => range.part.name)
}

// The rows that there would be if some unknown ranges and gaps turned out to be accepted.
// `is_explained` picks those by name, as in "Total 4 or more".
fn rows_if_explained(
  feature: Feature,
  record: Record,
  is_explained: fn(Str) -> Bool,
) -> List<List<Value>> {
  var explained = copy feature, unsure = List<Int>()
  for input in planned_inputs(feature) {
    unknown = input.ranges.all.filter(range => range.part.verdict == :unknown)
    spans =
      unknown.map(range => (some(range.part.id), range.span)) + input.gaps().map(gap => (none, gap))

    // One is as good as several, since no rule is about any of them.
    (id, span) =
      spans.first_where(it => is_explained("{input.name} {input.describe(it.1)}")) else continue
    unsure.push(id else explained.next_id)
    explained.put_range(input.id, id, span, "", :accepted) catch _ { panic("it overlaps") }
  }

  allowed_rows(model_for(explained), record.rules, unsure: unsure)
}

// The rows are of another model, which numbers the values differently.
fn any_would_try(rows: [List<Value>], target: Target) -> Bool {
  rows.any(row => {
    [first, second] = [target.first, target.second].filter_map(wanted => {
      row.first_where(value => value.part == wanted.part and value.text == wanted.text)
    }) else return false

    has_cleanly(row, Target { first, second })
  })
}

pub fn expect_true_to(record: Record, project: Project, plan: Plan) {
  expect_right_inputs(record, project.feature, plan)
  allowed = allowed_rows(plan.model, record.rules)
  expect plan.cases.all(case => allowed.has(case.values))
  items = items_of(plan, project)
  lines = lines_of(plan, items, 0, project.feature)
  if_explained = rows_if_explained(project.feature, record, _ => true)
  for at, entry in plan.entries {
    if allowed.any(row => has_cleanly(row, entry.target)) {
      expect entry.status is :covered(_)
    } else if any_would_try(if_explained, entry.target) {
      // It's enough to explain the numbers that its reason names.
      expect lines[at].standing == :uncovered
      if_named = rows_if_explained(project.feature, record, name => lines[at].reason.contains(name))
      expect any_would_try(if_named, entry.target)
    } else {
      expect entry.status is :impossible(_)
    }
  }

  for factor in plan.model.factors {
    expect Set.of(factor.values.map(value => value.text)).size == factor.values.size
  }

  for item in items {
    seen = record.marks.get(entered(item.case.values, plan))
    expect item.result.outcome == (seen?.outcome else :not_run)

    // The mark counts exactly if she made it for what's promised now.
    is_current = seen?.promised == promised(item.case.values, project.feature)
      and seen?.is_error == item.case.values.any(value => not value.is_valid)
    expect item.outcome == if is_current { item.result.outcome } else { :not_run }
  }

  // Each mark whose case is still possible is on the list, and each of the others is set aside.
  cases = allowed.filter(row => row.count(value => not value.is_valid) <= 1)
  still_possible = cases.count(row => record.marks.has(entered(row, plan)))
  expect items.count(item => item.result.outcome != :not_run) == still_possible
  expect earlier_results(items, project).size == record.marks.size - still_possible
  expect read_project(json.encode(project)) == project
}
