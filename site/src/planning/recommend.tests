import ./risk { risk_of }
import ./samples {
  InputSketch, RuleSketch, allowed_rows, has_cleanly, model_of, only_when, picked_rows, sketched,
  with_conditions,
}

fn text_of(row: List<Value>) -> Text { row.map(value => value.text).join("+") }

// The rows that are still cases of the model.
fn still_fitting(run: [List<Value>], allowed: [List<Value>]) -> List<List<Value>> {
  run.filter(row => allowed.has(row) and row.count(value => not value.is_valid) <= 1)
}

test "whatever can be tried is, and the rest is called impossible" (
  first: InputSketch,
  others: List<InputSketch>,
  rules: List<RuleSketch>,
  picks: List<(u8, u8)>,
  clauses: List<(u8, u8, u8)>,
  ranks: u8,
) {
  set_time_limit(2m)
  plain = sketched(first, others, rules)
  model = if each(false, true) { with_conditions(plain, clauses, ranks) } else { plain }
  rows = allowed_rows(model, model.rules)
  run = if each(false, true) { picked_rows(model, picks) } else { [] }
  plan = recommend(model, run)
  expect plan.cases.all(case => rows.has(case.values))

  // The packer did it alone. A mistake of its own would otherwise only make the list longer.
  kept = still_fitting(run, rows)
  expect plan.cases.map(case => case.values) == kept + proposed_rows(model, kept)
  for entry in plan.entries {
    is_possible = rows.any(row => has_cleanly(row, entry.target))
    expect if is_possible { entry.status is :covered(_) } else { entry.status is :impossible(_) }
  }
}

test "after the cases that were run, each tries something new, and no less risk than any after it" (
  first: InputSketch,
  others: List<InputSketch>,
  rules: List<RuleSketch>,
  picks: List<(u8, u8)>,
  clauses: List<(u8, u8, u8)>,
  ranks: u8,
) {
  set_time_limit(2m)
  plain = sketched(first, others, rules)
  model = if each(false, true) { with_conditions(plain, clauses, ranks) } else { plain }
  run = if each(false, true) { picked_rows(model, picks) } else { [] }
  kept = still_fitting(run, allowed_rows(model, model.rules))
  rows = recommend(model, run).cases.map(case => case.values)
  expect rows[..kept.size] == kept

  var untried: List<Target> = model.targets()
  for at, row in rows {
    gains = rows[at..].map(later => {
      untried.filter(target => has_cleanly(later, target)).sum(it => risk_of(it, model))
    })

    expect at < kept.size or (gains[0] > 0 and gains.max() == gains[0])
    untried.retain(target => not has_cleanly(row, target))
  }
}

test "a rule about a range holds at both of its ends" {
  sketch = InputSketch { extra_valid: 2, invalid: 3, risk: 0, joined: 0b1001, worries: 0 }
  model = sketched(sketch, [sketch], [RuleSketch { clauses: [(0, 0b1001), (1, 0b1)] }])
  expect model.factors[0].values.map(value => value.part) == [0, 0, 2, 3, 3]
  cases = recommend(model).cases.map(case => text_of(case.values))
  expect cases.sorted() == ["0+12", "0+13", "0+14", "1+12", "2+10", "2+11", "2+12", "3+12", "4+12"]
}

test "each invalid value gets one error case" {
  plan = recommend(model_of([2, 3], invalid: 2))
  expect plan.cases.filter_map(case => case.fault()?.part).sorted() == [2, 3, 13, 14]
  expect plan.cases.size == 6 + 4
}

test "a single input gets a case for each value, and no inputs get none" {
  expect recommend(model_of([3])).cases.size == 3
  expect recommend(model_of([])).cases.is_empty()
}

test "rules that forbid everything leave no cases" {
  plan = recommend(model_of([2, 2], [[[0, 1], [10, 11]]]))
  expect plan.cases.is_empty() and plan.entries.all(entry => entry.status is :impossible(_))
}

test "cases that were run stay on top, unless a new rule forbids them" {
  run = recommend(model_of([3, 3, 3])).cases[4..7].map(case => case.values)
  forbidden = run[1].map(value => List.filled(1, value.part))
  plan = recommend(model_of([3, 3, 3], [forbidden]), run)
  expect plan.cases[..2].map(case => case.values) == [run[0], run[2]]
  expect plan.entries.all(entry => entry.status is :covered(_))
}

test "the list is as short as the best that are known for these shapes" {
  expect recommend(model_of([3, 3, 3, 3])).cases.size == 9
  expect recommend(model_of(List.filled(10, 2))).cases.size == 6
  expect recommend(model_of(List.filled(13, 3))).cases.size == 15
  expect recommend(model_of([6, 4, 3, 3, 2, 2])).cases.size == 24
}

test "a large model has every pair covered" {
  set_time_limit(2m)
  plan = recommend(model_of(List.filled(15, 8)))
  expect plan.entries.all(entry => entry.status is :covered(_))
}

test "pairs that don't fit in the longest list are listed as uncovered" {
  plan = recommend(model_of([20, 20]))
  expect plan.cases.size == 300
  expect plan.entries.count(entry => entry.target.is_pair() and entry.status is :uncovered) == 100
  expect plan.entries.all(entry => entry.target.is_pair() or entry.status is :covered(_))
}

test "room that's made by shortening a full list is used" {
  set_time_limit(2m)
  model = model_of([17, 17, 17, 17])
  plan = recommend(model)
  expect plan.cases.size == 300 and plan.entries.any(entry => entry.status is :uncovered)
  expect plan.cases.map(case => case.values) == proposed_rows(model, [])
}

test "a full list still has its error cases, and the cases that were run take none of its room" {
  model = model_of([20, 20], invalid: 1)
  run = allowed_rows(model, [])[..5]
  plan = recommend(model, run)
  expect plan.cases.count(case => case.fault() is none) == 305 and plan.cases.size == 307
}

test "what the packer misses is added, while there's room" {
  model = model_of([2, 2], [[[1], [11]]], invalid: 1)
  expect completed([], model, 3).map(text_of) == ["0+10", "1+10", "2+10", "0+11", "0+12"]
  expect completed([], model, 2).map(text_of) == ["0+10", "1+10", "2+10", "0+12"]
}

test "a value with which no other input applies keeps its case" {
  model = only_when(only_when(model_of([2, 2, 2]), 1, [[1]]), 2, [[1]])
  expect proposed_rows(model, []).map(text_of).sorted()
    == ["0+doesn't apply+doesn't apply", "1+10+20", "1+10+21", "1+11+20", "1+11+21"]
}

test "an input that only applies with an invalid value is only set in that error case" {
  plan = recommend(only_when(model_of([1, 1], invalid: 1), 1, [[1]]))
  expect plan.cases.map(case => text_of(case.values)) == ["0+doesn't apply", "1+10"]
}

test "a long chain of conditions has nothing uncovered" {
  set_time_limit(2m)
  var model = model_of(List.filled(12, 2))
  for input in 0..11 { model = only_when(model, input, [[10 * input + 11]]) }

  plan = recommend(model)
  expect plan.cases.size == 13 and not plan.entries.any(entry => entry.status is :uncovered)
}
