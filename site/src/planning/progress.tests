import ./model { Clause, absent_at }
import ./samples { model_of, only_when, target_of }
import ./search { usual_patience }

// With two inputs whose values all have a risk of 1, a value weighs 6 and a pair weighs 2.
fn plan_of(rules: [List<Clause>], rows: [List<Int>]) -> Plan {
  model = model_of([2, 2], rules)
  proposed = rows.map(row => row.map(part => target_of(model, part, part).first))
  Plan(model, proposed, usual_patience)
}

fn parts_of(target: Target) -> (Int, Int) { (target.first.part, target.second.part) }

test "what's left has the untried values first, and nothing impossible" {
  plan = plan_of([[[1], [11]]], [[0, 10], [0, 11], [1, 10]])
  left = untested(plan, plan.cases[..1])
  expect left.map(entry => parts_of(entry.target)) == [(1, 1), (11, 11), (0, 11), (1, 10)]
  expect percent_tried(plan, left) == 46  // That's 14 of 30.
  expect untested(plan, plan.cases).is_empty()
}

test "a pair that no case covers is still left when every case has been run" {
  plan = plan_of([], [[0, 10], [1, 11], [1, 10]])
  left = untested(plan, plan.cases)
  expect left.map(entry => parts_of(entry.target)) == [(0, 11)]
  expect percent_tried(plan, left) == 93
}

test "each case is credited with what it's the first to try" {
  plan = plan_of([[[1], [11]]], [[0, 10], [0, 11], [1, 10]])
  expect gains(plan).map(gain => (gain.values, gain.pairs, gain.percent_so_far))
    == [(2, 1, 46), (1, 1, 73), (1, 1, 100)]
}

test "a failure is laid to a value that has never passed, or else to a pair" {
  cases = plan_of([], [[0, 10], [0, 11], [1, 10]]).cases
  expect suspects(cases[0], cases[1..2]).map(parts_of) == [(10, 10)]
  expect suspects(cases[0], cases[1..]).map(parts_of) == [(0, 10)]
}

test "an input that doesn't apply isn't suspected" {
  model = only_when(model_of([2, 1]), 1, [[1]])
  row = [target_of(model, 0, 0).first, absent_at(1)]
  expect suspects(Plan(model, [row], usual_patience).cases[0], []).map(parts_of) == [(0, 0)]
}
