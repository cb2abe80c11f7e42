import ./model { Clause, Factor, Rule, absent_at }
import ./samples { model_of, only_when, target_of }
import ./search { usual_patience }

fn row_of(model: Model, parts: [Int]) -> List<Value> {
  parts.map(part => target_of(model, part, part).first)
}

fn status_in(plan: Plan, first: Int, second: Int) -> Status? {
  plan.entries.first_where(entry => entry.target == target_of(plan.model, first, second))?.status
}

fn because_of(rules: [Rule]) -> Status? { some(:impossible(Grounds { rules })) }

test "each pair is covered, impossible or uncovered" {
  model = model_of([2, 2], [[[1], [11]]])
  plan = Plan(model, [row_of(model, [0, 10]), row_of(model, [0, 11])], usual_patience)
  expect plan.entries.count(entry => entry.target.is_pair()) == 4
  expect status_in(plan, 0, 10) == some(:covered(0))
  expect status_in(plan, 0, 11) == some(:covered(1))
  expect status_in(plan, 1, 10) == some(:uncovered)
  expect status_in(plan, 1, 11) == because_of(model.rules)
}

test "a row that breaks a rule, lacks a value or has two invalid values is left out" {
  model = model_of([1, 1, 2], [[[0], [20]]], invalid: 1)
  proposed = [
    row_of(model, [0, 10, 20]),
    row_of(model, [0, 10]),
    row_of(model, [1, 11, 21]),
    row_of(model, [1, 10, 21]),
  ]
  plan = Plan(model, proposed, usual_patience)
  expect plan.cases.map(case => case.fault()?.part) == [some(1)]

  // The error case has 10 and 21 in it, but may be turned down before they matter.
  expect status_in(plan, 10, 21) == some(:uncovered)
}

test "an impossible pair names only the rules that it takes" {
  model = model_of([2, 2, 2], [[[0], [20]], [[1], [11]], [[10], [21]]])
  plan = Plan(model, [], usual_patience)
  expect status_in(plan, 0, 10) == because_of([model.rules[0], model.rules[2]])
}

test "a pair that the search gives up on is listed as uncovered" {
  model = model_of([2, 2, 2], [[[0], [20]], [[10], [21]]])
  expect status_in(Plan(model, [], 1), 0, 10) == some(:uncovered)
}

fn with_unexplained(model: Model, inputs: [Int]) -> Model {
  factors = model.factors.map(factor => {
    Factor { ..factor, unexplained: if inputs.has(factor.id) { ["10 or more"] } else { [] } }
  })

  Model(factors, model.rules)
}

test "a value names just the inputs whose numbers would have to be explained" {
  rules: List<List<Clause>> = [[[0], [10]], [[0], [20]], [[1], [10], [31]]]
  plan = Plan(with_unexplained(model_of([2, 1, 1, 2], rules), [1, 2, 3]), [], usual_patience)
  expect status_in(plan, 0, 0) == some(:unexplained([1, 2]))
  expect status_in(plan, 1, 31) == some(:unexplained([1]))

  // An explanation doesn't change a value that's in the pair.
  expect status_in(plan, 0, 20) == because_of([plan.model.rules[1]])
}

test "an impossible value isn't laid to a rule that an explanation could get around" {
  model = with_unexplained(model_of([2, 1, 1], [[[0], [10]], [[0], [20]]]), [1])
  expect status_in(Plan(model, [], usual_patience), 0, 0) == because_of([model.rules[1]])
}

test "a row that sets an input which doesn't apply, or omits one that does, is left out" {
  model = only_when(model_of([2, 1]), 1, [[1]])
  rows =
    [0, 1].flat_map(part => [row_of(model, [part, 10]), row_of(model, [part]) + [absent_at(1)]])
  expect Plan(model, rows, usual_patience).cases.map(case => case.values) == rows[1..3]
}

test "an impossible pair names only the conditions that it takes, beside any rules" {
  var model = model_of([2, 2, 2, 2, 2], [[[10], [20, 21]]])
  for (input, part) in [(2, 1), (3, 21), (4, 1)] { model = only_when(model, input, [[part]]) }

  plan = Plan(model, [], usual_patience)
  expect status_in(plan, 0, 30) == some(:impossible(Grounds { conditions: [2, 3] }))
  expect status_in(plan, 1, 10)
    == some(:impossible(Grounds { rules: model.rules, conditions: [2] }))
}

test "an unexplained number may meet a condition, but only where it applies" {
  chain = only_when(only_when(model_of([2, 2, 1], [[[1], [11]]]), 1, [[1]]), 2, [[11]])
  plan = Plan(with_unexplained(chain, [1]), [], usual_patience)
  expect status_in(plan, 1, 20) == some(:unexplained([1]))
  expect status_in(plan, 0, 20) == some(:impossible(Grounds { conditions: [1, 2] }))
}
