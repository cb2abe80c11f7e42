import ./samples {
  InputSketch, RuleSketch, allowed_rows, has_cleanly, model_of, sketched, target_of,
}

test "two rules can rule out a pair that neither mentions" {
  // Value 0 needs 21, and value 10 needs 20.
  model = model_of([2, 2, 2], [[[0], [20]], [[10], [21]]])
  expect find_row(model, target_of(model, 0, 10), model.bans, usual_patience) is :impossible
  :found(row) = find_row(model, target_of(model, 0, 11), model.bans, usual_patience)
    else panic("that pair is possible")
  expect row.map(value => value.part) == [0, 11, 21]
}

test "inputs that no rule mentions don't slow the search" {
  model = model_of(List.filled(30, 8), [[[0], [290, 291, 292, 293]], [[10], [294, 295, 296, 297]]])
  expect find_row(model, target_of(model, 0, 10), model.bans, 3) is :impossible
}

test "a search that runs out of patience doesn't call the pair impossible" {
  model = model_of([2, 2, 2], [[[0], [20]], [[10], [21]]])
  expect find_row(model, target_of(model, 0, 10), model.bans, 1) is :gave_up
}

test "the search agrees with a list of every row" (
  first: InputSketch,
  others: List<InputSketch>,
  rules: List<RuleSketch>,
) {
  model = sketched(first, others, rules)
  rows = allowed_rows(model, model.rules)
  for value in model.values() {
    target = Target { first: value, second: value }
    match find_row(model, target, model.bans, usual_patience) {
      :found(row) => expect rows.has(row) and has_cleanly(row, target)
      :impossible => expect not rows.any(row => has_cleanly(row, target))
      :gave_up => panic("the model is too small to give up on")
    }
  }
}
