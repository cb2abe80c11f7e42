// Finds a row that obeys the rules, or shows that there's none.
//
// The search takes the first choice for each input. If that row breaks a rule, any good row has to
// miss one of the rule's conditions, so it strikes out each condition in turn and looks again.
// Inputs that no rule mentions therefore cost nothing.
import ./model { Model, Rule, Target, Value, breaks, meets, obeys, tries, unexplained_at }

// The problem is as hard as SAT, so a search gives up after this many steps.
pub const usual_patience = 2000

pub type Outcome = found(List<Value>) | impossible | gave_up

// The values that are still open for each input, with the preferred one first.
pub type Choices = List<List<Value>>

pub spec fn is_among(row: [Value], choices: Choices) -> Bool {
  row.size == choices.size and every at in 0..row.size { choices[at].has(row[at]) }
}

// No row tries the target without breaking one of these rules, even with unexplained numbers for
// the `open` inputs.
pub spec fn is_impossible(model: Model, target: Target, rules: [Rule], open: [Size]) -> Bool {
  every row: List<Value> {
    not (model.could_be_row(row, open) and tries(row, target) and obeys(row, rules))
  }
}

// No more than seven rules, of no more than three inputs each.
pub spec fn are_few(rules: [Rule]) -> Bool { rules.size <= 7 and are_narrow(rules) }

spec fn are_narrow(rules: [Rule]) -> Bool {
  every rule in rules { rule.conditions.size <= 3 }
}

pub fn find_row(
  model: Model,
  target: Target,
  rules: [Rule],
  patience: Int,
  open: [Size] = [],
) -> Outcome {
  claim if result is :impossible { is_impossible(model, target, rules, open) }
  claim if result is :found(row) { model.could_be_row(row, open) and obeys(row, rules) }
  claim if result is :found(row) and model.has_target(target) { tries(row, target) }
  claim if are_few(rules) and patience >= 2000 { result is not :gave_up }

  proof few_rules_take_few_steps(in_play(choices_for(model, target, open), rules))
  var steps_left = patience
  search(choices_for(model, target, open), rules, edit steps_left)
}

pub fn choices_for(model: Model, target: Target, open: [Size]) -> Choices {
  var choices = Choices()
  for at, factor in model.factors {
    var values = factor.values.filter(value => suits(value, at, target))

    // No rule is about an unexplained number, so it's the likeliest to do.
    if open.has(at) and suits(unexplained_at(at), at, target) {
      values.insert(0, unexplained_at(at))
    }

    choices.push(values)
  }

  choices
}

fn suits(value: Value, input: Size, target: Target) -> Bool {
  if input == target.first.input { return value == target.first }
  if input == target.second.input { return value == target.second }
  value.is_valid or value == target.first
}

pub fn search(choices: Choices, rules: [Rule], edit steps_left: Int) -> Outcome {
  claim if result is :found(row) { is_among(row, choices) and obeys(row, rules) }
  claim if result is :impossible {
    every row: List<Value> { not (is_among(row, choices) and obeys(row, rules)) }
  }

  // It only gives up when its steps are spent, and each rule at most triples those that it needs.
  claim if are_narrow(rules) {
    spent = old steps_left - steps_left
    spent + Int(result is :gave_up) <= most_steps(in_play(choices, rules))
  }

  claim if result is :gave_up { steps_left <= 0 }
  decreases in_play(choices, rules)

  if choices.any(values => values.is_empty()) { return :impossible }
  row = choices.map(values => values[0])
  broken = rules.filter(rule => breaks(row, rule))

  // Taking the rule with the fewest ways out first finds a dead end before the search branches.
  rule = broken.min_by(rule => ways_out(choices, rule)) else return :found(row)
  prove can_break(choices, rule) and rules.has(rule)
  spec each_way = most_steps(in_play(choices, rules) - 1)
  if steps_left <= 0 { return :gave_up }
  steps_left -= 1

  for at, condition in rule.conditions {
    // Every good row meets all the conditions that have been tried so far.
    invariant every good: List<Value> {
      if is_among(good, choices) and obeys(good, rules) {
        every tried in 0..at { meets(good, rule.conditions[tried]) }
      }
    }

    invariant if are_narrow(rules) { old steps_left - steps_left <= 1 + at * each_way }

    proof striking_out_settles(choices, without(choices, condition), condition, rule, rules)
    proof fewer_rules_take_fewer_steps(
      in_play(without(choices, condition), rules),
      in_play(choices, rules) - 1,
    )
    outcome = search(without(choices, condition), rules, edit steps_left)
    if outcome is not :impossible { return outcome }
  }

  :impossible
}

fn without(choices: Choices, condition: [Int]) -> Choices {
  claim every row: List<Value> {
    is_among(row, result) == (is_among(row, choices) and not meets(row, condition))
  }

  claim is_struck_out(result, choices, condition)

  choices.map(values => values.filter(value => not value.is_in(condition)))
}

// Counts the rule's conditions that can be struck out without leaving an input with no value.
fn ways_out(choices: Choices, rule: Rule) -> Int {
  rule.conditions.count(condition => {
    choices.all(values => values.any(value => not value.is_in(condition)))
  })
}

// The rest of this file bounds the search. Striking out one of a rule's conditions takes that rule
// out of play, so the search goes no deeper than there are rules.

// The number of rules that some row of these choices might still break.
spec fn in_play(choices: Choices, rules: [Rule]) -> Int {
  rules.count(rule => can_break(choices, rule))
}

spec fn can_break(choices: Choices, rule: Rule) -> Bool {
  every condition in rule.conditions {
    any values in choices { meets(values, condition) }
  }
}

spec fn is_struck_out(fewer: Choices, choices: Choices, condition: [Int]) -> Bool {
  fewer.size == choices.size and every at, values in fewer {
    every value in values { choices[at].has(value) and not value.is_in(condition) }
  }
}

spec fn most_steps(rule_count: Int) -> Int {
  claim result >= 0

  if rule_count <= 0 { 0 } else { 1 + 3 * most_steps(rule_count - 1) }
}

proof fn striking_out_settles(
  choices: Choices,
  fewer: Choices,
  condition: List<Int>,
  rule: Rule,
  rules: [Rule],
) {
  require is_struck_out(fewer, choices, condition)
  require rules.has(rule) and rule.conditions.has(condition) and can_break(choices, rule)
  claim in_play(fewer, rules) < in_play(choices, rules)

  // This rule leaves play, and no other comes back into it.
  prove not can_break(fewer, rule)
  prove every other in rules {
    if can_break(fewer, other) { can_break(choices, other) }
  }
}

proof fn fewer_rules_take_fewer_steps(fewer: Int, more: Int) {
  require fewer <= more
  claim most_steps(fewer) <= most_steps(more)

  if fewer > 0 { fewer_rules_take_fewer_steps(fewer - 1, more - 1) }
}

proof fn few_rules_take_few_steps(rule_count: Int) {
  claim if rule_count <= 7 { most_steps(rule_count) <= 1093 }
}
