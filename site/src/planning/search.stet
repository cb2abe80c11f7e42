// Finds a row that obeys the rules, or shows that there's none.
//
// The search takes the first choice for each input. If that row breaks a rule, any good row has to
// miss one of the rule's conditions, so it strikes out each condition in turn and looks again.
// Inputs that no rule mentions therefore cost nothing.
import ./model { Model, Rule, Target, Value, breaks, meets, obeys, tries }

// The problem is as hard as SAT, so a search gives up after this many steps.
pub const usual_patience = 2000

pub type Outcome = found(List<Value>) | impossible | gave_up

// The values that are still open for each input, with the preferred one first.
pub type Choices = List<List<Value>>

pub spec fn is_among(row: [Value], choices: Choices) -> Bool {
  row.size == choices.size and every at in 0..row.size { choices[at].has(row[at]) }
}

// No row of the model tries the target without breaking one of these rules.
pub spec fn is_impossible(model: Model, target: Target, rules: [Rule]) -> Bool {
  every row: List<Value> {
    not (model.is_row(row) and tries(row, target) and obeys(row, rules))
  }
}

pub fn find_row(model: Model, target: Target, rules: [Rule], patience: Int) -> Outcome {
  claim if result is :impossible { is_impossible(model, target, rules) }
  claim if result is :found(row) { model.is_row(row) and obeys(row, rules) }
  claim if result is :found(row) and model.has_target(target) { tries(row, target) }

  var steps_left = patience
  search(choices_for(model, target), rules, edit steps_left)
}

pub fn choices_for(model: Model, target: Target) -> Choices {
  var choices = Choices()
  for at, factor in model.factors {
    choices.push(factor.values.filter(value => suits(value, at, target)))
  }

  choices
}

fn suits(value: Value, input: Size, target: Target) -> Bool {
  if input == target.first.input { return value == target.first }
  if input == target.second.input { return value == target.second }
  value.is_valid or value == target.first
}

pub fn search(choices: Choices, rules: [Rule], edit steps_left: Int) -> Outcome {
  claim if result is :found(row) { is_among(row, choices) and obeys(row, rules) }
  claim if result is :impossible {
    every row: List<Value> { not (is_among(row, choices) and obeys(row, rules)) }
  }

  if choices.any(values => values.is_empty()) { return :impossible }
  row = choices.map(values => values[0])
  broken = rules.filter(rule => breaks(row, rule))

  // Taking the rule with the fewest ways out first finds a dead end before the search branches.
  rule = broken.min_by(rule => ways_out(choices, rule)) else return :found(row)
  if steps_left <= 0 { return :gave_up }
  steps_left -= 1

  for at, condition in rule.conditions {
    // Every good row meets all the conditions that have been tried so far.
    invariant every good: List<Value> {
      if is_among(good, choices) and obeys(good, rules) {
        every tried in 0..at { meets(good, rule.conditions[tried]) }
      }
    }

    outcome = search(without(choices, condition), rules, edit steps_left)
    if outcome is not :impossible { return outcome }
  }

  :impossible
}

fn without(choices: Choices, condition: [Int]) -> Choices {
  claim every row: List<Value> {
    is_among(row, result) == (is_among(row, choices) and not meets(row, condition))
  }

  choices.map(values => values.filter(value => not condition.has(value.part)))
}

// Counts the rule's conditions that can be struck out without leaving an input with no value.
fn ways_out(choices: Choices, rule: Rule) -> Int {
  rule.conditions.count(condition => {
    choices.all(values => values.any(value => not condition.has(value.part)))
  })
}
