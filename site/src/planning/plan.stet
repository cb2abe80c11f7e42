// A list of cases, and an account of every pair. The rules of SPEC.md are claims on these types.
// Whatever proposes the cases needs no proof, since a row only gets in here if it's sound.
import ./bans { Ban, Grounds, are_few, bans_behind, grounds_of }
import ./model {
  Clause, Model, Target, Value, could_follow, holds, is_complete, meets, obeys, tries,
  unexplained_at,
}
import ./search { choices_for, find_row, is_impossible, rules_out }
import ./unexplained { inputs_to_explain, open_inputs, would_allow }

// An ordinary case has no invalid value, and an error case has one.
pub type Case { pub readonly values: List<Value> }
  claim @values.count(value => not value.is_valid) <= 1

// The invalid value, if this is an error case.
pub fn Case.fault(self) -> Value? {
  claim match result {
    none => every value in @values { value.is_valid }
    some(fault) =>
      @values.has(fault) and not fault.is_valid and @values.count(value => not value.is_valid) == 1
  }

  @values.first_where(value => not value.is_valid)
}

pub type Status =
  | covered(first_case: Size)
  | impossible(because: Grounds)
  // No case can try it, but the rules would allow it with these inputs' unexplained numbers.
  | unexplained(inputs: List<Size>)
  // No case tries it, and it wasn't shown to be impossible.
  | uncovered

pub data Entry { target: Target, status: Status }

pub type Plan {
  pub readonly model: Model,
  pub readonly cases: List<Case>,
  pub readonly entries: List<Entry>,
}
  // No case breaks a rule or a condition. That goes for the error cases too.
  claim every case in @cases { @model.is_row(case.values) and @model.allows(case.values) }
  // Every value and every pair has an entry, and what the entry says is true.
  claim is_complete(@entries.map(entry => entry.target), @model)
  claim every entry in @entries { @model.has_target(entry.target) }
  claim every entry in @entries { is_true(entry.status, entry.target, @model, @cases) }

spec fn is_true(status: Status, target: Target, model: Model, cases: [Case]) -> Bool {
  match status {
    :covered(at) => at < cases.size
      and tries(cases[at].values, target)
      and every before in 0..at { not tries(cases[before].values, target) }
    :impossible(because) => are_enough(because, model, target)
    :unexplained(inputs) => no_case_could_try(target, model) and would_allow(inputs, model, target)
    :uncovered => every case in cases { not tries(case.values, target) }
  }
}

spec fn no_case_could_try(target: Target, model: Model) -> Bool {
  every row: List<Value> {
    not (model.is_row(row) and model.allows(row) and tries(row, target))
  }
}

// These rules and conditions were all stated, and they're enough to rule the target out, whatever
// is explained.
spec fn are_enough(grounds: Grounds, model: Model, target: Target) -> Bool {
  (every rule in grounds.rules { model.rules.has(rule) })
    and (every input in grounds.conditions {
      input < model.factors.size and not model.factors[input].only_when.is_empty()
    })
    and every row: List<Value> {
      if model.could_be_row(row, open_inputs(model, target)) and tries(row, target) {
        not obeys(row, grounds.rules)
          or any input in grounds.conditions { not could_follow(row, input, model.factors) }
      }
    }
}

// One search didn't rule the target out, or the other couldn't tell what an explanation would do.
pub spec fn is_in_doubt(target: Target, model: Model, patience: Int) -> Bool {
  find_row(model, target, model.bans, patience) is not :impossible
    or ((patience < 2000 or not are_few(model.bans))
      and find_row(model, target, model.bans, patience, open: open_inputs(model, target))
        is :gave_up)
}

pub fn Plan.new(take model: Model, proposed: [List<Value>], patience: Int) -> Plan {
  claim result.model == old model
  claim result.cases.map(case => case.values) == proposed.filter(row => is_sound(row, old model))
  claim every entry in result.entries {
    if entry.status is :uncovered { is_in_doubt(entry.target, result.model, patience) }
  }

  var cases = List<Case>()
  for row in proposed {
    if is_sound(row, model) { cases.push(Case { values: row }) }
  }

  entries = model.targets().map(target => {
    Entry { target, status: status_of(target, model, cases, patience) }
  })

  Plan { model, cases, entries }
}

pub fn is_sound(row: [Value], model: Model) -> Bool {
  model.is_row(row) and model.allows(row) and row.count(value => not value.is_valid) <= 1
}

fn status_of(target: Target, model: Model, cases: [Case], patience: Int) -> Status {
  proved require model.has_target(target)
  claim is_true(result, target, model, cases)
  claim if result is :uncovered { is_in_doubt(target, model, patience) }

  if cases.find_where(case => tries(case.values, target)) is some(at) { return :covered(at) }
  if find_row(model, target, model.bans, patience) is not :impossible { return :uncovered }
  prove every row: List<Value> {
    not (model.is_row(row) and model.allows(row) and tries(row, target))
  }

  match find_row(model, target, model.bans, patience, open: open_inputs(model, target)) {
    :impossible => :impossible(grounds_for(target, model, patience))
    :found(_) => :unexplained(inputs_to_explain(target, model, patience))
    :gave_up => :uncovered
  }
}

fn grounds_for(target: Target, model: Model, patience: Int) -> Grounds {
  proved require is_impossible(model, target, model.bans, open_inputs(model, target))
  claim are_enough(result, model, target)

  grounds_of(bans_to_blame(target, model, patience))
}

// Narrows the bans down to a few that a person can check.
fn bans_to_blame(target: Target, model: Model, patience: Int) -> List<Ban> {
  proved require is_impossible(model, target, model.bans, open_inputs(model, target))
  claim every ban in result { model.bans.has(ban) }
  claim is_impossible(model, target, result, open_inputs(model, target))

  choices = choices_for(model, target, open_inputs(model, target))
  for ban in model.bans {
    if rules_out(choices, [ban], patience) { return [ban] }
  }

  // Conditions make a great many pairs impossible, and few of the bans have to do with any one.
  near = bans_behind([target.first.input, target.second.input], model)
  suspected = if rules_out(choices, near, patience) { near } else { model.bans }
  var blamed = suspected
  for ban in suspected {
    fewer = blamed.filter(other => other != ban)
    if rules_out(choices, fewer, patience) { blamed = fewer }
  }

  blamed
}

// The first rule of SPEC.md, in its own words: any two valid values of different inputs meet in an
// ordinary case, or meet in no row that the model allows, or are listed as uncovered.
pub proof fn every_pair_is_accounted_for(plan: Plan, first: Value, second: Value) {
  require first.is_valid and second.is_valid
  require first.input < second.input < plan.model.factors.size
  require plan.model.factors[first.input].values.has(first)
  require plan.model.factors[second.input].values.has(second)
  claim (any case in plan.cases { is_ordinary_with(case.values, first, second) })
    or (every row: List<Value> {
      if plan.model.is_row(row) and is_ordinary_with(row, first, second) {
        not plan.model.allows(row)
      }
    })
    or plan.entries.has(Entry { target: Target { first, second }, status: :uncovered })

  target = Target { first, second }
  prove every row: List<Value> {
    if plan.model.is_row(row) { tries(row, target) == is_ordinary_with(row, first, second) }
  }

  prove any entry in plan.entries { entry.target == target }
  if plan.entries.first_where(entry => entry.target == target) is some(entry) {
    prove is_true(entry.status, target, plan.model, plan.cases)
  }
}

spec fn is_ordinary_with(row: [Value], first: Value, second: Value) -> Bool {
  row.has(first) and row.has(second) and every value in row { value.is_valid }
}

// Its harm: nothing is called impossible that an explanation could make possible. The row has any
// number at all for an input that has unexplained ones, and it still can't occur.
pub proof fn no_explanation_allows_the_impossible(plan: Plan, entry: Entry, row: List<Value>) {
  require plan.entries.has(entry) and entry.status is :impossible(_)
  require row.size == plan.model.factors.size and tries(row, entry.target)
  require every at, factor in plan.model.factors {
    plan.model.offers(at, row[at])
      or (not factor.unexplained.is_empty() and is_number_for(at, row[at], plan.model))
  }

  claim not plan.model.allows(row)

  // With those numbers left unexplained, it breaks one of the rules or conditions that are named.
  vague = List.filled_by(row.size, at => if plan.model.offers(at, row[at]) {
    row[at]
  } else {
    unexplained_at(at)
  })

  prove tries(vague, entry.target)
  prove plan.model.could_be_row(vague, open_inputs(plan.model, entry.target))
  prove every clause: Clause {
    if meets(vague, clause) { meets(row, clause) }
  }

  if entry.status is :impossible(because) and plan.model.allows(row) {
    prove obeys(vague, because.rules)
    prove every factor in plan.model.factors {
      every clause in factor.only_when {
        every at in 0..row.size {
          if row[at].is_in(clause) {
            vague[at].is_in(clause)
              or (vague[at].presence == :unexplained
                and meets(plan.model.factors[at].values, clause))
          }
        }
      }
    }

    prove every at in 0..row.size {
      vague[at].is_set() == holds(plan.model.factors[at].only_when, row)
    }

    prove every input in because.conditions { could_follow(vague, input, plan.model.factors) }
  }
}

// It may turn out to meet any clause about its own input, and no other.
spec fn is_number_for(input: Size, value: Value, model: Model) -> Bool {
  value.input == input and value.presence == :known and every factor in model.factors {
    every clause in factor.only_when {
      if clause.has(value.part) { meets(model.factors[input].values, clause) }
    }
  }
}

// The second rule, without the planner's own words: for every case and every rule, there's a
// clause of the rule that nothing entered in the case is in.
pub proof fn no_case_asks_for_the_impossible(plan: Plan) {
  claim every case in plan.cases {
    every rule in plan.model.rules {
      any clause in rule.clauses {
        every value in case.values { value.presence == :absent or not clause.has(value.part) }
      }
    }
  }
}

// No case asks for a field that isn't shown, or leaves out one that is. So an error case's invalid
// value is in a field that she can get to.
pub proof fn every_case_sets_just_what_applies(plan: Plan, case: Case, input: Size) {
  require plan.cases.has(case) and input < plan.model.factors.size

  spec applies = every clause in plan.model.factors[input].only_when {
    any value in case.values { value.presence != :absent and clause.has(value.part) }
  }

  claim if applies {
    plan.model.factors[input].values.has(case.values[input])
  } else {
    case.values[input].presence == :absent and case.values[input].is_valid
  }
}

// The third rule, as its harm: no case has two invalid values, so neither can hide the other.
pub proof fn no_failure_is_hidden(case: Case, one: Size, other: Size) {
  require one < other < case.values.size
  claim case.values[one].is_valid or case.values[other].is_valid
}
