// What the planner knows about a feature: the concrete values that each input can take, and the
// combinations that can't occur. The words that the claims are written in are defined here.
import json { Json }
import ./bans { Ban, are_bans_of, are_few, are_simple, bans_of }

// A case has a known value for each input that applies, and any other is absent. The search also
// tries a number that nobody has explained, to see what an explanation could allow.
pub type Presence = known | absent | unexplained

// One concrete thing to enter, such as "Express" or "49.99".
pub data Value {
  // Its position among all of the model's values.
  index: Size = 0,
  // Its input's position in the model.
  input: Size = 0,
  // The id of the option or the range that it stands for. Rules refer to these.
  part: Int,
  text: Text,
  // What the feature is said to do with it, if anything was said.
  behavior: Text = "",
  is_valid: Bool = true,
  risk: Int = 1,
  presence: Presence = :known,
}

// This only holds an input's place in a row. It's not one of the model's values.
pub fn absent_at(input: Size) -> Value {
  Value { input, part: 0, text: "doesn't apply", risk: 0, presence: :absent }
}

pub fn unexplained_at(input: Size) -> Value {
  Value { input, part: 0, text: "", risk: 0, presence: :unexplained }
}

pub fn Value.is_set(self) -> Bool { @presence != :absent }
pub fn Value.is_in(self, parts: [Int]) -> Bool { @presence == :known and parts.has(@part) }

// The ids of some parts of one input, as in "Country is Canada or Germany". A case meets the clause
// if it has a value from any of them. Rules and conditions are both made of clauses.
pub type Clause = List<Int>

// A combination that can't occur. A case breaks the rule if it meets every clause.
pub data Rule { key id: Int, clauses: List<Clause>, reason: Text = "" }

// Saved work keeps the name that the field had before there were conditions.
pub Rule is Json { clauses as "conditions" }

// When an input applies. The clauses are about other inputs, and the condition holds if a case
// meets every one. So an input that has no clauses always applies.
pub type Condition = List<Clause>

// `unexplained` names the input's unknown ranges and gaps, as in "10 or more". They have no values.
pub data Factor {
  id: Int,
  name: Text,
  values: List<Value>,
  unexplained: List<Text> = [],
  only_when: Condition = [],
}

pub type Model {
  pub readonly factors: List<Factor>,
  pub readonly rules: List<Rule>,
  pub readonly bans: List<Ban>,
}
  claim are_bans_of(@bans, @factors, @rules)
  claim if are_simple(@factors, @rules) { are_few(@bans) }
  claim every at, factor in @factors {
    every value in factor.values { value.input == at and value.presence == :known }
  }

// Fills in each value's `index` and `input`.
pub fn Model.new(factors: [Factor], rules: [Rule]) -> Model {
  claim result.rules == rules and result.factors.size == factors.size
  claim every input, factor in factors { is_renumbered(result.factors[input], factor) }

  var numbered = List<Factor>(), start = 0
  for input, factor in factors {
    values = List.filled_by(factor.values.size, at => {
      Value { ..factor.values[at], index: start + at, input, presence: :known }
    })

    start += values.size
    numbered.push(Factor { ..factor, values })
  }

  Model { bans: bans_of(numbered, rules), factors: numbered, rules }
}

pub spec fn is_renumbered(numbered: Factor, given: Factor) -> Bool {
  numbered.id == given.id
    and numbered.name == given.name
    and numbered.unexplained == given.unexplained
    and numbered.only_when == given.only_when
    and numbered.values.size == given.values.size
    and every at, value in numbered.values {
      value
        == Value { ..given.values[at], index: value.index, input: value.input, presence: :known }
    }
}

// Something that a case ought to try. It's a pair of values, or one value if both are the same.
pub data Target { first: Value, second: Value }

pub fn meets(row: [Value], clause: [Int]) -> Bool { row.any(value => value.is_in(clause)) }

pub fn breaks(row: [Value], rule: Rule) -> Bool { rule.clauses.all(clause => meets(row, clause)) }

pub fn obeys(row: [Value], rules: [Rule]) -> Bool { rules.all(rule => not breaks(row, rule)) }

pub fn holds(condition: [Clause], row: [Value]) -> Bool {
  condition.all(clause => meets(row, clause))
}

// The row breaks no rule, and sets each input exactly when its condition holds.
pub fn Model.allows(self, row: [Value]) -> Bool {
  row.size == @factors.size
    and obeys(row, @rules)
    and every at, factor in @factors { row[at].is_set() == holds(factor.only_when, row) }
}

// The row sets this input exactly when its condition holds, for all that anyone knows.
pub spec fn could_follow(row: [Value], input: Size, factors: [Factor]) -> Bool {
  if row[input].is_set() {
    every clause in factors[input].only_when { could_meet(row, clause, factors) }
  } else {
    not holds(factors[input].only_when, row)
  }
}

// Nobody knows whether an unexplained number meets a clause about its input.
pub spec fn could_meet(row: [Value], clause: [Int], factors: [Factor]) -> Bool {
  meets(row, clause) or any at, factor in factors {
    row[at].presence == :unexplained and meets(factor.values, clause)
  }
}

// Whether it's one of that input's values, or its absence if it has a condition.
pub fn Model.offers(self, input: Size, value: Value) -> Bool {
  @factors[input].values.has(value)
    or (not @factors[input].only_when.is_empty() and value == absent_at(input))
}

// Whether the row has exactly one thing for each input, in order.
pub fn Model.is_row(self, row: [Value]) -> Bool {
  claim result == (row.size == @factors.size and every at in 0..row.size { @offers(at, row[at]) })

  if row.size != @factors.size { return false }
  for at, value in row {
    if not @offers(at, value) { return false }
  }

  true
}

// The same, except that the `open` inputs may have unexplained numbers.
pub spec fn Model.could_be_row(self, row: [Value], open: [Size]) -> Bool {
  row.size == @factors.size and every at, value in row {
    @offers(at, value) or (open.has(at) and value == unexplained_at(at))
  }
}

pub spec fn Model.has_distinct_ids(self) -> Bool {
  every later in 0..@factors.size {
    every earlier in 0..later { @factors[earlier].id != @factors[later].id }
  }
}

pub fn Model.has_conditions(self) -> Bool {
  @factors.any(factor => not factor.only_when.is_empty())
}

pub fn Model.values(self) -> List<Value> { @factors.flat_map(factor => factor.values) }

// Unexplained numbers get no case, so they have no say in this.
pub fn Model.has_same_cases(self, other: Model) -> Bool {
  @rules == other.rules
    and @factors.map(it => Factor { ..it, unexplained: [] })
      == other.factors.map(it => Factor { ..it, unexplained: [] })
}

// Every value by itself, and every pair of valid values from different inputs.
pub fn Model.targets(self) -> List<Target> {
  claim is_complete(result, self)
  claim every target in result { @has_target(target) }

  var targets = @values().map(value => Target { first: value, second: value })
  for later in 0..@factors.size {
    for earlier in 0..later { targets.append(pairs_of(@factors[earlier], @factors[later])) }
  }

  targets
}

pub spec fn Model.has_target(self, target: Target) -> Bool {
  @has_value(target.first)
    and @has_value(target.second)
    and (target.first == target.second
      or (target.first.input < target.second.input
        and target.first.is_valid
        and target.second.is_valid))
}

pub spec fn Model.has_value(self, value: Value) -> Bool {
  value.input < @factors.size and @factors[value.input].values.has(value)
}

pub spec fn is_complete(targets: [Target], model: Model) -> Bool {
  (every factor in model.factors {
    every value in factor.values { targets.has(Target { first: value, second: value }) }
  })
    and every later in 0..model.factors.size {
      every earlier in 0..later {
        has_pairs(targets, model.factors[earlier], model.factors[later])
      }
    }
}

spec fn has_pairs(targets: [Target], one: Factor, other: Factor) -> Bool {
  every first in one.values {
    every second in other.values {
      if first.is_valid and second.is_valid { targets.has(Target { first, second }) }
    }
  }
}

fn pairs_of(one: Factor, other: Factor) -> List<Target> {
  claim has_pairs(result, one, other)
  claim every pair in result {
    one.values.has(pair.first)
      and other.values.has(pair.second)
      and pair.first.is_valid
      and pair.second.is_valid
  }

  var pairs = List<Target>()
  for first in one.values {
    for second in other.values {
      if first.is_valid and second.is_valid { pairs.push(Target { first, second }) }
    }
  }

  pairs
}

pub fn Target.is_pair(self) -> Bool { @first != @second }

// A row doesn't try a target if some other value in it is invalid, since the feature may turn the
// row down before it looks at the target.
pub fn tries(row: [Value], target: Target) -> Bool {
  row.get(target.first.input) == target.first
    and row.get(target.second.input) == target.second
    and row.all(value => value.is_valid or value == target.first)
}
