// The rules and the conditions in one form, so that one search can deal with both.
import ./model { Factor, Model, Rule, Value, meets }

// Something that one of a row's values can be.
pub type Clause =
  | one_of(parts: List<Int>)
  // An unexplained number is neither one of some parts nor none of them.
  | none_of(input: Size, parts: List<Int>)
  | set(input: Size)
  | absent(input: Size)

pub fn Clause.has(self, value: Value) -> Bool {
  match self {
    :one_of(parts) => value.is_in(parts)
    :none_of(input, parts) =>
      value.input == input and value.presence != :unexplained and not value.is_in(parts)
    :set(input) => value.input == input and value.is_set()
    :absent(input) => value.input == input and not value.is_set()
  }
}

pub type Source = rule(Rule) | condition(input: Size)

// No case may have a value for every one of the clauses.
pub data Ban { source: Source, clauses: List<Clause> }

pub fn matches(row: [Value], clause: Clause) -> Bool { row.any(value => clause.has(value)) }
pub fn hits(row: [Value], ban: Ban) -> Bool { ban.clauses.all(clause => matches(row, clause)) }
pub fn avoids(row: [Value], bans: [Ban]) -> Bool { bans.all(ban => not hits(row, ban)) }

pub fn bans_of(factors: [Factor], rules: [Rule]) -> List<Ban> {
  var bans = rules.map(rule => ban_of(rule))
  for input in 0..factors.size { bans.append(condition_bans(input, factors)) }

  bans
}

fn ban_of(rule: Rule) -> Ban {
  Ban { source: :rule(rule), clauses: rule.conditions.map(parts => Clause.one_of(parts)) }
}

// The input can't be set while one of its clauses is unmet, or be absent while all are met.
fn condition_bans(input: Size, factors: [Factor]) -> List<Ban> {
  condition = factors[input].only_when
  if condition.is_empty() { return [] }
  condition.map(parts => unwanted(input, parts, factors)) + [missing(input, condition)]
}

fn unwanted(input: Size, parts: [Int], factors: [Factor]) -> Ban {
  var clauses: List<Clause> = [:set(input)]
  for at, factor in factors {
    if meets(factor.values, parts) { clauses.push(:none_of(at, parts)) }
  }

  Ban { source: :condition(input), clauses }
}

fn missing(input: Size, condition: [List<Int>]) -> Ban {
  Ban {
    source: :condition(input),
    clauses: [Clause.absent(input)] + condition.map(parts => Clause.one_of(parts)),
  }
}

// The bans that come of these inputs' conditions, and of those further up their chains.
pub fn bans_behind(inputs: [Size], model: Model) -> List<Ban> {
  claim every ban in result { model.bans.has(ban) }

  var behind: List<Size> = inputs
  var done = 0
  while done < behind.size {
    for clause in model.factors[behind[done]].only_when {
      for at, factor in model.factors {
        if not behind.has(at) and meets(factor.values, clause) { behind.push(at) }
      }
    }

    done += 1
  }

  model.bans.filter(ban => ban.source is :condition(input) and behind.has(input))
}

// Some of the rules, and the conditions of some of the inputs.
pub data Grounds { rules: List<Rule> = [], conditions: List<Size> = [] }

pub fn grounds_of(bans: [Ban]) -> Grounds {
  var grounds = Grounds {}
  for ban in bans {
    match ban.source {
      :rule(rule) => grounds.rules.push(rule)
      :condition(input) => if not grounds.conditions.has(input) { grounds.conditions.push(input) }
    }
  }

  grounds
}

pub fn Grounds.count(self) -> Int { @rules.size + @conditions.size }
