// The rules and the conditions in one form, so that one search can deal with both.
import ./model {
  Clause, Factor, Model, Rule, Value, breaks, could_follow, could_meet, holds, meets, obeys,
}

// Something that one of a row's values can be.
pub type Term =
  | one_of(parts: List<Int>)
  // An unexplained number is neither one of some parts nor none of them.
  | none_of(input: Size, parts: List<Int>)
  | set(input: Size)
  | absent(input: Size)

pub fn Term.has(self, value: Value) -> Bool {
  match self {
    :one_of(parts) => value.is_in(parts)
    :none_of(input, parts) =>
      value.input == input and value.presence != :unexplained and not value.is_in(parts)
    :set(input) => value.input == input and value.is_set()
    :absent(input) => value.input == input and not value.is_set()
  }
}

pub type Source = rule(Rule) | condition(input: Size)

// No case may have a value for every one of the terms.
pub data Ban { source: Source, terms: List<Term> }

pub fn matches(row: [Value], term: Term) -> Bool { row.any(value => term.has(value)) }
pub fn hits(row: [Value], ban: Ban) -> Bool { ban.terms.all(term => matches(row, term)) }
pub fn avoids(row: [Value], bans: [Ban]) -> Bool { bans.all(ban => not hits(row, ban)) }

// The bans forbid just what the rules and the conditions do, and each names its true source.
pub spec fn are_bans_of(bans: [Ban], factors: [Factor], rules: [Rule]) -> Bool {
  (every ban in bans {
    is_stated(ban.source, factors, rules) and follows_from_source(ban, factors)
  })
    and every row: List<Value> {
      if is_drawn_from(row, factors) and avoids(row, bans) {
        obeys(row, rules) and every input in 0..factors.size { could_follow(row, input, factors) }
      }
    }
}

spec fn is_stated(source: Source, factors: [Factor], rules: [Rule]) -> Bool {
  match source {
    :rule(rule) => rules.has(rule)
    :condition(input) => input < factors.size and not factors[input].only_when.is_empty()
  }
}

spec fn follows_from_source(ban: Ban, factors: [Factor]) -> Bool {
  every row: List<Value> {
    if is_drawn_from(row, factors) and hits(row, ban) {
      match ban.source {
        :rule(rule) => breaks(row, rule)
        :condition(input) => not could_follow(row, input, factors)
      }
    }
  }
}

pub spec fn is_drawn_from(row: [Value], factors: [Factor]) -> Bool {
  row.size == factors.size and every at, value in row {
    value.input == at and match value.presence {
      :known => factors[at].values.has(value)
      :absent => not factors[at].only_when.is_empty()
      :unexplained => true
    }
  }
}

// The search never gives up on these.
pub spec fn are_few(bans: [Ban]) -> Bool { bans.size <= 7 and are_narrow(bans) }

pub spec fn are_narrow(bans: [Ban]) -> Bool {
  every ban in bans { ban.terms.size <= 3 }
}

// No more than seven rules, of no more than three inputs each. A condition counts as two rules if
// it names one input, and as three if it names two.
pub spec fn are_simple(factors: [Factor], rules: [Rule]) -> Bool {
  rules.size + factors.sum(factor => ban_count(factor)) <= 7
    and (every rule in rules { rule.clauses.size <= 3 })
    and every factor in factors { is_narrow(factor.only_when, factors) }
}

spec fn ban_count(factor: Factor) -> Int {
  if factor.only_when.is_empty() { 0 } else { factor.only_when.size + 1 }
}

spec fn is_narrow(condition: [Clause], factors: [Factor]) -> Bool {
  condition.size <= 2
    and every clause in condition { factors.count(factor => meets(factor.values, clause)) <= 1 }
}

pub fn bans_of(factors: [Factor], rules: [Rule]) -> List<Ban> {
  claim are_bans_of(result, factors, rules)
  claim if are_simple(factors, rules) { are_few(result) }

  var bans = rules.map(rule => ban_of(rule))
  for input in 0..factors.size {
    invariant bans.size == rules.size + factors[..input].sum(factor => ban_count(factor))
    invariant if are_simple(factors, rules) { are_narrow(bans) }

    bans.append(condition_bans(input, factors))
  }

  bans
}

fn ban_of(rule: Rule) -> Ban {
  claim result.source == :rule(rule) and result.terms.size == rule.clauses.size
  claim every row: List<Value> { hits(row, result) == breaks(row, rule) }

  Ban { source: :rule(rule), terms: rule.clauses.map(clause => Term.one_of(clause)) }
}

// The input can't be set while one of its clauses is unmet, or be absent while all are met.
fn condition_bans(input: Size, factors: [Factor]) -> List<Ban> {
  proved require input < factors.size
  claim result.size == ban_count(factors[input])
  claim if is_narrow(factors[input].only_when, factors) { are_narrow(result) }
  claim every ban in result {
    ban.source == :condition(input) and not factors[input].only_when.is_empty()
  }

  claim every row: List<Value> {
    if is_drawn_from(row, factors) { avoids(row, result) == could_follow(row, input, factors) }
  }

  condition = factors[input].only_when
  if condition.is_empty() { return [] }
  condition.map(clause => unwanted(input, clause, factors)) + [missing(input, condition)]
}

fn unwanted(input: Size, clause: [Int], factors: [Factor]) -> Ban {
  proved require input < factors.size
  claim result.source == :condition(input)
  claim result.terms.size == 1 + factors.count(factor => meets(factor.values, clause))
  claim every row: List<Value> {
    if is_drawn_from(row, factors) {
      hits(row, result) == (row[input].is_set() and not could_meet(row, clause, factors))
    }
  }

  var terms: List<Term> = [:set(input)]
  for at, factor in factors {
    invariant every term: Term {
      terms.has(term)
        == (term == :set(input) or any other in 0..at {
          meets(factors[other].values, clause) and term == :none_of(other, clause)
        })
    }

    if meets(factor.values, clause) { terms.push(:none_of(at, clause)) }
  }

  prove every row: List<Value> {
    if is_drawn_from(row, factors) {
      matches(row, :set(input)) == row[input].is_set() and every at in 0..factors.size {
        matches(row, :none_of(at, clause))
          == (row[at].presence != :unexplained and not row[at].is_in(clause))
      }
    }
  }

  prove every row: List<Value> {
    if is_drawn_from(row, factors) {
      every at in 0..factors.size {
        if row[at].is_in(clause) { meets(factors[at].values, clause) }
      }
    }
  }

  prove every at in 0..factors.size {
    if meets(factors[at].values, clause) { terms.has(:none_of(at, clause)) }
  }

  Ban { source: :condition(input), terms }
}

fn missing(input: Size, condition: [Clause]) -> Ban {
  claim result.source == :condition(input) and result.terms.size == 1 + condition.size
  claim every row: List<Value> {
    hits(row, result) == (matches(row, :absent(input)) and holds(condition, row))
  }

  Ban {
    source: :condition(input),
    terms: [Term.absent(input)] + condition.map(clause => Term.one_of(clause)),
  }
}

// So a row that the search finds can be a case.
pub proof fn avoiding_is_allowed(row: [Value], model: Model) {
  require model.could_be_row(row, []) and avoids(row, model.bans)
  claim model.allows(row)
}

// The bans that come of these inputs' conditions, and of those further up their chains.
pub fn bans_behind(inputs: [Size], model: Model) -> List<Ban> {
  claim every ban in result { model.bans.has(ban) }

  var behind: List<Size> = inputs
  var done = 0
  while done < behind.size {
    for clause in model.factors[behind[done]].only_when {
      for at, factor in model.factors {
        if not behind.has(at) and meets(factor.values, clause) { behind.push(at) }
      }
    }

    done += 1
  }

  model.bans.filter(ban => ban.source is :condition(input) and behind.has(input))
}

// Some of the rules, and the conditions of some of the inputs.
pub data Grounds { rules: List<Rule> = [], conditions: List<Size> = [] }

pub fn grounds_of(bans: [Ban]) -> Grounds {
  claim every rule: Rule {
    result.rules.has(rule) == any ban in bans { ban.source == :rule(rule) }
  }

  claim every input: Size {
    result.conditions.has(input) == any ban in bans { ban.source == :condition(input) }
  }

  var grounds = Grounds {}
  for ban in bans {
    match ban.source {
      :rule(rule) => grounds.rules.push(rule)
      :condition(input) => if not grounds.conditions.has(input) { grounds.conditions.push(input) }
    }
  }

  grounds
}

pub fn Grounds.count(self) -> Int { @rules.size + @conditions.size }
