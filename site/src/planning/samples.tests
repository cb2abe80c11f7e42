// Small models for the planner's tests, and a way to list all of their rows.
import ./model { Clause, Factor, Model, Rule, Target, Value, absent_at }

type Few = Int where 0 <= it <= 3

// Bit `n` of `joined` makes value `n + 1` the other end of value `n`'s range, where it can be.
pub data InputSketch { extra_valid: Few, invalid: Few, risk: Few, joined: u8, worries: u8 }
pub data RuleSketch { clauses: List<(u8, u8)> }

// Value number `n` of input `i` belongs to the part `10 * i + n`.
pub fn model_of(valid_counts: [Int], rules: [List<Clause>] = [], invalid: Int = 0) -> Model {
  Model(
    List.filled_by(valid_counts.size, input => factor_of(input, valid_counts[input], invalid)),
    List.filled_by(rules.size, id => Rule { id, clauses: rules[id] }),
  )
}

fn factor_of(input: Int, valid: Int, invalid: Int) -> Factor {
  values = List.filled_by(valid + invalid, n => {
    Value { part: 10 * input + n, text: "{10 * input + n}", is_valid: n < valid }
  })

  Factor { id: input, name: "Input {input}", values }
}

// Any sketches give a model with one to five inputs, which is few enough to list every row.
pub fn sketched(first: InputSketch, others: [InputSketch], rules: [RuleSketch]) -> Model {
  inputs = [first] + others[..min(others.size, 4)]
  factors = List.filled_by(inputs.size, input => sketched_factor(input, inputs[input]))
  Model(factors, List.filled_by(min(rules.size, 8), id => {
    drawn = rules[id].clauses
    clauses = drawn[..min(drawn.size, 3)].map(((input, mask)) => {
      values = factors[input % factors.size].values
      low_ends = values.filter(value => value.text == "{value.part}")
      low_ends.map(value => value.part).filter(part => has_bit(mask, part % 10))
    })

    Rule { id, clauses: if clauses.is_empty() { [[0], [10]] } else { clauses } }
  }))
}

// The same model with conditions. Each clause is drawn as its input, another input and a mask of
// that one's parts. An input only names those of a lower rank, which keeps out loops in any order.
pub fn with_conditions(model: Model, clauses: [(u8, u8, u8)], ranks: u8) -> Model {
  var factors = model.factors
  for (one, other, mask) in clauses[..min(clauses.size, 6)] {
    ranked = [one % factors.size, other % factors.size].sorted_by(at => (has_bit(ranks, at), at))
    own = factors[ranked[0]].values.map(value => value.part)
    is_named = factors[ranked[1]].only_when.any(clause => own.has(clause[0]))
    if ranked[0] == ranked[1] or is_named { continue }
    parts = own.filter(part => has_bit(mask, part % 10))
    factors[ranked[1]].only_when.push(if parts.is_empty() { own[..1] } else { parts })
  }

  Model(factors, model.rules)
}

// The model, in which this input only applies when a row has one of the parts in each clause.
pub fn only_when(model: Model, input: Size, clauses: [Clause]) -> Model {
  var factors = model.factors
  factors[input].only_when = clauses
  Model(factors, model.rules)
}

// The two ends of a range have the low end's part, and so they share its rules and its risk.
fn sketched_factor(input: Int, sketch: InputSketch) -> Factor {
  var factor = factor_of(input, sketch.extra_valid + 1, max(sketch.invalid - 1, 0))
  for n in 0..factor.values.size {
    if n > 0 and has_bit(sketch.joined, n - 1) {
      low = copy factor.values[n - 1]
      is_alone = low.part == 10 * input + n - 1
      if is_alone and low.is_valid == factor.values[n].is_valid { factor.values[n].part = low.part }
    }

    is_worry = has_bit(sketch.worries, factor.values[n].part % 10)
    factor.values[n].risk = (sketch.risk + 1) * if is_worry { 3 } else { 1 }
  }

  factor
}

fn has_bit(mask: u8, n: Int) -> Bool { (Int(mask) >> n) & 1 == 1 }

// Rows that might have been run before the answers changed. Some break a rule, have two invalid
// values or are picked twice, and a pick of 255 gives one that lacks an input.
pub fn picked_rows(model: Model, picks: [(u8, u8)]) -> List<List<Value>> {
  rows = allowed_rows(model, [])
  picks[..min(picks.size, 12)].map(((high, low)) => {
    row = rows[(Int(high) * 256 + low) * 31 % rows.size]
    row[if low == 255 { 1 } else { 0 }..]
  })
}

pub fn target_of(model: Model, first: Int, second: Int) -> Target {
  Target {
    first: model.factors[first / 10].values[first % 10],
    second: model.factors[second / 10].values[second % 10],
  }
}

// Every row that no rule forbids, and that sets just the inputs which apply. This shares no code
// with the planner.
// A value of one of the `unsure` parts may or may not meet a clause about its input.
pub fn allowed_rows(model: Model, rules: [Rule], unsure: [Int] = []) -> List<List<Value>> {
  var rows: List<List<Value>> = [[]]
  for at, factor in model.factors {
    values = if factor.only_when.is_empty() {
      factor.values
    } else {
      factor.values + [absent_at(at)]
    }

    rows = rows.flat_map(row => values.map(value => row + [value]))
  }

  rows.filter(row => {
    parts = row.filter(value => value.presence == :known).map(value => value.part)
    unsure_inputs = row
      .filter(value => value.presence == :known and unsure.has(value.part))
      .map(value => value.input)
    at_most =
      parts + unsure_inputs.flat_map(at => model.factors[at].values.map(value => value.part))
    rules.all(rule => not has_some_of_each(parts, rule.clauses)) and row.all(value => {
      clauses = model.factors[value.input].only_when
      if value.presence == :known {
        has_some_of_each(at_most, clauses)
      } else {
        not has_some_of_each(parts, clauses)
      }
    })
  })
}

fn has_some_of_each(parts: [Int], clauses: [Clause]) -> Bool {
  clauses.all(clause => clause.any(part => parts.has(part)))
}

// Whether the row has both values, and no invalid value besides them.
pub fn has_cleanly(row: [Value], target: Target) -> Bool {
  others = row.filter(value => value != target.first and value != target.second)
  row.has(target.first) and row.has(target.second) and others.all(value => value.is_valid)
}
