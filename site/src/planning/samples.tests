// Small models for the planner's tests, and a way to list all of their rows.
import ./model { Factor, Model, Rule, Target, Value }

type Few = Int where 0 <= it <= 3

// Bit `n` of `joined` makes value `n + 1` the other end of value `n`'s range, where it can be.
pub data InputSketch { extra_valid: Few, invalid: Few, risk: Few, joined: u8, worries: u8 }
pub data RuleSketch { conditions: List<(u8, u8)> }

// Value number `n` of input `i` belongs to the part `10 * i + n`.
pub fn model_of(valid_counts: [Int], rules: [List<List<Int>>] = [], invalid: Int = 0) -> Model {
  Model(
    List.filled_by(valid_counts.size, input => factor_of(input, valid_counts[input], invalid)),
    List.filled_by(rules.size, id => Rule { id, conditions: rules[id] }),
  )
}

fn factor_of(input: Int, valid: Int, invalid: Int) -> Factor {
  values = List.filled_by(valid + invalid, n => {
    Value { part: 10 * input + n, text: "{10 * input + n}", is_valid: n < valid }
  })

  Factor { id: input, name: "Input {input}", values }
}

// Any sketches give a model with one to five inputs, which is few enough to list every row.
pub fn sketched(first: InputSketch, others: [InputSketch], rules: [RuleSketch]) -> Model {
  inputs = [first] + others[..min(others.size, 4)]
  factors = List.filled_by(inputs.size, input => sketched_factor(input, inputs[input]))
  Model(factors, List.filled_by(min(rules.size, 8), id => {
    drawn = rules[id].conditions
    conditions = drawn[..min(drawn.size, 3)].map(((input, mask)) => {
      values = factors[input % factors.size].values
      low_ends = values.filter(value => value.text == "{value.part}")
      low_ends.map(value => value.part).filter(part => has_bit(mask, part % 10))
    })

    Rule { id, conditions: if conditions.is_empty() { [[0], [10]] } else { conditions } }
  }))
}

// The two ends of a range have the low end's part, and so they share its rules and its risk.
fn sketched_factor(input: Int, sketch: InputSketch) -> Factor {
  var factor = factor_of(input, sketch.extra_valid + 1, max(sketch.invalid - 1, 0))
  for n in 0..factor.values.size {
    if n > 0 and has_bit(sketch.joined, n - 1) {
      low = copy factor.values[n - 1]
      is_alone = low.part == 10 * input + n - 1
      if is_alone and low.is_valid == factor.values[n].is_valid { factor.values[n].part = low.part }
    }

    is_worry = has_bit(sketch.worries, factor.values[n].part % 10)
    factor.values[n].risk = (sketch.risk + 1) * if is_worry { 3 } else { 1 }
  }

  factor
}

fn has_bit(mask: u8, n: Int) -> Bool { (Int(mask) >> n) & 1 == 1 }

// Rows that might have been run before the answers changed. Some break a rule, have two invalid
// values or are picked twice, and a pick of 255 gives one that lacks an input.
pub fn picked_rows(model: Model, picks: [(u8, u8)]) -> List<List<Value>> {
  rows = allowed_rows(model, [])
  picks[..min(picks.size, 12)].map(((high, low)) => {
    row = rows[(Int(high) * 256 + low) * 31 % rows.size]
    row[if low == 255 { 1 } else { 0 }..]
  })
}

pub fn target_of(model: Model, first: Int, second: Int) -> Target {
  Target {
    first: model.factors[first / 10].values[first % 10],
    second: model.factors[second / 10].values[second % 10],
  }
}

// Every row that no rule forbids. This shares no code with the planner.
pub fn allowed_rows(model: Model, rules: [Rule]) -> List<List<Value>> {
  var rows: List<List<Value>> = [[]]
  for factor in model.factors {
    rows = rows.flat_map(row => factor.values.map(value => row + [value]))
  }

  rows.filter(row => {
    parts = row.map(value => value.part)
    rules.all(rule => rule.conditions.any(condition => condition.all(part => not parts.has(part))))
  })
}

// Whether the row has both values, and no invalid value besides them.
pub fn has_cleanly(row: [Value], target: Target) -> Bool {
  others = row.filter(value => value != target.first and value != target.second)
  row.has(target.first) and row.has(target.second) and others.all(value => value.is_valid)
}
