// Small models for the planner's tests, and a way to list all of their rows.
import ./model { Factor, Model, Rule, Target, Value }

type Few = Int where 0 <= it <= 3

pub data InputSketch { extra_valid: Few, invalid: Few, risk: Few }
pub data RuleSketch { conditions: List<(u8, u8)> }

// Value number `n` of input `i` belongs to the part `10 * i + n`.
pub fn model_of(valid_counts: [Int], rules: [List<List<Int>>] = [], invalid: Int = 0) -> Model {
  Model(
    factors_of(valid_counts.map(count => (count, invalid, 1))),
    List.filled_by(rules.size, id => Rule { id, conditions: rules[id] }),
  )
}

// Any sketches give a model with one to five inputs, which is few enough to list every row.
pub fn sketched(first: InputSketch, others: [InputSketch], rules: [RuleSketch]) -> Model {
  inputs = [first] + others[..min(others.size, 4)]
  shapes = inputs.map(input => (input.extra_valid + 1, input.invalid / 2, input.risk + 1))
  factors = factors_of(shapes)
  Model(factors, List.filled_by(min(rules.size, 8), id => {
    drawn = rules[id].conditions
    conditions = drawn[..min(drawn.size, 3)].map(((input, mask)) => {
      values = factors[input % factors.size].values
      values.filter(value => (Int(mask) >> (value.part % 10)) & 1 == 1).map(value => value.part)
    })

    Rule { id, conditions: if conditions.is_empty() { [[0], [10]] } else { conditions } }
  }))
}

fn factors_of(shapes: [(Int, Int, Int)]) -> List<Factor> {
  var factors = List<Factor>()
  for input, (valid, invalid, risk) in shapes {
    var values = List<Value>()
    for n in 0..valid + invalid {
      part = 10 * input + n
      values.push(Value { part, text: "{part}", is_valid: n < valid, risk })
    }

    factors.push(Factor { id: input, name: "Input {input}", values })
  }

  factors
}

pub fn target_of(model: Model, first: Int, second: Int) -> Target {
  Target {
    first: model.factors[first / 10].values[first % 10],
    second: model.factors[second / 10].values[second % 10],
  }
}

// Every row that no rule forbids. This shares no code with the planner.
pub fn allowed_rows(model: Model, rules: [Rule]) -> List<List<Value>> {
  var rows: List<List<Value>> = [[]]
  for factor in model.factors {
    rows = rows.flat_map(row => factor.values.map(value => row + [value]))
  }

  rows.filter(row => {
    parts = row.map(value => value.part)
    rules.all(rule => rule.conditions.any(condition => condition.all(part => not parts.has(part))))
  })
}

// Whether the row has both values, and no invalid value besides them.
pub fn has_cleanly(row: [Value], target: Target) -> Bool {
  others = row.filter(value => value != target.first and value != target.second)
  row.has(target.first) and row.has(target.second) and others.all(value => value.is_valid)
}
