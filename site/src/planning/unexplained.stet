// What numbers that nobody has explained could make possible. No rule is about such a number.
import ./model { Model, Target, Value, could_follow, obeys, tries }
import ./search { find_row, is_impossible }

// A row could have an unexplained number for this input, and still try the target.
pub fn is_open(input: Size, model: Model, target: Target) -> Bool {
  input < model.factors.size
    and not model.factors[input].unexplained.is_empty()
    and input != target.first.input
    and input != target.second.input
}

pub fn open_inputs(model: Model, target: Target) -> List<Size> {
  claim every input: Size { result.has(input) == is_open(input, model, target) }

  var open = List<Size>()
  for input in 0..model.factors.size {
    if is_open(input, model, target) { open.push(input) }
  }

  open
}

// The rules and conditions could allow the target if these inputs had numbers that nobody has
// explained.
pub spec fn would_allow(inputs: [Size], model: Model, target: Target) -> Bool {
  (every input in inputs { is_open(input, model, target) }) and any row: List<Value> {
    model.could_be_row(row, inputs)
      and tries(row, target)
      and obeys(row, model.rules)
      and every input in 0..row.size { could_follow(row, input, model.factors) }
  }
}

// Narrows the inputs down to those that it takes.
pub fn inputs_to_explain(target: Target, model: Model, patience: Int) -> List<Size> {
  proved require model.has_target(target)
  proved require not is_impossible(model, target, model.bans, open_inputs(model, target))
  claim would_allow(result, model, target)

  open = open_inputs(model, target)
  var needed = open
  for input in open {
    fewer = needed.filter(other => other != input)
    if find_row(model, target, model.bans, patience, open: fewer) is :found(_) { needed = fewer }
  }

  needed
}
