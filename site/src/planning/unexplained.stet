// What numbers that nobody has explained could make possible. No rule is about such a number, so a
// row that had one for some input would break none of the rules that mention that input.
import ./model { Factor, Model, Rule, Target, meets }
import ./search { are_few, find_row, is_impossible }

// A row could have an unexplained number for this input, and still try the target.
pub fn is_open(input: Size, model: Model, target: Target) -> Bool {
  input < model.factors.size
    and not model.factors[input].unexplained.is_empty()
    and input != target.first.input
    and input != target.second.input
}

fn open_inputs(model: Model, target: Target) -> List<Size> {
  claim every input: Size { result.has(input) == is_open(input, model, target) }

  var open = List<Size>()
  for input in 0..model.factors.size {
    if is_open(input, model, target) { open.push(input) }
  }

  open
}

fn mentions(rule: Rule, factor: Factor) -> Bool {
  rule.conditions.any(condition => meets(factor.values, condition))
}

// The rules that a row could still break if it had unexplained numbers for these inputs.
pub fn rules_despite(inputs: [Size], model: Model) -> List<Rule> {
  model.rules.filter(rule => not inputs.any(input => mentions(rule, model.factors[input])))
}

// No explanation would get a row with the target around this rule.
pub spec fn is_firm(rule: Rule, model: Model, target: Target) -> Bool {
  every input, factor in model.factors {
    if is_open(input, model, target) { not mentions(rule, factor) }
  }
}

pub fn firm_rules(model: Model, target: Target) -> List<Rule> {
  claim every rule in result { model.rules.has(rule) and is_firm(rule, model, target) }
  claim if are_few(model.rules) { are_few(result) }

  rules_despite(open_inputs(model, target), model)
}

// The rules would allow the target if these inputs had numbers that nobody has explained.
pub spec fn would_allow(inputs: [Size], model: Model, target: Target) -> Bool {
  (every input in inputs { is_open(input, model, target) })
    and not is_impossible(model, target, rules_despite(inputs, model))
}

// Narrows the inputs down to those that it takes.
pub fn inputs_to_explain(target: Target, model: Model, patience: Int) -> List<Size> {
  proved require model.has_target(target)
  proved require not is_impossible(model, target, firm_rules(model, target))
  claim would_allow(result, model, target)

  open = open_inputs(model, target)
  var needed = open
  for input in open {
    fewer = needed.filter(other => other != input)
    if find_row(model, target, rules_despite(fewer, model), patience) is :found(_) {
      needed = fewer
    }
  }

  needed
}
