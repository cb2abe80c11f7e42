// How inputs depend on each other through their conditions.
import ../planning/model { Condition }
import ./input { Input }

// By the id of its input. One that has an empty clause is lost, and never holds.
pub type Conditions = Map<Int, Condition>

pub fn condition_in(conditions: Conditions, input_id: Int) -> Condition {
  conditions.get(input_id) else []
}

pub fn is_about(clause: [Int], input: Input) -> Bool { clause.any(id => input.has_part(id)) }

// The inputs that cases can set. Each has an accepted value, and only depends on others of these.
pub fn plannable(inputs: [Input], conditions: Conditions) -> List<Input> {
  var planned: List<Input> = inputs
  loop {
    still = inputs.filter(input => {
      input.is_ready()
        and condition_in(conditions, input.id)
          .all(clause => planned.any(other => is_about(clause, other)))
    })

    if still == planned { return still }
    planned = still
  }
}

// The shortest series of inputs, from this one, in which each depends on the next, and the last on
// the first.
pub fn loop_from(start: Input, inputs: [Input], conditions: Conditions) -> List<Input>? {
  var paths: Deque<List<Input>> = Deque(), reached = Set<Int>()
  paths.push_back([start])
  while paths.pop_front() is some(path) {
    condition = condition_in(conditions, path[path.size - 1].id)
    for next in inputs.filter(input => condition.any(clause => is_about(clause, input))) {
      if next.id == start.id { return path }
      if reached.add(next.id) { paths.push_back(path + [next]) }
    }
  }

  none
}
