// All that has been said about one feature.
import json { Json }
import unicode
import ../planning/model { Clause, Condition, Rule, Value, breaks, holds, meets, obeys }
import ./amounts { Scale }
import ./conditions { Conditions, condition_in, is_about, loop_from }
import ./input { Input, Stakes }
import ./part { Part, Verdict }
import ./ranges { Range, Span }

pub table Kind | label: Str         | hint: Str {
  choice       | "A choice"         | "such as a plan, a browser or a role"
  switch       | "Yes or no"        | "such as a setting or a checkbox"
  number       | "A number"         | "such as a price, an age or a quantity"
  length       | "A length of text" | "such as a password or a comment"
}

// A question that stays open until the person says that there's nothing more to add.
pub type Topic = values(input: Int) | rejects(input: Int) | inputs | conditions | rules | risks
pub Topic is Json

// Inputs, parts and rules all take their ids from `next_id`, so an id is never used twice.
pub type Feature {
  pub name: Text,
  pub readonly inputs: List<Input> = [],
  pub readonly rules: List<Rule> = [],
  pub readonly conditions: Conditions = Map(),
  pub settled: List<Topic> = [],
  // This is only true of older work, until it's been `upgraded`.
  pub predates_conditions: Bool = true,
  pub readonly next_id: Int = 1,
}
  claim every input in @inputs { input.has_distinct_ids() and input.has_ids_below(@next_id) }
  // allow(slow-guard): These are typed in by hand, so there are few.
  claim every later in 0..@inputs.size {
    every earlier in 0..later { @inputs[earlier].shares_no_id_with(@inputs[later]) }
  }
  // allow(slow-guard): These are typed in by hand, so there are few.
  claim every rule in @rules {
    rule.id < @next_id and every input in @inputs { not input.uses_id(rule.id) }
  }
  // allow(slow-guard): These are typed in by hand, so there are few.
  claim every later in 0..@rules.size {
    every earlier in 0..later { @rules[earlier].id != @rules[later].id }
  }
  // Nor does an id come back once it's been removed, since a result may still refer to it.
  claim every method {
    @next_id >= old @next_id and every id: Int {
      if is_used(id, @inputs, @rules) and not is_used(id, old @inputs, old @rules) {
        id >= old @next_id
      }
    }
  }
  // Only a new rule forbids anything new, whatever is removed or changed.
  claim every method except [add_rule] {
    every row: List<Value> {
      if obeys(row, old @rules) { obeys(row, @rules) }
    }
  }
  // What was ruled out stays ruled out for as long as its values are tested.
  claim every method except [remove_rule] {
    every row: List<Value> {
      if is_tested(row, old @inputs) and is_tested(row, @inputs) and obeys(row, @rules) {
        obeys(row, old @rules)
      }
    }
  }
  // Only she changes when an input applies, for as long as the values in question are tested.
  claim every method except [set_condition] {
    every input in @inputs {
      every row: List<Value> {
        if is_tested(row, old @inputs) and is_tested(row, @inputs) {
          holds(condition_in(@conditions, input.id), row)
            == holds(condition_in(old @conditions, input.id), row)
        }
      }
    }
  }

pub Feature is Json

pub fn Feature.new(name: Str) -> Feature { Feature { name, predates_conditions: false } }

spec fn is_used(id: Int, inputs: [Input], rules: [Rule]) -> Bool {
  (any input in inputs { input.uses_id(id) }) or any rule in rules { rule.id == id }
}

spec fn is_tested(row: [Value], inputs: [Input]) -> Bool {
  every value in row { not value.is_set() or has_tested(inputs, value.part) }
}

spec fn has_tested(inputs: [Input], id: Int) -> Bool {
  any input in inputs { input.tests(id) }
}

fn Feature.new_id(edit self) -> Int {
  @next_id += 1
  @next_id - 1
}

pub fn Feature.input(self, id: Int) -> read Input? { @inputs.first_where(input => input.id == id) }

fn Feature.position_of(self, input_id: Int) -> Size? {
  @inputs.find_where(input => input.id == input_id)
}

// Says why an input can't have this name, if it can't. `except` is the input that's being renamed.
pub fn Feature.objection_to_name(self, name: Str, except: Int? = none) -> Text? {
  if name.is_empty() { return "Give it a name first." }
  key = unicode.name_key(name)
  is_taken = @inputs.any(input => some(input.id) != except and unicode.name_key(input.name) == key)
  if is_taken { "There's already an input called {name}." } else { none }
}

pub fn Feature.settle(edit self, topic: Topic) {
  if not @settled.has(topic) { @settled.push(topic) }
}

// A new input may bring new conditions, rules and risks, so those questions are asked again.
pub fn Feature.add_input(edit self, name: Str, kind: Kind) -> Int {
  id = @new_id()
  scale: Scale? = match kind {
    :choice | :switch => none
    :number => Scale {}
    :length => Scale { unit: "characters" }
  }

  @inputs.push(Input { id, name, scale, is_length: kind == :length })
  @settled.retain(topic => topic is :values(_) | :rejects(_))
  if kind == :switch {
    @add_options(id, ["Yes", "No"], :accepted)
    @settled.extend([:values(id), :rejects(id)])
  }

  id
}

pub fn Feature.set_is_length(edit self, input_id: Int, is_length: Bool) {
  at = @position_of(input_id) else return
  @inputs[at].is_length = is_length
}

pub fn Feature.rename_input(edit self, input_id: Int, name: Str) {
  at = @position_of(input_id) else return
  @inputs[at].name = name
}

pub fn Feature.set_stakes(edit self, input_id: Int, stakes: Stakes) {
  at = @position_of(input_id) else return
  @inputs[at].stakes = stakes
}

pub fn Feature.toggle_worry(edit self, part_id: Int) {
  at = @inputs.find_where(input => input.has_part(part_id)) else return
  @inputs[at].toggle_worry(part_id)
}

pub data NumberAmongOptions { name: Text }

// This fails if one of the input's ranges can't be written in the new steps, or if an option could.
pub fn Feature.rescale(edit self, input_id: Int, scale: Scale) {
  at = @position_of(input_id) else return
  if @inputs[at].options.first_where(option => scale.is_number(option.name)) is some(option) {
    fail NumberAmongOptions { name: option.name }
  }

  ranges = @inputs[at].ranges.rescaled(@inputs[at].scale else return, scale)
  (@inputs[at].ranges, @inputs[at].scale) = (ranges, scale)
}

// A rule or a condition that lists some of an input's parts may be wrong about one that's new,
// moved or renamed.
fn Feature.reopen_questions_about(edit self, input_id: Int) {
  input = copy (@input(input_id) else return)
  mentioned = @rules.flat_map(rule => rule.clauses.flat_map(clause => clause))
  if mentioned.any(id => input.has_part(id)) { @settled.retain(topic => topic != :rules) }
  if @conditions.any((_, condition) => condition.any(clause => is_about(clause, input))) {
    @settled.retain(topic => topic != :conditions)
  }
}

// Names that the input already has are skipped, and so are numbers that its ranges could hold.
pub fn Feature.add_options(edit self, input_id: Int, names: [Text], verdict: Verdict) {
  claim @rules == old @rules
  claim every id: Int {
    if id < old @next_id and has_tested(@inputs, id) { has_tested(old @inputs, id) }
  }

  // No other name is dropped, or stored in another spelling.
  claim every input in @inputs {
    input.id != input_id or every name in names { accounts_for_name(input, name) }
  }

  for done, name in names {
    invariant every input in @inputs {
      input.id != input_id or every earlier in names[..done] { accounts_for_name(input, earlier) }
    }

    at = @position_of(input_id) else return
    if not @inputs[at].can_take_option(name) { continue }
    id = @new_id()
    @inputs[at].options.push(Part { id, name, verdict })
    @reopen_questions_about(input_id)
  }
}

spec fn accounts_for_name(input: Input, name: Str) -> Bool {
  input.is_number(name) or any option in input.options { option.name == name }
}

// The option keeps its id, and with it its rules. The input has to be able to take the name.
pub fn Feature.rename_option(edit self, option_id: Int, name: Str) {
  at = @inputs.find_where(input => input.has_part(option_id)) else return
  @inputs[at].rename_option(option_id, name)
  @reopen_questions_about(@inputs[at].id)
}

pub data NegativeLength {}

// Changes the range that has this id, or adds one if there's none. The id of a range that's gone
// isn't reused, since an undo may have handed it back to `next_id`.
pub fn Feature.put_range(
  edit self,
  input_id: Int,
  id: Int?,
  span: Span,
  name: Str,
  verdict: Verdict,
) {
  claim @inputs.size == (old @inputs).size
  claim every at, was in old @inputs {
    if was.id != input_id {
      @inputs[at] == was
    } else if succeeds {
      @inputs[at].options == was.options
        and (span.low >= 0 or was.is_length != true)
        and (any range in @inputs[at].ranges.all {
          range.span == span and range.part.verdict == verdict
        })
        and every other in was.ranges.all {
          id == other.part.id or @inputs[at].ranges.all.has(other)
        }
    }
  }

  at = @position_of(input_id) else return
  if span.low < @inputs[at].lowest() { fail NegativeLength {} }
  before = copy @inputs[at].ranges.all.first_where(range => id == range.part.id)
  part = Part {
    id: before?.part.id else @new_id(),
    name,
    verdict,
    is_worry: before?.part.is_worry else false,
  }

  @inputs[at].ranges.put(Range { span, part })
  was_tested_there = before is some(range) and range.part.is_testable() and range.span == span
  if part.is_testable() and not was_tested_there { @reopen_questions_about(input_id) }
  @trim_untested()
}

pub fn Feature.remove_part(edit self, id: Int) {
  claim every other: Int {
    has_tested(@inputs, other) == (other != id and has_tested(old @inputs, other))
  }

  at = @inputs.find_where(input => input.has_part(id)) else return
  @inputs[at].remove_part(id)
  @trim_untested()
}

pub fn Feature.remove_input(edit self, id: Int) {
  @inputs.retain(input => input.id != id)
  @settled.retain(topic => topic != :values(id) and topic != :rejects(id))
  @conditions.retain((input_id, _) => input_id != id)
  @trim_untested()
}

// Takes out of the rules and the conditions the parts that are no longer tested. A rule that loses
// a whole clause goes too, since without it the rule would forbid more than was ever said. A
// condition keeps the empty clause, until she says when its input applies.
fn Feature.trim_untested(edit self) {
  claim identical(self, Feature { ..old self, rules: @rules, conditions: @conditions })

  @rules = @rules
    .map(rule => narrowed(rule, @inputs))
    .filter(rule => rule.clauses.all(clause => not clause.is_empty()))

  for _, edit condition in @conditions { condition = still_tested(condition, @inputs) }
}

fn narrowed(rule: Rule, inputs: [Input]) -> Rule {
  claim result.id == rule.id
  claim every row: List<Value> {
    if breaks(row, result) { breaks(row, rule) }
  }

  claim every row: List<Value> {
    if is_tested(row, inputs) and breaks(row, rule) { breaks(row, result) }
  }

  Rule { ..rule, clauses: still_tested(rule.clauses, inputs) }
}

fn still_tested(clauses: [Clause], inputs: [Input]) -> List<Clause> {
  clauses.map(clause => clause.filter(id => inputs.any(input => input.tests(id))))
}

// Groups the chosen parts by their input, for a rule or a condition.
pub fn Feature.clauses_of(self, chosen: [Int]) -> List<Clause> {
  claim result.size == @inputs.count(input => is_picked_from(input, chosen))
  claim every row: List<Value> {
    (every clause in result { meets(row, clause) }) == has_combination(row, chosen, @inputs)
  }

  @inputs
    .filter(input => chosen.any(id => input.tests(id)))
    .map(input => input.tested_among(chosen))
}

spec fn is_picked_from(input: Input, chosen: [Int]) -> Bool {
  any id in chosen { input.tests(id) }
}

// For each input that something was chosen from, the row has one of the chosen parts.
spec fn has_combination(row: [Value], chosen: [Int], inputs: [Input]) -> Bool {
  every input in inputs {
    if is_picked_from(input, chosen) {
      any value in row { value.is_in(chosen) and input.tests(value.part) }
    }
  }
}

// A combination takes two inputs or more. It's then ruled out, and nothing else is.
pub fn Feature.add_rule(edit self, chosen: [Int], reason: Str) {
  spec is_combination = (old @inputs).count(input => is_picked_from(input, chosen)) >= 2
  claim @inputs == old @inputs
  claim every row: List<Value> {
    obeys(row, @rules)
      == (obeys(row, old @rules) and not (is_combination and has_combination(row, chosen, @inputs)))
  }

  clauses = @clauses_of(chosen)
  if clauses.size < 2 or @rules.any(rule => rule.clauses == clauses) { return }
  id = @new_id()
  @rules.push(Rule { id, clauses, reason })
}

pub fn Feature.remove_rule(edit self, id: Int) {
  claim @rules == (old @rules).filter(rule => rule.id != id)

  @rules.retain(rule => rule.id != id)
}

pub fn Feature.only_when(self, input_id: Int) -> Condition { condition_in(@conditions, input_id) }

pub fn Feature.has_lost_condition(self, input_id: Int) -> Bool {
  @only_when(input_id).any(clause => clause.is_empty())
}

pub fn Feature.inputs_with_lost_conditions(self) -> List<Input> {
  @inputs.filter(input => @has_lost_condition(input.id))
}

// Each of these inputs would depend on the next, and the last on the first.
pub data Loop { names: List<Text> }

// The input then applies exactly with the chosen combination, or always if nothing is chosen.
pub fn Feature.set_condition(edit self, input_id: Int, chosen: [Int]) {
  claim identical(self, Feature { ..old self, conditions: @conditions })
  claim if fails { identical(self, old self) }
  claim every id: Int { id == input_id or @only_when(id) == (old self).only_when(id) }
  claim if succeeds and @input(input_id) is not none {
    not @has_lost_condition(input_id) and every row: List<Value> {
      holds(@only_when(input_id), row) == has_combination(row, chosen, @inputs)
    }
  }

  input = @input(input_id) else return
  clauses = @clauses_of(chosen)
  var changed = @conditions
  if clauses.is_empty() {
    changed.retain((id, _) => id != input_id)
  } else {
    changed[input_id] = clauses
  }

  if loop_from(input, @inputs, changed) is some(path) {
    fail Loop { names: path.map(it => it.name) }
  }

  @conditions = changed
}
