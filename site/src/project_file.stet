// Reads a project from a file that was saved earlier.
import json
import ./describing/conditions { loop_from }
import ./describing/feature { Feature }
import ./describing/input { Input }
import ./describing/part { Part }
import ./older_work { upgraded }
import ./planning/model { Clause }
import ./project { Project }

// Nobody gets this far by hand, and it leaves room to count on.
const most_counted = 1_000_000_000

// A file may have been edited by hand, so it's held to what the interview would have produced.
pub fn read_project(text: Str) -> Project? {
  project = try json.try_decode<Project>(text)
  are_distinct_results = are_distinct(project.results.map(result => json.encode(result.settings)))
    and are_distinct(project.kept.map(settings => json.encode(settings)))
  if not are_distinct_results or project.results.any(it => it.turn >= most_counted) { return none }
  if is_well_formed(project.feature) { upgraded(project) } else { none }
}

fn is_well_formed(feature: Feature) -> Bool {
  ids = feature.inputs.flat_map(input => input.parts().map(it => it.part.id) + [input.id])
    + feature.rules.map(rule => rule.id)

  not feature.name.is_blank()
    and feature.next_id < most_counted
    and ids.all(id => id < feature.next_id)
    and Set.of(ids).size == ids.size
    and feature.inputs.all(input => input.scale is not none or input.ranges.all.is_empty())
    and feature.inputs.all(input => input.ranges.all.all(range => range.span.low >= input.lowest()))
    and feature.inputs.all(input => input.options.all(option => can_be_listed(option, input)))
    and feature.inputs.all(input => are_distinct(input.options.map(option => option.name)))
    and feature.rules.all(rule => rule.clauses.size >= 2 and could_be_picked(rule.clauses, feature))
    and feature.conditions.all((id, condition) => {
      feature.input(id) is some(input)
        and could_be_picked(condition.filter(clause => not clause.is_empty()), feature)
        and loop_from(input, feature.inputs, feature.conditions) is none
    })
}

fn could_be_picked(clauses: [Clause], feature: Feature) -> Bool {
  in_order(feature.clauses_of(clauses.flat_map(clause => clause))) == in_order(clauses)
}

// What works for a number is all in its ranges.
fn can_be_listed(option: Part, input: Input) -> Bool {
  option.verdict == :rejected or (option.verdict == :accepted and input.scale is none)
}

fn are_distinct(texts: [Text]) -> Bool { Set.of(texts).size == texts.size }

fn in_order(clauses: [Clause]) -> List<Clause> { clauses.map(clause => clause.sorted()).sorted() }
