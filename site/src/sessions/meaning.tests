// What stays true of rules, conditions and lengths through any series of answers.
import json
import ../describing/amounts { endless }
import ../describing/feature { Feature }
import ../describing/input { Input }
import ../describing/interview { open_questions }
import ../planning/model { Clause }
import ../project { Project }
import ../project_file { read_project }
import ./answers { Answer, first_feature, give }
import ./record { Record }

// Everything that's known to be accepted or rejected for the input, and the id of its part.
fn entries_of(input: Input) -> List<(Text, Int)> {
  var entries = input.options.map(option => ("option {option.name}", option.id))
  for amount in -3..=60 {
    if input.ranges.at(amount) is some(range) and range.part.is_testable() {
      entries.push(("{amount}", range.part.id))
    }
  }

  entries
}

fn mentions(clauses: [Clause], part: Int) -> Bool { clauses.any(ids => ids.has(part)) }

// The clauses are about the very numbers and names that they were, among those still tested.
fn expect_same_meaning(stated: [Clause], confirmed: Feature, clauses: [Clause], feature: Feature) {
  expect clauses.size == stated.size
  for input in feature.inputs {
    before = confirmed.input(input.id).map(it => entries_of(it)) else []
    for (entry, part) in entries_of(input) {
      expect mentions(clauses, part) == before.any(it => it.0 == entry and mentions(stated, it.1))
    }
  }
}

test "a rule keeps its meaning, or else she's asked about the rules again" (
  rules: ((u8, u8, u8), (u8, u8, u8)),
  answers: List<Answer>,
) {
  var feature = first_feature(), record = Record {}
  for rule in [rules.0, rules.1] {
    give(:add_rule(rule.0, rule.1, rule.2), edit feature, edit record)
  }

  feature.settle(:rules)
  var confirmed = copy feature
  for answer in answers {
    give(answer, edit feature, edit record) catch _ { continue }

    // A change of step keeps the numbers, but counts them another way.
    if answer is :add_rule(..) | :rescale(..) or not feature.settled.has(:rules) {
      feature.settle(:rules)
      confirmed = copy feature
    }

    for rule in feature.rules {
      stated = confirmed.rules.first_where(it => it.id == rule.id) else panic("it wasn't stated")
      expect_same_meaning(stated.clauses, confirmed, rule.clauses, feature)
    }
  }
}

test "a condition keeps its meaning, or else she's asked about it again" (
  first: (u8, (u8, u8)),
  answers: List<Answer>,
) {
  var feature = first_feature(), record = Record {}
  give(:set_condition(first.0, first.1), edit feature, edit record)
  feature.settle(:conditions)
  var confirmed = copy feature
  for answer in answers {
    give(answer, edit feature, edit record) catch _ { continue }
    if answer is :set_condition(..) | :remove_condition(_) | :rescale(..)
        or not feature.settled.has(:conditions) {
      feature.settle(:conditions)
      confirmed = copy feature
    }

    for input in feature.inputs {
      if feature.only_when(input.id).has([]) {
        expect open_questions(feature).has(:condition(input.id))
        continue
      }

      expect_same_meaning(
        confirmed.only_when(input.id),
        confirmed,
        feature.only_when(input.id),
        feature,
      )
    }
  }
}

test "a length is never negative, and all the others are described or asked about" (
  answers: List<Answer>,
) {
  var feature = Feature("Any"), record = Record {}
  id = feature.add_input("Password", :length)
  for answer in answers {
    give(answer, edit feature, edit record) catch _ { continue }
    expect read_project(json.encode(Project { feature }))?.feature == feature
    input = feature.input(id) else return
    spans = (input.ranges.all.map(range => range.span) + input.gaps()).sorted_by(span => span.low)
    expect spans.map(span => Int(span.low)) + [endless + 1]
      == [0] + spans.map(span => span.high + 1)
  }
}
