import json { Json }
import ./describing/conditions { Conditions }
import ./describing/example { checkout, part_id }
import ./helpers/features { id_of, pay_with_code }
import ./planning/model { Rule }
import ./recording/results { Result }
import ./recording/settings { Setting }

test "a saved project reads back" {
  project = Project { feature: checkout(), minutes: 45 }
  expect read_project(json.encode(project)) == project
}

// A feature's fields, free to be changed as they could be in a text editor.
data Loose {
  name: Text,
  inputs: List<Input>,
  rules: List<Rule>,
  conditions: Conditions,
  next_id: Int,
}

Loose is Json

fn loose_checkout() -> Loose {
  json.try_decode<Loose>(json.encode(checkout())) else panic("unread")
}

fn file_of(feature: Loose) -> Text { "\{\"feature\":{json.encode(feature)}}" }

expect read_project(file_of(loose_checkout()))?.feature.inputs == checkout().inputs

test "a file with a reused id, or anything that couldn't have been stated, is refused" {
  var feature = loose_checkout()
  match each(0..11) {
    0 => feature.inputs[1].options[0].id = feature.inputs[2].options[0].id
    1 => feature.next_id = 3
    2 => feature.rules[0].clauses = []
    3 => feature.rules[0].clauses[0].push(999)
    4 => feature.rules[0].clauses.truncate(1)
    5 => feature.inputs[0].scale = none
    6 => feature.inputs[3].options[1].verdict = :unknown
    7 => feature.inputs[3].options[1].name = "Card"
    8 => feature.inputs[0].options.push(feature.inputs[3].options.remove(0))
    9 => feature.inputs[0].is_length = true
    else => feature.rules[0].clauses[0].push(feature.inputs[5].options[0].id)
  }

  expect read_project(file_of(feature)) is none
}

test "conditions read back, even one that's lost" {
  var feature = pay_with_code()
  if each(false, true) { feature.remove_part(part_id(feature, "Amex")) }
  expect read_project(json.encode(Project { feature }))?.feature == feature
}

test "a file with a loop, or a condition on something that doesn't exist, is refused" {
  stated = pay_with_code()
  (method, device) = (id_of(stated, "Method"), id_of(stated, "Device"))
  var feature = json.decode<Loose>(json.encode(stated))
  feature.conditions[device] = [[part_id(stated, "Bank")]]
  expect read_project(file_of(feature)) is not none
  match each(0..6) {
    0 => feature.conditions[method] = [[part_id(stated, "Yes")]]
    1 => feature.conditions[method] = [[part_id(stated, "Bank")]]
    2 => feature.conditions[device] = [[999]]
    3 => feature.conditions[device] = [[method]]
    4 => feature.conditions[999] = [[part_id(stated, "Bank")]]
    else => feature.conditions[device] = [[part_id(stated, "Bank"), part_id(stated, "Visa")]]
  }

  expect read_project(file_of(feature)) is none
}

test "a file that has one case twice is refused" {
  settings: List<Setting> = [Setting { input: 1, text: "$0.01", is_valid: true }]
  results: List<Result> = [
    Result { settings, outcome: :passed },
    Result { settings, outcome: :failed },
  ]
  feature = checkout()
  expect read_project(json.encode(Project { feature, results: results[..1], kept: [settings] }))
    is not none
  expect read_project(json.encode(Project { feature, results })) is none
  expect read_project(json.encode(Project { feature, kept: [settings, settings] })) is none
}

test "a file is refused if no mark could come after one of its own" {
  results: List<Result> = [Result { settings: [], outcome: :passed, turn: 1 << 56 }]
  expect read_project(json.encode(Project { feature: checkout(), results })) is none
}
