import json { Json }
import ./describing/amounts { Amount, Scale, endless }
import ./describing/conditions { Conditions }
import ./describing/example { checkout, part_id }
import ./describing/part { Verdict }
import ./describing/ranges { Span }
import ./helpers/features { id_of, pay_with_code }
import ./planning/model { Rule }
import ./recording/results { Result }
import ./recording/settings { Setting }

test "a saved project reads back" {
  project = Project { feature: checkout(), minutes: 45 }
  expect read_project(json.encode(project)) == project
}

// A feature's fields, free to be changed as they could be in a text editor.
data Loose {
  name: Text,
  inputs: List<Input>,
  rules: List<Rule>,
  conditions: Conditions,
  next_id: Int,
}

Loose is Json

fn loose_checkout() -> Loose {
  json.try_decode<Loose>(json.encode(checkout())) else panic("unread")
}

fn file_of(feature: Loose) -> Text { "\{\"feature\":{json.encode(feature)}}" }

expect read_project(file_of(loose_checkout()))?.feature.inputs == checkout().inputs

test "a file with a reused id, or anything that couldn't have been stated, is refused" {
  var feature = loose_checkout()
  match each(0..11) {
    0 => feature.inputs[1].options[0].id = feature.inputs[2].options[0].id
    1 => feature.next_id = 3
    2 => feature.rules[0].clauses = []
    3 => feature.rules[0].clauses[0].push(999)
    4 => feature.rules[0].clauses.truncate(1)
    5 => feature.inputs[0].scale = none
    6 => feature.inputs[3].options[1].verdict = :unknown
    7 => feature.inputs[3].options[1].name = "Card"
    8 => feature.inputs[0].options.push(feature.inputs[3].options.remove(0))
    9 => feature.inputs[0].is_length = true
    else => feature.rules[0].clauses[0].push(feature.inputs[5].options[0].id)
  }

  expect read_project(file_of(feature)) is none
}

test "conditions read back, even one that's lost" {
  var feature = pay_with_code()
  if each(false, true) { feature.remove_part(part_id(feature, "Amex")) }
  expect read_project(json.encode(Project { feature }))?.feature == feature
}

test "a file with a loop, or a condition on something that doesn't exist, is refused" {
  stated = pay_with_code()
  (method, device) = (id_of(stated, "Method"), id_of(stated, "Device"))
  var feature = json.decode<Loose>(json.encode(stated))
  feature.conditions[device] = [[part_id(stated, "Bank")]]
  expect read_project(file_of(feature)) is not none
  match each(0..6) {
    0 => feature.conditions[method] = [[part_id(stated, "Yes")]]
    1 => feature.conditions[method] = [[part_id(stated, "Bank")]]
    2 => feature.conditions[device] = [[999]]
    3 => feature.conditions[device] = [[method]]
    4 => feature.conditions[999] = [[part_id(stated, "Bank")]]
    else => feature.conditions[device] = [[part_id(stated, "Bank"), part_id(stated, "Visa")]]
  }

  expect read_project(file_of(feature)) is none
}

test "a file that has one case twice is refused" {
  settings: List<Setting> = [Setting { input: 1, text: "$0.01", is_valid: true }]
  results: List<Result> = [
    Result { settings, outcome: :passed },
    Result { settings, outcome: :failed },
  ]
  feature = checkout()
  expect read_project(json.encode(Project { feature, results: results[..1], kept: [settings] }))
    is not none
  expect read_project(json.encode(Project { feature, results })) is none
  expect read_project(json.encode(Project { feature, kept: [settings, settings] })) is none
}

test "a file is refused if no mark could come after one of its own" {
  results: List<Result> = [Result { settings: [], outcome: :passed, turn: 1 << 56 }]
  expect read_project(json.encode(Project { feature: checkout(), results })) is none
}

// A file with one number, as it was saved before an input said whether it's a length.
fn older_file(unit: Str, ranges: [(Amount, Amount, Verdict)]) -> Text {
  var feature = Feature("Sign-up")
  id = feature.add_input("Password", :number)
  feature.rescale(id, Scale { unit }) catch _ { panic("it has no ranges yet") }
  for (low, high, verdict) in ranges {
    feature.put_range(id, none, Span { low, high }, "", verdict) catch _ { panic("they overlap") }
  }

  json.encode(Project { feature }).replace(`,"is_length":false`, "")
}

fn ranges_and_gaps(file: Str) -> Text {
  input = copy (read_project(file)?.feature.inputs[0] else panic("it isn't read"))
  (input.parts().map(it => it.label) + input.gaps().map(gap => "{input.describe(gap)}?")).join(", ")
}

test "a length in older work loses its negative numbers" {
  expect ranges_and_gaps(older_file("characters", [
    (-endless, -1, :unreachable),
    (8, endless, :accepted),
  ])) == "8 characters or more, 0 to 7 characters?"
  expect ranges_and_gaps(older_file("characters", [(-endless, 8, :accepted)]))
    == "0 to 8 characters, 9 characters or more?"
}

test "no other number is taken for a length" {
  expect ranges_and_gaps(older_file("kg", [(-endless, -1, :unreachable)]))
    == "-1 kg or less, 0 kg or more?"
  expect ranges_and_gaps(older_file("characters", [(-5, endless, :accepted)]))
    == "-5 characters or more, -6 characters or less?"
}

test "a note in one step is set apart from a mark in another" {
  var feature = Feature("Parcel")
  id = feature.add_input("Weight", :number)
  feature.put_range(id, none, Span { low: 1, high: 9 }, "", :accepted)
  whole = Setting { input: id, text: "1", is_valid: true }
  results: List<Result> = [
    Result { settings: [whole], note: "ask first" },
    Result { settings: [Setting { ..whole, text: "1.0" }], outcome: :failed, note: "slow" },
  ]
  expect read_project(json.encode(Project { feature, results }))?.results == [
    Result {
      settings: [whole],
      outcome: :failed,
      note: "slow (In another step: Not run. ask first)",
      behavior: "",
    },
  ]
}
