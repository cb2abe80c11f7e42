import ./describing/example { checkout }

test "a saved project reads back" {
  project = Project { feature: checkout(), minutes: 45 }
  expect read_project(json.encode(project)) == project
}

test "a file with a reused id, or a rule that couldn't have been stated, is refused" {
  var feature = checkout()
  match each(0..5) {
    0 => feature.inputs[1].options[0].id = feature.inputs[2].options[0].id
    1 => feature.next_id = 3
    2 => feature.rules[0].conditions = []
    3 => feature.rules[0].conditions[0].push(999)
    else => feature.rules[0].conditions[0].push(feature.inputs[5].options[0].id)
  }

  expect read_project(json.encode(Project { feature })) is none
}
