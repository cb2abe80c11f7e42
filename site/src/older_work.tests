import json
import ./describing/amounts { Amount, Scale, endless }
import ./describing/example { checkout }
import ./describing/part { Verdict }
import ./helpers/projects { checklist_of }
import ./project_file { read_project }
import ./recording/results { Result }

test "an older mark that was off the list comes back for the behavior that was saved with it" {
  var project = Project { feature: checkout() }
  first = checklist_of(project)[0]
  project.record(Result { ..first.result, outcome: :passed })
  total = copy project.feature.inputs[0]
  free = copy total.ranges.all[3]
  project.feature.rescale(total.id, Scale { places: 2, unit: "€" })
  project = upgraded(project)

  behavior = each("shipping is free", "shipping is doubled")
  project.feature.rescale(total.id, Scale { places: 2, unit: "$" })
  project.feature.put_range(total.id, free.part.id, free.span, behavior, :accepted)
  project.keep_all_results()
  back = checklist_of(project)[0]
  expect back.result.outcome == :passed and back.is_run() == (behavior == "shipping is free")
}

test "results for one case in two steps become one, with the last mark or else the Fail" {
  var project = Project { feature: checkout() }
  first = checklist_of(project)[0].result
  var finer = Result { ..first, outcome: :failed, note: "Slow" }
  finer.settings[0].text = "$50.000"
  var shown = Result { ..first, outcome: :passed }

  // In older work, both have turn 0.
  (shown.turn, finer.turn) = each((0, 0), (1, 0), (2, 1), (1, 2))
  project.results = if each(true, false) { [shown, finer] } else { [finer, shown] }
  project = upgraded(project)
  item = checklist_of(project)[0]
  expect project.results.size == 1
  expect (item.outcome, item.result.note)
    == if shown.turn > finer.turn {
      (:passed, "(In another step: Failed. Slow)")
    } else {
      (:failed, "Slow (In another step: Passed.)")
    }
}

// A file with one number, as it was saved before an input said whether it's a length.
fn older_file(unit: Str, ranges: [(Amount, Amount, Verdict)]) -> Text {
  var feature = Feature("Sign-up")
  id = feature.add_input("Password", :number)
  feature.rescale(id, Scale { unit }) catch _ { panic("it has no ranges yet") }
  for (low, high, verdict) in ranges {
    feature.put_range(id, none, Span { low, high }, "", verdict) catch _ { panic("they overlap") }
  }

  json.encode(Project { feature }).replace(`,"is_length":false`, "")
}

fn ranges_and_gaps(file: Str) -> Text {
  input = copy (read_project(file)?.feature.inputs[0] else panic("it isn't read"))
  (input.parts().map(it => it.label) + input.gaps().map(gap => "{input.describe(gap)}?")).join(", ")
}

test "a length in older work loses its negative numbers" {
  expect ranges_and_gaps(older_file("characters", [
    (-endless, -1, :unreachable),
    (8, endless, :accepted),
  ])) == "8 characters or more, 0 to 7 characters?"
  expect ranges_and_gaps(older_file("characters", [(-endless, 8, :accepted)]))
    == "0 to 8 characters, 9 characters or more?"
}

test "no other number is taken for a length" {
  expect ranges_and_gaps(older_file("kg", [(-endless, -1, :unreachable)]))
    == "-1 kg or less, 0 kg or more?"
  expect ranges_and_gaps(older_file("characters", [(-5, endless, :accepted)]))
    == "-5 characters or more, -6 characters or less?"
}

test "a note in one step is set apart from a mark in another" {
  var feature = Feature("Parcel")
  id = feature.add_input("Weight", :number)
  feature.put_range(id, none, Span { low: 1, high: 9 }, "", :accepted)
  whole = Setting { input: id, text: "1", is_valid: true }
  results: List<Result> = [
    Result { settings: [whole], note: "ask first" },
    Result { settings: [Setting { ..whole, text: "1.0" }], outcome: :failed, note: "slow" },
  ]
  expect read_project(json.encode(Project { feature, results }))?.results == [
    Result {
      settings: [whole],
      outcome: :failed,
      note: "slow (In another step: Not run. ask first)",
      behavior: "",
    },
  ]
}

test "older work is asked about conditions, unless it was finished" {
  var feature = checkout()
  (is_older, is_finished) = (each(true, false), each(true, false))
  feature.settled.retain(topic => topic != :conditions and (is_finished or topic != :risks))
  feature.predates_conditions = is_older
  excuse_from_conditions(edit feature)
  expect open_questions(feature).has(:about(:conditions)) != (is_older and is_finished)
}
