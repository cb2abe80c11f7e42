import random
import test_tabs { css }
import ./describing/example { part_id }
import ./describing/feature { Feature }
import ./describing/modeling { model_for }
import ./helpers/features { add_choice }
import ./helpers/steps { cases, open_project, wait_for_plan }
import ./planning/samples { allowed_rows }
import ./project { Project }
import ./recording/results { Result }
import ./recording/settings { settings_of }

with test_tabs

// Its 18 combinations are far more than its list needs, and some can't be cases.
fn export_feature() -> Feature {
  var feature = Feature("Export")
  add_choice(edit feature, "Format", ["PDF", "CSV"], rejected: ["EXE"])
  add_choice(edit feature, "Plan", ["Free", "Team"], rejected: ["Expired"])
  add_choice(edit feature, "Device", ["Phone", "Laptop"])
  feature.add_rule(["EXE", "Phone"].map(label => part_id(feature, label)), "")
  feature
}

// Another tab or another release may have had quite a different list when it saved these results.
test "whatever was run is on the list and counts, for as long as the answers allow it" {
  set_time_limit(2m)
  seed = u64(each(1..=8))
  var rng = random.new(seed)
  var project = Project { feature: export_feature() }
  model = model_for(project.feature)
  rows = allowed_rows(model, [])
  var run = Set<List<Text>>()
  for _ in 0..seed {
    row = rows[rng.below(rows.size)]
    if not run.add(row.map(value => value.text)) { continue }
    project.record(Result { settings: settings_of(row, model), outcome: :passed })
    if rng.below(2) == 0 { project.kept.push(settings_of(row, model)) }
  }

  tab = open_project(project)
  var possible = List<List<Text>>()
  for texts in run {
    if not (texts.has("EXE") and (texts.has("Phone") or texts.has("Expired"))) {
      possible.push(texts)
    }
  }

  ticked = tab.texts(css("[data-outcome=passed] dd")).chunks(3).map(texts => texts.join(" "))
  expect ticked.sorted() == possible.map(texts => texts.join(" ")).sorted()
  expect tab.count(css(".earlier li")) == run.size - possible.size

  // The list has settled, so neither a tick nor a reload moves anything.
  listed = cases(tab)
  tab.click("Case {listed.size} failed")
  tab.reload()
  wait_for_plan(tab)
  expect cases(tab) == listed
}
