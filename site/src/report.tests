import ./checklist { items_of }
import ./describing/example { part_id }
import ./describing/feature { Feature }
import ./planning/recommend { recommend }
import ./project { Result }

// The rule leaves two cases, and the worry puts the one with "=1+1" first.
fn small_project() -> Project {
  var feature = Feature { name: "Search" }
  query = feature.add_input("Query", :choice)
  feature.add_options(query, ["=1+1", "<b>"], :accepted)
  role = feature.add_input("Role", :choice)
  feature.add_options(role, ["Guest"], :accepted)
  feature.add_options(role, ["Banned"], :rejected)
  feature.add_rule(["=1+1", "<b>", "Banned"].map(label => part_id(feature, label)), "")
  worry = part_id(feature, "=1+1")
  feature.inputs[0].toggle_worry(worry)
  _ = feature.add_input("Page", :number)
  Project { feature, minutes: 10 }
}

test "the report has the cases, the results and all that isn't tested" {
  var project = small_project()
  plan = recommend(project.feature.model())
  project.record(Result { ..items_of(plan, project)[0].result, outcome: :failed, note: "Crashed" })
  expect markdown(project, plan, items_of(plan, project)).lines() == [
    "# Testing Search",
    "",
    "## Cases",
    "",
    "- [x] Case 1. Query: =1+1, Role: Guest. Should work. Failed. Crashed",
    `- [ ] Case 2. Query: \<b>, Role: Guest. Should work.`,
    "",
    "## Untested if we stop after case 1",
    "",
    `- Query: \<b>`,
    `- Query: \<b> + Role: Guest`,
    "",
    "## Impossible",
    "",
    `- Role: Banned. Never: Query is =1+1 or \<b>, and Role is Banned.`,
    "",
    "## Open questions",
    "",
    "- Page has no accepted value yet, so no case sets it.",
  ]
}

test "the spreadsheet has a column for each input, and no cell that would run as a formula" {
  project = small_project()
  plan = recommend(project.feature.model())
  text = spreadsheet(plan, items_of(plan, project))
  expect text.starts_with("\u{feff}")
  expect csv.rows(text, ',').map(row => row.join("|")) == [
    "Case|Query|Role|Expected|Result|Note",
    "1|'=1+1|Guest|Should work.|Not run|",
    "2|<b>|Guest|Should work.|Not run|",
  ]
}
