import ./checklist { items_of }
import ./describing/example { checkout }
import ./helpers/projects { marked, plan_of }

test "a forecast counts the cases above the line, and any below it that were run" {
  var project = Project { feature: checkout() }
  plan = plan_of(project)
  expect forecast(plan, items_of(plan, project), 0).percent == 0
  expect forecast(plan, items_of(plan, project), 1000).left.is_empty()

  // Six inputs make fifteen pairs.
  last = items_of(plan, project).last_where(item => item.case.fault() is none) else panic("no case")
  project.record(marked(last, :passed, project))
  now = forecast(plan, items_of(plan, project), 0)
  expect now.possible_pairs - now.pairs_left() == 15
  expect now.values_left(true) == 17 - 6 and now.values_left(false) == 5
}
