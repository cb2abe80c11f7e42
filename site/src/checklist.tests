import ./describing/example { checkout, part_id }
import ./describing/modeling { model_for }
import ./helpers/features { pay }
import ./helpers/projects { checklist_of, marked, plan_of }

fn texts_of(item: Item) -> List<Text> { item.case.values.map(value => value.text) }

fn pass(edit project: Project, item: Item) { project.record(marked(item, :passed, project)) }

test "a tick doesn't change the list, and follows its case when the answers change" {
  var project = Project { feature: checkout() }
  plan = plan_of(project)
  ticked = items_of(plan, project)[6]
  pass(edit project, ticked)
  project.keep_results(plan.model)
  expect plan_of(project).cases == plan.cases

  project.feature.add_options(project.feature.inputs[1].id, ["Japan"], :accepted)
  project.keep_results(plan.model)
  items = checklist_of(project)
  expect items.filter(item => item.is_run()).map(item => (item.number, texts_of(item)))
    == [(1, texts_of(ticked))]
}

test "a result whose case is gone is kept aside, and ticks nothing" {
  var project = Project { feature: checkout() }
  plan = plan_of(project)
  first = items_of(plan, project)[0]
  pass(edit project, first)
  project.feature.remove_part(part_id(project.feature, texts_of(first)[3]))
  project.keep_results(plan.model)
  items = checklist_of(project)
  expect not items.any(item => item.is_run())
  expect earlier_results(items, project).map(result => result.settings) == [first.result.settings]
}

test "clearing a tick leaves nothing behind, unless there's a note" {
  var project = Project { feature: checkout() }
  result = checklist_of(project)[0].result
  project.record(Result { ..result, outcome: :failed })
  project.record(Result { ..result, note: "flaky" })
  expect project.results == [Result { ..result, note: "flaky" }]
  project.record(result)
  expect project.results.is_empty()
}

test "a value that has become invalid doesn't keep its case at the top" {
  var project = Project { feature: checkout() }
  plan = plan_of(project)
  first = items_of(plan, project)[0]
  pass(edit project, first)
  country = texts_of(first)[1]
  project.feature.remove_part(part_id(project.feature, country))
  project.feature.add_options(project.feature.inputs[1].id, [country], :rejected)
  project.keep_results(plan.model)
  expect project.kept.size == 1 and project.kept_rows().is_empty()
}

test "saying that unknown numbers can't be entered doesn't reorder the list" {
  var project = Project { feature: checkout() }
  plan = plan_of(project)
  pass(edit project, items_of(plan, project)[6])
  total = copy project.feature.inputs[0]
  unknown = total.ranges.all[4]
  project.feature.put_range(total.id, unknown.part.id, unknown.span, "", :unreachable)
  project.keep_results(plan.model)
  expect model_for(project.feature) != plan.model and plan_of(project).cases == plan.cases
}

test "a result stays on the case that sets the same inputs, whichever others don't apply or are left out" {
  var project = Project { feature: pay() }
  for item in checklist_of(project) { pass(edit project, item) }

  before = model_for(project.feature)
  if each(true, false) {
    project.feature.remove_part(part_id(project.feature, "Card"))
  } else {
    project.feature.remove_input(project.feature.inputs[2].id)
  }

  project.keep_results(before)
  items = checklist_of(project)
  expect items.filter(item => item.is_run()).map(item => texts_of(item).join(" ")).sorted()
    == ["Bank Web", "Bank iOS", "Wallet Web", "Wallet iOS"]
  expect earlier_results(items, project).size == 5
}
