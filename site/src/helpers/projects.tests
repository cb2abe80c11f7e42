// What the page's state does with a project, for the tests that have no page.
import ../checklist { Item, items_of }
import ../describing/modeling { model_for }
import ../planning/plan { Plan }
import ../planning/recommend { recommend }
import ../project { Project }
import ../recording/results { Outcome, Result }

pub fn plan_of(project: Project) -> Plan {
  recommend(model_for(project.feature), project.kept_rows())
}

pub fn checklist_of(project: Project) -> List<Item> { items_of(plan_of(project), project) }

// The case's result, once she has pressed Pass or Fail.
pub fn marked(item: Item, outcome: Outcome, project: Project) -> Result {
  var result = item.result
  result.mark(outcome, item.case.values, project.results)
  result
}

pub fn change<E>(edit project: Project, make_change: fn(edit Project) fails E) fails E {
  if project.changed(make_change) is some(after) { project = after }
}
