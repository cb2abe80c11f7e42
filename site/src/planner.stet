// Keeps a plan up to date with the open project. Planning runs in a worker, since a large feature
// can take seconds.
import worker
import ./checklist { Item, earlier_results, items_of }
import ./describing/modeling { model_for }
import ./forecast { stop_after_of }
import ./planning/model { Model, Value }
import ./planning/plan { Plan }
import ./planning/recommend { recommend }
import ./workspace

data Request { project_id: Int, model: Model, kept: List<List<Value>> }

var answered: Request? = none
var latest: Plan? = none

live request: Request? = workspace.project.map(project => {
  Request {
    project_id: workspace.open_id,
    model: model_for(project.feature),
    kept: project.kept_rows(),
  }
})

// While a new plan is being made, this is the one before, unless that was for another project.
pub live plan: Plan? = if @answered?.project_id == workspace.open_id { @latest } else { none }
pub live is_busy = @answered != @request

pub live items: List<Item> = if @plan is some(plan) and workspace.project is some(project) {
  items_of(plan, project)
} else {
  []
}

pub live stop_after = if workspace.project is some(project) {
  stop_after_of(project, @items, workspace.is_stopping_now)
} else {
  0
}

// A result may have been recorded on another list, by a tab that was asleep or an earlier release.
live has_strays = if not @is_busy and @plan is some(plan) and workspace.project is some(project) {
  earlier_results(@items, project).any(result => result.fits(plan.model))
} else {
  false
}

task take_in_strays {
  run while @has_strays

  workspace.keep_all_results()
}

task replan {
  restart on @request

  asked = copy (@request else return)
  made = await worker.run(() => recommend(asked.model, asked.kept))
  @latest = made else recommend(asked.model, asked.kept)
  @answered = asked
}
