// Puts the planner's parts together.
import ./model { Model, Value }
import ./packing { error_rows, ordinary_rows }
import ./plan { Plan, is_sound }
import ./risk { is_ordinary, riskiest_first }
import ./search { usual_patience }
import ./shrinking { shrunk }

// The rows that were `already_run` stay at the top if the model still allows them, so that a late
// change to the answers doesn't waste the work.
pub fn recommend(model: Model, already_run: [List<Value>] = []) -> Plan {
  claim result.model == model

  kept = already_run.filter(row => is_sound(row, model))
  kept_ordinary = kept.filter(row => is_ordinary(row))
  ordinary = shrunk(ordinary_rows(model, kept_ordinary), kept_ordinary, model)
  fresh = ordinary + error_rows(model, kept)
  Plan(model, kept + riskiest_first(fresh, kept, model), usual_patience)
}
