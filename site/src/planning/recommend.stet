// Puts the planner's parts together, and makes up for anything that they miss.
import ./bans { are_few, are_simple, avoiding_is_allowed }
import ./model { Model, Target, Value, tries }
import ./packing { error_rows, ordinary_rows }
import ./plan { Plan, is_in_doubt, is_sound }
import ./risk { is_ordinary, riskiest_first }
import ./search { find_row, usual_patience }
import ./shrinking { shrunk }
import ./unexplained { open_inputs }

// Nobody runs more than this by hand. Whatever doesn't fit is listed as uncovered.
const most_rows = 300

// The rows that were `already_run` stay at the top if the model still allows them, so that a late
// change to the answers doesn't waste the work.
pub fn recommend(model: Model, already_run: [List<Value>] = []) -> Plan {
  claim result.model == model
  claim already_run.filter(row => is_sound(row, model)).is_prefix_of(rows_of(result))

  // Apart from what waits for an explanation, nothing is left uncovered unless the list is full, or
  // the rules and conditions are too many to search. An invalid value doesn't wait for room.
  claim every entry in result.entries {
    if entry.status is :uncovered {
      (entry.target.first.is_valid and is_full(result, already_run))
        or (not are_simple(model.factors, model.rules) and gives_up_on(entry.target, model))
    }
  }

  kept = already_run.filter(row => is_sound(row, model))
  fresh = proposed_rows(model, kept).filter(row => is_sound(row, model))
  limit = kept.count(row => is_ordinary(row)) + most_rows
  prove limit == ordinary_count(kept) + 300
  rows = completed(kept + fresh, model, limit)
  plan = Plan(model, rows, usual_patience)
  prove rows_of(plan) == rows
  prove every entry in plan.entries {
    if entry.status is :uncovered { is_excused(entry.target, rows, model, limit) }
  } by {
    prove every row in rows { not tries(row, entry.target) }
    untried_is_excused(entry.target, rows, model, limit)
  }

  prove limit == ordinary_count(already_run.filter(row => is_sound(row, plan.model))) + 300
  prove (ordinary_count(rows) >= limit) == is_full(plan, already_run)
  plan
}

spec fn rows_of(plan: Plan) -> [List<Value>] { plan.cases.map(case => case.values) }

// The plan has 300 ordinary cases besides those that were already run.
spec fn is_full(plan: Plan, already_run: [List<Value>]) -> Bool {
  kept = already_run.filter(row => is_sound(row, plan.model))
  ordinary_count(rows_of(plan)) >= ordinary_count(kept) + 300
}

spec fn ordinary_count(rows: [List<Value>]) -> Int {
  rows.count(row => every value in row { value.is_valid })
}

spec fn gives_up_on(target: Target, model: Model) -> Bool {
  find_row(model, target, model.bans, usual_patience) is :gave_up
    or find_row(model, target, model.bans, usual_patience, open: open_inputs(model, target))
      is :gave_up
}

// A short list to follow the `kept` rows, in order of risk. Nothing is proved of it.
fn proposed_rows(model: Model, kept: [List<Value>]) -> List<List<Value>> {
  kept_ordinary = kept.filter(row => is_ordinary(row))
  packed = ordinary_rows(model, kept_ordinary, most_rows)
  var ordinary = shrunk(packed, kept_ordinary, model)

  // Shortening a list that was full makes room for some of the pairs that didn't fit.
  if ordinary.size < packed.size and packed.size == most_rows {
    ordinary.append(ordinary_rows(model, kept_ordinary + ordinary, most_rows - ordinary.size))
  }

  riskiest_first(ordinary + error_rows(model, kept), kept, model)
}

// Adds a row for each target that none tries yet, but no ordinary row once there are `limit`.
// There's seldom anything to add. It's here so that coverage doesn't rest on the packer.
fn completed(given: [List<Value>], model: Model, limit: Int) -> List<List<Value>> {
  proved require every row in given { is_sound(row, model) }
  claim given.is_prefix_of(result) and every row in result { is_sound(row, model) }
  claim every target: Target {
    if model.has_target(target) { is_dealt_with(target, result, model, limit) }
  }

  var rows: List<List<Value>> = given
  var ordinary = rows.count(row => is_ordinary(row))
  targets = model.targets()
  for at, target in targets {
    invariant ordinary == ordinary_count(rows)
    invariant given.is_prefix_of(rows) and every row in rows { is_sound(row, model) }
    invariant every done in targets[..at] { is_dealt_with(done, rows, model, limit) }

    if target.first.is_valid and ordinary >= limit { continue }
    if rows.any(row => tries(row, target)) { continue }
    :found(row) = find_row(model, target, model.bans, usual_patience) else continue
    proof avoiding_is_allowed(row, model)
    prove model.is_row(row)
    prove row.count(value => not value.is_valid) <= 1
    if is_ordinary(row) { ordinary += 1 }
    rows.push(row)
  }

  prove every target: Target {
    if model.has_target(target) { targets.has(target) }
  }

  rows
}

spec fn is_dealt_with(target: Target, rows: [List<Value>], model: Model, limit: Int) -> Bool {
  (any row in rows { tries(row, target) })
    or (target.first.is_valid and ordinary_count(rows) >= limit)
    or find_row(model, target, model.bans, usual_patience) is :impossible
    or (not are_few(model.bans) and find_row(model, target, model.bans, usual_patience) is :gave_up)
}

spec fn is_excused(target: Target, rows: [List<Value>], model: Model, limit: Int) -> Bool {
  (target.first.is_valid and ordinary_count(rows) >= limit)
    or (not are_few(model.bans) and gives_up_on(target, model))
}

proof fn untried_is_excused(target: Target, rows: [List<Value>], model: Model, limit: Int) {
  require is_dealt_with(target, rows, model, limit)
  require every row in rows { not tries(row, target) }
  require is_in_doubt(target, model, usual_patience)
  claim is_excused(target, rows, model, limit)
}
