// Proposes the rows. Nothing here is proved, and `Plan.new` checks each row before it's listed.
import random
import ./model { Model, Target, Value, absent_at, holds, meets, obeys, tries }
import ./search { choices_for, find_row, search, usual_patience }
import ./tally { Tally }

const tries_per_row = 8

// Returns ordinary rows that hold every possible pair which the `kept` rows don't, or as many rows
// as there's `room` for.
pub fn ordinary_rows(model: Model, kept: [List<Value>], room: Int) -> List<List<Value>> {
  // The seed is fixed, so that the same answers always give the same checklist.
  var rng = random.new(1)
  var tally = Tally(model, kept), rows = List<List<Value>>()
  named = model.factors.flat_map(factor => factor.only_when.flat_map(clause => clause))
  deciding = model.factors.map(factor => meets(factor.values, named))
  for target in hardest_first(model) {
    if rows.size >= room { break }
    if not tally.lacks(target) { continue }
    :found(start) = find_row(model, target, model.bans, usual_patience) else continue

    var best = copy start
    for _ in 0..tries_per_row {
      row = improved(start, target, model, deciding, tally, edit rng)
      if new_pairs(row, tally) > new_pairs(best, tally) { best = row }
    }

    tally.add(best, 1)
    rows.push(best)
  }

  rows
}

// The inputs with the most values decide how long the list is, so their pairs are placed first.
// They go in rounds that each use every value, in case the list is cut short.
fn hardest_first(model: Model) -> List<Target> {
  sizes: List<Int> = model.factors.map(factor => factor.values.count(value => value.is_valid))
  model.targets().filter(target => target.first.is_valid).sorted_by(target => {
    if not target.is_pair() { return (0, 0) }
    (one, other) = (sizes[target.first.input], sizes[target.second.input])
    (-one * other, (Int(target.second.index) - target.first.index) % min(one, other))
  })
}

// Keeps the target's values, and gives each other input the value that adds the most new pairs.
// `deciding` says of each input whether a condition names it.
fn improved(
  start: [Value],
  target: Target,
  model: Model,
  deciding: [Bool],
  tally: Tally,
  edit rng: random.Rng,
) -> List<Value> {
  var row: List<Value> = start
  var free = row.map(value => value.input)
  free.retain(input => input != target.first.input and input != target.second.input)
  for _ in 0..2 {
    rng.shuffle(edit free)
    for input in free {
      if not row[input].is_set() { continue }
      var values = model.factors[input].values.filter(value => value.is_valid)
      rng.shuffle(edit values)
      values.sort_by(value => -Int(tally.pairs_held(row, value, 0)))

      if deciding[input] {
        row = best_with(values, row, target, model, tally)
        continue
      }

      // The value that the row has now is among these, so one of them obeys the rules.
      for value in values {
        row[input] = value
        if obeys(row, model.rules) { break }
      }
    }
  }

  row
}

// These values decide which other inputs apply, so each is judged by the whole row that it leads
// to.
fn best_with(
  values: [Value],
  row: [Value],
  target: Target,
  model: Model,
  tally: Tally,
) -> List<Value> {
  var best: List<Value> = row
  var most = new_pairs(row, tally)
  for value in values {
    changed = refitted(row, value, model, tally)
    gain = new_pairs(changed, tally)
    if gain > most and tries(changed, target) and model.allows(changed) {
      (best, most) = (changed, gain)
    }
  }

  best
}

// Puts the value in the row, and then sets or clears the inputs whose conditions that changes.
fn refitted(before: [Value], value: Value, model: Model, tally: Tally) -> List<Value> {
  var row: List<Value> = before
  row[value.input] = value

  // Each pass gets at least one input further along a chain.
  for _ in 0..row.size {
    var has_changed = false
    for input, factor in model.factors {
      if row[input].is_set() == holds(factor.only_when, row) { continue }
      row[input] = if row[input].is_set() {
        absent_at(input)
      } else {
        newcomer(input, row, model, tally)
      }

      has_changed = true
    }

    if not has_changed { break }
  }

  row
}

// The value that adds the most for an input that has come to apply, within the rules if it can be.
fn newcomer(input: Size, before: [Value], model: Model, tally: Tally) -> Value {
  var row: List<Value> = before
  valid = model.factors[input].values.filter(value => value.is_valid)
  for value in valid.sorted_by(value => -tally.pairs_held(before, value, 0)) {
    row[input] = value
    if obeys(row, model.rules) { break }
  }

  row[input]
}

fn new_pairs(row: [Value], tally: Tally) -> Int {
  row.sum(value => tally.pairs_held(row, value, 0))
}

// Returns a row for each invalid value that no `kept` row has. The rest of the row is made of the
// least risky values, so that if it's turned down, the invalid value is the likely reason.
pub fn error_rows(model: Model, kept: [List<Value>]) -> List<List<Value>> {
  var rows = List<List<Value>>()
  for fault in model.values() {
    if fault.is_valid or kept.any(row => row.has(fault)) { continue }
    choices = choices_for(model, Target { first: fault, second: fault }, [])
    plain_first = choices.map(values => values.sorted_by(value => value.risk))
    var steps_left = usual_patience
    if search(plain_first, model.bans, edit steps_left) is :found(row) { rows.push(row) }
  }

  rows
}
