// How much each target matters, and the order of cases that follows from that.
import ./model { Model, Target, Value }
import ./tally { Tally }

pub fn risk_of(target: Target, model: Model) -> Int {
  if target.is_pair() {
    pair_risk(target.first, target.second)
  } else {
    solo_risk(target.first, model)
  }
}

fn pair_risk(one: Value, other: Value) -> Int { one.risk + other.risk }

// Most faults take only one value to show, so trying a value at all outweighs any one of its
// pairs. A case holds more pairs the more inputs there are, and this grows to keep up with that.
fn solo_risk(value: Value, model: Model) -> Int { 3 * value.risk * Int(model.factors.size) }

// Orders the rows so that each one tries as much untried risk as any that comes after it, given
// that the `kept` rows have been run. A row that would try nothing new is dropped.
pub fn riskiest_first(
  take rows: List<List<Value>>,
  kept: [List<Value>],
  model: Model,
) -> List<List<Value>> {
  var tally = Tally(model, kept.filter(row => is_ordinary(row)))
  var ordered = List<List<Value>>()
  while not rows.is_empty() {
    gains = rows.map(row => untried_risk(row, tally, model))
    best = gains.find(gains.max() else break) else break
    if gains[best] == 0 { break }
    row = rows.remove(best)
    if is_ordinary(row) { tally.add(row, 1) }
    ordered.push(row)
  }

  ordered
}

pub fn is_ordinary(row: [Value]) -> Bool { row.all(value => value.is_valid) }

fn untried_risk(row: [Value], tally: Tally, model: Model) -> Int {
  if row.first_where(value => not value.is_valid) is some(fault) { return solo_risk(fault, model) }

  var total = 0
  for at, one in row {
    if not one.is_set() { continue }
    if tally.count(one, one) == 0 { total += solo_risk(one, model) }
    for other in row[..at] {
      if other.is_set() and tally.count(one, other) == 0 { total += pair_risk(one, other) }
    }
  }

  total
}
