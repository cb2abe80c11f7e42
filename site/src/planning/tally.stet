// Counts how many rows hold each pair of values. A value paired with itself stands for that value.
// An input that doesn't apply is in no pair.
import ./model { Model, Target, Value }

pub type Tally { width: Int, counts: List<Int> }

pub fn Tally.new(model: Model, rows: [List<Value>]) -> Tally {
  width: Int = model.values().size
  var tally = Tally { width, counts: List.filled(width * width, 0) }
  for row in rows { tally.add(row, 1) }

  tally
}

pub fn Tally.count(self, one: Value, other: Value) -> Int {
  @counts[one.index * @width + other.index]
}

pub fn Tally.lacks(self, target: Target) -> Bool { @count(target.first, target.second) == 0 }

// An `amount` of -1 takes a row out again.
pub fn Tally.add(edit self, row: [Value], amount: Int) {
  for at, one in row {
    for other in row[..at + 1] { @add_pair(one, other, amount) }
  }
}

// Counts the pairs that `value` makes with the row's other inputs, and that just `times` rows hold.
pub fn Tally.pairs_held(self, row: [Value], value: Value, times: Int) -> Int {
  if not value.is_set() { return 0 }
  row.count(
    other => other.input != value.input and other.is_set() and @count(value, other) == times
  )
}

// Counts `row` as having had one of its values changed to `value`.
pub fn Tally.replace(edit self, row: [Value], value: Value) {
  gone = row[value.input]
  for other in row {
    if other.input == value.input { continue }
    @add_pair(gone, other, -1)
    @add_pair(value, other, 1)
  }

  @add_pair(gone, gone, -1)
  @add_pair(value, value, 1)
}

fn Tally.add_pair(edit self, one: Value, other: Value, amount: Int) {
  if not (one.is_set() and other.is_set()) { return }
  @counts[one.index * @width + other.index] += amount
  if one.index != other.index { @counts[other.index * @width + one.index] += amount }
}
