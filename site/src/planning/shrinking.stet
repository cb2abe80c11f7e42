// Makes a list of rows shorter. It takes out the row that matters least, and then changes one value
// at a time in the others until they hold the pairs that were lost, or until its effort is spent.
import random
import ./model { Model, Target, Value, obeys }
import ./tally { Tally }

const moves_per_row = 600
const most_failures = 8

// Counted in values looked at, which keeps a large model from taking much longer than a small one.
const total_effort = 6_000_000

data Move { row: Size, value: Value }

type Draft {
  rows: List<List<Value>>,
  tally: Tally,
  // The pairs that the rows held at first, and don't hold now.
  lost: List<Target> = [],
}

fn Draft.new(rows: [List<Value>], kept: [List<Value>], model: Model) -> Draft {
  Draft { rows, tally: Tally(model, kept + rows) }
}

// Returns no more rows than it's given. Together with `kept`, they hold every pair that those did.
pub fn shrunk(rows: [List<Value>], kept: [List<Value>], model: Model) -> List<List<Value>> {
  if model.factors.size < 3 { return rows }

  // A row in which just one input applies holds no pair, but no other row can have its value.
  lone = rows.filter(row => row.count(value => value.is_set()) == 1)
  var best = rows.filter(row => not lone.has(row))
  var rng = random.new(1), effort_left = total_effort, failures = 0

  // The rules can make a row that looks weak hard to replace, so a failure moves on to the next.
  while failures < min(best.size, most_failures) and effort_left > 0 {
    var draft = Draft(best, kept, model)
    effort_left -= best.size * model.factors.size * model.factors.size
    draft.drop_row(failures)
    if draft.regain(model, edit rng, edit effort_left) {
      best = copy draft.rows
      failures = 0
    } else {
      failures += 1
    }
  }

  best + lone
}

// Rank 0 is the row that has the fewest pairs which no other row has.
fn Draft.drop_row(edit self, rank: Int) {
  worths = @rows.map(row => row.sum(value => @tally.pairs_held(row, value, 1)))
  weakest_first = List.filled_by(@rows.size, at => at).sorted_by(at => worths[at])
  row = @rows.remove(weakest_first[rank])
  @tally.add(row, -1)
  for at, value in row { @note_losses(row[..at], value) }
}

// Returns whether every lost pair found a new place.
fn Draft.regain(edit self, model: Model, edit rng: random.Rng, edit effort_left: Int) -> Bool {
  // The last few cells to change are left alone, or the next move would often just undo the last.
  var recent = List<(Size, Size)>()
  for _ in 0..moves_per_row {
    if @lost.is_empty() or effort_left <= 0 { break }
    var moves = @moves_toward(@lost[rng.below(@lost.size)], model)
    effort_left -= @rows.size + moves.size * model.factors.size * (2 + model.rules.size)
    moves.retain(move => not recent.has((move.row, move.value.input)))
    rng.shuffle(edit moves)
    move = copy (moves.min_by(move => @cost_of(move)) else {
      recent.clear()
      continue
    })

    @make(move)
    recent.push((move.row, move.value.input))
    if recent.size > 3 { _ = recent.remove(0) }
  }

  @lost.is_empty()
}

// The changes of one value that would give some row this pair without breaking a rule or a
// condition.
fn Draft.moves_toward(self, pair: Target, model: Model) -> List<Move> {
  has_conditions = model.has_conditions()
  var moves = List<Move>()
  for at, row in @rows {
    value = if has(row, pair.first) {
      pair.second
    } else if has(row, pair.second) {
      pair.first
    } else {
      continue
    }

    var changed = copy row
    changed[value.input] = value
    is_allowed = if has_conditions { model.allows(changed) } else { obeys(changed, model.rules) }
    if is_allowed { moves.push(Move { row: at, value }) }
  }

  moves
}

fn has(row: [Value], value: Value) -> Bool {
  row[value.input].index == value.index and row[value.input].is_set()
}

// The pairs that the move would lose, less those that it would gain.
fn Draft.cost_of(self, move: Move) -> Int {
  row = @rows[move.row]
  Int(@tally.pairs_held(row, row[move.value.input], 1)) - @tally.pairs_held(row, move.value, 0)
}

fn Draft.make(edit self, move: Move) {
  before = copy @rows[move.row]
  @rows[move.row][move.value.input] = move.value
  @tally.replace(before, move.value)
  @lost.retain(pair => @tally.lacks(pair))
  @note_losses(before, before[move.value.input])
}

fn Draft.note_losses(edit self, row: [Value], gone: Value) {
  if not gone.is_set() { return }
  for other in row {
    if other.input != gone.input and other.is_set() and @tally.count(gone, other) == 0 {
      @lost.push(Target { first: gone, second: other })
    }
  }
}
