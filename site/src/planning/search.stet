// Finds a row that avoids the bans, or shows that there's none.
//
// The search takes the first choice for each input. If that row hits a ban, any good row has to
// miss one of the ban's terms, so it strikes out each term in turn and looks again. Inputs that
// no ban mentions therefore cost nothing.
import ./bans { Ban, Term, are_few, are_narrow, avoids, hits, matches }
import ./model { Model, Target, Value, absent_at, tries, unexplained_at }

// The problem is as hard as SAT, so a search gives up after this many steps.
pub const usual_patience = 2000

pub type Finding = found(List<Value>) | impossible | gave_up

// The values that are still open for each input, with the preferred one first.
pub type Choices = List<List<Value>>

pub spec fn is_among(row: [Value], choices: Choices) -> Bool {
  row.size == choices.size and every at in 0..row.size { choices[at].has(row[at]) }
}

// No row tries the target without hitting one of these bans, even with unexplained numbers for
// the `open` inputs.
pub spec fn is_impossible(model: Model, target: Target, bans: [Ban], open: [Size]) -> Bool {
  every row: List<Value> {
    not (model.could_be_row(row, open) and tries(row, target) and avoids(row, bans))
  }
}

pub fn find_row(
  model: Model,
  target: Target,
  bans: [Ban],
  patience: Int,
  open: [Size] = [],
) -> Finding {
  claim if result is :impossible { is_impossible(model, target, bans, open) }
  claim if result is :found(row) { model.could_be_row(row, open) and avoids(row, bans) }
  claim if result is :found(row) and model.has_target(target) { tries(row, target) }
  claim if are_few(bans) and patience >= 2000 { result is not :gave_up }

  // Seven bans take 1,093 steps at most.
  proof few_bans_take_few_steps(in_play(choices_for(model, target, open), bans))
  var steps_left = patience
  search(choices_for(model, target, open), bans, edit steps_left)
}

// Whether the search shows that no row of these choices avoids the bans.
pub fn rules_out(choices: Choices, bans: [Ban], patience: Int) -> Bool {
  claim if result {
    every row: List<Value> { not (is_among(row, choices) and avoids(row, bans)) }
  }

  var steps_left = patience
  search(choices, bans, edit steps_left) is :impossible
}

pub fn choices_for(model: Model, target: Target, open: [Size]) -> Choices {
  claim every row: List<Value> {
    if model.could_be_row(row, open) and tries(row, target) { is_among(row, result) }
  }

  claim every row: List<Value> {
    if is_among(row, result) {
      model.could_be_row(row, open) and (not model.has_target(target) or tries(row, target))
    }
  }

  List.filled_by(model.factors.size, input => choices_at(input, model, target, open))
}

// No rule is about an unexplained number or an absent input, so those are the likeliest to do.
fn choices_at(input: Size, model: Model, target: Target, open: [Size]) -> List<Value> {
  proved require input < model.factors.size
  claim every value: Value {
    result.has(value)
      == (suits(value, input, target)
        and (model.offers(input, value) or (open.has(input) and value == unexplained_at(input))))
  }

  factor = model.factors[input]
  var values = List<Value>()
  if open.has(input) { values.push(unexplained_at(input)) }
  if not factor.only_when.is_empty() { values.push(absent_at(input)) }
  values.retain(value => suits(value, input, target))
  values.append(factor.values.filter(value => suits(value, input, target)))
  values
}

fn suits(value: Value, input: Size, target: Target) -> Bool {
  if input == target.first.input { return value == target.first }
  if input == target.second.input { return value == target.second }
  value.is_valid or value == target.first
}

pub fn search(choices: Choices, bans: [Ban], edit steps_left: Int) -> Finding {
  claim if result is :found(row) { is_among(row, choices) and avoids(row, bans) }
  claim if result is :impossible {
    every row: List<Value> { not (is_among(row, choices) and avoids(row, bans)) }
  }

  // It only gives up when its steps are spent, and each ban at most triples those that it needs.
  claim if are_narrow(bans) {
    spent = old steps_left - steps_left
    spent + Int(result is :gave_up) <= most_steps(in_play(choices, bans))
  }

  claim if result is :gave_up { steps_left <= 0 }
  decreases in_play(choices, bans)

  if choices.any(values => values.is_empty()) { return :impossible }
  row = choices.map(values => values[0])
  hit = bans.filter(ban => hits(row, ban))

  // Taking the ban with the fewest ways out first finds a dead end before the search branches.
  ban = hit.min_by(ban => ways_out(choices, ban)) else return :found(row)
  prove can_hit(choices, ban) and bans.has(ban)
  spec each_way = most_steps(in_play(choices, bans) - 1)
  if steps_left <= 0 { return :gave_up }
  steps_left -= 1

  for at, term in ban.terms {
    // Every good row meets all the terms that have been tried so far.
    invariant every good: List<Value> {
      if is_among(good, choices) and avoids(good, bans) {
        every tried in 0..at { matches(good, ban.terms[tried]) }
      }
    }

    invariant if are_narrow(bans) { old steps_left - steps_left <= 1 + at * each_way }

    proof striking_out_settles(choices, without(choices, term), term, ban, bans)
    proof fewer_bans_take_fewer_steps(
      in_play(without(choices, term), bans),
      in_play(choices, bans) - 1,
    )
    finding = search(without(choices, term), bans, edit steps_left)
    if finding is not :impossible { return finding }
  }

  :impossible
}

fn without(choices: Choices, term: Term) -> Choices {
  claim every row: List<Value> {
    is_among(row, result) == (is_among(row, choices) and not matches(row, term))
  }

  claim is_struck_out(result, choices, term)

  choices.map(values => values.filter(value => not term.has(value)))
}

// Counts the ban's terms that can be struck out without leaving an input with no value.
fn ways_out(choices: Choices, ban: Ban) -> Int {
  ban.terms.count(term => {
    choices.all(values => values.any(value => not term.has(value)))
  })
}

// The rest of this file bounds the search. Striking out one of a ban's terms takes that ban
// out of play, so the search goes no deeper than there are bans.

// The number of bans that some row of these choices might still hit.
spec fn in_play(choices: Choices, bans: [Ban]) -> Int { bans.count(ban => can_hit(choices, ban)) }

spec fn can_hit(choices: Choices, ban: Ban) -> Bool {
  every term in ban.terms {
    any values in choices { matches(values, term) }
  }
}

spec fn is_struck_out(fewer: Choices, choices: Choices, term: Term) -> Bool {
  fewer.size == choices.size and every at, values in fewer {
    every value in values { choices[at].has(value) and not term.has(value) }
  }
}

spec fn most_steps(ban_count: Int) -> Int {
  claim result >= 0

  if ban_count <= 0 { 0 } else { 1 + 3 * most_steps(ban_count - 1) }
}

proof fn striking_out_settles(choices: Choices, fewer: Choices, term: Term, ban: Ban, bans: [Ban]) {
  require is_struck_out(fewer, choices, term)
  require bans.has(ban) and ban.terms.has(term) and can_hit(choices, ban)
  claim in_play(fewer, bans) < in_play(choices, bans)

  // This ban leaves play, and no other comes back into it.
  prove not can_hit(fewer, ban)
  prove every other in bans {
    if can_hit(fewer, other) { can_hit(choices, other) }
  }
}

proof fn fewer_bans_take_fewer_steps(fewer: Int, more: Int) {
  require fewer <= more
  claim most_steps(fewer) <= most_steps(more)

  if fewer > 0 { fewer_bans_take_fewer_steps(fewer - 1, more - 1) }
}

proof fn few_bans_take_few_steps(ban_count: Int) {
  claim if ban_count <= 7 { most_steps(ban_count) <= 1093 }
}
