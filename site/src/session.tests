// Any series of answers and marks, beside a plain record of what the person said and did.
import json
import ./checklist { earlier_results, items_of }
import ./describing/amounts { Scale, endless }
import ./describing/conditions { Conditions }
import ./describing/feature { Feature, Kind }
import ./describing/input { Input }
import ./describing/interview { loose_ends, open_questions }
import ./describing/modeling { model_for, planned_inputs }
import ./describing/options { enter_options }
import ./describing/part { Part, Verdict }
import ./describing/ranges { Span }
import ./describing/typed_values { ValuesDraft }
import ./helpers/features { add_number }
import ./helpers/projects { change, checklist_of, marked, plan_of }
import ./ledger { lines_of }
import ./planning/model { Clause, Rule, Target, Value }
import ./planning/plan { Plan }
import ./planning/samples { allowed_rows, has_cleanly }
import ./project { Project }
import ./project_file { read_project }
import ./recording/filling { blanks_in, fill_in }
import ./recording/results { Outcome }
import ./recording/settings { Setting }

// With so few of each, one step often meets what another made. Two of the words can be numbers.
table Word | text: Str {
  red      | "red"
  blue     | "blue"
  dollar   | "$1"
  half     | "0.5"
}

table Wording | text: Str {
  unsaid      | ""
  free        | "it's free"
  doubled     | "it's doubled"
}

type End = Int where -1 <= it <= 5

// Each u8 picks one of whatever there is at the time.
type Answer =
  | add_input(Kind)
  | remove_input(u8)
  | enter_options(input: u8, words: (Word?, Word), are_accepted: Bool)
  | correct_option(option: u8, words: (Word?, Word?))
  | put_range(input: u8, range: u8, ends: (End, End), verdict: Verdict)
  | reword(range: u8, Wording)
  | rescale(input: u8, has_tenths: Bool, has_unit: Bool)
  | remove_part(u8)
  | toggle_worry(u8)
  | add_rule(u8, u8, u8)
  | remove_rule(u8)
  | set_condition(input: u8, parts: (u8, u8))
  | remove_condition(u8)

// The marks come first in each round, so that every answer has some results to disturb.
data Round { marks: (u8, u8), outcome: Outcome, answer: Answer }
type Rounds = List<Round> where it.size <= 12

// What's entered for each input, by its id, and whether that's valid.
type Entered = List<(Int, Text, Bool)>

// A mark, what the card said should happen when she made it, and how many she had made before.
data Seen { outcome: Outcome, promised: List<Text>, is_error: Bool, turn: Int }

data Record {
  // The rules as they were first stated, whatever has become of their values.
  rules: List<Rule> = [],
  // By their inputs' ids, less the values that have dropped out.
  conditions: Conditions = Map(),
  marks: Map<Entered, Seen> = Map(),
  turns: Int = 0,
}

fn pick<T>(items: [T], number: u8) -> read T? {
  if items.is_empty() { none } else { items[number % items.size] }
}

fn first_feature() -> Feature {
  var feature = Feature("Any")
  number = feature.add_input("Total", :number)
  feature.put_range(number, none, Span { low: -endless, high: 0 }, "", :rejected)
  feature.put_range(number, none, Span { low: 1, high: 3 }, "it's free", :accepted)
  for name in ["Gift", "Member"] { _ = feature.add_input(name, :switch) }
  feature
}

fn span_of(ends: (End, End)) -> Span {
  (low, high) = (min(ends.0, ends.1), max(ends.0, ends.1))
  Span {
    low: if low == -1 and high > low { -endless } else { low },
    high: if high == 5 and high > low { endless } else { high },
  }
}

fn give(answer: Answer, edit feature: Feature, edit record: Record) {
  inputs = copy feature.inputs
  numbers = inputs.filter(input => input.scale is not none)
  parts = inputs.flat_map(input => input.parts().map(it => it.part))
  match answer {
    :add_input(kind) => if inputs.size < 4 { _ = feature.add_input("In {feature.next_id}", kind) }
    :remove_input(at) => feature.remove_input(pick(inputs, at)?.id else return)
    :enter_options(at, (one, other), are_accepted) => {
      input = pick(inputs, at) else return
      verdict: Verdict = if are_accepted and input.scale is none { :accepted } else { :rejected }
      enter_words([one, some(other)].filter_map(it => it), verdict, none, input, edit feature)
    }
    :correct_option(at, (one, other)) => {
      options = inputs.flat_map(input => input.options.map(option => (input, option)))
      (input, option) = pick(options, at) else return
      enter_words([one, other].filter_map(it => it), option.verdict, option, input, edit feature)
    }
    :put_range(at, range, ends, verdict) => {
      input = pick(numbers, at) else return
      id = input.ranges.all.get(range % 4)?.part.id
      feature.put_range(input.id, id, span_of(ends), "", verdict)
    }
    :reword(at, wording) => {
      ranges = numbers.flat_map(input => input.ranges.all.map(range => (input.id, range)))
      (id, range) = pick(ranges, at) else return
      feature.put_range(id, range.part.id, range.span, wording.text, range.part.verdict)
    }
    :rescale(at, has_tenths, has_unit) => {
      scale = Scale {
        places: if has_tenths { 1 } else { 0 },
        unit: if has_unit { "$" } else { "" },
      }

      feature.rescale(pick(numbers, at)?.id else return, scale)
    }
    :remove_part(at) => feature.remove_part(pick(parts, at)?.id else return)
    :toggle_worry(at) => feature.toggle_worry(pick(parts, at)?.id else return)
    :add_rule(a, b, c) => {
      tested = parts.filter(part => part.verdict is :accepted | :rejected)
      chosen = [a, b, c].filter_map(at => pick(tested, at)?.id)
      state_rule(chosen, edit feature, edit record)
    }
    :remove_rule(at) => {
      id = pick(feature.rules, at)?.id else return
      feature.remove_rule(id)
      record.rules.retain(rule => rule.id != id)
    }
    :set_condition(at, (a, b)) => {
      id = pick(inputs, at)?.id else return
      tested = inputs.filter(input => input.id != id).flat_map(input => input.testable_parts())
      state_condition(
        id,
        [a, b].filter_map(it => pick(tested, it)?.part.id),
        edit feature,
        edit record,
      )
    }
    :remove_condition(at) =>
      state_condition(pick(inputs, at)?.id else return, [], edit feature, edit record)
  }

  // A range that stops being tested leaves its rules, and isn't put back in them if it returns.
  untested = feature.inputs
    .flat_map(input => input.ranges.all.map(range => range.part))
    .filter(part => part.verdict is :unknown | :unreachable)
  for edit rule in record.rules {
    for edit clause in rule.clauses { clause.retain(id => not untested.any(part => part.id == id)) }
  }

  remaining = feature.inputs.flat_map(input => input.testable_parts()).map(it => it.part.id)
  for _, edit clauses in record.conditions {
    for edit clause in clauses { clause.retain(id => remaining.has(id)) }
  }
}

// The input gains the words that it can take, and loses no option but the one that's corrected.
fn enter_words(
  words: [Word],
  verdict: Verdict,
  corrected: Part?,
  before: Input,
  edit feature: Feature,
) {
  draft = ValuesDraft { text: words.map(word => word.text).join(", "), correcting: corrected?.name }
  reasons = enter_options(edit feature, before.id, verdict, draft)
  others = before.options.filter(option => option.verdict != verdict)
  taken = words.filter(word => {
    is_number = match word {
      :dollar => before.scale?.unit == "$"
      :half => before.scale?.places == 1
      else => false
    }

    not is_number and not others.any(option => option.name == word.text)
  })

  expect reasons.is_empty() == (taken.size == words.size)

  // A corrected option stays if she entered it again, or if the word in its place was refused.
  is_replaced = not words.any(word => corrected?.name == word.text)
    and (words.is_empty() or taken.has(words[0]))
  gone = if is_replaced { corrected } else { none }
  now = feature.input(before.id)?.options else panic("the input has gone")
  expect now.filter(option => option.verdict != verdict) == others
  staying = before.options.filter(option => option.verdict == verdict and gone != option)
  expect staying.all(option => now.has(option))
  wanted = Set.of(taken.map(word => Text(word.text)) + staying.map(option => option.name))
  listed = now.filter(option => option.verdict == verdict).map(option => option.name)
  expect Set.of(listed) == wanted and listed.size == wanted.size

  // Its id, which its rules go by, passes to the first word if that's new, and to nothing else.
  if gone is some(option) {
    heir = words.first().map(word => Text(word.text))
    is_new = not before.options.any(it => heir == it.name)
    expect now.first_where(it => it.id == option.id)?.name == if is_new { heir } else { none }
  }
}

fn grouped(chosen: [Int], feature: Feature) -> List<Clause> {
  by_input = feature.inputs.map(input => {
    input.parts().map(it => it.part.id).filter(id => chosen.has(id))
  })

  by_input.filter(ids => not ids.is_empty())
}

fn state_rule(chosen: [Int], edit feature: Feature, edit record: Record) {
  clauses = grouped(chosen, feature)
  is_new = not feature.rules.any(rule => rule.clauses == clauses)
  if clauses.size >= 2 and is_new { record.rules.push(Rule { id: feature.next_id, clauses }) }
  feature.add_rule(chosen, "")
}

// Takes up each input once those that it depends on have been, so none that's in a loop is reached.
fn reached(inputs: [Input], conditions: Conditions) -> List<Int> {
  var ids = List<Int>(), parts = List<Int>()
  for _ in 0..inputs.size {
    for input in inputs {
      needed = (conditions.get(input.id) else []).flat_map(clause => clause)
      if ids.has(input.id) or not needed.all(part => parts.has(part)) { continue }
      ids.push(input.id)
      parts.append(input.parts().map(it => it.part.id))
    }
  }

  ids.sorted()
}

fn state_condition(id: Int, chosen: [Int], edit feature: Feature, edit record: Record) {
  var stated = record.conditions
  stated[id] = grouped(chosen, feature)
  if reached(feature.inputs, stated).size < feature.inputs.size {
    expect feature.set_condition(id, chosen) fails _
  } else {
    expect feature.set_condition(id, chosen) succeeds
    record.conditions = stated
  }
}

// The cases have the inputs that they can, with the conditions that she gave. The rest are listed.
fn expect_right_inputs(record: Record, feature: Feature, plan: Plan) {
  usable = feature.inputs.filter(input => {
    input.parts().any(it => it.part.verdict == :accepted)
      and not (record.conditions.get(input.id) else []).has([])
  })

  ids = reached(usable, record.conditions)
  expect plan.model.factors.map(factor => factor.id) == ids
  for factor in plan.model.factors {
    expect factor.only_when == (record.conditions.get(factor.id) else [])
  }

  for input in feature.inputs {
    is_listed = loose_ends(feature).any(end => {
      end.text == "When does {input.name} apply?"
        or ["has no accepted value", "depends on"].any(
          why => end.text.starts_with("{input.name} {why}")
        )
    })

    expect is_listed != ids.has(input.id)
  }
}

fn entered(row: [Value], plan: Plan) -> Entered {
  row.filter(value => value.presence == :known).map(value => {
    // A whole number is the same number when it's written in tenths.
    text = value.text.replace(".0", "").replace("characters", "character")
    (plan.model.factors[value.input].id, text, value.is_valid)
  })
}

// An error case is only about its invalid value.
fn promised(row: [Value], feature: Feature) -> List<Text> {
  invalid = row.filter(value => not value.is_valid)
  parts = (if invalid.is_empty() { row } else { invalid }).map(value => value.part)
  feature.inputs
    .flat_map(input => input.ranges.all)
    .filter(range => parts.has(range.part.id) and range.part.name != "")
    .map(range => range.part.name)
}

fn mark(number: u8, outcome: Outcome, plan: Plan, edit project: Project, edit record: Record) {
  items = items_of(plan, project)
  item = pick(items, number) else return
  change(edit project, it => it.record(marked(item, outcome, it)))
  row = item.case.values
  record.marks[entered(row, plan)] = Seen {
    outcome,
    promised: promised(row, project.feature),
    is_error: row.any(value => not value.is_valid),
    turn: record.turns,
  }

  record.turns += 1
  record.marks.retain((_, it) => it.outcome != :not_run)

  // No other case gets the mark, and the list stays as it was.
  after = checklist_of(project)
  expect after.map(it => it.case) == items.map(it => it.case)
  expect after.map(it => it.outcome)
    == items.map(it => if it.number == item.number { outcome } else { it.outcome })
}

// The rows that there would be if some unknown ranges and gaps turned out to be accepted.
// `is_explained` picks those by name, as in "Total 4 or more".
fn rows_if_explained(
  feature: Feature,
  record: Record,
  is_explained: fn(Str) -> Bool,
) -> List<List<Value>> {
  var explained = copy feature, unsure = List<Int>()
  for input in planned_inputs(feature) {
    unknown = input.ranges.all.filter(range => range.part.verdict == :unknown)
    spans =
      unknown.map(range => (some(range.part.id), range.span)) + input.gaps().map(gap => (none, gap))

    // One is as good as several, since no rule is about any of them.
    (id, span) =
      spans.first_where(it => is_explained("{input.name} {input.describe(it.1)}")) else continue
    unsure.push(id else explained.next_id)
    explained.put_range(input.id, id, span, "", :accepted) catch _ { panic("it overlaps") }
  }

  allowed_rows(model_for(explained), record.rules, unsure: unsure)
}

// The rows are of another model, which numbers the values differently.
fn any_would_try(rows: [List<Value>], target: Target) -> Bool {
  rows.any(row => {
    [first, second] = [target.first, target.second].filter_map(wanted => {
      row.first_where(value => value.part == wanted.part and value.text == wanted.text)
    }) else return false

    has_cleanly(row, Target { first, second })
  })
}

fn expect_true_to(record: Record, project: Project, plan: Plan) {
  expect_right_inputs(record, project.feature, plan)
  allowed = allowed_rows(plan.model, record.rules)
  expect plan.cases.all(case => allowed.has(case.values))
  items = items_of(plan, project)
  lines = lines_of(plan, items, 0, project.feature)
  if_explained = rows_if_explained(project.feature, record, _ => true)
  for at, entry in plan.entries {
    if allowed.any(row => has_cleanly(row, entry.target)) {
      expect entry.status is :covered(_)
    } else if any_would_try(if_explained, entry.target) {
      // It's enough to explain the numbers that its reason names.
      expect lines[at].standing == :uncovered
      if_named = rows_if_explained(project.feature, record, name => lines[at].reason.contains(name))
      expect any_would_try(if_named, entry.target)
    } else {
      expect entry.status is :impossible(_)
    }
  }

  for factor in plan.model.factors {
    expect Set.of(factor.values.map(value => value.text)).size == factor.values.size
  }

  for item in items {
    seen = record.marks.get(entered(item.case.values, plan))
    expect item.result.outcome == (seen?.outcome else :not_run)

    // The mark counts exactly if she made it for what's promised now.
    is_current = seen?.promised == promised(item.case.values, project.feature)
      and seen?.is_error == item.case.values.any(value => not value.is_valid)
    expect item.outcome == if is_current { item.result.outcome } else { :not_run }
  }

  // Each mark whose case is still possible is on the list, and each of the others is set aside.
  cases = allowed.filter(row => row.count(value => not value.is_valid) <= 1)
  still_possible = cases.count(row => record.marks.has(entered(row, plan)))
  expect items.count(item => item.result.outcome != :not_run) == still_possible
  expect earlier_results(items, project).size == record.marks.size - still_possible
  expect read_project(json.encode(project)) == project
}

test "the checklist stays true to what was said and run, however the answers change" (
  rule: (u8, u8, u8),
  conditions: ((u8, (u8, u8)), (u8, (u8, u8))),
  rounds: Rounds,
) {
  set_time_limit(3m)
  var project = Project { feature: first_feature() }, record = Record {}
  give(:add_rule(rule.0, rule.1, rule.2), edit project.feature, edit record)
  for (input, parts) in [conditions.0, conditions.1][..each(0, 2)] {
    give(:set_condition(input, parts), edit project.feature, edit record)
  }

  for round in rounds {
    plan = plan_of(project)
    mark(round.marks.0, :passed, plan, edit project, edit record)
    mark(round.marks.1, round.outcome, plan, edit project, edit record)

    change(edit project, it => give(round.answer, edit it.feature, edit record)) catch _ {
      continue
    }

    expect_true_to(record, project, plan_of(project))
  }
}

fn lacks(run: Entered, id: Int, record: Record, plan: Plan) -> Bool {
  parts =
    plan.model.values().filter(value => run.has(entered([value], plan)[0])).map(value => value.part)
  clauses = record.conditions.get(id) else []
  run.all(it => it.0 != id) and clauses.all(clause => parts.any(part => clause.has(part)))
}

// Checks the questions under "Earlier results", and answers one if there is one.
fn say_what_it_was(question: u8, answer: u8, edit project: Project, edit record: Record) {
  plan = plan_of(project)
  items = items_of(plan, project)
  blanks = blanks_in(earlier_results(items, project), items, plan.model)
  set_ids = plan.cases.flat_map(case => entered(case.values, plan)).map(it => it.0)
  expect blanks.map(blank => (blank.factor.id, blank.count))
    == project.feature.inputs
      .map(
        input => (input.id, Int(record.marks.count((run, _) => lacks(run, input.id, record, plan))))
      )
      .filter(it => set_ids.has(it.0) and it.1 > 0)

  factor = pick(blanks, question)?.factor else return
  value = pick(factor.values, answer) else panic("it offers nothing")
  picked = Setting { input: factor.id, text: value.text, is_valid: value.is_valid }
  var back = 0
  change(edit project, it => back = fill_in(edit it, picked))

  // Of two marks for one case, the one that she made last stands.
  runs = record.marks.keys().filter(run => lacks(run, factor.id, record, plan))
  var filled = List<Entered>()
  for run in runs {
    seen = record.marks.swap_remove(run) else panic("it was just there")
    whole = (run + entered([value], plan)).sorted_by(it => it.0)
    if (record.marks.get(whole)?.turn else -1) < seen.turn { record.marks[whole] = seen }
    filled.push(whole)
  }

  after = plan_of(project)
  expect_true_to(record, project, after)
  listed = after.cases.map(case => entered(case.values, after))
  expect back == filled.count(run => listed.has(run))
  marked_count = listed.count(run => record.marks.has(run))
  expect if back == 0 {
    after.cases == plan.cases
  } else {
    listed[..marked_count].all(run => record.marks.has(run))
  }
}

fn add_late_input(edit feature: Feature, is_number: Bool) {
  if not is_number {
    _ = feature.add_input("Late", :switch)
    return
  }

  // Total's accepted range has these words too, so they alone don't tell an error case apart.
  add_number(edit feature, "Late", [
    (0, 0, "it's free", :rejected),
    (1, 1, "", :accepted),
    (2, 2, "it's doubled", :accepted),
  ])
}

test "what's filled in stays true to what was said and run" (
  first_marks: (u8, u8, u8),
  is_number: Bool,
  conditions: ((u8, (u8, u8))?, (u8, (u8, u8))?),
  rounds: List<(Round, (u8, u8)?)>,
) {
  set_time_limit(3m)
  var project = Project { feature: first_feature() }, record = Record {}
  first_plan = plan_of(project)
  for number in [first_marks.0, first_marks.1, first_marks.2] {
    mark(number, :passed, first_plan, edit project, edit record)
  }

  change(edit project, it => {
    add_late_input(edit it.feature, is_number)
    for (input, parts) in [conditions.0, conditions.1].filter_map(drawn => drawn) {
      give(:set_condition(input, parts), edit it.feature, edit record)
    }
  })

  for (round, picks) in rounds[..min(rounds.size, 6)] {
    mark(round.marks.0, round.outcome, plan_of(project), edit project, edit record)
    if picks is some((question, answer)) {
      say_what_it_was(question, answer, edit project, edit record)
    }

    change(edit project, it => give(round.answer, edit it.feature, edit record)) catch _ {
      continue
    }
  }
}

// Everything that's known to be accepted or rejected for the input, and the id of its part.
fn entries_of(input: Input) -> List<(Text, Int)> {
  var entries = input.options.map(option => ("option {option.name}", option.id))
  for amount in -3..=60 {
    if input.ranges.at(amount) is some(range) and range.part.is_testable() {
      entries.push(("{amount}", range.part.id))
    }
  }

  entries
}

fn mentions(clauses: [Clause], part: Int) -> Bool { clauses.any(ids => ids.has(part)) }

// The clauses are about the very numbers and names that they were, among those still tested.
fn expect_same_meaning(stated: [Clause], confirmed: Feature, clauses: [Clause], feature: Feature) {
  expect clauses.size == stated.size
  for input in feature.inputs {
    before = confirmed.input(input.id).map(it => entries_of(it)) else []
    for (entry, part) in entries_of(input) {
      expect mentions(clauses, part) == before.any(it => it.0 == entry and mentions(stated, it.1))
    }
  }
}

test "a rule keeps its meaning, or else she's asked about the rules again" (
  rules: ((u8, u8, u8), (u8, u8, u8)),
  answers: List<Answer>,
) {
  var feature = first_feature(), record = Record {}
  for rule in [rules.0, rules.1] {
    give(:add_rule(rule.0, rule.1, rule.2), edit feature, edit record)
  }

  feature.settle(:rules)
  var confirmed = copy feature
  for answer in answers {
    give(answer, edit feature, edit record) catch _ { continue }

    // A change of step keeps the numbers, but counts them another way.
    if answer is :add_rule(..) | :rescale(..) or not feature.settled.has(:rules) {
      feature.settle(:rules)
      confirmed = copy feature
    }

    for rule in feature.rules {
      stated = confirmed.rules.first_where(it => it.id == rule.id) else panic("it wasn't stated")
      expect_same_meaning(stated.clauses, confirmed, rule.clauses, feature)
    }
  }
}

test "a condition keeps its meaning, or else she's asked about it again" (
  first: (u8, (u8, u8)),
  answers: List<Answer>,
) {
  var feature = first_feature(), record = Record {}
  give(:set_condition(first.0, first.1), edit feature, edit record)
  feature.settle(:conditions)
  var confirmed = copy feature
  for answer in answers {
    give(answer, edit feature, edit record) catch _ { continue }
    if answer is :set_condition(..) | :remove_condition(_) | :rescale(..)
        or not feature.settled.has(:conditions) {
      feature.settle(:conditions)
      confirmed = copy feature
    }

    for input in feature.inputs {
      if feature.only_when(input.id).has([]) {
        expect open_questions(feature).has(:condition(input.id))
        continue
      }

      expect_same_meaning(
        confirmed.only_when(input.id),
        confirmed,
        feature.only_when(input.id),
        feature,
      )
    }
  }
}

test "a length is never negative, and all the others are described or asked about" (
  answers: List<Answer>,
) {
  var feature = Feature("Any"), record = Record {}
  id = feature.add_input("Password", :length)
  for answer in answers {
    give(answer, edit feature, edit record) catch _ { continue }
    expect read_project(json.encode(Project { feature }))?.feature == feature
    input = feature.input(id) else return
    spans = (input.ranges.all.map(range => range.span) + input.gaps()).sorted_by(span => span.low)
    expect spans.map(span => Int(span.low)) + [endless + 1]
      == [0] + spans.map(span => span.high + 1)
  }
}
