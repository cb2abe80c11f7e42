// Any series of answers and marks, beside the record of them.
import ../checklist { earlier_results, items_of }
import ../describing/feature { Feature }
import ../helpers/features { add_number }
import ../helpers/projects { change, checklist_of, marked, plan_of }
import ../planning/plan { Plan }
import ../project { Project }
import ../recording/filling { blanks_in, fill_in }
import ../recording/results { Outcome }
import ../recording/settings { Setting }
import ./answers { Answer, first_feature, give, pick }
import ./record { Entered, Record, Seen, entered, expect_true_to, promised }

// The marks come first in each round, so that every answer has some results to disturb.
data Round { marks: (u8, u8), outcome: Outcome, answer: Answer }
type Rounds = List<Round> where it.size <= 12

fn mark(number: u8, outcome: Outcome, plan: Plan, edit project: Project, edit record: Record) {
  items = items_of(plan, project)
  item = pick(items, number) else return
  change(edit project, it => it.record(marked(item, outcome, it)))
  row = item.case.values
  record.marks[entered(row, plan)] = Seen {
    outcome,
    promised: promised(row, project.feature),
    is_error: row.any(value => not value.is_valid),
    turn: record.turns,
  }

  record.turns += 1
  record.marks.retain((_, it) => it.outcome != :not_run)

  // No other case gets the mark, and the list stays as it was.
  after = checklist_of(project)
  expect after.map(it => it.case) == items.map(it => it.case)
  expect after.map(it => it.outcome)
    == items.map(it => if it.number == item.number { outcome } else { it.outcome })
}

test "the checklist stays true to what was said and run, however the answers change" (
  rule: (u8, u8, u8),
  conditions: ((u8, (u8, u8)), (u8, (u8, u8))),
  rounds: Rounds,
) {
  set_time_limit(3m)
  var project = Project { feature: first_feature() }, record = Record {}
  give(:add_rule(rule.0, rule.1, rule.2), edit project.feature, edit record)
  for (input, parts) in [conditions.0, conditions.1][..each(0, 2)] {
    give(:set_condition(input, parts), edit project.feature, edit record)
  }

  for round in rounds {
    plan = plan_of(project)
    mark(round.marks.0, :passed, plan, edit project, edit record)
    mark(round.marks.1, round.outcome, plan, edit project, edit record)

    change(edit project, it => give(round.answer, edit it.feature, edit record)) catch _ {
      continue
    }

    expect_true_to(record, project, plan_of(project))
  }
}

fn lacks(run: Entered, id: Int, record: Record, plan: Plan) -> Bool {
  parts =
    plan.model.values().filter(value => run.has(entered([value], plan)[0])).map(value => value.part)
  clauses = record.conditions.get(id) else []
  run.all(it => it.0 != id) and clauses.all(clause => parts.any(part => clause.has(part)))
}

// Checks the questions under "Earlier results", and answers one if there is one.
fn say_what_it_was(question: u8, answer: u8, edit project: Project, edit record: Record) {
  plan = plan_of(project)
  items = items_of(plan, project)
  blanks = blanks_in(earlier_results(items, project), items, plan.model)
  set_ids = plan.cases.flat_map(case => entered(case.values, plan)).map(it => it.0)
  expect blanks.map(blank => (blank.factor.id, blank.count))
    == project.feature.inputs
      .map(
        input => (input.id, Int(record.marks.count((run, _) => lacks(run, input.id, record, plan))))
      )
      .filter(it => set_ids.has(it.0) and it.1 > 0)

  factor = pick(blanks, question)?.factor else return
  value = pick(factor.values, answer) else panic("it offers nothing")
  picked = Setting { input: factor.id, text: value.text, is_valid: value.is_valid }
  var back = 0
  change(edit project, it => back = fill_in(edit it, picked))

  // Of two marks for one case, the one that she made last stands.
  runs = record.marks.keys().filter(run => lacks(run, factor.id, record, plan))
  var filled = List<Entered>()
  for run in runs {
    seen = record.marks.swap_remove(run) else panic("it was just there")
    whole = (run + entered([value], plan)).sorted_by(it => it.0)
    if (record.marks.get(whole)?.turn else -1) < seen.turn { record.marks[whole] = seen }
    filled.push(whole)
  }

  after = plan_of(project)
  expect_true_to(record, project, after)
  listed = after.cases.map(case => entered(case.values, after))
  expect back == filled.count(run => listed.has(run))
  marked_count = listed.count(run => record.marks.has(run))
  expect if back == 0 {
    after.cases == plan.cases
  } else {
    listed[..marked_count].all(run => record.marks.has(run))
  }
}

fn add_late_input(edit feature: Feature, is_number: Bool) {
  if not is_number {
    _ = feature.add_input("Late", :switch)
    return
  }

  // Total's accepted range has these words too, so they alone don't tell an error case apart.
  add_number(edit feature, "Late", [
    (0, 0, "it's free", :rejected),
    (1, 1, "", :accepted),
    (2, 2, "it's doubled", :accepted),
  ])
}

test "what's filled in stays true to what was said and run" (
  first_marks: (u8, u8, u8),
  is_number: Bool,
  conditions: ((u8, (u8, u8))?, (u8, (u8, u8))?),
  rounds: List<(Round, (u8, u8)?)>,
) {
  set_time_limit(3m)
  var project = Project { feature: first_feature() }, record = Record {}
  first_plan = plan_of(project)
  for number in [first_marks.0, first_marks.1, first_marks.2] {
    mark(number, :passed, first_plan, edit project, edit record)
  }

  change(edit project, it => {
    add_late_input(edit it.feature, is_number)
    for (input, parts) in [conditions.0, conditions.1].filter_map(drawn => drawn) {
      give(:set_condition(input, parts), edit it.feature, edit record)
    }
  })

  for (round, picks) in rounds[..min(rounds.size, 6)] {
    mark(round.marks.0, round.outcome, plan_of(project), edit project, edit record)
    if picks is some((question, answer)) {
      say_what_it_was(question, answer, edit project, edit record)
    }

    change(edit project, it => give(round.answer, edit it.feature, edit record)) catch _ {
      continue
    }
  }
}
