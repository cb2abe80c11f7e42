import json
import ../checklist { check_again_text, earlier_results }
import ../describing/example { checkout, part_id }
import ../describing/modeling { model_for }
import ../describing/ranges { Span }
import ../helpers/features { add_choice, apply_only, id_of, plain_pay }
import ../helpers/projects { checklist_of, marked }
import ../project_file { read_project }
import ./results { Outcome }

fn texts_of(result: Result) -> Text { result.settings.map(setting => setting.text).join(" ") }

fn all_passed(feature: Feature) -> Project {
  var project = Project { feature }
  for item in checklist_of(project) { project.record(marked(item, :passed, project)) }

  project
}

fn earlier(project: Project) -> List<Text> {
  earlier_results(checklist_of(project), project).map(texts_of).sorted()
}

fn asked(project: Project) -> List<Text> {
  listed = checklist_of(project)
  blanks_in(earlier_results(listed, project), listed, model_for(project.feature))
    .map(blank => "{blank.factor.name} in {blank.count}")
}

fn pick(edit project: Project, name: Str, text: Str, is_valid: Bool = true) -> Int {
  picked = Setting { input: id_of(project.feature, name), text, is_valid }
  fill_in(edit project, picked)
}

test "results come back whichever new input is answered first, and nothing moves until then" {
  var project = all_passed(plain_pay())
  run = project.results.map(texts_of)
  _ = project.feature.add_input("Verified", :switch)
  add_choice(edit project.feature, "Language", ["English", "French"])
  expect asked(project) == ["Verified in 6", "Language in 6"]

  var answers: List<(Text, Text)> = [("Verified", "No"), ("Language", "French")]
  if each(false, true) { answers.reverse() }
  before = checklist_of(project)
  expect pick(edit project, answers[0].0, answers[0].1) == 0
  expect checklist_of(project) == before and asked(project) == ["{answers[1].0} in 6"]
  expect pick(edit project, answers[1].0, answers[1].1) == 6
  expect checklist_of(project)[..6].map(item => (texts_of(item.result), item.outcome))
    == run.map(texts => ("{texts} No French", Outcome.passed))
  expect asked(project).is_empty()
}

test "an input is only filled in where it applies, so a chain is asked about a link at a time" {
  var project = all_passed(plain_pay())
  add_choice(edit project.feature, "Card brand", ["Visa", "Amex"])
  _ = project.feature.add_input("Code", :switch)
  apply_only(edit project.feature, "Card brand", ["Card"])
  apply_only(edit project.feature, "Code", ["Amex", "Web"])
  project.keep_all_results()
  expect asked(project) == ["Card brand in 2"]
  expect pick(edit project, "Card brand", "Amex") == 1
  expect asked(project) == ["Code in 1"] and earlier(project) == ["Card Web Amex"]
  expect pick(edit project, "Code", "No") == 1
  expect checklist_of(project)[..6].map(item => texts_of(item.result)).sorted()
    == ["Bank Web", "Bank iOS", "Card Web Amex No", "Card iOS Amex", "Wallet Web", "Wallet iOS"]
}

test "an input that no case sets isn't asked about" {
  var project = all_passed(plain_pay())
  _ = project.feature.add_input("Unfinished", :choice)
  _ = project.feature.add_input("Verified", :switch)
  apply_only(edit project.feature, "Verified", ["Card"])
  expect asked(project) == ["Verified in 2"]
  project.feature.add_rule(["Card", "Yes", "No"].map(label => part_id(project.feature, label)), "")
  expect asked(project).is_empty() and earlier(project) == ["Card Web", "Card iOS"]
}

test "a result that would break a rule stays behind" {
  var project = all_passed(plain_pay())
  _ = project.feature.add_input("Verified", :switch)
  project.feature.add_rule(["Wallet", "No"].map(label => part_id(project.feature, label)), "")
  expect pick(edit project, "Verified", "No") == 4
  expect earlier(project) == ["Wallet Web No", "Wallet iOS No"] and asked(project).is_empty()
}

test "a value that a result already has is left alone, even one that's since been removed" {
  var project = all_passed(plain_pay())
  add_choice(edit project.feature, "Language", ["English", "French"])
  english = checklist_of(project).first_where(it => texts_of(it.result).ends_with("English"))
    else panic("it's listed")
  project.record(marked(english, :failed, project))
  project.feature.remove_part(part_id(project.feature, "English"))
  expect asked(project) == ["Language in 6"]
  expect pick(edit project, "Language", "French") == 6
  expect earlier(project) == [texts_of(english.result)]
}

test "a case that has had a result since keeps all that both say" {
  cases: List<(Outcome, Text, Outcome, Text)> = [
    (:passed, "", :passed, "(Earlier result: Failed. Slow)"),
    (:failed, "Again", :failed, "Again (Earlier result: Failed. Slow)"),
    (:not_run, "Ask Ana", :failed, "Slow; Ask Ana"),
  ]
  (newer_mark, newer_note, outcome, note) = cases[each(0..3)]
  var project = Project { feature: plain_pay() }
  project.record(Result { ..marked(checklist_of(project)[0], :failed, project), note: "Slow" })
  add_choice(edit project.feature, "Language", ["French"])
  again = checklist_of(project)
      .first_where(it => it.result.settings[..2] == project.results[0].settings)
    else panic("it's listed")
  project.record(Result { ..marked(again, newer_mark, project), note: newer_note })
  if each(false, true) { project.results.reverse() }

  expect pick(edit project, "Language", "French") == 1
  first = checklist_of(project)[0]
  expect (first.case, first.outcome, first.result.note) == (again.case, outcome, note)
  expect project.results.size == 1 and read_project(json.encode(project)) is not none
}

fn to_check_again(project: Project) -> List<Text> {
  checklist_of(project).filter_map(item => check_again_text(item, model_for(project.feature)))
}

fn six_of_the_example() -> Project {
  var project = Project { feature: checkout() }
  for item in checklist_of(project)[..6] { project.record(marked(item, :passed, project)) }

  project
}

test "a pass for a case that should work doesn't stand for one that should be rejected" {
  var project = all_passed(plain_pay())
  id = project.feature.add_input("Verified", :switch)
  project.feature.add_options(id, ["Frozen"], :rejected)
  expect pick(edit project, "Verified", "Frozen", is_valid: false) == 6
  project = read_project(json.encode(project)) else panic("it isn't read")
  expect to_check_again(project)
    == List.filled(6, Text("Check again: it passed under “Should work.”"))
  expect project.run_count() == 0

  project.record(marked(checklist_of(project)[0], :passed, project))
  expect project.run_count() == 1 and to_check_again(project).size == 5
}

test "an error case doesn't come back with a second invalid value" {
  var project = six_of_the_example()
  id = project.feature.add_input("Gift wrap", :switch)
  project.feature.add_options(id, ["Sold out"], :rejected)
  expect pick(edit project, "Gift wrap", "Sold out", is_valid: false) == 4
  expect earlier(project).map(texts => Text(texts.cut(' ').0)) == ["$0.00", "$5000.00"]
  expect to_check_again(project)[0]
    == "Check again: it passed under “Should work: shipping is free.”"
}

test "a pass doesn't stand for what the new input's range is said to do" {
  var project = six_of_the_example()
  id = project.feature.add_input("Quantity", :number)
  project.feature.put_range(id, none, Span { low: 1, high: 9 }, "one parcel", :accepted)
  expect pick(edit project, "Quantity", "9") == 6

  // An error case only expects to be rejected, which hasn't changed.
  expect checklist_of(project).filter(item => item.is_run()).map(item => item.number) == [5, 6]
  expect to_check_again(project).size == 4
  expect to_check_again(project)[0]
    == "Check again: it passed under “Should work: shipping is free.”"
}

type Applies = always | with_bank | with_card

// She says when Verified applies, may fill it in, and then marks two cases and writes on one.
data Sitting {
  applies: Applies,
  was_verified: Bool?,
  marks: ((u8, Outcome), (u8, Outcome)),
  noted: u8,
}

test "a case shows the last mark that was pressed on it, whatever has been filled in" (
  sittings: List<Sitting>,
) {
  set_time_limit(2m)
  var project = Project { feature: Feature("Pay") }
  add_choice(edit project.feature, "Method", ["Bank", "Card"])
  _ = project.feature.add_input("Verified", :switch)

  // Each mark with its case's values, in the order that they were pressed.
  var presses = List<(Text, Outcome)>()
  for sitting in sittings[..min(sittings.size, 8)] {
    methods: List<Text> = match sitting.applies {
      :always => ["Bank", "Card"]
      :with_bank => ["Bank"]
      :with_card => ["Card"]
    }

    apply_only(edit project.feature, "Verified", if methods is [only] { [only] } else { [] })
    project = read_project(json.encode(project)) else panic("it isn't read")
    if sitting.was_verified is some(was_verified) {
      answer = if was_verified { "Yes" } else { "No" }
      _ = pick(edit project, "Verified", answer)
      for edit press in presses {
        if methods.has(press.0) { press.0 += " {answer}" }
      }
    }

    listed = checklist_of(project)
    for item in listed {
      last = presses.last_where(press => press.0 == texts_of(item.result))
      expect item.outcome == (last?.1 else :not_run)
    }

    for (at, outcome) in [sitting.marks.0, sitting.marks.1] {
      item = checklist_of(project)[at % listed.size]
      project.record(marked(item, outcome, project))
      presses.retain(press => press.0 != texts_of(item.result))
      if outcome != :not_run { presses.push((texts_of(item.result), outcome)) }
    }

    project.record(Result {
      ..checklist_of(project)[sitting.noted % listed.size].result,
      note: "Seen",
    })
  }
}
