import ./checklist { items_of }
import ./describing/example { part_id }
import ./describing/feature { Feature }
import ./forecast { forecast, stop_after_of }
import ./helpers/features { add_choice, add_number }
import ./helpers/projects { marked, plan_of }
import ./helpers/steps { lines_under, subjects_of }
import ./planning/model { Target, Value }
import ./planning/samples {
  InputSketch, RuleSketch, allowed_rows, has_cleanly, picked_rows, sketched, with_conditions,
}
import ./recording/results { Outcome, Result }

// The rule leaves two cases, and the worry puts the one with "=1+1" first.
fn small_project() -> Project {
  var feature = Feature("Search")
  add_choice(edit feature, "Query", ["=1+1", "<b>"])
  add_choice(edit feature, "Role", ["Guest"], rejected: ["Banned"])
  feature.add_rule(["=1+1", "<b>", "Banned"].map(label => part_id(feature, label)), "")
  worry = part_id(feature, "=1+1")
  feature.toggle_worry(worry)
  _ = feature.add_input("Page", :number)
  Project { feature, minutes: 10 }
}

test "the report has the cases, the results and all that isn't tested" {
  var project = small_project()
  plan = plan_of(project)
  project.record(Result { ..marked(items_of(plan, project)[0], :failed, project), note: "Crashed" })
  expect markdown(project, plan, items_of(plan, project), false).lines() == [
    "# Testing Search",
    "",
    "## Cases",
    "",
    "- [x] Case 1. Query: =1+1, Role: Guest. Should work. Failed. Crashed",
    `- [ ] Case 2. Query: \<b>, Role: Guest. Should work.`,
    "",
    "## Untested if we stop after case 1",
    "",
    `- Query: \<b>`,
    `- Query: \<b> + Role: Guest`,
    "",
    "## Impossible",
    "",
    `- Role: Banned. Never: Query is =1+1 or \<b>, and Role is Banned.`,
    "",
    "## Open questions",
    "",
    "- Page has no accepted value yet, so no case sets it.",
  ]
}

test "the feature's name is escaped as its values are" {
  var project = small_project()
  project.feature.name = "The <select> and *.csv"
  plan = plan_of(project)
  expect markdown(project, plan, items_of(plan, project), false).lines()[0]
    == `# Testing The \<select> and \*.csv`
}

test "the spreadsheet has a column for each input, and no cell that would run as a formula" {
  project = small_project()
  plan = plan_of(project)
  text = spreadsheet(project, plan, items_of(plan, project))
  expect text.starts_with("\u{feff}")
  expect csv.rows(text, ',').map(row => row.join("|")) == [
    "Case|Query|Role|Expected|Result|Note",
    "1|'=1+1|Guest|Should work.|Not run|",
    "2|<b>|Guest|Should work.|Not run|",
  ]
}

fn names_of(targets: [Target]) -> List<Text> {
  names = targets.map(target => {
    (first, second) = (target.first, target.second)
    "Input {first.input}: {first.text}"
      + if first == second { "" } else { " + Input {second.input}: {second.text}" }
  })

  names.sorted()
}

// The cases are picked at random, so that plenty is uncovered. Every marked case has a note too.
test "the report and the forecast leave out just what no case that counts would try" (
  first: InputSketch,
  others: List<InputSketch>,
  rules: List<RuleSketch>,
  picks: List<(u8, u8)>,
  marks: List<(u8, Outcome)>,
  time: u8,
  is_stopping_now: Bool,
  clauses: List<(u8, u8, u8)>,
) {
  set_time_limit(2m)
  plain = sketched(first, others, rules)
  model = if each(false, true) { with_conditions(plain, clauses, 0) } else { plain }
  plan = Plan(model, picked_rows(model, picks), 2000)
  rows = plan.cases.map(case => case.values)
  var project = Project { feature: Feature("Any"), minutes: time % 64, minutes_per_case: 5 }

  var outcomes = Map<List<Value>, Outcome>()
  for (pick, outcome) in marks {
    if rows.is_empty() { break }
    at = pick % rows.size
    project.record(Result { ..marked(items_of(plan, project)[at], outcome, project), note: "seen" })
    outcomes[rows[at]] = outcome
  }

  // Those that were run have taken their time, and the others follow while any is left.
  var counted = rows.filter(row => (outcomes.get(row) else :not_run) != :not_run)
  for row in rows.filter(row => (outcomes.get(row) else :not_run) == :not_run) {
    if not is_stopping_now and (counted.size + 1) * 5 <= time % 64 { counted.push(row) }
  }

  allowed = allowed_rows(model, model.rules)
  possible = model.targets().filter(target => allowed.any(row => has_cleanly(row, target)))
  left = possible.filter(target => not counted.any(row => has_cleanly(row, target)))
  late = left.filter(target => rows.any(row => has_cleanly(row, target)))

  items = items_of(plan, project)
  text = markdown(project, plan, items, is_stopping_now)
  heading = if is_stopping_now { "Untested if we stop now\n" } else { "Untested if we stop " }
  expect subjects_of(lines_under(heading, text)) == names_of(late)
  expect subjects_of(lines_under("Uncovered", text))
    == names_of(left.filter(target => not late.has(target)))
  expect subjects_of(lines_under("Impossible", text))
    == names_of(model.targets().filter(target => not possible.has(target)))

  outlook = forecast(plan, items, stop_after_of(project, items, is_stopping_now))
  alone = left.filter(target => target.first == target.second)
  expect outlook.pairs_left() == left.size - alone.size
  expect outlook.possible_pairs == possible.count(target => target.first != target.second)
  expect outlook.values_left(false) == alone.count(target => not target.first.is_valid)
  expect (outlook.percent == 100) == (left.is_empty() and not possible.is_empty())
}

test "a spreadsheet won't turn a value into another, but a short boundary is still a number" {
  var feature = Feature("Import")
  add_choice(edit feature, "Version", ["1.10", "007", "3-4", "12"])
  add_number(edit feature, "Size", [(-1, 999_999_999_999, "", :accepted)])
  project = Project { feature }
  plan = plan_of(project)
  rows = csv.rows(spreadsheet(project, plan, items_of(plan, project)), ',')[1..]
  expect rows.map(row => "{row[1]} {row[2]}").sorted() == [
    "'007 '999999999999", "'007 -1", "'1.10 '999999999999", "'1.10 -1", "'3-4 '999999999999",
    "'3-4 -1", "12 '999999999999", "12 -1",
  ]
}

// The report on one input with one option, when there's no time for its case.
fn report_on(name: Str, option: Str) -> List<Text> {
  var feature = Feature(name)
  add_choice(edit feature, name, [option])
  project = Project { feature, minutes: 0 }
  plan = plan_of(project)
  markdown(project, plan, items_of(plan, project), false).lines().map(line => Text(line))
}

test "an input's name doesn't turn its line into a heading, or into nothing" {
  expect report_on("# of guests", "5").last() == `- \# of guests: 5`
  expect report_on("[beta]", "On").last() == `- \[beta]: On`
}

expect report_on("Address", "1 Main St\r\n# 4").last() == `- Address: 1 Main St<br>\# 4`

// What Markdown shows for the text of a heading or a list's item. It's none if any of that could be
// read as markup, or as the start of another block.
fn shown(source: Str) -> Text? {
  first = source.bytes.skip(0, ascii_set("0123456789"))
  opens_block = if first == 0 { "#>+- " } else { ".)" }
  if source.bytes.get(first) is some(byte) and opens_block.has(byte) { return none }

  var text = "", is_escaped = false
  for char in source.chars {
    is_mark = "\\`*_<~$&[".contains("{char}")
    if is_escaped and not (is_mark or "#>+-.)(".contains("{char}")) { return none }
    if not is_escaped and is_mark and char != '\\' { return none }
    is_escaped = char == '\\' and not is_escaped
    if not is_escaped { text.push_char(char) }
  }

  text
}

const pieces: List<Text> = [
  "a", "12", " ", "#", ">", "-", "+", ".", ")", "(", "[", "]", "!", "\\", "`", "*", "_", "<", "~",
  "$", "&",
]

fn written(picks: (u8, List<u8>)) -> Text {
  text = ([picks.0] + picks.1).map(pick => pieces[pick % pieces.size]).join("")
  if text.is_blank() { "a" } else { text.trim() }
}

test "whatever the names are, the Markdown shows them as they were typed" (
  name_picks: (u8, List<u8>),
  option_picks: (u8, List<u8>),
) {
  (name, option) = (written(name_picks), written(option_picks))
  [title, _, _, _, case, _, _, _, late] = report_on(name, option) else panic("it has two lists")
  expect shown(title[2..]) == "Testing {name}"
  expect shown(case.strip_prefix("- [ ] ") else "") == "Case 1. {name}: {option}. Should work."
  expect shown(late[2..]) == "{name}: {option}"

  // A heading drops any #s that stand alone at its end.
  expect not (title.cut_last(' ').1 else "").bytes.all(byte => byte == '#')
}
