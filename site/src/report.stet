// The checklist as text to hand to someone else.
import csv
import ./checklist { Item, check_again_text, earlier_results, expectation, value_text }
import ./describing/feature { Feature }
import ./describing/interview { loose_ends }
import ./describing/sentences { read_back }
import ./forecast { stop_after_of }
import ./ledger { Line, Standing, lines_of }
import ./planning/model { Value }
import ./planning/plan { Plan }
import ./project { Project }

// Excel shows no more characters of a number than this.
const widest_exact_number = 11

const digits = ascii_set("0123456789")

// For a ticket or a pull request. Like the page, it says what isn't tested as well as what is.
pub fn markdown(project: Project, plan: Plan, items: [Item], is_stopping_now: Bool) -> Text {
  stop_after = stop_after_of(project, items, is_stopping_now)
  when = if is_stopping_now { "now" } else { when_we_stop(items, stop_after) }
  lines = lines_of(plan, items, stop_after, project.feature)
  Omissions { late, uncovered, impossible } = omissions(lines)
  earlier = earlier_results(items, project)

  "# Testing {escaped(project.feature.name)}\n"
    + listing("Cases", items.map(item => case_line(item, plan)))
    + section("What only applies sometimes", condition_lines(project.feature))
    + section("Untested if we stop {when}", late.map(line => line.what))
    + section("Uncovered", uncovered.map(line => if line.is_unexplained {
      with_reason(line)
    } else {
      line.what
    }))
    + section("Impossible", impossible.map(with_reason))
    + section("Open questions", loose_ends(project.feature).map(end => end.text))
    + section(
      "Earlier results",
      earlier.map(result => "{result.summary(project.feature)}. {result.note}"),
    )
}

// Cases further down count too if they've been run, which "after case 2" alone would deny.
fn when_we_stop(items: [Item], stop_after: Int) -> Text {
  later = items[stop_after..].count(item => item.is_run())
  if later == 0 { return "after case {stop_after}" }
  if items[..stop_after].all(item => item.is_run()) { return "now" }
  "after case {stop_after}, counting {later.with_noun("later case", "later cases")} already run"
}

// A condition that's lost is among the open questions.
fn condition_lines(feature: Feature) -> List<Text> {
  feature.inputs
    .filter(
      input => not feature.only_when(input.id).is_empty()
        and not feature.has_lost_condition(input.id)
    )
    .map(input => "{input.name}: {read_back(feature.only_when(input.id), feature)}")
}

fn with_reason(line: Line) -> Text { "{line.what}. {line.reason}" }

// What the report lists as not tested, with the riskiest first.
data Omissions { late: List<Line>, uncovered: List<Line>, impossible: List<Line> }

fn omissions(lines: [Line]) -> Omissions {
  claim is_permutation(result.late, lines.filter(line => line.standing == :out_of_time))
  claim is_permutation(result.uncovered, lines.filter(line => line.standing == :uncovered))
  claim is_permutation(result.impossible, lines.filter(line => line.standing == :impossible))

  Omissions {
    late: riskiest_with(:out_of_time, lines),
    uncovered: riskiest_with(:uncovered, lines),
    impossible: riskiest_with(:impossible, lines),
  }
}

fn riskiest_with(standing: Standing, lines: [Line]) -> List<Line> {
  lines.filter(line => line.standing == standing).sorted_by(line => -line.risk)
}

fn section(title: Str, lines: [Text]) -> Text { listing(title, lines.map(line => escaped(line))) }

// These lines are Markdown already.
fn listing(title: Str, lines: [Text]) -> Text {
  if lines.is_empty() { return "" }
  "\n## {title}\n\n" + lines.map(line => "- {line}\n").join("")
}

// Testers list values such as "<script>" and "a*b", which have to show as they're written.
fn escaped(line: Str) -> Text {
  var text: Text = line.trim()
  for mark in ["\\", "`", "*", "_", "<", "~", "$", "&", "[", "#"] {
    text = text.replace(mark, "\\{mark}")
  }

  // A value in quotes can have a line break, which would end the list's item.
  for line_break in ["\r\n", "\r", "\n"] { text = text.replace(line_break, "<br>") }

  // These only mean something at the start, where they'd open a quotation or another list.
  digit_count = text.bytes.skip(0, digits)
  openers = if digit_count == 0 { ">+-" } else { ".)" }
  if not (text.bytes.get(digit_count) is some(byte) and openers.has(byte)) { return text }
  "{text[..digit_count]}\\{text[digit_count..]}"
}

fn case_line(item: Item, plan: Plan) -> Text {
  box = if item.is_run() { "[x]" } else { "[ ]" }
  values = item.case.values.map(value => value_text(value, plan.model)).join(", ")
  outcome = if item.is_run() {
    " {item.outcome.label}."
  } else {
    check_again_text(item, plan.model).map(text => " {text}") else ""
  }

  expected = expectation(item.case, plan.model)
  "{box} " + escaped("Case {item.number}. {values}. {expected}{outcome} {item.result.note}")
}

pub fn spreadsheet(project: Project, plan: Plan, items: [Item]) -> Text {
  var writer = csv.Writer.for_people(',')
  names = plan.model.factors.map(factor => factor.name)
  writer.write_row(["Case"] + names + ["Expected", "Result", "Note"])
  for item in items {
    values = item.case.values
    outcome = check_again_text(item, plan.model) else item.outcome.label
    cells = ["{item.number}"]
      + values.map(value => value.text)
      + [expectation(item.case, plan.model), outcome, item.result.note]
    formats = [csv.ColumnFormat.general]
      + values.map(value => format_of(value, project.feature))
      + [:words, :words, :words]
    writer.write_row_with_nulls(cells, [], kinds: formats)
  }

  // Excel only reads a file as UTF-8 if it starts with this mark.
  "\u{feff}{writer.take_text()}"
}

// Left to itself, a spreadsheet would show the option 1.10 as 1.1, and round a long boundary.
fn format_of(value: Value, feature: Feature) -> csv.ColumnFormat {
  is_boundary =
    feature.inputs.any(input => input.ranges.all.any(range => range.part.id == value.part))

  if is_boundary and value.text.size <= widest_exact_number { :general } else { :words }
}
