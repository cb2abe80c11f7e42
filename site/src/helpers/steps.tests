// Steps that the page tests share.
import csv
import json
import test_tabs { BrowserTab, becomes_true, css, open_blank_tab, open_tab, wait }
import ../project { Project }

pub fn start(name: Str) -> BrowserTab {
  tab = open_tab("/")
  tab.type("What are you testing?", name)
  tab.click("Start the interview")
  tab
}

pub fn question(tab: BrowserTab) -> Text { tab.texts(css("#question-title")).join("") }

pub fn add_input(tab: BrowserTab, name: Str, kind: Str) {
  tab.type("Its name", name)
  tab.click(kind)
  tab.click("Add this input")
}

pub fn enter(tab: BrowserTab, field: Str, text: Str) {
  tab.type(field, text)
  tab.press_in(field, "enter")
}

pub fn add_choice(tab: BrowserTab, name: Str, options: Str) {
  add_input(tab, name, "A choice")
  enter(tab, "Options that work", options)
  tab.click("That's all of them")
  tab.click("Nothing to reject")
}

pub fn add_range(tab: BrowserTab, from: Str, to: Str, behavior: Str = "") {
  tab.type("From", from)
  tab.type("Up to and including", to)
  tab.type("What happens there", behavior)
  tab.click("Add this range")
}

// Lets the worker finish planning.
pub fn wait_for_plan(tab: BrowserTab) {
  wait(50ms)
  expect becomes_true(20s, () => tab.count(css("[aria-busy=true]")) == 0)
}

// Three choices of two options each, with the question about rules on the screen.
pub fn asking_about_rules() -> BrowserTab {
  tab = start("Export")
  add_choice(tab, "Format", "PDF, CSV")
  add_choice(tab, "Plan", "Free, Team")
  add_choice(tab, "Device", "Phone, Laptop")
  tab.click("Nothing else varies")
  tab.click("They all always apply")
  tab
}

pub fn rule_out(tab: BrowserTab, values: [Str]) {
  for value in values { tab.click(value) }
  tab.click("Rule it out")
  wait_for_plan(tab)
}

pub fn open_example() -> BrowserTab {
  tab = open_tab("/")
  tab.click("See a finished example")
  wait_for_plan(tab)
  tab
}

pub fn go_to(tab: BrowserTab, screen: Str) {
  tab.click(css("[role=tab]", showing: screen))
  wait_for_plan(tab)
}

// The values of each case on the checklist.
pub fn cases(tab: BrowserTab) -> List<List<Text>> {
  List.filled_by(tab.count(css(".case")), at => tab.texts(css("[aria-label='Case {at + 1}'] dd")))
}

pub fn tally(tab: BrowserTab) -> Text { tab.texts(css("#tally")).join("") }

pub fn pass_first(tab: BrowserTab, count: Int) {
  for number in 1..=count { tab.click("Case {number} passed") }
}

pub fn revisit_values(tab: BrowserTab, input: Str) {
  go_to(tab, "Interview")
  tab.click("Change {input}")
  tab.click("Change its values")
}

// Changes what happens in one of the example's ranges, and goes back to the checklist.
pub fn reword(tab: BrowserTab, range: Str, behavior: Str) {
  revisit_values(tab, "Cart total")
  tab.click("Change {range}")
  tab.type("What happens there", behavior)
  tab.click("Save")
  go_to(tab, "Checklist")
}

pub fn copied_markdown(tab: BrowserTab) -> Text {
  tab.click("Export")
  tab.click("Copy as Markdown")
  tab.copied() else panic("nothing was copied")
}

// The lines of the Markdown under the heading that starts like this.
pub fn lines_under(heading: Str, text: Str) -> List<Text> {
  part = text.split_text("\n## ").list().first_where(it => it.starts_with(heading)) else return []
  part.lines()[2..].map(line => Text(line[2..]))
}

pub fn reported(tab: BrowserTab, heading: Str) -> List<Text> {
  lines_under(heading, copied_markdown(tab))
}

// The values and pairs that these lines are about, sorted and without any reasons.
pub fn subjects_of(lines: [Text]) -> List<Text> {
  lines.map(line => Text(line.cut('.').0)).sorted()
}

fn download(tab: BrowserTab, menu_item: Str) -> List<u8> {
  tab.click("Export")
  tab.click(menu_item)
  tab.downloads().last()?.body else panic("nothing was downloaded")
}

pub fn csv_rows(tab: BrowserTab) -> List<List<Text>> {
  csv.rows(download(tab, "Download the cases as CSV").utf8_lossy(), ',')
}

pub fn saved_file(tab: BrowserTab) -> List<u8> { download(tab, "Save a file to open later") }

// How she comes back to her work.
pub type Comeback = at_once | reloaded | from_a_file

pub fn come_back(take tab: BrowserTab, how: Comeback) -> BrowserTab {
  if how == :reloaded { tab.reload() }
  wait_for_plan(tab)
  if how == :from_a_file { open_file(saved_file(tab)) } else { tab }
}

pub fn open_project(project: Project) -> BrowserTab { open_file(json.encode(project).bytes) }

// Opens it in a browser that has no saved work.
pub fn open_file(contents: [u8]) -> BrowserTab {
  tab = open_tab("/", browser: "colleague")
  tab.add_file("Saved.json", "application/json", contents)
  tab.type(css("input[type=file]"), "Saved.json")
  wait_for_plan(tab)
  tab
}

// Opens it as the only work that the browser has saved.
pub fn open_stored(project: [u8]) -> BrowserTab {
  tab = open_blank_tab()
  tab.store(:local, "projects", "\{\"projects\":[[1,{project.utf8_lossy()}]],\"next_id\":2}")
  tab.visit("/?feature=1&show=checklist")
  wait_for_plan(tab)
  tab
}

// Takes the steps in another tab, as if this one were asleep and didn't hear of them.
pub fn while_asleep(tab: BrowserTab, steps: fn(BrowserTab)) {
  other = open_blank_tab(browser: "elsewhere")
  other.visit("/")
  other.store(:local, "projects", tab.stored(:local, "projects"))
  other.visit(tab.address())
  wait_for_plan(other)
  steps(other)
  tab.store(:local, "projects", other.stored(:local, "projects"), is_heard: false)
}
