import test_tabs { BrowserTab, css }
import ../helpers/steps {
  cases, come_back, copied_markdown, csv_rows, enter, go_to, open_example, open_file, open_stored,
  pass_first, revisit_values, reword, tally, wait_for_plan, while_asleep,
}

with test_tabs

// The example with its first six cases passed, as it was saved before marks had an expectation.
const six_passed: [u8] = embed "../older_work/six_passed.json"

const free_range = "$50.00 to $2000.00"
const passed_as_free = "Check again: it passed under “Should work: shipping is free.”"

fn to_check_again(tab: BrowserTab) -> List<Text> { tab.texts(css(".check-again")) }

fn doubled_after_six_passed() -> BrowserTab {
  tab = open_example()
  pass_first(tab, 6)
  reword(tab, free_range, "shipping is doubled")
  tab
}

test "a pass doesn't stand for an expectation that she never checked" {
  var tab = doubled_after_six_passed()
  tab = come_back(tab, each(:at_once, :reloaded, :from_a_file))
  expect tally(tab) == "4 passed · 0 failed · 17 to go"
  expect to_check_again(tab) == [passed_as_free, passed_as_free]
  for (number, total) in [(1, "$50.00"), (4, "$2000.00")] {
    expect cases(tab)[number - 1][0] == total
    expect tab.has_text(css("[aria-label='Case {number}']"), passed_as_free)
  }

  lines = copied_markdown(tab).lines()[4..10]
  expect lines.map(line => line.starts_with("- [x]")) == [false, true, true, false, true, true]
  expect lines[0].ends_with("Member. Should work: shipping is doubled. {passed_as_free}")

  rows = csv_rows(tab)
  expect rows[1..8].map(row => row[8])
    == [passed_as_free, "Passed", "Passed", passed_as_free, "Passed", "Passed", "Not run"]

  tab.click("Case 1 passed")
  expect tally(tab) == "5 passed · 0 failed · 16 to go" and to_check_again(tab).size == 1
}

test "a case to check again counts as not run on every screen" {
  tab = doubled_after_six_passed()
  expect tab.texts(css(".case[data-outcome=passed] .number")) == ["2", "3", "5", "6"]
  expect tab.count(css(".mark[aria-pressed=true]")) == 4
  expect tab.count(css(".column[data-outcome=passed]")) == 4
  tab.click("If I stop now")
  expect tab.texts(css(".left dd"))[0] == "82 of 112"
  go_to(tab, "Pairs")
  expect tab.texts(css(".key strong"))[0] == "30 run"
  tab.click("All features")
  expect tab.is_visible("6 inputs, 4 cases run")
}

test "the printout says which cases to check again" {
  tab = doubled_after_six_passed()
  tab.set_printing(true)
  expect to_check_again(tab) == [passed_as_free, passed_as_free]
}

test "a failure keeps its note, and comes back with the wording" {
  tab = open_example()
  pass_first(tab, 4)
  tab.click("Case 5 failed")
  tab.type("Note on case 5", "no message")
  reword(tab, "$0.00", "asks for an item")
  expect tally(tab) == "4 passed · 0 failed · 17 to go"
  expect to_check_again(tab) == [
    "Check again: it failed under “Should be rejected because Cart total is $0.00 (empty cart).”",
  ]
  expect tab.value("Note on case 5") == "no message"

  match each("undo", "retype", "write a note") {
    "undo" => tab.click("Undo")
    "retype" => reword(tab, "$0.00", "empty cart")
    else => {
      tab.type("Note on case 5", "still no message")
      expect to_check_again(tab).size == 1
      reword(tab, "$0.00", "empty cart")
    }
  }

  wait_for_plan(tab)
  expect tally(tab) == "4 passed · 1 failed · 16 to go" and to_check_again(tab).is_empty()
  go_to(tab, "Interview")
  tab.click("Change Cart total")
  tab.click("Rename")
  enter(tab, "New name", "Total")
  go_to(tab, "Checklist")
  expect tally(tab) == "4 passed · 1 failed · 16 to go"
}

test "a mark in older work was made under the answers that were saved with it" {
  tab = if each(true, false) { open_file(six_passed) } else { open_stored(six_passed) }
  expect tally(tab) == "6 passed · 0 failed · 15 to go"
  reword(tab, free_range, "shipping is doubled")
  tab.reload()
  wait_for_plan(tab)
  expect tally(tab) == "4 passed · 0 failed · 17 to go"
  expect to_check_again(tab) == [passed_as_free, passed_as_free]
}

test "a pass in a tab that was asleep is for the wording that it showed" {
  tab = open_example()
  while_asleep(tab, other => reword(other, free_range, "shipping is doubled"))
  tab.click("Case 1 passed")
  wait_for_plan(tab)
  expect tally(tab) == "0 passed · 0 failed · 21 to go" and to_check_again(tab) == [passed_as_free]
}

fn set_step(tab: BrowserTab, step: Str) {
  revisit_values(tab, "Cart total")
  tab.type("Smallest step", step)
  go_to(tab, "Checklist")
}

fn set_unit(tab: BrowserTab, unit: Str) {
  revisit_values(tab, "Cart total")
  enter(tab, "Unit", unit)
  go_to(tab, "Checklist")
}

test "results follow a new step, but not a new unit" {
  tab = open_example()
  pass_first(tab, 6)
  set_step(tab, "0.001")
  expect tab.texts(css(".case[data-outcome=passed] dl div:first-child dd"))
    == ["$50.000", "$0.010", "$49.990", "$2000.000", "$0.000", "$5000.000"]
  expect tally(tab).starts_with("6 passed") and tab.count(css(".check-again, .earlier")) == 0

  set_unit(tab, "€")
  expect tally(tab).starts_with("0 passed") and tab.count(css(".earlier li")) == 6
  expect tab.texts(css(".earlier li span"))[0]
    .starts_with("Passed: Cart total: $50.000, Country: US, Delivery: Pickup,")
  set_step(tab, "0.01")
  set_unit(tab, "$")
  expect tally(tab).starts_with("6 passed") and tab.count(css(".earlier")) == 0
}

test "a mark in a tab that slept through a change of step lands on its case, beside its note" {
  tab = open_example()
  tab.click("Case 1 failed")
  enter(tab, "Note on case 1", "Slow")
  while_asleep(tab, other => set_step(other, "0.001"))
  tab.click("Case 1 passed")
  wait_for_plan(tab)
  expect cases(tab)[0][0] == "$50.000" and tab.value("Note on case 1") == "Slow"
  expect tally(tab).starts_with("1 passed · 0 failed") and tab.count(css(".earlier")) == 0
}
