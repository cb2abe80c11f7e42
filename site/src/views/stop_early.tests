import random
import test_tabs { BrowserTab, css }
import ../helpers/steps {
  add_choice, add_input, cases, copied_markdown, enter, go_to, lines_under, open_example, open_file,
  open_stored, pass_first, question, reported, reword, start, tally, wait_for_plan,
}

with test_tabs

// Each of the five values weighs 12, and each of the four pairs weighs 4, which makes 76. The first
// two cases try 28 each, the error case tries 12, and the last two try 4 each.
fn small_checklist() -> BrowserTab {
  tab = start("Search")
  add_choice(tab, "Browser", "Chrome, Safari")
  add_input(tab, "Query", "A choice")
  enter(tab, "Options that work", "One word, A phrase")
  tab.click("That's all of them")
  enter(tab, "Values to reject", "Empty")
  tab.click("That's all of them")
  go_to(tab, "Checklist")
  tab
}

fn percent(tab: BrowserTab) -> List<Text> { tab.texts(css(".headline strong")) }

fn pair_in(case: [Text]) -> Text { "Browser: {case[0]} + Query: {case[1]}" }

test "the chart climbs by the risk that each case adds" {
  tab = small_checklist()
  for at, height in [36, 73, 89, 94, 100] {
    column = css(".column:nth-child({at + 1})")
    expect tab.attribute(column, "title") == "Up to case {at + 1}: {height}%"
    expect (tab.attribute(column, "style") else "").contains("{height}%")
  }

  expect percent(tab) == ["100%"] and tab.count(css(".stop-line, .untested")) == 0
}

test "less time moves the line, and lists what falls below it" {
  tab = small_checklist()
  listed = cases(tab)
  enter(tab, "Minutes in all", "29")
  expect tab.texts(css("#stop-time")) == ["2 of 5 cases, 20 min"] and percent(tab) == ["73%"]
  expect tab.texts(css(".left dd")) == ["2 of 4", "0", "1"]
  expect tab.texts(css(".untested span"))[0] == "Query: Empty"
  expect tab.texts(css(".untested span"))[1..].sorted()
    == listed[3..].map(case => pair_in(case)).sorted()
  expect tab.texts(css(".untested small")).sorted() == ["case 3", "case 4", "case 5"]
  expect tab.texts(css(".stop-line + .case .number")) == ["3"]
  expect tab.is_visible("Stopping here leaves 3 values and pairs untested")
  expect tab.count(css(".column.counted")) == 2

  enter(tab, "Minutes per case", "20")
  expect tab.texts(css(".left dd")) == ["3 of 4", "2", "1"]
  enter(tab, "Minutes per case", "0")
  expect percent(tab) == ["36%"]
  tab.type("Stop after case", "4")
  expect tab.value("Minutes in all") == "80" and percent(tab) == ["94%"]
}

test "stopping now counts just the cases that were run, in whatever order" {
  tab = small_checklist()
  tab.click("Case 1 passed")
  tab.click("Case 3 failed")
  tab.click("If I stop now")
  expect percent(tab) == ["52%"] and tab.texts(css(".left dd")) == ["3 of 4", "2", "0"]
  tab.click("If I stop now")
  expect percent(tab) == ["100%"]

  // Undo takes back the last mark, and leaves the time alone.
  enter(tab, "Minutes in all", "10")
  tab.click("Undo")
  expect percent(tab) == ["36%"] and tab.value("Minutes in all") == "10"
}

test "the example's untested pairs are the possible ones that aren't above the line" {
  tab = open_example()
  tab.type("Stop after case", "7")
  var met = Set<(Int, Text, Int, Text)>()
  for number, case in cases(tab)[..7] {
    if tab.count(css("[aria-label='Case {number + 1}'] .invalid")) > 0 { continue }
    for later in 0..6 {
      for earlier in 0..later { _ = met.add((earlier, case[earlier], later, case[later])) }
    }
  }

  // Inputs of 4, 3, 3, 3, 2 and 2 values make 119 pairs. The rules forbid five, and imply two more.
  expect tab.texts(css(".left dd"))[0] == "{112 - met.size} of 112"
}

fn stopping_after_three() -> BrowserTab {
  tab = open_example()
  pass_first(tab, 3)
  tab.click("If I stop now")
  tab
}

test "stopping now reaches the Markdown and Pairs" {
  tab = stopping_after_three()
  expect tab.is_visible("Stopping here leaves 73 values and pairs untested")
  expect reported(tab, "Untested if we stop now\n").size == 73
  go_to(tab, "Pairs")
  expect tab.texts(css(".key strong"))
    == ["45 run", "0 planned", "67 out of time", "7 impossible", "0 uncovered"]
  expect tab.count(css(".stopping")) == 1
  go_to(tab, "Checklist")
  expect tab.is_checked("If I stop now")
  tab.click("If I stop now")
  expect reported(tab, "Untested if we stop after case 12\n").size == 26
}

test "the printout goes by stopping now, and only says so while it's ticked" {
  is_ticked = each(true, false)
  tab = stopping_after_three()
  if not is_ticked { tab.click("If I stop now") }
  go_to(tab, "Pairs")
  go_to(tab, "Checklist")
  tab.set_printing(true)
  expect tab.is_visible(
    "Stopping here leaves {if is_ticked { 73 } else { 26 }} values and pairs untested"
  )
  expect tab.has_text(css(".panel"), "If I stop now") == is_ticked
}

test "stopping now lasts until she changes the time, leaves the feature or reloads" {
  tab = stopping_after_three()
  go_to(tab, "Interview")
  tab.click("Change Customer")
  tab.click("Remove")
  tab.click("Undo")
  go_to(tab, "Checklist")
  tab.click("Case 4 failed")
  expect tab.is_checked("If I stop now")
  match each("minutes", "pace", "slider", "leave", "reload") {
    "minutes" => enter(tab, "Minutes in all", "60")
    "pace" => enter(tab, "Minutes per case", "5")
    "slider" => tab.type("Stop after case", "12")
    "leave" => {
      tab.click("All features")
      tab.back()
    }
    else => tab.reload()
  }

  wait_for_plan(tab)
  expect not tab.is_checked("If I stop now")
}

fn leading_numbers(texts: [Text]) -> List<Int> {
  texts.map(text => text.cut(' ').0.to_int() else panic("it starts with a number"))
}

// This ends on Pairs.
fn expect_agreement(tab: BrowserTab) {
  [pairs, values, errors] = leading_numbers(tab.texts(css(".left dd"))) else panic("all is tried")
  riskiest = tab.texts(css(".untested span"))
  go_to(tab, "Pairs")
  [_, _, late, _, uncovered] = leading_numbers(tab.texts(css(".key strong"))) else panic("no key")
  expect late + uncovered == pairs

  text = copied_markdown(tab).replace("\\", "")
  lines = lines_under("Untested", text) + lines_under("Uncovered", text)
  expect lines.size == pairs + values + errors and lines.count(it => it.contains(" + ")) == pairs
  expect riskiest.all(what => lines.has(what))
}

test "whatever she marks, ticks or times, the checklist, Pairs and the Markdown agree" {
  set_time_limit(3m)
  var rng = random.new(u64(each(1..=4)))
  tab = open_example()
  for _ in 0..8 {
    match rng.below(7) {
      0 | 1 => tab.click("Case {rng.below(8) + 1} passed")
      2 => tab.click("Case {rng.below(21) + 1} failed")
      3 | 4 => tab.click("If I stop now")
      5 => tab.type("Stop after case", "{rng.below(12)}")
      else => reword(tab, "$0.01 to $49.99", "shipping is {rng.below(2)}")
    }

    expect_agreement(tab)
    go_to(tab, "Checklist")
  }
}

// The example with cases 2, 3 and 4 passed, as it was saved before there were conditions.
const three_passed: [u8] = embed "../older_work/three_passed.json"

const cases_then: List<Text> = [
  "$50.00, US, Pickup, Cash, 10% off, Member",
  "$0.01, Canada, Standard, Card, None, Guest",
  "$49.99, Germany, Express, PayPal, None, Member",
  "$2000.00, Canada, Express, Card, 10% off, Member",
  "$0.00, US, Standard, Card, None, Guest",
  "$5000.00, US, Standard, Card, None, Guest",
  "$0.01, US, Standard, Expired card, None, Guest",
  "$0.01, Germany, Standard, PayPal, 10% off, Member",
  "$2000.00, US, Pickup, Cash, None, Guest",
  "$50.00, Canada, Express, PayPal, None, Guest",
  "$0.01, Antarctica, Standard, Card, None, Guest",
  "$0.01, US, Standard, Card, Already used, Member",
  "$49.99, Canada, Standard, Card, 10% off, Member",
  "$50.00, Germany, Standard, Card, None, Guest",
  "$49.99, US, Pickup, Cash, None, Guest",
  "$2000.00, US, Standard, PayPal, None, Guest",
  "$0.01, US, Pickup, Card, None, Guest",
  "$0.01, US, Express, Card, None, Guest",
  "$0.01, US, Pickup, Cash, None, Guest",
  "$2000.00, Germany, Standard, Card, None, Guest",
  "$0.01, US, Pickup, PayPal, None, Guest",
]

test "older work opens as it was, and stopping now counts its cases below one that wasn't run" {
  tab = if each(true, false) { open_file(three_passed) } else { open_stored(three_passed) }
  expect cases(tab).map(case => case.join(", ")) == cases_then
  expect tally(tab) == "3 passed · 0 failed · 18 to go"
  expect tab.texts(css("#stop-time")) == ["12 of 21 cases, 2 h"]
  tab.click("If I stop now")
  expect tab.texts(css("#stop-time")) == ["3 of 21 cases, 30 min"] and percent(tab) == ["49%"]
  tab.click("Case 21 failed")
  expect tab.texts(css("#stop-time")) == ["4 of 21 cases, 40 min"]
  go_to(tab, "Interview")
  expect question(tab) == "That's enough to test Checkout."
}

// The caption, the share of the risk, and how much the Markdown lists as untested if we stop then.
fn outlook(tab: BrowserTab, when: Str) -> (Text, Text, Int) {
  untested = reported(tab, "Untested if we stop {when}\n").size
  expect tab.is_visible("Stopping here leaves {untested} values and pairs untested")
  (tab.texts(css("#stop-time")).join(""), percent(tab).join(""), untested)
}

fn first_below_line(tab: BrowserTab) -> List<Text> { tab.texts(css(".stop-line + .case .number")) }

fn passed_7_to_12(minutes: Str) -> BrowserTab {
  tab = open_example()
  enter(tab, "Minutes in all", minutes)
  for number in 7..=12 { tab.click("Case {number} passed") }

  tab
}

test "cases that were run use up the time first, and count even past it" {
  tab = passed_7_to_12(each("60", "30"))
  expect outlook(tab, "now") == ("6 of 21 cases, 1 h", "61%", 72) and first_below_line(tab) == ["1"]
  expect_agreement(tab)
  expect tab.texts(css(".key strong"))[1] == "0 planned"
}

test "the time that's left goes to the first cases that haven't been run" {
  tab = passed_7_to_12("60")
  tab.type("Stop after case", "8")
  expect tab.value("Minutes in all") == "80" and tab.value("Stop after case") == "8"
  expect outlook(tab, "after case 2, counting 6 later cases already run")
      == ("8 of 21 cases, 1 h 20 min", "72%", 49)
    and first_below_line(tab) == ["3"]
  expect tab.count(css(".column.counted")) == 2
  expect_agreement(tab)
}

test "the printout goes by the cases that count" {
  tab = passed_7_to_12("60")
  tab.set_printing(true)
  expect tab.texts(css("#stop-time")) == ["6 of 21 cases, 1 h"] and percent(tab) == ["61%"]
  expect tab.is_visible("Stopping here leaves 72 values and pairs untested")
}

test "a case that was skipped only counts while there's time for it" {
  tab = open_example()
  listed = cases(tab)
  pass_first(tab, 6)
  expect outlook(tab, "after case 12") == ("12 of 21 cases, 2 h", "91%", 26)
  for number in 7..=13 { tab.click("Case {number} passed") }

  tab.click("Case 3 passed")
  expect outlook(tab, "now") == ("12 of 21 cases, 2 h", "90%", 29)
    and first_below_line(tab) == ["3"]
  expect cases(tab) == listed
}

test "a case to check again takes its time as one that's still to run" {
  tab = open_example()
  pass_first(tab, 6)
  reword(tab, "$50.00 to $2000.00", "shipping is doubled")
  enter(tab, "Minutes in all", "50")
  expect outlook(tab, "after case 3, counting 2 later cases already run")
    == ("5 of 21 cases, 50 min", "66%", 71)
  expect tab.value("Stop after case") == "5" and first_below_line(tab) == ["4"]

  tab.click("If I stop now")
  expect outlook(tab, "now") == ("4 of 21 cases, 40 min", "43%", 91)
  expect tab.value("Stop after case") == "0" and first_below_line(tab) == ["1"]
}
