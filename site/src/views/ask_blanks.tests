import test_tabs { BrowserTab, css, wait }
import ../helpers/steps {
  add_choice, add_input, add_range, cases, come_back, copied_markdown, csv_rows, enter, go_to,
  open_example, open_file, open_stored, pass_first, question, reported, revisit_values, start,
  tally, wait_for_plan, while_asleep,
}

with test_tabs

// The example with six cases passed and Gift wrap added, as saved before anything could be filled
// in.
const gift_wrap_added: [u8] = embed "../older_work/gift_wrap_added.json"

fn open_pay() -> BrowserTab {
  tab = start("Pay")
  add_choice(tab, "Method", "Bank, Card, Wallet")
  add_choice(tab, "Device", "iOS, Web")
  go_to(tab, "Checklist")
  tab
}

fn add_switch(tab: BrowserTab, name: Str) {
  go_to(tab, "Interview")
  add_input(tab, name, "Yes or no")
  go_to(tab, "Checklist")
}

fn pick(tab: BrowserTab, value: Str) {
  tab.click(value)
  wait_for_plan(tab)
}

fn asked(tab: BrowserTab) -> List<Text> { tab.texts(css(".earlier h3")) }
fn offered(tab: BrowserTab) -> List<Text> { tab.texts(css(".earlier button")) }
fn earlier(tab: BrowserTab) -> List<Text> { tab.texts(css(".earlier li span")) }

fn number_of(tab: BrowserTab, values: [Text]) -> Int {
  (cases(tab).find_where(case => case == values) else panic("no case has these")) + 1
}

fn six_passed_without_verified() -> BrowserTab {
  tab = open_pay()
  pass_first(tab, 6)
  add_switch(tab, "Verified")
  tab
}

// Gives the cases in the order that they were run, of which Wallet on Web is the last.
fn run_with_one_failure(tab: BrowserTab) -> List<List<Text>> {
  failing = number_of(tab, ["Wallet", "Web"])
  for number in 1..=6 {
    if number != failing { tab.click("Case {number} passed") }
  }

  tab.click("Case {failing} failed")
  enter(tab, "Note on case {failing}", "spinner never stops")
  cases(tab).filter(case => case != ["Wallet", "Web"]) + [["Wallet", "Web"]]
}

test "picking a value brings the results back, with their marks and notes" {
  tab = open_pay()
  run = run_with_one_failure(tab)
  add_switch(tab, "Verified")
  expect asked(tab) == ["What was Verified in 6 earlier results?"] and offered(tab) == ["Yes", "No"]
  expect tab.texts(css(".blanks-notice"))
    == ["Earlier results are missing Verified. Say what it was"]
  expect tally(tab).starts_with("0 passed · 0 failed")

  pick(tab, "Verified: Yes")
  expect tab.is_visible("6 results are back on the checklist.")
  expect cases(tab).size == 9 and cases(tab)[..6] == run.map(case => case + ["Yes"])
  expect tab.value("Note on case 6") == "spinner never stops"
  expect tally(tab) == "5 passed · 1 failed · 3 to go"
  expect tab.count(css(".earlier, .blank, .blanks-notice")) == 0
}

test "results that are back count in the forecast, Pairs and the exports" {
  tab = open_pay()
  _ = run_with_one_failure(tab)
  add_switch(tab, "Verified")
  pick(tab, "Verified: Yes")
  tab.click("If I stop now")
  expect tab.texts(css("#stop-time")) == ["6 of 9 cases, 1 h"]
  expect tab.texts(css(".headline")) == ["80% of the risk gets tried"]
  expect reported(tab, "Untested").sorted() == [
    "Device: Web + Verified: No", "Device: iOS + Verified: No", "Method: Bank + Verified: No",
    "Method: Card + Verified: No", "Method: Wallet + Verified: No", "Verified: No",
  ]

  expect csv_rows(tab)[6][1..]
    == ["Wallet", "Web", "Yes", "Should work.", "Failed", "spinner never stops"]
  go_to(tab, "Pairs")
  expect tab.texts(css(".key strong"))[0] == "11 run"
}

test "an answer is one step to undo, and is saved" {
  var tab = open_pay()
  _ = run_with_one_failure(tab)
  add_switch(tab, "Verified")
  before = (cases(tab), earlier(tab), asked(tab))
  pick(tab, "Verified: Yes")
  after = cases(tab)
  pick(tab, "Undo")
  expect (cases(tab), earlier(tab), asked(tab)) == before
  expect earlier(tab).size == 6 and not earlier(tab).any(text => text.contains("Verified"))

  pick(tab, "Redo")
  tab = come_back(tab, each(:at_once, :reloaded, :from_a_file))
  expect cases(tab) == after and tally(tab) == "5 passed · 1 failed · 3 to go"
  expect tab.value("Note on case 6") == "spinner never stops" and earlier(tab).is_empty()
}

test "with two new inputs, a result comes back once it has both" {
  tab = six_passed_without_verified()
  without = earlier(tab)
  go_to(tab, "Interview")
  add_choice(tab, "Language", "English, French")
  go_to(tab, "Checklist")
  expect asked(tab)
    == ["What was Verified in 6 earlier results?", "What was Language in 6 earlier results?"]

  pick(tab, "Language: French")
  expect tab.is_visible("That's filled in, but it doesn't bring any result back.")
  expect earlier(tab) == without.map(text => "{text}, Language: French")
  expect asked(tab) == ["What was Verified in 6 earlier results?"]
    and tally(tab).starts_with("0 passed")

  pick(tab, "Verified: No")
  expect tally(tab) == "6 passed · 0 failed · 4 to go"
  expect tab.texts(css(".case[data-outcome=passed] .number")) == ["1", "2", "3", "4", "5", "6"]
  expect cases(tab)[..6].all(case => case[2..] == ["No", "French"])
}

test "a number's boundaries are offered" {
  tab = open_pay()
  tab.click("Case {number_of(tab, ["Bank", "Web"])} passed")
  go_to(tab, "Interview")
  add_input(tab, "Quantity", "A number")
  add_range(tab, "1", "9")
  tab.click("That's all I know")
  for _ in 0..2 {
    wait(1s)
    tab.click("It can't be entered")
  }

  go_to(tab, "Checklist")
  expect asked(tab) == ["What was Quantity in 1 earlier result?"] and offered(tab) == ["1", "9"]
  pick(tab, "Quantity: 9")
  expect tab.is_visible("1 result is back on the checklist.")
  expect cases(tab)[0] == ["Bank", "Web", "9"]
  expect tab.texts(css(".case[data-outcome=passed] .number")) == ["1"]
}

test "a result with a removed option is filled in, but stays behind" {
  tab = open_pay()
  pass_first(tab, 6)
  revisit_values(tab, "Method")
  tab.click(css(".chip:nth-of-type(3) > :last-child"))
  tab.click("That's all of them")
  go_to(tab, "Checklist")
  expect earlier(tab).size == 2 and tab.count(css(".blank, .blanks-notice")) == 0

  add_switch(tab, "Verified")
  expect asked(tab) == ["What was Verified in 6 earlier results?"]
  pick(tab, "Verified: Yes")
  expect tab.is_visible("4 results are back on the checklist.")
  expect tally(tab) == "4 passed · 0 failed · 2 to go"
  expect earlier(tab).sorted()
    == ["Web", "iOS"].map(device => "Passed: Method: Wallet, Device: {device}, Verified: Yes")
  expect tab.count(css(".blank, .blanks-notice")) == 0
}

test "the question isn't the interview's, isn't exported, and is asked of older work too" {
  var tab = open_example()
  run = cases(tab)[..6]
  if each(false, true) {
    tab = open_file(gift_wrap_added)
  } else {
    pass_first(tab, 6)
    go_to(tab, "Interview")
    tab.click("Add an input")
    add_input(tab, "Gift wrap", "Yes or no")
    for step in [
      "Nothing else varies",
      "They all always apply",
      "Everything else can occur",
      "That's about right",
    ] {
      tab.click(step)
    }
  }

  go_to(tab, "Interview")
  expect question(tab) == "That's enough to test Checkout."
  go_to(tab, "Checklist")
  expect tally(tab).starts_with("0 passed")
    and asked(tab) == ["What was Gift wrap in 6 earlier results?"]
  expect tab.count(css(".unfinished")) == 0 and not tab.has_text(css(".loose-ends"), "Gift wrap")
  expect not copied_markdown(tab).contains("What was")

  pick(tab, "Gift wrap: No")
  expect cases(tab)[..6] == run.map(case => case + ["No"]) and tally(tab).starts_with("6 passed")
  expect tab.texts(css(".case.error[data-outcome=passed] .invalid dd")) == ["$0.00", "$5000.00"]
}

test "the printout has the earlier results, but not the question or the line that leads to it" {
  tab = open_stored(gift_wrap_added)
  expect tab.is_visible(css(".blank")) and tab.is_visible(css(".blanks-notice"))
  tab.set_printing(true)
  expect not tab.is_visible(css(".blank, .blanks-notice")) and earlier(tab).size == 6
}

test "the line near the top leads to the question, which fits a phone" {
  tab = open_stored(gift_wrap_added)
  tab.resize(360, 740)
  expect tab.bounding_box(css(".blanks-notice")).y < 740.0 < tab.bounding_box(css(".blank")).y
  tab.click("Say what it was")
  wait(1s)
  expect 0.0 < tab.bounding_box(css(".blank")).y < 400.0 and tab.is_focused(css(".earlier"))
  expect not tab.overflows_horizontally(css("html"))
}

test "an answer isn't remembered for a result that turns up later" {
  tab = open_pay()
  tab.click("Case 1 passed")
  while_asleep(tab, other => {
    add_switch(other, "Verified")
    pick(other, "Verified: Yes")
  })

  pick(tab, "Case 2 passed")
  expect asked(tab) == ["What was Verified in 1 earlier result?"]
    and tally(tab).starts_with("1 passed")
}

test "an answer is refused if another tab has changed what it's about" {
  tab = six_passed_without_verified()
  is_answered = each(true, false)
  while_asleep(tab, other => if is_answered {
    pick(other, "Verified: No")
  } else {
    add_switch(other, "Member")
  })

  saved = tab.stored(:local, "projects")
  pick(tab, "Verified: Yes")
  what = if is_answered { "these results" } else { "the answers" }
  expect tab.is_visible("Another tab had changed {what}. Check them, and try again.")
  expect tab.stored(:local, "projects") == saved
    and asked(tab).size == if is_answered { 0 } else { 2 }
}

fn revisit_condition(tab: BrowserTab, input: Str) {
  go_to(tab, "Interview")
  tab.click("Change {input}")
  tab.click("Change when it applies")
}

// Bank passes with Verified: Yes, and then fails while Verified doesn't apply to it.
fn failed_after_a_pass() -> BrowserTab {
  tab = start("Pay")
  add_choice(tab, "Method", "Bank, Card")
  add_switch(tab, "Verified")
  tab.click("Case {number_of(tab, ["Bank", "Yes"])} passed")
  revisit_condition(tab, "Verified")
  tab.click("Method: Card")
  tab.click("That's when it applies")
  go_to(tab, "Checklist")
  bank = number_of(tab, ["Bank", "doesn't apply"])
  tab.click("Case {bank} failed")
  enter(tab, "Note on case {bank}", "money sent twice")
  revisit_condition(tab, "Verified")
  tab.click("It always applies")
  go_to(tab, "Checklist")
  tab
}

// The same, as it was saved before marks had an order.
const saved_without_order: [u8] = embed "../older_work/failed_after_a_pass.json"

test "filling in doesn't put an older Pass over a newer Fail" {
  tab = match each("reloaded", "older file", "older storage") {
    "reloaded" => failed_after_a_pass()
    "older file" => open_file(saved_without_order)
    else => open_stored(saved_without_order)
  }

  tab.reload()
  wait_for_plan(tab)
  pick(tab, "Verified: Yes")
  expect tally(tab) == "0 passed · 1 failed · 3 to go"
  expect tab.value("Note on case {number_of(tab, ["Bank", "Yes"])}")
    == "money sent twice (Earlier result: Passed.)"
}

test "a newer Pass stands over an older Fail, also in a saved file" {
  var tab = start("Pay")
  add_choice(tab, "Method", "Bank, Card")
  go_to(tab, "Checklist")
  tab.click("Case {number_of(tab, ["Bank"])} failed")
  enter(tab, "Note on case {number_of(tab, ["Bank"])}", "crashed")
  add_switch(tab, "Verified")
  tab.click("Case {number_of(tab, ["Bank", "Yes"])} passed")
  tab = come_back(tab, each(:at_once, :from_a_file))
  pick(tab, "Verified: Yes")
  expect tally(tab) == "1 passed · 0 failed · 3 to go"
  expect tab.value("Note on case {number_of(tab, ["Bank", "Yes"])}")
    == "(Earlier result: Failed. crashed)"
}

test "a filled-in note is set apart from a mark on its case, and put beside a note alone" {
  is_passed = each(true, false)
  tab = start("Pay")
  add_choice(tab, "Method", "Bank, Card")
  go_to(tab, "Checklist")
  leave_note(tab, number_of(tab, ["Bank"]), "ask first")
  add_switch(tab, "Verified")
  number = number_of(tab, ["Bank", "Yes"])
  if is_passed { tab.click("Case {number} passed") } else { leave_note(tab, number, "mine") }

  pick(tab, "Verified: Yes")
  expect cases(tab)[0] == ["Bank", "Yes"]
  expect (tally(tab), tab.value("Note on case 1"))
    == if is_passed {
      ("1 passed · 0 failed · 3 to go", "(Earlier result: Not run. ask first)")
    } else {
      ("0 passed · 0 failed · 4 to go", "ask first; mine")
    }
}

// A case only has a field for a note once it has failed, so this takes that mark off again.
fn leave_note(tab: BrowserTab, number: Int, note: Str) {
  tab.click("Case {number} failed")
  enter(tab, "Note on case {number}", note)
  tab.click("Case {number} failed")
}
