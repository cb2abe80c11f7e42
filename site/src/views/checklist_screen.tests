import test_tabs { BrowserTab, css, open_tab }
import ../helpers/steps {
  add_choice, add_input, add_range, asking_about_rules, cases, copied_markdown, enter, go_to,
  open_example, question, revisit_values, rule_out, start, wait_for_plan,
}

with test_tabs

fn text_of(tab: BrowserTab, selector: Str) -> Text { tab.texts(css(selector)).join("|") }

test "a whole interview ends in a checklist with each boundary and each pair" {
  tab = start("Sign-up")
  add_input(tab, "Password", "A length of text")
  add_range(tab, "8", "64", "the account is made")
  tab.click("That's all I know")
  tab.type("What happens there, if you know", "too short")
  tab.click("It's rejected")
  tab.click("I don't know")
  tab.click("Nothing to reject")
  add_input(tab, "Invited", "Yes or no")
  tab.click("Nothing else varies")
  tab.click("They all always apply")
  rule_out(tab, ["Password: 0 to 7 characters", "Invited: Yes"])
  tab.click("Everything else can occur")
  tab.click("That's about right")
  wait_for_plan(tab)
  expect tab.texts(css(".stats dd")) == ["4", "4", "6"]

  tab.click("See the checklist")
  expect text_of(tab, "h1") == "6 cases for Sign-up"
  expect text_of(tab, "#makeup").starts_with("4 ordinary cases and 2 error cases.")
  expect cases(tab).map(case => case.join("/")).sorted() == [
    "0 characters/No", "64 characters/No", "64 characters/Yes", "7 characters/No",
    "8 characters/No", "8 characters/Yes",
  ]
  expect tab.texts(css(".invalid dd")).sorted() == ["0 characters", "7 characters"]
  expect tab.texts(css(".expected")).count(text => text == "Should work: the account is made.") == 4
  expect tab.is_visible("Should be rejected because Password is 7 characters (too short).")
  expect tab.texts(css(".gain"))
    == ["Adds 2 values and 1 pair.", "Adds 2 values and 1 pair.", "Adds 1 pair.", "Adds 1 pair."]
  expect text_of(tab, ".loose-ends li span")
    == "What happens when Password is 65 characters or more?"
  tab.click("Answer: What happens when Password is 65 characters or more?")
  expect question(tab) == "Where does the behavior change with Password?"
}

test "a worry moves its value to the top" {
  tab = start("Search")
  add_choice(tab, "Browser", "Chrome, Firefox, Safari")
  add_choice(tab, "Theme", "Light, Dark")
  tab.click("Change the risks")
  tab.click("Browser: Safari")
  go_to(tab, "Checklist")
  expect cases(tab)[0][0] == "Safari"
  expect text_of(tab, ".unfinished").starts_with("The interview has 4 questions left")
}

test "marks and notes are counted, can be taken off, and outlast a reload" {
  tab = open_example()
  before = cases(tab)
  tab.click("Case 1 passed")
  tab.click("Case 2 passed")
  tab.click("Case 3 failed")
  tab.type("Note on case 3", "Total is NaN")
  tab.click("Case 2 passed")
  tab.reload()
  wait_for_plan(tab)
  expect cases(tab) == before
  expect text_of(tab, "#tally") == "1 passed · 1 failed · {before.size - 2} to go"
  expect tab.value("Note on case 3") == "Total is NaN"
}

test "a case that was run stays ticked after a new rule, unless the rule forbids it" {
  tab = asking_about_rules()
  go_to(tab, "Checklist")
  [_, forbidden, allowed, ..] = cases(tab) else panic("there are four cases")
  tab.click("Case 2 failed")
  enter(tab, "Note on case 2", "No such button")
  tab.click("Case 3 passed")
  go_to(tab, "Interview")
  rule_out(tab, ["Format: {forbidden[0]}", "Plan: {forbidden[1]}"])
  go_to(tab, "Checklist")
  expect cases(tab)[0] == allowed and not cases(tab).has(forbidden)
  expect tab.texts(css("[data-outcome=passed] dd")) == allowed
  expect text_of(tab, ".earlier li span")
    == "Failed: Format: {forbidden[0]}, Plan: {forbidden[1]}, Device: {forbidden[2]}"
  expect tab.is_visible("No such button")
}

test "a failure is narrowed down by the cases that pass" {
  tab = start("Search")
  add_choice(tab, "Browser", "Chrome, Safari")
  add_choice(tab, "Theme", "Light, Dark")
  go_to(tab, "Checklist")
  [browser, theme] = cases(tab)[0] else panic("there are two inputs")
  tab.click("Case 1 failed")
  expect text_of(tab, ".suspects strong") == "Browser: {browser}; Theme: {theme}"
  for number in 2..=4 { tab.click("Case {number} passed") }

  expect text_of(tab, ".suspects strong") == "Browser: {browser} + Theme: {theme}"
}

test "a feature with no answers has nothing to test, and never shows another's cases" {
  tab = open_example()
  tab.click("All features")
  enter(tab, "What are you testing?", "Blank")
  tab.click(css("[role=tab]", showing: "Checklist"))
  expect cases(tab).is_empty()
  wait_for_plan(tab)
  expect tab.is_visible("Nothing to test yet")
}

test "the checklist says so when the rules forbid everything" {
  tab = asking_about_rules()
  rule_out(tab, ["Format: PDF", "Format: CSV", "Plan: Free", "Plan: Team"])
  go_to(tab, "Checklist")
  expect text_of(tab, "h1") == "0 cases for Export" and tab.count(css(".unusable li")) == 6
}

test "a list that's out of date can't be ticked or exported" {
  tab = open_example()
  go_to(tab, "Interview")
  tab.click("Change Customer")
  tab.click("Remove")
  go_to(tab, "Checklist")

  // The undo brings back the sixth input, which the cases on the screen don't have yet.
  tab.click("Export")
  expect tab.is_enabled("Copy as Markdown") and tab.count(css("[inert] .cases")) == 0
  tab.press("ctrl+z")
  expect cases(tab)[0].size == 5
  expect tab.is_disabled("Copy as Markdown") and tab.count(css("[inert] .cases")) == 1
  wait_for_plan(tab)
  expect cases(tab)[0].size == 6 and tab.count(css("[inert] .cases")) == 0
}

test "a note outlasts a reload while she's still in its field" {
  tab = open_example()
  tab.click("Case 1 failed")
  tab.type("Note on case 1", "Total is NaN")
  tab.reload()
  wait_for_plan(tab)
  expect tab.value("Note on case 1") == "Total is NaN"
}

test "whatever is in a note's field is saved, however she leaves the page" {
  set_time_limit(2m)
  typed = each("Total is NaN ", "")
  tab = start("Search")
  add_choice(tab, "Browser", "Chrome, Safari")
  go_to(tab, "Checklist")
  address = tab.address()
  tab.click("Case 1 failed")
  enter(tab, "Note on case 1", "Slow")
  tab.type("Note on case 1", typed)
  match each("back", "close", "another address") {
    "back" => tab.back()
    "close" => tab.close()
    else => tab.visit("/")
  }

  later = open_tab(address)
  wait_for_plan(later)
  expect later.value("Note on case 1") == typed
}

test "each visit to a note is one step to undo, and its field stays while she clears it" {
  tab = open_example()
  tab.click("Case 1 failed")
  tab.type("Note on case 1", "Slow")
  tab.click("Case 1 passed")
  tab.type("Note on case 1", "")
  expect tab.is_focused("Note on case 1")
  tab.type("Note on case 1", "Fine now")
  tab.click("Undo")
  expect tab.value("Note on case 1") == "Slow" and text_of(tab, "#tally").starts_with("1 passed")
  tab.click("Undo")
  tab.click("Undo")
  expect tab.value("Note on case 1") == "" and text_of(tab, "#tally").contains("1 failed")
}

test "an earlier result names the inputs that still exist, as they're called now" {
  tab = open_example()
  tab.click("Case 1 passed")
  revisit_values(tab, "Cart total")
  enter(tab, "Unit", "€")
  tab.click("Change Coupon")
  tab.click("Remove")
  tab.click("Change Customer")
  tab.click("Rename")
  enter(tab, "New name", "Buyer")
  go_to(tab, "Checklist")
  rest = "50.00, Country: US, Delivery: Pickup, Payment: Cash, 10% off, Buyer: Member"
  expect text_of(tab, ".earlier li span") == "Passed: Cart total: ${rest}"
  expect copied_markdown(tab).ends_with("## Earlier results\n\n- Passed: Cart total: \\${rest}.\n")
}
