import test_tabs { css, open_tab }
import ../helpers/steps {
  add_input, cases, copied_markdown, csv_rows, go_to, open_example, saved_file, start,
  wait_for_plan,
}

with test_tabs

test "the copy and the CSV have the cases that the page shows" {
  tab = open_example()
  listed = cases(tab)
  expect copied_markdown(tab)
    .contains("- [ ] Case {listed.size}. Cart total: \\{listed[listed.size - 1][0]},")
  rows = csv_rows(tab)
  expect rows.size == listed.size + 1 and rows[1][1..7] == listed[0]
}

test "a saved file opens in another browser, with its results" {
  tab = open_example()
  tab.click("Case 2 failed")
  file = saved_file(tab)

  other = open_tab("/", browser: "colleague")
  other.add_file("notes.json", "application/json", "[1, 2]".bytes)
  other.type(css("input[type=file]"), "notes.json")
  expect other.is_visible("That isn't a file that this page saved, or it's been damaged.")
  other.add_file("Checkout.json", "application/json", file)
  other.type(css("input[type=file]"), "Checkout.json")
  wait_for_plan(other)
  expect cases(other) == cases(tab) and other.texts(css("[data-outcome=failed] .number")) == ["2"]
}

test "the printout has the whole of a long note" {
  note = "The total is NaN. ".repeat(20).trim()
  tab = open_example()
  tab.click("Case 1 failed")
  tab.paste("Note on case 1", note)
  tab.set_printing(true)
  expect tab.has_text(css("[aria-label='Case 1']"), note)
}

// Paper can't be scrolled, so a field or a box that scrolls would hide the rest of its text.
test "the printout has all that the checklist's cards say, and nothing that scrolls" {
  set_time_limit(2m)
  long = each("word ", "x").repeat(150).trim()
  tab = start("Search")
  add_input(tab, "Browser", "A choice")
  tab.paste("Options that work", "Chrome, {long}")
  go_to(tab, "Checklist")
  tab.click("Case 1 failed")
  tab.paste("Note on case 1", "Note {long}")
  expect tab.is_visible(css("input, textarea, select"))
  tab.resize(700, 1000)
  tab.set_printing(true)
  expect not tab.is_visible(css("input, textarea, select"))
  expect tab.texts(css(".case dd")) == ["Chrome", long]
  expect tab.has_text(css(".cases"), "Note {long}")
  expect not tab.overflows_horizontally(css("html"))
}
