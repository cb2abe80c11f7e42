import test_tabs { BrowserTab, css, wait }
import ../helpers/steps { add_input, add_range, cases, enter, go_to, question, start, while_asleep }

with test_tabs

fn asking_about_quantity() -> BrowserTab {
  tab = start("Order")
  add_input(tab, "Quantity", "A number")
  tab
}

fn bands(tab: BrowserTab) -> List<Text> { tab.texts(css(".band strong")) }

fn problem(tab: BrowserTab) -> Text { tab.texts(css("p.alert")).join("") }

test "each gap is asked about in turn, and each answer moves the pins" {
  tab = asking_about_quantity()
  add_range(tab, "20", "99", "bulk price")
  add_range(tab, "1", "9")
  expect tab.texts(css(".pin")) == ["1", "9", "20", "99"]
  tab.click("That's all I know")
  expect question(tab) == "What happens when Quantity is 0 or less?"
  tab.click("It's rejected")
  expect question(tab) == "What happens when Quantity is 10 to 19?"
  expect tab.texts(css(".asked strong")) == ["10 to 19"]
  tab.click("The same as 20 to 99")
  expect bands(tab) == ["0 or less", "1 to 9", "10 to 99", "100 or more"]
  expect tab.texts(css(".band small")) == ["Rejected", "Accepted", "bulk price", "Not described"]
  expect tab.texts(css(".pin")) == ["0", "1", "9", "10", "99"]
  tab.click("I don't know")
  expect question(tab) == "What else might someone enter for Quantity?"
  enter(tab, "Values to reject", "500")
  expect problem(tab) == "500 is a number, so it belongs in one of the ranges."
}

test "a range that makes no sense is refused with a reason, and stays in the form" {
  tab = asking_about_quantity()
  add_range(tab, "", "")
  expect problem(tab) == "Say where the range starts, or where it ends."
  add_range(tab, "9", "1")
  expect problem(tab) == "The range ends before it starts."
  add_range(tab, "ten", "")
  expect problem(tab).starts_with("“ten” isn't a number.")
  add_range(tab, "1", "2.5")
  expect problem(tab).starts_with("2.5 falls between steps of 1.")
  add_range(tab, "1", "10")
  expect problem(tab) == ""
  add_range(tab, "10", "20")
  expect problem(tab).starts_with("Which is it for 10? That's already in the range 1 to 10,")
  expect tab.value("From") == "10" and bands(tab) == ["0 or less", "1 to 10", "11 or more"]
}

test "a range that's typed and not added still counts, and one must be accepted" {
  tab = asking_about_quantity()
  tab.click("That's all I know")
  expect problem(tab) == "Give at least one range that's accepted."
  tab.type("From", "x")
  tab.click("That's all I know")
  expect problem(tab).starts_with("“x” isn't a number.")
  tab.type("From", "5")
  tab.click("That's all I know")
  expect question(tab) == "What happens when Quantity is 4 or less?"
}

test "a range can be changed or removed" {
  tab = asking_about_quantity()
  add_range(tab, "1", "9")
  add_range(tab, "10", "")
  tab.click("Change 1 to 9")
  tab.type("Up to and including", "5")
  tab.click("Save")
  expect bands(tab) == ["0 or less", "1 to 5", "6 to 9", "10 or more"]
  tab.click("Remove 10 or more")
  expect bands(tab) == ["0 or less", "1 to 5", "6 or more"]
}

test "a smaller step shows the gap between two ranges that seemed to touch" {
  tab = asking_about_quantity()
  add_range(tab, "", "9")
  add_range(tab, "10", "")
  enter(tab, "Unit", "$")
  tab.type("Smallest step", "0.01")
  expect bands(tab) == ["$9.00 or less", "$9.01 to $9.99", "$10.00 or more"]
  add_range(tab, "9.01", "9.50")
  tab.type("Smallest step", "1")
  expect problem(tab) == "Some of the ranges can't be written in steps of 1."
  expect tab.value("Smallest step") == "2"
}

test "a double click answers one gap, and not the next too" {
  tab = asking_about_quantity()
  add_range(tab, "1", "9")
  tab.click("That's all I know")
  tab.double_click("It's rejected")
  expect question(tab) == "What happens when Quantity is 10 or more?"
}

test "saving a range that was undone meanwhile doesn't let the next range take its place" {
  tab = asking_about_quantity()
  add_range(tab, "1", "9")
  tab.click("Change 1 to 9")
  tab.click("Undo")
  tab.click("Save")
  add_range(tab, "10", "")
  expect bands(tab) == ["0 or less", "1 to 9", "10 or more"]
}

test "a gap that works gets a pin, and one that can't be entered doesn't" {
  tab = asking_about_quantity()
  add_range(tab, "1", "9")
  tab.click("That's all I know")
  tab.click("It can't be entered")
  expect tab.texts(css(".band small")) == ["Can't be entered", "Accepted", "Not described"]
  tab.click("It works, in its own way")
  tab.click("Change Quantity")
  tab.click("Change its values")
  expect tab.texts(css("[data-verdict=accepted] .pin")) == ["1", "9", "10"]
  expect tab.count(css(".pin")) == 3
}

test "a range isn't saved in steps that another tab has just changed" {
  tab = asking_about_quantity()
  add_range(tab, "1", "9")
  while_asleep(tab, other => other.type("Smallest step", "0.1"))
  add_range(tab, "100", "200")
  expect bands(tab) == ["0.9 or less", "1.0 to 9.0", "9.1 or more"]

  // What she typed is still there.
  tab.click("Add this range")
  expect bands(tab)[3] == "100.0 to 200.0"
}

// From 1 to 9 is accepted, the rest is rejected, and the question is what else someone might enter.
fn asking_about_rejects(unit: Str) -> BrowserTab {
  tab = asking_about_quantity()
  enter(tab, "Unit", unit)
  add_range(tab, "1", "9")
  tab.click("That's all I know")
  for _ in 0..2 {
    tab.click("It's rejected")
    wait(1s)
  }

  tab
}

test "a number can't be listed as a value to reject by writing its unit" {
  (unit, typed) = each(("$", "$10"), ("$", "$9"), ("kg", "10 kg"), ("characters", "1 character"))
  tab = asking_about_rejects(unit)
  enter(tab, "Values to reject", typed)
  expect problem(tab) == "{typed} is a number, so it belongs in one of the ranges."
  expect tab.count(css(".chip")) == 0
}

test "a value to reject can't become an accepted number by a change of step" {
  tab = asking_about_rejects("")
  enter(tab, "Values to reject", "1.5")
  tab.click("Change Quantity")
  tab.click("Change its values")
  tab.type("Smallest step", "0.1")
  expect problem(tab)
    == "1.5 would then belong in one of the ranges. Remove it from the values to reject first."
  expect tab.value("Smallest step") == "0"
}

test "a range has the verdict that's chosen for it, and keeps that when it's changed" {
  verdict = each("Rejected", "Can't be entered", "Nobody knows")
  tab = asking_about_quantity()
  tab.type("It's", verdict)
  add_range(tab, "1", "9")
  expect tab.texts(css(".range .tag")) == [verdict]
  tab.click("Change 1 to 9")
  tab.type("From", "2")
  tab.click("Save")
  expect tab.texts(css(".range strong")) == ["2 to 9"]
    and tab.texts(css(".range .tag")) == [verdict]
}

test "a gap that's the same as a rejected range is rejected, up to its far end" {
  tab = asking_about_quantity()
  tab.type("It's", "Rejected")
  add_range(tab, "", "0")
  add_range(tab, "10", "")
  tab.click("That's all I know")
  tab.click("The same as 0 or less")
  go_to(tab, "Checklist")
  expect cases(tab).sorted() == [["10"], ["9"]] and tab.texts(css(".case .invalid dd")) == ["9"]
}

test "a number that an earlier release saved as a value to reject is an open question" {
  tab = asking_about_rejects("$")
  enter(tab, "Values to reject", "first, second, blank")
  saved = tab.stored(:local, "projects") else ""
  tab.store(:local, "projects", saved.replace("first", "$9").replace("second", "$10"))
  go_to(tab, "Checklist")
  expect tab.texts(css(".case .invalid dd")).sorted() == ["$0", "$10", "blank"]

  doubt =
    "Quantity has $9 among its values to reject, but a number goes by its range. Which is right?"
  tab.click("Answer: {doubt}")
  expect question(tab) == "What else might someone enter for Quantity?"
}

test "the range beyond the longest number can be changed, and so can its unit" {
  tab = asking_about_quantity()
  add_range(tab, "", "99999999999999")
  tab.click("That's all I know")
  tab.click("I don't know")
  tab.click("Change Quantity")
  tab.click("Change its values")
  enter(tab, "Unit", "kg")
  expect problem(tab) == ""
  tab.click("Change 100000000000000 kg or more")
  tab.type("It's", "Rejected")
  tab.click("Save")
  expect tab.texts(css(".range .tag")) == ["Accepted", "Rejected"]
}

fn asking_about_password() -> BrowserTab {
  tab = start("Sign-up")
  add_input(tab, "Password", "A length of text")
  tab
}

test "a length's blank start is 0" {
  tab = asking_about_password()
  expect not tab.screen().contains("-1")
  add_range(tab, "", "8")
  expect problem(tab) == "" and bands(tab) == ["0 to 8 characters", "9 characters or more"]
  expect not tab.screen().contains("-1")
  tab.click("That's all I know")
  expect question(tab) == "What happens when Password is 9 characters or more?"
  tab.click("I don't know")
  expect question(tab) == "What else might someone enter for Password?"
  go_to(tab, "Checklist")
  expect cases(tab).sorted() == [["0 characters"], ["8 characters"]]
}

test "a negative length is refused plainly" {
  tab = asking_about_password()
  (from, to) = each(("-3", "-2"), ("-1", "8"), ("", "-1"), ("-1", ""))
  add_range(tab, from, to)
  expect problem(tab) == "A length can't be negative." and tab.count(css(".range")) == 0
}

test "a negative length to reject isn't sent to the ranges" {
  tab = asking_about_password()
  tab.click("Change Password")
  tab.click("Change what it rejects")
  enter(tab, "Values to reject", each("-1", "-1 characters"))
  expect problem(tab) == "A length can't be negative." and tab.count(css(".chip")) == 0
}

test "the gap below a length's first range isn't said to be between two" {
  tab = asking_about_password()
  add_range(tab, "8", "")
  tab.click("That's all I know")
  expect question(tab) == "What happens when Password is 0 to 7 characters?"
  expect tab.is_visible("Your ranges start above this. Someone will try going lower.")
}

test "a decimal comma after a 0 isn't taken for one between thousands" {
  tab = start("Parcel")
  add_input(tab, "Weight", "A number")
  tab.type("Smallest step", "0.001")
  for from in ["0,250", "-0,250", "00,250"] {
    add_range(tab, from, "0,750")
    expect problem(tab) == "“{from}” isn't a number. Use digits, with a point before any decimals."
  }

  add_range(tab, "0.250", "1,250")
  expect tab.texts(css(".range strong")) == ["0.250 to 1250.000"]
}

test "she stays on a question that she went back to, if another tab has changed the answers" {
  tab = asking_about_rejects("")
  tab.click("Change Quantity")
  tab.click("Change its values")
  while_asleep(tab, other => enter(other, "Values to reject", "blank"))
  tab.click("That's all I know")
  expect tab.is_visible("Another tab had changed the answers. Check them, and try again.")
  expect question(tab) == "Where does the behavior change with Quantity?"
}
