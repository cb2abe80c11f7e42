import test_tabs { BrowserTab, css }
import ../helpers/steps {
  add_choice, add_input, add_range, cases, enter, go_to, reported, revisit_values, rule_out, start,
  subjects_of,
}

with test_tabs

// Quantity is accepted from 1 to 9, and 10 or more is either unknown or an unanswered gap.
fn order_of(shipping: Str, is_gap: Bool) -> BrowserTab {
  tab = start("Order")
  add_input(tab, "Quantity", "A number")
  add_range(tab, "1", "9")
  tab.click("That's all I know")
  tab.click("It can't be entered")
  tab.click("I don't know")
  tab.click("Nothing to reject")
  add_choice(tab, "Shipping", shipping)
  add_input(tab, "Gift", "Yes or no")
  tab.click("Nothing else varies")
  tab.click("They all always apply")
  rule_out(tab, ["Quantity: 1 to 9", "Shipping: Bulk"])
  if is_gap {
    revisit_values(tab, "Quantity")
    tab.click("Remove 10 or more")
  }

  tab
}

const with_bulk: List<Text> = [
  "Shipping: Bulk",
  "Shipping: Bulk + Gift: No",
  "Shipping: Bulk + Gift: Yes",
]

const small_bulk: List<Text> = ["Quantity: 1 + Shipping: Bulk", "Quantity: 9 + Shipping: Bulk"]
const reason = "The rules would allow it with Quantity 10 or more, which nobody has explained."

test "what only unexplained numbers could allow is uncovered, and not impossible" {
  tab = order_of("Parcel, Bulk", each(false, true))
  go_to(tab, "Checklist")
  expect subjects_of(reported(tab, "Uncovered")) == with_bulk
  expect subjects_of(reported(tab, "Impossible")) == small_bulk
  expect reported(tab, "Uncovered").all(line => line.ends_with(". {reason}"))
  expect tab.texts(css(".untested span")).sorted() == with_bulk
  expect tab.count(css(".unusable")) == 0 and cases(tab).all(case => case[0] is "1" | "9")

  go_to(tab, "Pairs")
  expect tab.texts(css(".key strong"))[3..] == ["2 impossible", "2 uncovered"]
  expect tab.texts(css("tbody td"))[..3] == ["Shipping: Bulk", "Uncovered", reason]
}

fn explained_as(verdict: Str) -> BrowserTab {
  tab = order_of("Parcel, Bulk", false)
  revisit_values(tab, "Quantity")
  tab.click("Change 10 or more")
  tab.type("It's", verdict)
  tab.click("Save")
  go_to(tab, "Checklist")
  tab
}

test "once the numbers are accepted, it gets its cases" {
  tab = explained_as("Accepted")
  expect reported(tab, "Uncovered").is_empty()
  expect subjects_of(reported(tab, "Impossible")) == small_bulk
  expect cases(tab).has(["10", "Bulk", "Yes"]) and cases(tab).has(["10", "Bulk", "No"])
}

test "once they can't be entered, it's impossible" {
  tab = explained_as("Can't be entered")
  expect reported(tab, "Uncovered").is_empty()
  expect subjects_of(reported(tab, "Impossible")) == small_bulk + with_bulk
  expect tab.texts(css(".unusable li")) == ["Shipping: Bulk"]
}

test "an invalid value can be uncovered for the same reason" {
  tab = order_of("Parcel, Bulk", false)
  tab.click("Change Gift")
  tab.click("Change what it rejects")
  enter(tab, "Values to reject", "Maybe")
  tab.click("Change the rules")
  rule_out(tab, ["Quantity: 1 to 9", "Gift: Maybe"])
  go_to(tab, "Checklist")
  expect reported(tab, "Uncovered").has("Gift: Maybe. {reason}")
  expect tab.texts(css(".left dd"))[2] == "1"
}

test "a checklist with no cases still says what's untested" {
  tab = order_of("Bulk", false)
  go_to(tab, "Checklist")
  expect cases(tab).is_empty()
  expect tab.texts(css(".untested span")).sorted() == ["Gift: No", "Gift: Yes"] + with_bulk
}

test "a warning names six values, and counts the rest" {
  tab = start("Letters")
  add_choice(tab, "A", "a, b, c, d, e, f, g, h, i")
  add_choice(tab, "B", "x")
  tab.click("Change the rules")
  rule_out(tab, ["B: x", "A: b", "A: c", "A: d", "A: e", "A: f", "A: g", "A: h", "A: i"])
  go_to(tab, "Checklist")
  expect cases(tab) == [["a", "x"]]
  expect tab.texts(css(".unusable li"))
    == ["A: b", "A: c", "A: d", "A: e", "A: f", "A: g", "and 2 more"]
}
