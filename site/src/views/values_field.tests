import test_tabs { BrowserTab, css }
import ../helpers/steps { enter, open_example, revisit_values }

with test_tabs

const field = "Options that work"

// Card, PayPal and Cash, of which Cash is in one of the three rules.
fn ways_to_pay() -> BrowserTab {
  tab = open_example()
  revisit_values(tab, "Payment")
  tab
}

fn chips(tab: BrowserTab) -> List<Text> { tab.texts(css(".chip > :first-child")) }

test "the keys move among the chips, remove one, and open one and put it back" {
  tab = ways_to_pay()
  for key in ["left", "left", "left", "right"] { tab.press(key) }

  expect tab.is_focused("Remove: PayPal")
  tab.press("delete")
  expect chips(tab) == ["Card", "Cash"] and tab.is_focused(field)
  for key in ["left", "home", "backspace", "s"] { tab.press(key) }

  expect chips(tab) == ["Cash"] and tab.value(field) == "Cards"
  tab.press("escape")
  expect chips(tab) == ["Card", "Cash"] and tab.value(field) == ""
}

test "the first value of a correction keeps the option's rules, and an empty one removes it" {
  tab = ways_to_pay()
  tab.click("Cash")
  enter(tab, field, "Coins, Notes")
  expect chips(tab) == ["Card", "PayPal", "Coins", "Notes"]
  expect tab.texts(css(".rule"))[1].contains("Payment is Coins")
  tab.click("Coins")
  enter(tab, field, "")
  expect chips(tab) == ["Card", "PayPal", "Notes"] and tab.count(css(".rule")) == 2
}

test "what's in the field counts when she clicks a chip or leaves" {
  tab = ways_to_pay()
  tab.type(field, "Check")
  tab.click("Remove: Card")
  tab.type(field, "Gift")
  tab.click("PayPal")
  expect chips(tab) == ["Cash", "Check", "Gift"] and tab.value(field) == "PayPal"
  tab.press("tab")
  expect chips(tab) == ["PayPal", "Cash", "Check", "Gift"]
}

test "a paste goes where the caret is, so quotes can be typed around it" {
  tab = ways_to_pay()
  tab.type(field, `"`)
  tab.paste(field, "Portland, OR")
  for key in [`"`, "enter", "a"] { tab.press(key) }

  tab.paste(field, "b\n\"c\nd\"\n")
  tab.press("backspace")
  tab.press("enter")
  expect chips(tab)[3..] == ["Portland, OR", "ab", "c d"]
}

test "a long value fits a phone, and a click isn't lost when its chip moves the button" {
  tab = ways_to_pay()
  tab.resize(360, 740)
  enter(tab, field, "x".repeat(80))
  expect not tab.overflows_horizontally(css("html, .values"))
  tab.type(field, "y".repeat(80))
  tab.click("That's all of them")
  expect tab.is_visible("Which combinations can't occur?") and tab.is_visible("y".repeat(80))
}
