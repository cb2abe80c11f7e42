import test_tabs { BrowserTab, css }
import ../steps { enter, go_to, open_example }

with test_tabs

// The example's ways to pay, with Cash put back in the field to be corrected.
fn correcting_cash() -> BrowserTab {
  tab = open_example()
  go_to(tab, "Interview")
  tab.click("Change Payment")
  tab.click("Change its values")
  tab.press_in("Options that work", "backspace")
  expect tab.value("Options that work") == "Cash"
  tab
}

test "a correction that's refused leaves the option and its rule as they were" {
  tab = correcting_cash()
  enter(tab, "Options that work", "Expired card")
  expect tab.is_visible("Expired card can't be both accepted and rejected.")
  expect tab.texts(css(".chip")) == ["Card ×", "PayPal ×", "Cash ×"]
  expect tab.count(css(".rule")) == 3 and tab.is_disabled("Undo")
}
