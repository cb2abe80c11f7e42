import test_tabs { BrowserTab, css, role }
import ../helpers/steps {
  add_choice, add_input, cases, come_back, enter, go_to, pass_first, question, reported,
  revisit_values, start, tally, wait_for_plan, while_asleep,
}

with test_tabs

const asking = "Does any input only apply sometimes?"

fn method_and_device() -> BrowserTab {
  tab = start("Pay")
  add_choice(tab, "Method", "Bank, Wallet, Card")
  add_choice(tab, "Device", "iOS, Web")
  tab
}

fn apply_only(tab: BrowserTab, input: Str, values: [Str]) {
  tab.click("Only sometimes: {input}")
  for value in values { tab.click(value) }
  tab.click("That's when it applies")
  wait_for_plan(tab)
}

// This ends with the question about conditions still on the screen.
fn add_card_brand(tab: BrowserTab) {
  add_input(tab, "Card brand", "A choice")
  enter(tab, "Options that work", "Visa, Amex")
  tab.click("That's all of them")
  enter(tab, "Values to reject", "Expired")
  tab.click("That's all of them")
  tab.click("Nothing else varies")
  apply_only(tab, "Card brand", ["Method: Card"])
}

fn finished_pay() -> BrowserTab {
  tab = method_and_device()
  add_card_brand(tab)
  for step in ["The rest always apply", "Everything else can occur", "That's about right"] {
    tab.click(step)
  }

  tab
}

fn noted(tab: BrowserTab) -> List<Text> { tab.texts(css(".note .condition")) }

fn standing(tab: BrowserTab) -> Text {
  go_to(tab, "Checklist")
  "{tally(tab)} · {tab.count(css(".earlier li"))} earlier"
}

test "conditions are asked about just before the rules, and are read back" {
  tab = method_and_device()
  add_card_brand(tab)
  expect question(tab) == asking and noted(tab) == ["Only when Method is Card"]
  expect tab.texts(css(".conditions small")) == ["Always", "Always", "Only when Method is Card"]
  expect tab.count(css(".unusable")) == 0
  tab.click("The rest always apply")
  expect question(tab) == "Which combinations can't occur?"
  expect tab.count(css(".implied, .unusable")) == 0 and not tab.screen().contains("hidden")
  go_to(tab, "Checklist")
  expect tab.has_text(css("#makeup"), "8 ordinary cases and 1 error case.")
}

test "a note leads back to its condition, which can't be saved with nothing picked" {
  tab = finished_pay()
  tab.click("Only when Method is Card")
  expect question(tab) == "When does Card brand apply?" and not tab.is_visible("Card brand: Visa")
  tab.click("Method: Card")
  tab.click("That's when it applies")
  expect tab.is_visible("Pick a value of another input, or say that it always applies.")
  for value in ["Device: Web", "Method: Card", "Method: Bank"] { tab.click(value) }
  changed = "Only when Method is Bank or Card, and Device is Web"
  expect tab.texts(css(".sentence")) == [changed]
  is_saved = each(true, false)
  tab.click(if is_saved { "That's when it applies" } else { "Cancel" })
  expect noted(tab) == [if is_saved { changed } else { "Only when Method is Card" }]
}

test "a loop is refused, and nothing changes" {
  tab = finished_pay()
  tab.click("Add an input")
  add_input(tab, "Code", "Yes or no")
  tab.click("Nothing else varies")
  apply_only(tab, "Code", ["Card brand: Amex", "Device: Web"])
  saved = tab.stored(:local, "projects")
  apply_only(tab, "Method", ["Code: Yes"])
  expect tab.texts(role(:alert)).has(
    "That would make a loop: Method would depend on Code, which depends on Card brand, which depends on Method."
  )
  expect tab.stored(:local, "projects") == saved
}

test "she sees at once what a condition leaves untestable, or rules out along with a rule" {
  tab = method_and_device()
  add_card_brand(tab)
  apply_only(tab, "Device", ["Card brand: Expired"])
  expect tab.texts(css(".unusable li")) == ["Device: iOS", "Device: Web"]
  tab.click("Undo")
  tab.click("The rest always apply")
  for step in ["Device: Web", "Card brand: Visa", "Card brand: Amex", "Rule it out"] {
    tab.click(step)
  }

  wait_for_plan(tab)
  expect tab.texts(css(".implied li")) == ["Method: Card + Device: Web"]
}

test "results stay on the cases that a new input doesn't apply to" {
  var tab = method_and_device()
  go_to(tab, "Checklist")
  pass_first(tab, 6)
  go_to(tab, "Interview")
  add_card_brand(tab)
  expect standing(tab) == "4 passed · 0 failed · 5 to go · 2 earlier"
  expect cases(tab)[..4].all(case => case[0] is "Bank" | "Wallet")

  go_to(tab, "Interview")
  tab.click("Only when Method is Card")
  tab.click("It always applies")
  expect standing(tab).starts_with("0 passed") and standing(tab).ends_with(" 6 earlier")
  tab.click("Undo")
  tab = come_back(tab, each(:at_once, :reloaded, :from_a_file))
  expect standing(tab) == "4 passed · 0 failed · 5 to go · 2 earlier"
}

test "a condition that loses its value is an open question, and one that's corrected follows it" {
  tab = finished_pay()
  go_to(tab, "Checklist")
  pass_first(tab, 9)
  revisit_values(tab, "Method")
  tab.click(css(".chip:nth-of-type(3) > :last-child"))
  expect tab.is_visible(
    "Card brand has lost its condition, so no case sets it until you say when it applies."
  )
  expect noted(tab) == ["It has lost its condition. When does it apply?"]
  expect standing(tab) == "4 passed · 0 failed · 0 to go · 5 earlier"
  expect cases(tab).all(case => case.size == 2)
  expect tab.texts(css(".loose-ends span")) == ["When does Card brand apply?"]
  expect reported(tab, "Open questions") == ["When does Card brand apply?"]
  expect reported(tab, "What only applies").is_empty()

  tab.click("Undo")
  expect standing(tab) == "9 passed · 0 failed · 0 to go · 0 earlier"
  revisit_values(tab, "Method")
  tab.press_in("Options that work", "backspace")
  enter(tab, "Options that work", "Credit card")
  expect noted(tab) == ["Only when Method is Credit card"]
  tab.click("That's all of them")
  expect question(tab) == asking
}

test "a lost condition can be answered even when no other input is left" {
  tab = finished_pay()
  for step in ["Change Device", "Remove", "Change Method", "Remove"] { tab.click(step) }
  expect question(tab) == "When does Card brand apply?"
  tab.click("It always applies")
  expect question(tab) == "That's enough to test Pay."
  go_to(tab, "Checklist")
  expect cases(tab).sorted() == [["Amex"], ["Expired"], ["Visa"]]
}

test "two tabs can't make a loop between them" {
  tab = method_and_device()
  tab.click("Nothing else varies")
  tab.click("Only sometimes: Device")
  tab.click("Method: Card")
  while_asleep(tab, other => apply_only(other, "Method", ["Device: Web"]))
  tab.click("That's when it applies")
  expect tab.is_visible("Another tab had changed the answers. Check them, and try again.")
  tab.click("That's when it applies")
  expect tab.is_visible(
    "That would make a loop: Device would depend on Method, which depends on Device."
  )
  expect noted(tab) == ["Only when Device is Web"]
}
