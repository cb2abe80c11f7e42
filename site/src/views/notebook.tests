import test_tabs { css }
import ../helpers/steps {
  add_input, add_range, asking_about_rules, enter, question, rule_out, start, while_asleep,
}

with test_tabs

test "the notes show a gap, which leads to its question" {
  tab = start("Order")
  add_input(tab, "Quantity", "A number")
  add_range(tab, "1", "9")
  expect tab.texts(css(".tags .tag")) == ["1 to 9", "0 or less?", "10 or more?"]
  tab.click("10 or more?")
  expect question(tab) == "What happens when Quantity is 10 or more?"
  tab.click("It's rejected")
  expect question(tab) == "Where does the behavior change with Quantity?"
}

test "going back to a question returns to where she was" {
  tab = asking_about_rules()
  tab.click("Change Plan")
  tab.click("Change its values")
  enter(tab, "Options that work", "Enterprise")
  expect question(tab) == "What can Plan be?"
  tab.click("That's all of them")
  expect question(tab) == "Which combinations can't occur?"
  expect tab.is_visible("Plan: Enterprise")
}

test "a renamed input keeps its rules, and a removed one says that it took them" {
  tab = asking_about_rules()
  rule_out(tab, ["Format: PDF", "Plan: Free"])
  tab.click("Change Plan")
  tab.click("Rename")
  enter(tab, "New name", "device")
  expect tab.is_visible("There's already an input called device.")
  enter(tab, "New name", "Tier")
  expect tab.texts(css(".rule")) == ["Format is PDF and Tier is Free"]
  tab.click("Change Tier")
  tab.click("Remove")
  expect tab.is_visible("Removed 1 rule that depended on it. Undo brings everything back.")
  expect tab.is_visible("Nothing is ruled out.")
  tab.click("Undo")
  expect tab.texts(css(".rule")) == ["Format is PDF and Tier is Free"]
}

test "the notes have a rule's reason, and an input's stakes" {
  tab = asking_about_rules()
  tab.type("Why not, if you know", "It's a paid format.")
  rule_out(tab, ["Format: PDF", "Plan: Free"])
  expect tab.texts(css(".rule small")) == ["It's a paid format."]
  tab.click("Everything else can occur")
  tab.click("High stakes for Plan")
  tab.click("Low stakes for Device")
  expect tab.texts(css(".note h3")) == ["Format", "Plan high stakes", "Device low stakes"]
}

test "an option isn't taken for a correction of one that another tab has just added" {
  tab = asking_about_rules()
  tab.click("Change Plan")
  tab.click("Change its values")
  while_asleep(tab, other => {
    other.click("Change Plan")
    other.click("Change its values")
    enter(other, "Options that work", "Enterprise")
  })

  enter(tab, "Options that work", "Trial")
  expect tab.is_visible("Another tab had changed the answers. Check them, and try again.")
  enter(tab, "Options that work", "Trial")
  expect tab.texts(css(".note:nth-of-type(2) .tag")) == ["Free", "Team", "Enterprise", "Trial"]
}
