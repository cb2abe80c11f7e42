import test_tabs { css }
import ../helpers/steps { asking_about_rules, question, rule_out, wait_for_plan, while_asleep }

with test_tabs

test "a rule is read back as it's picked, and needs two inputs" {
  tab = asking_about_rules()
  rule_out(tab, ["Format: PDF"])
  expect tab.is_visible("A combination needs values from at least two inputs.")
  tab.click("Device: Laptop")
  tab.click("Device: Phone")
  tab.click("Device: Laptop")
  expect tab.texts(css(".sentence")) == ["It never happens that Format is PDF and Device is Phone."]
  tab.click("Rule it out")
  rule_out(tab, ["Format: PDF", "Device: Phone"])
  expect tab.texts(css(".rules span")) == ["Never: Format is PDF and Device is Phone"]
  tab.click("Allow: Format is PDF and Device is Phone")
  expect tab.count(css(".rules, .toast")) == 0
}

test "the page points out what the rules forbid between them" {
  tab = asking_about_rules()
  rule_out(tab, ["Format: PDF", "Device: Phone"])
  expect tab.count(css(".implied, .unusable")) == 0
  rule_out(tab, ["Plan: Free", "Device: Laptop"])
  expect tab.texts(css(".implied li")) == ["Format: PDF + Plan: Free"]
  rule_out(tab, ["Format: PDF", "Plan: Team"])
  expect tab.texts(css(".unusable li")) == ["Format: PDF"]
  expect tab.count(css(".implied")) == 0
}

test "a rule that's picked and not added isn't lost by moving on" {
  tab = asking_about_rules()
  tab.click("Format: PDF")
  tab.click("Plan: Free")
  tab.click("Everything else can occur")
  wait_for_plan(tab)
  expect tab.texts(css(".rules span")) == ["Never: Format is PDF and Plan is Free"]
  tab.click("Everything else can occur")
  expect question(tab) == "Where would a bug hurt most?"
}

test "a rule isn't added without a value that another tab has just removed" {
  tab = asking_about_rules()
  for value in ["Format: PDF", "Plan: Free", "Device: Phone"] { tab.click(value) }
  while_asleep(tab, other => {
    other.click("Change Device")
    other.click("Remove")
  })

  tab.click("Rule it out")
  expect tab.texts(css(".rules span")).is_empty()
  expect tab.is_visible("Another tab had changed the answers. Check them, and try again.")

  // Now she can see what's left of it, and add that if she means to.
  expect tab.texts(css(".sentence")) == ["It never happens that Format is PDF and Plan is Free."]
  tab.click("Rule it out")
  expect tab.texts(css(".rules span")) == ["Never: Format is PDF and Plan is Free"]
}

test "a rule isn't allowed in place of one that another tab has undone" {
  tab = asking_about_rules()
  rule_out(tab, ["Format: PDF", "Plan: Free"])

  // An undo hands the rule's id back, so the next rule gets it.
  saved = tab.stored(:local, "projects")
  tab.click("Undo")
  rule_out(tab, ["Format: CSV", "Plan: Team"])
  tab.store(:local, "projects", saved, is_heard: false)
  tab.click("Allow: Format is CSV and Plan is Team")
  expect tab.texts(css(".rules span")) == ["Never: Format is PDF and Plan is Free"]
}
