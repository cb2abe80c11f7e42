import test_tabs { css, open_tab, role, wait }
import ./helpers/steps {
  add_choice, add_input, cases, enter, go_to, open_example, question, start, wait_for_plan,
  while_asleep,
}

with test_tabs

test "the interview goes into each choice, and then asks for the next" {
  tab = start("Sign-up")
  expect question(tab) == "What can vary in Sign-up?"
  add_input(tab, "Plan", "A choice")
  expect question(tab) == "What can Plan be?"
  enter(tab, "Options that work", "Free, Team, Free")
  expect tab.count(css(".chip")) == 2
  tab.click("That's all of them")
  expect question(tab) == "Is there any Plan that should be rejected?"
  enter(tab, "Values to reject", "Team")
  expect tab.texts(role(:alert)).has("Team can't be both accepted and rejected.")
  tab.click("nothing chosen")
  expect tab.count(css(".chip")) == 1
  tab.click("That's all of them")
  expect question(tab) == "What else can vary?"
}

test "an option that's still in the field counts, and a choice can't be left with none" {
  tab = start("Sign-up")
  add_input(tab, "Plan", "A choice")
  tab.click("That's all of them")
  expect tab.is_visible("Give at least one option that works.")
  tab.type("Options that work", "Free")
  tab.click("That's all of them")
  expect question(tab) == "Is there any Plan that should be rejected?"
}

test "an input needs a name of its own" {
  tab = start("Sign-up")
  add_choice(tab, "Plan", "Free, Team")
  add_input(tab, "  ", "Yes or no")
  expect tab.is_visible("Give it a name first.")
  add_input(tab, "plan ", "Yes or no")
  expect tab.is_visible("There's already an input called plan.")
  tab.click("Nothing else varies")
  expect tab.is_visible("plan isn't added yet. Add it, or clear its name.")
}

test "an answer can be undone and redone, and outlasts a reload" {
  tab = start("Sign-up")
  expect tab.is_disabled("Undo")
  add_input(tab, "Plan", "A choice")
  tab.click("Undo")
  expect question(tab) == "What can vary in Sign-up?"
  tab.click("Redo")
  tab.reload()
  expect question(tab) == "What can Plan be?"
}

test "Undo doesn't reach into another feature, or over another tab's work" {
  tab = start("Sign-up")
  add_input(tab, "Plan", "A choice")
  other = open_tab(tab.address())
  enter(other, "Options that work", "Free")
  expect tab.count(css(".chip")) == 1 and tab.is_disabled("Undo")
  other.click("All features")
  other.click("See a finished example")
  expect other.is_disabled("Undo")
}

test "a feature can be renamed, reopened and deleted" {
  tab = start("Sign-up")
  enter(tab, "Feature's name", "Onboarding")
  enter(tab, "Feature's name", " ")
  tab.click("All features")
  tab.click("Onboarding")
  expect question(tab) == "What can vary in Onboarding?"
  tab.back()
  tab.click("Delete Onboarding")
  expect tab.is_visible("Saved in this browser")
  tab.click("Delete")
  expect not tab.is_visible("Saved in this browser")
}

test "the first screen's figures are those of the example" {
  expect open_tab("/").is_visible("In the example, 432 combinations become 16 cases.")
  tab = open_example()
  expect tab.has_text(css("#makeup"), "16 ordinary cases and 5 error cases.")
  go_to(tab, "Interview")
  expect tab.texts(css(".stats dd")) == ["432", "112", "21"]
}

test "every screen fits a phone" {
  set_time_limit(2m)
  tab = open_example()
  tab.resize(360, 740)
  for screen in ["Checklist", "Pairs", "Interview"] {
    go_to(tab, screen)
    expect not tab.overflows_horizontally(css("html"))
  }

  for step in [
    "Change the rules", "Change the risks", "Change Coupon", "Change when it applies",
    "Customer: Member", "That's when it applies", "Change Cart total", "Change its values",
    "All features",
  ] {
    tab.click(step)
    wait(1s)
    expect not tab.overflows_horizontally(css("html"))
  }
}

test "nothing that's done at random makes the page panic" {
  set_time_limit(3m)
  tab = open_example()
  go_to(tab, each("Interview", "Checklist", "Pairs"))
  tab.run_random_steps(120)
}

test "two tabs can tick the same checklist, and deleting it in one closes it in the other" {
  tab = open_example()
  other = open_tab(tab.address())
  wait_for_plan(other)
  for number in 1..=3 {
    tab.click("Case {number} passed")
    other.click("Case {number + 3} failed")
  }

  for each_tab in [tab, other] {
    expect each_tab.texts(css("#tally")) == ["3 passed · 3 failed · 15 to go"]
  }

  other.click("All features")
  expect other.is_visible("6 inputs, 6 cases run")
  other.click("Delete Checkout")
  other.click("Delete")
  expect tab.is_visible("What are you testing?")
}

test "she's told if the browser can't save" {
  tab = open_example()
  tab.set_storage_full(true)
  tab.click("Case 1 passed")
  expect tab.has_text(role(:alert), "Your changes couldn't be saved on this device.")
}

test "the keys undo and redo a mark" {
  tab = open_example()
  tab.click("Case 1 passed")
  tab.press("ctrl+z")
  expect tab.count(css(".case[data-outcome=passed]")) == 0
  tab.press("ctrl+shift+z")
  expect tab.count(css(".case[data-outcome=passed]")) == 1
}

test "a tab that was asleep doesn't save over another's result" {
  tab = open_example()
  tab.click("Case 1 passed")
  tab.click("Case 2 passed")
  tab.click("Undo")
  while_asleep(tab, other => other.click("Case 3 failed"))
  match each("mark", "time", "undo", "redo") {
    "mark" => tab.click("Case 4 passed")
    "time" => enter(tab, "Minutes in all", "30")
    "undo" => tab.click("Undo")
    else => tab.click("Redo")
  }

  tab.reload()
  wait_for_plan(tab)
  expect tab.texts(css(".case[data-outcome=failed] .number")) == ["3"]
}

test "a case that's ticked in a tab that was asleep still counts" {
  tab = open_example()
  ticked = cases(tab)[0]
  while_asleep(tab, other => {
    go_to(other, "Interview")
    other.click("Change Country")
    other.click("Change its values")
    enter(other, "Options that work", "Japan")
  })

  tab.click("Case 1 failed")
  wait_for_plan(tab)
  expect tab.texts(css(".case[data-outcome=failed] dd")) == ticked
  expect tab.count(css(".earlier")) == 0
}

test "a saved feature that can't be read doesn't take the others with it" {
  tab = open_example()
  tab.click("Case 1 passed")
  tab.click("All features")
  enter(tab, "What are you testing?", "Search")
  add_input(tab, "Theme", "A choice")
  tab.click("All features")

  // This gives Search an id that's still to be handed out.
  saved = tab.stored(:local, "projects") else ""
  tab.store(:local, "projects", saved.replace(`"next_id":2}`, `"next_id":1}`), is_heard: false)
  tab.reload()
  expect tab.texts(css(".saved li small")) == ["6 inputs, 1 case run"]
  expect tab.is_visible("Some saved work couldn't be read")
}
