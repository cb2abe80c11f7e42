// The example in README.md runs as it's shown there.
import test_tabs { css, wait }
import ./helpers/steps {
  add_choice, add_input, add_range, copied_markdown, enter, rule_out, start, wait_for_plan,
}

with test_tabs

const readme: [u8] = embed "../../README.md"

test "the README's steps give the Markdown that it shows" {
  tab = start("Order")
  add_input(tab, "Quantity", "A number")
  add_range(tab, "1", "9")
  for step in ["That's all I know", "It's rejected", "I don't know", "Nothing to reject"] {
    tab.click(step)
    wait(1s)
  }

  add_choice(tab, "Delivery", "Post, Pickup")
  add_choice(tab, "Payment", "Card, Cash")
  tab.click("Nothing else varies")
  tab.click("They all always apply")
  rule_out(tab, ["Delivery: Post", "Payment: Cash"])
  for step in ["Everything else can occur", "High stakes for Payment", "That's about right"] {
    tab.click(step)
  }

  wait_for_plan(tab)
  tab.click("See the checklist")
  enter(tab, "Minutes in all", "30")
  expect tab.texts(css(".headline")) == ["88% of the risk gets tried"]
  expect readme.contains("```markdown\n{copied_markdown(tab)}```\n")
}
