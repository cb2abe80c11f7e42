import test_tabs { BrowserTab, css, wait }
import ../helpers/steps { add_choice, cases, go_to, open_example, start }

with test_tabs

fn legend(tab: BrowserTab) -> List<Text> { tab.texts(css(".key strong")) }

fn square(pair: Str) -> Text { css(".square[data-tip^='{pair}.']") }

test "the legend and the map agree with the checklist" {
  tab = open_example()
  first = cases(tab)[0]
  tab.click("Case 1 passed")
  tab.type("Stop after case", "2")
  expect tab.texts(css(".gain"))[1].ends_with(" 15 pairs.")
  tab.click("See every value and pair")
  expect tab.texts(css("h1")) == ["119 pairs, all accounted for"]
  expect legend(tab) == ["15 run", "15 planned", "82 out of time", "7 impossible", "0 uncovered"]
  expect tab.count(css(".square")) == 119 and tab.count(css(".square[data-standing=run]")) == 15
  expect tab.texts(square("Country: {first[1]} + Coupon: {first[4]}")) == ["1"]
}

test "each square is in line with its own two labels" {
  tab = open_example()
  go_to(tab, "Pairs")
  mark = css(".square[data-tip^='Country: Germany + Payment: Cash.'] text")
  expect tab.texts(mark) == ["×"]
  expect tab.attribute(mark, "y") == tab.attribute(css(".across", text: "Germany"), "y")

  // The columns' labels are turned on their side, so their y runs across the map.
  expect tab.attribute(mark, "x") == tab.attribute(css(".column", text: "Cash"), "y")
}

test "an impossible pair is shown with the rules that make it so" {
  tab = open_example()
  go_to(tab, "Pairs")
  tab.type(css("input[type=search]"), "Canada Cash Payment: Country: follows")
  wait(1s)
  expect tab.texts(css("tbody td"))[..3] == [
    "Country: Canada + Payment: Cash",
    "Impossible",
    "It follows from 2 rules. Never: Country is Canada or Germany or Antarctica, and Delivery is Pickup. Never: Delivery is Standard or Express, and Payment is Cash.",
  ]
}

test "pairs that the list has no room for are at the top of the table, as uncovered" {
  set_time_limit(2m)
  tab = start("Convert")
  names = List.filled_by(18, at => "F{at}").join(", ")
  add_choice(tab, "Source", names)
  add_choice(tab, "Target", names)
  go_to(tab, "Pairs")
  expect legend(tab) == ["0 run", "18 planned", "282 out of time", "0 impossible", "24 uncovered"]
  expect tab.texts(css("tbody .standing")).count(text => text == "Uncovered") == 24
}

test "one input has no pairs, but its values are listed" {
  tab = start("Print")
  add_choice(tab, "Paper", "A4, Letter")
  go_to(tab, "Pairs")
  expect tab.count(css(".square")) == 0
    and tab.texts(css("tbody .standing")) == ["Planned", "Planned"]
}

test "the map is drawn for 80 values, and not for 81" {
  set_time_limit(2m)
  count = each(78, 79)
  tab = start("Convert")
  add_choice(tab, "Source", List.filled_by(count, at => "F{at}").join(", "))
  add_choice(tab, "Target", "PDF, CSV")
  go_to(tab, "Pairs")
  expect tab.count(css(".square")) == if count == 78 { 156 } else { 0 }
  expect tab.is_visible("81 values are too many to draw. The table below has every pair.")
    == (count == 79)
}
