import random
import test_tabs { BrowserTab, css, wait }
import ../helpers/steps {
  add_choice, add_input, add_range, cases, come_back, enter, go_to, open_example, question,
  revisit_values, rule_out, start, tally,
}

with test_tabs

// The example's ways to pay, with Cash put back in the field to be corrected.
fn correcting_cash() -> BrowserTab {
  tab = open_example()
  go_to(tab, "Interview")
  tab.click("Change Payment")
  tab.click("Change its values")
  tab.press_in("Options that work", "backspace")
  expect tab.value("Options that work") == "Cash"
  tab
}

test "a correction that's refused leaves the option and its rule as they were" {
  tab = correcting_cash()
  enter(tab, "Options that work", "Expired card")
  expect tab.is_visible("Expired card can't be both accepted and rejected.")
  expect tab.texts(css(".chip")) == ["Card ×", "PayPal ×", "Cash ×"]
  expect tab.count(css(".rule")) == 3 and tab.is_disabled("Undo")
}

fn options(tab: BrowserTab) -> List<Text> { tab.texts(css(".chip > :first-child")) }

test "an option that's corrected to another of the list is removed, as one step to undo" {
  tab = correcting_cash()
  enter(tab, "Options that work", "Card")
  expect options(tab) == ["Card", "PayPal"] and tab.count(css(".rule")) == 2
  expect tab.is_visible("Removed 1 rule that depended on it. Undo brings everything back.")
  tab.click("Undo")
  expect options(tab) == ["Card", "PayPal", "Cash"] and tab.is_disabled("Undo")
  expect tab.texts(css(".rule"))[1].contains("Payment is Cash")
}

test "an option stays if its correction still has it, or starts with a value that's refused" {
  is_refused = each(false, true)
  tab = correcting_cash()
  enter(tab, "Options that work", if is_refused { "Expired card, Coins" } else { "Coins, Cash" })
  expect options(tab) == ["Card", "PayPal", "Cash", "Coins"]
  expect tab.texts(css(".rule"))[1].contains("Payment is Cash")
  expect tab.is_visible("Expired card can't be both accepted and rejected.") == is_refused
}

fn asking_for_options(input: Str) -> BrowserTab {
  tab = start("Form")
  add_input(tab, input, "A choice")
  tab
}

fn noted(tab: BrowserTab) -> List<Text> { tab.texts(css(".note:nth-of-type(1) .tag")) }

test "a value to reject keeps its semicolons" {
  tab = asking_for_options("Comment")
  enter(tab, "Options that work", "hello")
  tab.click("That's all of them")
  attacks: List<Text> = ["<script>alert(1);</script>", "Robert'); DROP TABLE users;--"]
  for attack in attacks { enter(tab, "Values to reject", attack) }

  go_to(tab, "Checklist")
  expect cases(tab).size == 3 and tab.texts(css(".case.error dd")).sorted() == attacks
}

test "only a comma with a space after it separates what's typed or pasted on one line" {
  lists: List<(Text, List<Text>)> = [
    ("$1,000, $5,000, $10,000", ["$1,000", "$5,000", "$10,000"]),
    (`5" screen, 7" screen`, [`5" screen`, `7" screen`]),
    ("Bank,Card", ["Bank,Card"]),
    ("a; b", ["a; b"]),
    (`"Portland, OR", Paris`, ["Portland, OR", "Paris"]),
  ]
  (text, values) = lists[each(0..5)]
  tab = asking_for_options("Any")
  if each(true, false) {
    tab.type("Options that work", text)
  } else {
    tab.paste("Options that work", text)
  }

  tab.press("enter")
  expect noted(tab) == values
}

test "each line that's pasted is a value" {
  tab = asking_for_options("Any")
  tab.paste("Options that work", "a;1\nb,2\nc")
  expect noted(tab) == ["a;1", "b,2", "c"]
}

test "an option that's opened to be corrected stays whole, with its rules and results" {
  tab = start("Delivery")
  add_choice(tab, "City", `"Portland, OR", Paris`)
  add_choice(tab, "Speed", "Slow, Fast")
  tab.click("Change the rules")
  rule_out(tab, ["City: Portland, OR", "Speed: Fast"])
  go_to(tab, "Checklist")
  for number in 1..=3 { tab.click("Case {number} passed") }

  revisit_values(tab, "City")
  tab.click(css(".chip:nth-of-type(1) > :first-child"))
  tab.press("enter")
  expect noted(tab) == ["Portland, OR", "Paris"]
  expect tab.texts(css(".rule")) == ["City is Portland, OR and Speed is Fast"]
  go_to(tab, "Checklist")
  expect tally(tab) == "3 passed · 0 failed · 0 to go"
}

table Piece | text: Str {
  digits    | "000"
  word      | " b"
  comma     | ",c"
  pause     | ", d"
  semicolon | ";"
  quote     | `"`
  tick      | "'"
  slash     | `\`
}

type Way = typed | pasted_with_commas | pasted_with_tabs | pasted_as_lines

test "whatever the values are, they're kept as they're written, and so is a correction" {
  set_time_limit(2m)
  seed = each(0..8)
  (way, are_rejected) = (Way.all[seed % 4], seed >= 4)
  var rng = random.new(u64(seed))
  var values = List<Text>(), written = List<Text>()
  for at in 0..20 {
    pieces = List.filled_by(rng.below(7), _ => Piece.all[rng.below(Piece.all.size)])
    needs_quotes = pieces.has(:pause)
    kept = pieces.filter(piece => not (needs_quotes and piece == :quote))
    value = "v{at}" + kept.map(piece => piece.text).join("")
    written.push(if needs_quotes { "\"{value}\"" } else { value })
    values.push(value)
  }

  tab = asking_for_options("Any")
  enter(tab, "Options that work", "first")
  if are_rejected { tab.click("That's all of them") }
  field = if are_rejected { "Values to reject" } else { "Options that work" }
  match way {
    :typed => tab.type(field, written.join(", "))
    :pasted_with_commas => tab.paste(field, written.join(", "))
    :pasted_with_tabs => tab.paste(field, written.join("\t"))
    :pasted_as_lines => tab.paste(field, written.join("\r\n"))
  }

  tab.press("enter")
  expect noted(tab)[1..] == values
  for key in ["backspace", "z", "enter"] { tab.press(key) }

  expect noted(tab)[1..] == values[..19] + ["{values[19]}z"]
}

test "values that differ in capitals each have their own case and result" {
  var tab = asking_for_options("Unit")
  enter(tab, "Options that work", "Mb, MB, kB, MB")
  tab.click("That's all of them")
  enter(tab, "Values to reject", "mb")
  enter(tab, "Values to reject", "MB")
  expect tab.is_visible("MB can't be both accepted and rejected.")
  go_to(tab, "Checklist")
  expect cases(tab).sorted() == [["MB"], ["Mb"], ["kB"], ["mb"]]
  tab.click(
    "Case {(cases(tab).find_where(case => case == ["Mb"]) else panic("it's listed")) + 1} passed"
  )
  tab = come_back(tab, each(:at_once, :from_a_file))
  expect cases(tab).size == 4 and tab.texts(css(".case.error dd")) == ["mb"]
  expect tab.texts(css(".case[data-outcome=passed] dd")) == ["Mb"]
}

// Quantity is accepted from 1 up, and rejects "blank".
fn asking_what_quantity_rejects() -> BrowserTab {
  tab = start("Order")
  add_input(tab, "Quantity", "A number")
  add_range(tab, "1", "")
  tab.click("That's all I know")
  tab.click("It can't be entered")
  enter(tab, "Values to reject", "blank")
  tab
}

test "a refused value that's left in the field stops the first click, and says why" {
  number = each("1000000", "1,000")
  tab = asking_what_quantity_rejects()
  tab.type("Values to reject", number)
  tab.click("That's all of them")
  expect question(tab) == "What else might someone enter for Quantity?"
  expect tab.is_visible("{number} is a number, so it belongs in one of the ranges.")
  tab.click("That's all of them")
  expect question(tab) == "What else can vary?" and tab.count(css(".toast")) == 0
  expect noted(tab) == ["0 or less", "1 or more", "blank"]
}

type Exit = button | keys | screen | notes | home | back

fn leave(tab: BrowserTab, exit: Exit) {
  match exit {
    :button => tab.click("That's all of them")
    :keys => tab.press_in("That's all of them", "enter")
    :screen => go_to(tab, "Checklist")
    :notes => tab.click("Add an input")
    :home => tab.click("All features")
    :back => tab.back()
  }
}

test "however she leaves, what's in the field is kept or she's told why not" {
  set_time_limit(2m)
  exit = Exit.all[each(0..6)]
  is_refused = each(true, false)
  tab = asking_for_options("Coupon")
  enter(tab, "Options that work", "SAVE10")
  tab.click("That's all of them")
  enter(tab, "Values to reject", "OLD")
  var field = "Values to reject", typed = "SAVE10"
  if each(false, true) {
    revisit_values(tab, "Coupon")
    (field, typed) = ("Options that work", "OLD")
  }

  tab.type(field, if is_refused { typed } else { "NEW" })
  leave(tab, exit)
  told = tab.texts(css(".toast, .question .alert")).join(" ")
  if is_refused {
    expect told.contains("{typed} can't be both accepted and rejected.")
    expect (tab.count(css(".values")) == 1) == (exit is :button | :keys)
  } else {
    expect (tab.stored(:local, "projects") else "").contains(`"NEW"`) != told.contains("NEW")
  }
}

test "she's told of a refused value even if the one beside it ends the question" {
  tab = open_example()
  revisit_values(tab, "Payment")
  for name in ["Card", "PayPal", "Cash"] {
    tab.click("Remove: {name}")
    wait(1s)
  }

  tab.reload()
  enter(tab, "Options that work", "Coins, Expired card")
  expect question(tab) != "What can Payment be?"
  expect tab.has_text(css(".toast"), "Expired card can't be both accepted and rejected.")
}

fn asking_what_else(kind: Str, step: Str) -> BrowserTab {
  tab = start("Form")
  add_input(tab, "Field", kind)
  tab.type("Smallest step", step)
  tab.click("Change Field")
  tab.click("Change what it rejects")
  tab
}

fn often_forgotten(tab: BrowserTab) -> List<Text> { tab.texts(css(".question .row button")) }

test "what's often forgotten suits the input, and isn't offered once it's listed" {
  tab = asking_what_else("A number", "0.01")
  expect often_forgotten(tab) == ["blank", "not a number", "too many decimals"]
  enter(tab, "Values to reject", "Blank")
  expect often_forgotten(tab) == ["not a number", "too many decimals"]
  expect often_forgotten(asking_what_else("A length of text", "1"))
    == ["only spaces", "control characters"]
}

test "a value that's all spaces is refused, since it wouldn't show" {
  tab = asking_what_else("A number", "0.01")
  enter(tab, "Values to reject", `"  "`)
  expect options(tab).is_empty()
  expect tab.has_text(css(".question .alert"), "wouldn't show on the checklist.")
}

test "a refusal only stops her, or follows her, if it came up as she left the field" {
  (has_left_field, has_removed_one) = each((false, false), (true, false), (true, true))
  tab = asking_what_quantity_rejects()
  tab.type("Values to reject", "5")
  tab.press(if has_left_field { "tab" } else { "enter" })
  if has_removed_one { tab.click("Remove: blank") }
  expect tab.is_visible("5 is a number, so it belongs in one of the ranges.") != has_removed_one

  is_unseen = has_left_field and not has_removed_one
  if each(true, false) {
    tab.click(css(".question footer button"))
    expect (question(tab) == "What else might someone enter for Quantity?") == is_unseen
  } else {
    go_to(tab, "Checklist")
    expect (tab.count(css(".toast")) == 1) == is_unseen
  }
}
