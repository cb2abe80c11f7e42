// What the checklist, Pairs and the exports say of inputs that only apply sometimes.
import test_tabs { BrowserTab, css }
import ./describing/amounts { Amount, endless }
import ./describing/example { part_id }
import ./describing/feature { Feature }
import ./helpers/features { add_choice, add_number, apply_only, pay, pay_with_code }
import ./helpers/steps {
  cases, csv_rows, go_to, open_project, reported, revisit_values, subjects_of,
}
import ./project { Project }

with test_tabs

fn open(feature: Feature) -> BrowserTab { open_project(Project { feature }) }

fn listed(tab: BrowserTab) -> List<Text> { cases(tab).map(case => case.join(", ")).sorted() }

// This ends on Pairs.
fn pair_counts(tab: BrowserTab) -> Text {
  go_to(tab, "Pairs")
  (tab.texts(css("h1")) + tab.texts(css(".key strong"))[3..]).join("; ")
}

test "a card brand is only asked for with a card" {
  tab = open(pay())
  expect listed(tab) == [
    "Bank, Web, doesn't apply", "Bank, iOS, doesn't apply", "Card, Web, Amex", "Card, Web, Visa",
    "Card, iOS, Amex", "Card, iOS, Expired", "Card, iOS, Visa", "Wallet, Web, doesn't apply",
    "Wallet, iOS, doesn't apply",
  ]
  expect tab.texts(css(".absent dd")) == List.filled(4, Text("doesn't apply"))
  expect tab.count(css(".unusable")) == 0

  expect reported(tab, "Cases")
      .count(line => line.contains(", Card brand: doesn't apply. Should work."))
    == 4
  expect reported(tab, "What only applies") == ["Card brand: Only when Method is Card"]
  expect reported(tab, "Impossible").sorted()
    == ["Bank", "Wallet"].flat_map(method => ["Amex", "Visa"].map(brand => {
      "Method: {method} + Card brand: {brand}. Card brand: Only when Method is Card."
    }))

  expect csv_rows(tab)[1..].map(row => row[1..4].join(", ")).sorted() == listed(tab)
  expect pair_counts(tab) == "16 pairs, all accounted for; 4 impossible; 0 uncovered"
}

test "the printout says what doesn't apply" {
  tab = open(pay())
  tab.set_printing(true)
  expect tab.texts(css(".case dd")).count(text => text == "doesn't apply") == 4
}

test "conditions form a chain" {
  tab = open(pay_with_code())
  expect tab.has_text(css("#makeup"), "9 ordinary cases and 1 error case.")
  expect listed(tab).filter(case => not case.ends_with("doesn't apply"))
    == ["Card, Web, Amex, No", "Card, Web, Amex, Yes"]
  expect reported(tab, "Impossible").has(
    "Method: Bank + Code: Yes. It follows from 2 conditions. Card brand: Only when Method is Card. Code: Only when Device is Web and Card brand is Amex."
  )
  expect pair_counts(tab) == "30 pairs, all accounted for; 12 impossible; 0 uncovered"
}

test "a rule doesn't match an input that doesn't apply" {
  var feature = pay()
  feature.add_rule(["Web", "Visa", "Amex"].map(label => part_id(feature, label)), "")
  tab = open(feature)
  expect tab.has_text(css("#makeup"), "6 ordinary cases")
  expect listed(tab).filter(case => case.contains("Web"))
    == ["Bank, Web, doesn't apply", "Wallet, Web, doesn't apply"]
  expect reported(tab, "Impossible").has(
    "Method: Card + Device: Web. It follows from 1 rule and 1 condition. Never: Device is Web, and Card brand is Visa or Amex. Card brand: Only when Method is Card."
  )
  expect pair_counts(tab) == "16 pairs, all accounted for; 7 impossible; 0 uncovered"
}

test "she's warned of a value that a condition leaves untestable" {
  var feature = pay_with_code()
  apply_only(edit feature, "Code", ["Amex", "Bank"])
  expect open(feature).texts(css(".unusable li")) == ["Code: Yes", "Code: No"]
}

test "what only an unexplained number could make apply is uncovered" {
  var feature = Feature("Transfer")
  add_number(edit feature, "Amount", [
    (-endless, 0, "", :unreachable),
    (1, 999, "", :accepted),
    (1000, 5000, "", :accepted),
    (5001, endless, "", :unreachable),
  ])
  add_choice(edit feature, "Method", ["Bank", "Wallet"])
  add_choice(edit feature, "ID", ["Passport", "License"])
  feature.add_rule(["Wallet", "1000 to 5000"].map(label => part_id(feature, label)), "")
  apply_only(edit feature, "ID", ["1000 to 5000"])
  tab = open(feature)
  expect cases(tab).size == 8
  expect pair_counts(tab) == "20 pairs, all accounted for; 8 impossible; 0 uncovered"

  revisit_values(tab, "Amount")
  tab.click("Change 5001 or more")
  tab.type("It's", "Nobody knows")
  tab.click("Save")
  expect pair_counts(tab) == "20 pairs, all accounted for; 6 impossible; 2 uncovered"
  expect reported(tab, "Uncovered").sorted() == ["License", "Passport"].map(id => {
    "Method: Wallet + ID: {id}. The rules would allow it with Amount 5001 or more, which nobody has explained."
  })
}

test "a number that doesn't apply adds nothing to what's expected, and can't be unexplained" {
  var feature = Feature("Plan")
  add_choice(edit feature, "Method", ["Bank", "Card"])
  add_number(edit feature, "Months", [
    (-endless, 1, "", :unreachable),
    (2, 12, "paid monthly", :accepted),
    (13, endless, "", :unknown),
  ])
  _ = feature.add_input("Reminder", :switch)
  apply_only(edit feature, "Months", ["Card"])
  apply_only(edit feature, "Reminder", ["2 to 12"])
  tab = open(feature)
  expect cases(tab).size == 5
  expect tab.texts(css(".expected")) == cases(tab).map(case => {
    Text(if case[0] == "Bank" { "Should work." } else { "Should work: paid monthly." })
  })

  expect subjects_of(reported(tab, "Impossible")) == [
    "Method: Bank + Months: 12",
    "Method: Bank + Months: 2",
    "Method: Bank + Reminder: No",
    "Method: Bank + Reminder: Yes",
  ]
  expect reported(tab, "Uncovered").is_empty()
}

test "an option that's named “doesn't apply” is an ordinary option" {
  var feature = Feature("Form")
  add_choice(edit feature, "Method", ["Bank", "Card"])
  add_choice(edit feature, "Brand", ["doesn't apply"])
  apply_only(edit feature, "Brand", ["Card"])
  tab = open(feature)
  expect cases(tab) == [["Card", "doesn't apply"], ["Bank", "doesn't apply"]]
  expect tab.count(css(".absent")) == 1 and tab.count(css("[aria-label='Case 2'] .absent")) == 1
  tab.click("Case 1 failed")
  tab.click("Case 2 failed")
  expect tab.texts(css(".suspects strong"))
    == ["Method: Card; Brand: doesn't apply", "Method: Bank"]
  expect pair_counts(tab) == "2 pairs, all accounted for; 1 impossible; 0 uncovered"
}
