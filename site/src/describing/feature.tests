import ../helpers/features { correct }
import ../planning/recommend { recommend }
import ./example { checkout, part_id }
import ./interview { open_questions }
import ./modeling { model_for }
import ./sentences { describe }

fn rules_of(feature: Feature) -> List<Text> {
  feature.rules.map(rule => describe(rule.clauses, feature))
}

test "a number is tested at both ends of each range that has a known outcome" {
  values = model_for(checkout()).factors[0].values
  expect values.map(value => "{value.text}{if value.is_valid { "" } else { "!" }}")
    == ["$0.00!", "$0.01", "$49.99", "$50.00", "$2000.00", "$5000.00!"]
}

test "risk comes from the input's stakes, and is tripled for a worry" {
  factors = model_for(checkout()).factors
  expect factors[3..].map(factor => factor.values.map(value => value.risk))
    == [[4, 4, 4, 4], [2, 6, 2], [1, 1]]
}

test "no case in the example does what its rules forbid" {
  for case in recommend(model_for(checkout())).cases {
    [_, country, delivery, payment, coupon, customer] =
      case.values.map(value => value.text) else panic("there are six inputs")
    expect delivery != "Pickup" or country == "US"
    expect payment != "Cash" or delivery == "Pickup"
    expect customer != "Guest" or coupon == "None"
  }
}

test "removing a part narrows a rule, and never widens it" {
  var feature = checkout()
  feature.remove_part(part_id(feature, "Express"))
  feature.remove_part(part_id(feature, "Guest"))
  expect rules_of(feature) == [
    "Country is Canada or Germany or Antarctica, and Delivery is Pickup",
    "Delivery is Standard and Payment is Cash",
  ]

  feature.remove_input(feature.inputs[2].id)
  expect feature.rules.is_empty()
}

test "a range that's changed keeps its rules" {
  var feature = checkout()
  small = part_id(feature, "$0.01 to $49.99")
  feature.add_rule([part_id(feature, "PayPal"), small], "")
  feature.put_range(feature.inputs[0].id, small, Span { low: 1, high: 999 }, "", :accepted)
  expect rules_of(feature).last() == "Cart total is $0.01 to $9.99 and Payment is PayPal"
}

test "an option isn't added twice, and an input with nothing accepted is left out" {
  var feature = Feature("Sign in")
  id = feature.add_input("Role", :choice)
  feature.add_options(id, ["Banned", "Banned"], :rejected)
  expect model_for(feature).factors.is_empty()
  feature.add_options(id, ["Admin", "Banned"], :accepted)
  expect model_for(feature).values().map(value => value.text) == ["Banned", "Admin"]
}

test "an option whose name is corrected keeps its rules" {
  var feature = checkout()
  correct(edit feature, "Payment", "Cash", "Coins")
  expect rules_of(feature)[1] == "Delivery is Standard or Express, and Payment is Coins"
  correct(edit feature, "Payment", "Coins", "")
  expect feature.rules.size == 2 and feature.inputs[3].options.size == 3
}

test "a range that's changed is still a worry" {
  var feature = checkout()
  small = part_id(feature, "$0.01 to $49.99")
  feature.toggle_worry(small)
  feature.put_range(feature.inputs[0].id, small, Span { low: 1, high: 999 }, "", :accepted)
  expect model_for(feature).factors[0].values.map(value => value.risk) == [4, 12, 12, 4, 4, 4]
}

test "an error case keeps clear of the values that are a worry" {
  var feature = checkout()
  card = part_id(feature, "Card")
  feature.toggle_worry(card)
  errors = recommend(model_for(feature)).cases.filter(case => case.fault() is not none)
  expect errors.size == 5 and errors.all(case => case.values[4].text != "10% off")
  expect errors.all(case => case.values[3].text != "Card")
}

test "an option that has no known outcome gets no value, as a range doesn't" {
  var feature = Feature("Sign in")
  id = feature.add_input("Role", :switch)
  feature.add_options(id, ["Maybe"], each(:unknown, :unreachable))
  expect model_for(feature).values().map(value => value.text) == ["Yes", "No"]
}

test "values of one input aren't a combination" {
  var feature = checkout()
  feature.add_rule([part_id(feature, "US"), part_id(feature, "Canada"), 999], "")
  expect feature == checkout()
}

test "the rules are asked about again when numbers move out from under one" {
  var feature = checkout()
  (total, small) = (feature.inputs[0].id, part_id(feature, "$0.01 to $49.99"))
  large = part_id(feature, "$50.00 to $2000.00")
  feature.add_rule([part_id(feature, "PayPal"), small], "")

  // Shipping turns out to be free from $10, which says nothing about PayPal.
  feature.put_range(total, small, Span { low: 1, high: 999 }, "", :accepted)
  feature.put_range(total, large, Span { low: 1000, high: 200_000 }, "", :accepted)
  expect open_questions(feature) == [:about(:rules)]
}
