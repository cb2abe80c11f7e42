import ../helpers/features { apply_only, correct, id_of, pay, pay_with_code }
import ./example { part_id }
import ./feature { Feature, Loop }
import ./modeling { model_for }
import ./ranges { Span }
import ./sentences { describe }

fn planned(feature: Feature) -> List<Text> { model_for(feature).factors.map(factor => factor.name) }

fn when(feature: Feature, name: Str) -> Text {
  describe(feature.only_when(id_of(feature, name)), feature)
}

test "a loop is refused, and names just the inputs that are in it" {
  var feature = pay_with_code()
  expect apply_only(edit feature, "Method", ["Yes", "iOS"]) fails Loop {
    names: ["Method", "Code", "Card brand"],
  }

  expect apply_only(edit feature, "Device", ["Web"]) fails Loop { names: ["Device"] }
  expect feature == pay_with_code()

  // Two ways to the same input aren't a loop.
  apply_only(edit feature, "Device", ["Card"])
  expect when(feature, "Device") == "Method is Card"
}

test "a new condition takes the place of the old, and none at all means always" {
  var feature = pay()
  apply_only(edit feature, "Card brand", ["Web", "Wallet", "Card"])
  expect when(feature, "Card brand") == "Method is Card or Wallet, and Device is Web"
  apply_only(edit feature, "Card brand", [])
  expect feature.conditions.is_empty()
}

test "a condition follows a corrected option, and drops one that's removed" {
  var feature = pay()
  apply_only(edit feature, "Card brand", ["Card", "Wallet"])
  correct(edit feature, "Method", "Card", "Credit card")
  expect when(feature, "Card brand") == "Method is Credit card or Wallet"
  feature.remove_part(part_id(feature, "Wallet"))
  expect when(feature, "Card brand") == "Method is Credit card" and planned(feature).size == 3
}

test "a condition follows a moved range, and is lost for good once that isn't tested" {
  var feature = Feature("Transfer")
  amount = feature.add_input("Amount", :number)
  feature.put_range(amount, none, Span { low: 1, high: 9 }, "", :accepted)
  feature.put_range(amount, none, Span { low: 10, high: 50 }, "", :accepted)
  id = feature.add_input("ID", :switch)
  apply_only(edit feature, "ID", ["10 to 50"])
  (large, span) = (part_id(feature, "10 to 50"), Span { low: 20, high: 50 })
  feature.put_range(amount, large, span, "", :accepted)
  expect when(feature, "ID") == "Amount is 20 to 50"

  feature.put_range(amount, large, span, "", each(:unknown, :unreachable))
  feature.put_range(amount, large, span, "", :accepted)
  expect feature.has_lost_condition(id) and planned(feature) == ["Amount"]
}

test "an input that loses its condition is left out, and so is whatever depends on it" {
  var feature = pay_with_code()
  if each(true, false) {
    feature.remove_part(part_id(feature, "Card"))
    expect planned(feature) == ["Method", "Device"]
  } else {
    feature.remove_input(id_of(feature, "Method"))
    expect planned(feature) == ["Device"]
  }

  expect feature.has_lost_condition(id_of(feature, "Card brand"))
  expect not feature.has_lost_condition(id_of(feature, "Code"))
  apply_only(edit feature, "Card brand", [])
  expect planned(feature).has("Code")
}

test "an input that depends on one with no accepted value is left out" {
  var feature = pay_with_code()
  apply_only(edit feature, "Code", ["Expired"])
  for brand in ["Visa", "Amex"] { correct(edit feature, "Card brand", brand, "") }

  expect planned(feature) == ["Method", "Device"]
}
