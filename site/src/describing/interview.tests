import ../helpers/features { apply_only, correct, id_of, pay_with_code }
import ./example { checkout, part_id }

test "an input is gone into before the next is asked for" {
  var feature = Feature("Order")
  expect open_questions(feature) == [:about(:inputs)]
  id = feature.add_input("Quantity", :number)
  feature.put_range(id, none, Span { low: 1, high: 9 }, "", :accepted)
  feature.put_range(id, none, Span { low: 20, high: endless }, "", :accepted)
  expect open_questions(feature) == [
    :about(:values(id)),
    :gap(id, Span { low: -endless, high: 0 }),
    :gap(id, Span { low: 10, high: 19 }),
    :about(:rejects(id)),
    :about(:inputs),
    :about(:risks),
  ]
}

test "a finished interview reopens when a range is removed, or an input is added" {
  var feature = checkout()
  expect next_question(feature, none) is none
  feature.remove_part(part_id(feature, "$0.01 to $49.99"))
  gap = Question.gap(feature.inputs[0].id, Span { low: 1, high: 4999 })
  expect open_questions(feature) == [gap]
  _ = feature.add_input("Gift wrap", :switch)
  expect open_questions(feature)
    == [gap, :about(:inputs), :about(:conditions), :about(:rules), :about(:risks)]
}

test "a question about an input that's gone isn't asked" {
  var feature = checkout()
  id = feature.inputs[1].id
  expect next_question(feature, :about(:values(id))) == some(:about(:values(id)))
  feature.remove_input(id)
  expect next_question(feature, :about(:values(id))) is none
}

test "gaps, unknown ranges and empty inputs are all loose ends" {
  var feature = checkout()
  feature.remove_part(part_id(feature, "$0.00"))
  _ = feature.add_input("Browser", :choice)
  expect loose_ends(feature).map(end => end.text) == [
    "What happens when Cart total is $0.00?",
    "What happens when Cart total is $2000.01 to $4999.99?",
    "Browser has no accepted value yet, so no case sets it.",
  ]
}

test "a new option reopens the rules if one of them is about its input" {
  var feature = checkout()
  feature.add_options(feature.inputs[0].id, ["blank"], :rejected)
  expect open_questions(feature).is_empty()
  feature.add_options(feature.inputs[1].id, ["Japan"], :accepted)
  expect open_questions(feature) == [:about(:rules)]
}

fn finished(take feature: Feature) -> Feature {
  feature.settled.extend([:inputs, :conditions, :rules, :risks])
  feature
}

test "conditions are asked about again after a new or corrected value of an input that one names" {
  var feature = finished(pay_with_code())
  feature.add_options(id_of(feature, "Code"), ["Maybe"], :accepted)
  feature.remove_part(part_id(feature, "Wallet"))
  expect open_questions(feature).is_empty()
  correct(edit feature, "Method", "Card", each("Debit", "Card, Cash"))
  expect open_questions(feature) == [:about(:conditions)]
}

test "conditions are asked about again when a range moves, but not when it's reworded" {
  var feature = checkout()
  (total, small) = (feature.inputs[0].id, part_id(feature, "$0.01 to $49.99"))
  apply_only(edit feature, "Coupon", ["$0.01 to $49.99"])
  feature.put_range(total, small, Span { low: 1, high: 4999 }, "it's slow", :accepted)
  expect open_questions(feature).is_empty()
  feature.put_range(total, small, Span { low: 1, high: 999 }, "", :accepted)
  expect open_questions(feature).has(:about(:conditions))
}

test "a lost condition is asked about, and what depends on its input is a loose end too" {
  var feature = finished(pay_with_code())
  feature.remove_part(part_id(feature, "Card"))
  expect open_questions(feature) == [:condition(id_of(feature, "Card brand"))]
  expect loose_ends(feature).map(end => end.text) == [
    "When does Card brand apply?",
    "Code depends on Card brand, which no case sets, so it's left out too.",
  ]
}
