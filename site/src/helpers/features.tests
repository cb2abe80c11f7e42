// Features for the tests, and short ways to build one.
import ../describing/amounts { Amount }
import ../describing/example { part_id }
import ../describing/feature { Feature }
import ../describing/options { enter_options }
import ../describing/part { Verdict }
import ../describing/ranges { Span }
import ../describing/typed_values { ValuesDraft }

pub fn id_of(feature: Feature, name: Str) -> Int {
  feature.inputs.first_where(input => input.name == name)?.id else panic("no input has this name")
}

pub fn add_choice(edit feature: Feature, name: Str, accepted: [Text], rejected: [Text] = []) {
  id = feature.add_input(name, :choice)
  feature.add_options(id, accepted, :accepted)
  feature.add_options(id, rejected, :rejected)
}

// As if she had opened an accepted option, and entered this text in its place.
pub fn correct(edit feature: Feature, input: Str, option: Str, text: Str) {
  id = id_of(feature, input)
  expect enter_options(edit feature, id, :accepted, ValuesDraft { text, correcting: option })
    .is_empty()
}

pub fn add_number(edit feature: Feature, name: Str, ranges: [(Amount, Amount, Text, Verdict)]) {
  id = feature.add_input(name, :number)
  for (low, high, behavior, verdict) in ranges {
    feature.put_range(id, none, Span { low, high }, behavior, verdict)
  }
}

pub fn apply_only(edit feature: Feature, name: Str, labels: [Text]) {
  feature.set_condition(id_of(feature, name), labels.map(label => part_id(feature, label)))
}

// Method and Device, which make six cases.
pub fn plain_pay() -> Feature {
  var feature = Feature("Pay")
  add_choice(edit feature, "Method", ["Bank", "Card", "Wallet"])
  add_choice(edit feature, "Device", ["iOS", "Web"])
  feature
}

// The same with Card brand, which applies only when Method is Card.
pub fn pay() -> Feature {
  var feature = plain_pay()
  add_choice(edit feature, "Card brand", ["Visa", "Amex"], rejected: ["Expired"])
  for id in feature.inputs.map(input => input.id) {
    feature.settled.extend([:values(id), :rejects(id)])
  }

  apply_only(edit feature, "Card brand", ["Card"]) catch _ { panic("there's no loop") }
  feature
}

// Code applies only when Card brand is Amex and Device is Web.
pub fn pay_with_code() -> Feature {
  var feature = pay()
  _ = feature.add_input("Code", :switch)
  apply_only(edit feature, "Code", ["Amex", "Web"]) catch _ { panic("there's no loop") }
  feature
}
