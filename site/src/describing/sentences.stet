// Rules and conditions in words.
import ../planning/model { Clause }
import ./feature { Feature }
import ./input { Input }

// As in "Country is Canada or Germany, and Delivery is Pickup".
pub fn describe(clauses: [Clause], feature: Feature) -> Text {
  phrases = clauses.filter_map(clause => {
    input = try feature.inputs.first_where(input => clause.any(id => input.has_part(id)))
    labels = input.parts().filter(it => clause.has(it.part.id)).map(it => it.label)
    some("{input.name} is {labels.join(" or ")}")
  })

  phrases.join(if clauses.any(clause => clause.size > 1) { ", and " } else { " and " })
}

pub fn read_back(condition: [Clause], feature: Feature) -> Text {
  "Only when {describe(condition, feature)}"
}

pub fn when_it_applies(input: Input, feature: Feature) -> Text {
  condition = feature.only_when(input.id)
  if feature.has_lost_condition(input.id) {
    return "It has lost its condition. When does it apply?"
  }

  if condition.is_empty() { "Always" } else { read_back(condition, feature) }
}
