// What the planner is told of a feature.
import ../planning/model { Factor, Model, is_renumbered }
import ./conditions { is_about, plannable }
import ./feature { Feature }
import ./input { Input }

// The inputs that aren't left out of the cases.
pub fn planned_inputs(feature: Feature) -> List<Input> {
  claim result == feature.inputs.filter(input => {
    accepts_something(input) and every clause in feature.only_when(input.id) {
      any other in result { is_about(clause, other) }
    }
  })

  plannable(feature.inputs, feature.conditions)
}

// The planner gets those inputs with their conditions, and all of the rules.
pub fn model_for(feature: Feature) -> Model {
  claim result.rules == feature.rules and result.has_distinct_ids()
  claim are_factors_of(result.factors, planned_inputs(feature))
  claim every factor in result.factors { factor.only_when == feature.only_when(factor.id) }

  ready = planned_inputs(feature)
  factors = ready.map(input => Factor {
    id: input.id,
    name: input.name,
    values: input.values(),
    unexplained: input.unexplained(),
    only_when: feature.only_when(input.id),
  })

  model = Model(factors, feature.rules)
  prove every at in 0..ready.size { is_factor_of(model.factors[at], ready[at]) } by {
    numbering_changes_nothing(ready[at], factors[at], model.factors[at])
  }

  model
}

pub spec fn accepts_something(input: Input) -> Bool {
  (any range in input.ranges.all { range.part.verdict == :accepted })
    or any option in input.options { option.verdict == :accepted }
}

spec fn are_factors_of(factors: [Factor], inputs: [Input]) -> Bool {
  factors.size == inputs.size and every at, input in inputs { is_factor_of(factors[at], input) }
}

pub spec fn is_factor_of(factor: Factor, input: Input) -> Bool {
  factor.id == input.id
    and factor.name == input.name
    and factor.unexplained.is_empty() != input.has_unexplained()
    and input.is_covered_by(factor.values)
    and every value in factor.values { input.accounts_for(value) }
}

proof fn numbering_changes_nothing(input: Input, given: Factor, numbered: Factor) {
  require is_factor_of(given, input) and is_renumbered(numbered, given)
  claim is_factor_of(numbered, input)
}
