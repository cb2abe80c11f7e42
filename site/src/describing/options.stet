// Takes what's in the field into an input's options, and says why it refuses any.
import unicode
import ./feature { Feature }
import ./input { Input }
import ./part { Verdict }
import ./range_draft { negative_length }
import ./typed_values { ValuesDraft }

// Gives the reasons for the values that it refused.
pub fn enter_options(
  edit feature: Feature,
  input_id: Int,
  verdict: Verdict,
  draft: ValuesDraft,
) -> List<Text> {
  input = copy (feature.input(input_id) else return [])
  values = draft.values()
  taken = values.filter(value => objection(input, value, verdict) is none)
  corrected = input.options.first_where(it => draft.correcting == it.name and it.verdict == verdict)
  if corrected is some(option) and not values.has(option.name) {
    // The first value takes the option's place, and with it its rules.
    match values.first() {
      // It was meant for the option, which stays as it was.
      some(name) if not taken.has(name) => {}
      some(name) if not input.has_option(name) => feature.rename_option(option.id, name)
      // She has cleared it, or made it the same as another.
      else => feature.remove_part(option.id)
    }
  }

  feature.add_options(input.id, taken, verdict)
  objections(input, values, verdict)
}

pub fn objections(input: Input, values: [Text], verdict: Verdict) -> List<Text> {
  Set.of(values.filter_map(value => objection(input, value, verdict))).keys()
}

fn objection(input: Input, name: Str, verdict: Verdict) -> Text? {
  if unicode.trim(name).is_empty() {
    return "“{name}” wouldn't show on the checklist. Say it in words, such as blank or only spaces."
  }

  opposite = Input { ..input, options: input.options.filter(option => option.verdict != verdict) }
  if opposite.has_option(name) { return "{name} can't be both accepted and rejected." }

  if input.has_option(name) or input.can_take_option(name) { return none }
  if input.scale?.amount_in(name) is some(amount) and amount < input.lowest() {
    return negative_length
  }

  "{name} is a number, so it belongs in one of the ranges."
}
