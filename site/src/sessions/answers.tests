// Answers to generate, each of which is given to a feature and written in the record.
import ../describing/amounts { Scale, endless }
import ../describing/feature { Feature, Kind }
import ../describing/input { Input }
import ../describing/options { enter_options }
import ../describing/part { Part, Verdict }
import ../describing/ranges { Span }
import ../describing/typed_values { ValuesDraft }
import ../planning/model { Clause, Rule }
import ./record { Record, reached }

// With so few of each, one step often meets what another made. Two of the words can be numbers.
pub table Word | text: Str {
  red          | "red"
  blue         | "blue"
  dollar       | "$1"
  half         | "0.5"
}

pub table Wording | text: Str {
  unsaid          | ""
  free            | "it's free"
  doubled         | "it's doubled"
}

pub type End = Int where -1 <= it <= 5

// Each u8 picks one of whatever there is at the time.
pub type Answer =
  | add_input(Kind)
  | remove_input(u8)
  | enter_options(input: u8, words: (Word?, Word), are_accepted: Bool)
  | correct_option(option: u8, words: (Word?, Word?))
  | put_range(input: u8, range: u8, ends: (End, End), verdict: Verdict)
  | reword(range: u8, Wording)
  | rescale(input: u8, has_tenths: Bool, has_unit: Bool)
  | remove_part(u8)
  | toggle_worry(u8)
  | add_rule(u8, u8, u8)
  | remove_rule(u8)
  | set_condition(input: u8, parts: (u8, u8))
  | remove_condition(u8)

pub fn pick<T>(items: [T], number: u8) -> read T? {
  if items.is_empty() { none } else { items[number % items.size] }
}

pub fn first_feature() -> Feature {
  var feature = Feature("Any")
  number = feature.add_input("Total", :number)
  feature.put_range(number, none, Span { low: -endless, high: 0 }, "", :rejected)
  feature.put_range(number, none, Span { low: 1, high: 3 }, "it's free", :accepted)
  for name in ["Gift", "Member"] { _ = feature.add_input(name, :switch) }
  feature
}

fn span_of(ends: (End, End)) -> Span {
  (low, high) = (min(ends.0, ends.1), max(ends.0, ends.1))
  Span {
    low: if low == -1 and high > low { -endless } else { low },
    high: if high == 5 and high > low { endless } else { high },
  }
}

pub fn give(answer: Answer, edit feature: Feature, edit record: Record) {
  inputs = copy feature.inputs
  numbers = inputs.filter(input => input.scale is not none)
  parts = inputs.flat_map(input => input.parts().map(it => it.part))
  match answer {
    :add_input(kind) => if inputs.size < 4 { _ = feature.add_input("In {feature.next_id}", kind) }
    :remove_input(at) => feature.remove_input(pick(inputs, at)?.id else return)
    :enter_options(at, (one, other), are_accepted) => {
      input = pick(inputs, at) else return
      verdict: Verdict = if are_accepted and input.scale is none { :accepted } else { :rejected }
      enter_words([one, some(other)].filter_map(it => it), verdict, none, input, edit feature)
    }
    :correct_option(at, (one, other)) => {
      options = inputs.flat_map(input => input.options.map(option => (input, option)))
      (input, option) = pick(options, at) else return
      enter_words([one, other].filter_map(it => it), option.verdict, option, input, edit feature)
    }
    :put_range(at, range, ends, verdict) => {
      input = pick(numbers, at) else return
      id = input.ranges.all.get(range % 4)?.part.id
      feature.put_range(input.id, id, span_of(ends), "", verdict)
    }
    :reword(at, wording) => {
      ranges = numbers.flat_map(input => input.ranges.all.map(range => (input.id, range)))
      (id, range) = pick(ranges, at) else return
      feature.put_range(id, range.part.id, range.span, wording.text, range.part.verdict)
    }
    :rescale(at, has_tenths, has_unit) => {
      scale = Scale {
        places: if has_tenths { 1 } else { 0 },
        unit: if has_unit { "$" } else { "" },
      }

      feature.rescale(pick(numbers, at)?.id else return, scale)
    }
    :remove_part(at) => feature.remove_part(pick(parts, at)?.id else return)
    :toggle_worry(at) => feature.toggle_worry(pick(parts, at)?.id else return)
    :add_rule(a, b, c) => {
      tested = parts.filter(part => part.verdict is :accepted | :rejected)
      chosen = [a, b, c].filter_map(at => pick(tested, at)?.id)
      state_rule(chosen, edit feature, edit record)
    }
    :remove_rule(at) => {
      id = pick(feature.rules, at)?.id else return
      feature.remove_rule(id)
      record.rules.retain(rule => rule.id != id)
    }
    :set_condition(at, (a, b)) => {
      id = pick(inputs, at)?.id else return
      tested = inputs.filter(input => input.id != id).flat_map(input => input.testable_parts())
      state_condition(
        id,
        [a, b].filter_map(it => pick(tested, it)?.part.id),
        edit feature,
        edit record,
      )
    }
    :remove_condition(at) =>
      state_condition(pick(inputs, at)?.id else return, [], edit feature, edit record)
  }

  // A range that stops being tested leaves its rules, and isn't put back in them if it returns.
  untested = feature.inputs
    .flat_map(input => input.ranges.all.map(range => range.part))
    .filter(part => part.verdict is :unknown | :unreachable)
  for edit rule in record.rules {
    for edit clause in rule.clauses { clause.retain(id => not untested.any(part => part.id == id)) }
  }

  remaining = feature.inputs.flat_map(input => input.testable_parts()).map(it => it.part.id)
  for _, edit clauses in record.conditions {
    for edit clause in clauses { clause.retain(id => remaining.has(id)) }
  }
}

// The input gains the words that it can take, and loses no option but the one that's corrected.
fn enter_words(
  words: [Word],
  verdict: Verdict,
  corrected: Part?,
  before: Input,
  edit feature: Feature,
) {
  draft = ValuesDraft { text: words.map(word => word.text).join(", "), correcting: corrected?.name }
  reasons = enter_options(edit feature, before.id, verdict, draft)
  others = before.options.filter(option => option.verdict != verdict)
  taken = words.filter(word => {
    is_number = match word {
      :dollar => before.scale?.unit == "$"
      :half => before.scale?.places == 1
      else => false
    }

    not is_number and not others.any(option => option.name == word.text)
  })

  expect reasons.is_empty() == (taken.size == words.size)

  // A corrected option stays if she entered it again, or if the word in its place was refused.
  is_replaced = not words.any(word => corrected?.name == word.text)
    and (words.is_empty() or taken.has(words[0]))
  gone = if is_replaced { corrected } else { none }
  now = feature.input(before.id)?.options else panic("the input has gone")
  expect now.filter(option => option.verdict != verdict) == others
  staying = before.options.filter(option => option.verdict == verdict and gone != option)
  expect staying.all(option => now.has(option))
  wanted = Set.of(taken.map(word => Text(word.text)) + staying.map(option => option.name))
  listed = now.filter(option => option.verdict == verdict).map(option => option.name)
  expect Set.of(listed) == wanted and listed.size == wanted.size

  // Its id, which its rules go by, passes to the first word if that's new, and to nothing else.
  if gone is some(option) {
    heir = words.first().map(word => Text(word.text))
    is_new = not before.options.any(it => heir == it.name)
    expect now.first_where(it => it.id == option.id)?.name == if is_new { heir } else { none }
  }
}

fn grouped(chosen: [Int], feature: Feature) -> List<Clause> {
  by_input = feature.inputs.map(input => {
    input.parts().map(it => it.part.id).filter(id => chosen.has(id))
  })

  by_input.filter(ids => not ids.is_empty())
}

fn state_rule(chosen: [Int], edit feature: Feature, edit record: Record) {
  clauses = grouped(chosen, feature)
  is_new = not feature.rules.any(rule => rule.clauses == clauses)
  if clauses.size >= 2 and is_new { record.rules.push(Rule { id: feature.next_id, clauses }) }
  feature.add_rule(chosen, "")
}

fn state_condition(id: Int, chosen: [Int], edit feature: Feature, edit record: Record) {
  var stated = record.conditions
  stated[id] = grouped(chosen, feature)
  if reached(feature.inputs, stated).size < feature.inputs.size {
    expect feature.set_condition(id, chosen) fails _
  } else {
    expect feature.set_condition(id, chosen) succeeds
    record.conditions = stated
  }
}
