// One thing that can vary, and the values that are worth trying for it.
import json { Json }
import ../planning/model { Value }
import ./amounts { Amount, Scale, endless }
import ./part { Part, Verdict }
import ./ranges { Ranges, Span }

pub table Stakes | label: Str | risk: Int {
  low            | "Low"      | 1
  medium         | "Medium"   | 2
  high           | "High"     | 4
}

pub Stakes is Json

const worry_factor = 3

// A number has a scale and ranges, and a choice has neither. Both can have options, which for a
// number are entries such as "blank".
pub data Input {
  key id: Int,
  name: Text,
  stakes: Stakes = :medium,
  scale: Scale? = none,
  ranges: Ranges = Ranges(),
  options: List<Part> = [],
  // Older work doesn't say, until it's been `upgraded`.
  is_length: Bool? = none,
}

pub Input is Json

// A part as it's offered in a list, where a range goes by its numbers.
pub data Labeled { part: Part, label: Text }

// Where its numbers start, whatever its step and its unit.
pub fn Input.lowest(self) -> Amount {
  if @is_length == true { 0 } else { -endless }
}

pub fn Input.describe(self, span: Span) -> Text { span.describe(@scale else Scale {}) }

pub fn Input.parts(self) -> List<Labeled> {
  @ranges.all.map(range => Labeled { part: range.part, label: @describe(range.span) })
    + @options.map(part => Labeled { part, label: part.name })
}

pub fn Input.testable_parts(self) -> List<Labeled> { @parts().filter(it => it.part.is_testable()) }

pub fn Input.has_part(self, id: Int) -> Bool {
  @ranges.all.any(range => range.part.id == id) or @options.any(option => option.id == id)
}

// Whether it has a part with this id that gets a value.
pub fn Input.tests(self, id: Int) -> Bool {
  claim result
    == ((any range in @ranges.all {
      range.part.id == id and range.part.verdict is :accepted | :rejected
    }) or any option in @options { option.id == id and option.verdict is :accepted | :rejected })

  @ranges.all.any(range => range.part.id == id and range.part.is_testable())
    or @options.any(option => option.id == id and option.is_testable())
}

// Those of the ids that it tests, in the order of its parts.
pub fn Input.tested_among(self, ids: [Int]) -> List<Int> {
  claim every id: Int { result.has(id) == (ids.has(id) and @tests(id)) }

  own = @ranges.all.map(range => range.part.id) + @options.map(option => option.id)
  own.filter(id => ids.has(id) and @tests(id))
}

pub fn Input.uses_id(self, id: Int) -> Bool { @id == id or @has_part(id) }

pub fn Input.has_distinct_ids(self) -> Bool {
  not @has_part(@id)
    and @ranges.has_distinct_ids()
    and (every later in 0..@options.size {
      every earlier in 0..later { @options[earlier].id != @options[later].id }
    })
    and @ranges.all.all(range => @options.all(option => option.id != range.part.id))
}

pub fn Input.has_ids_below(self, limit: Int) -> Bool {
  @id < limit
    and @ranges.all.all(range => range.part.id < limit)
    and @options.all(option => option.id < limit)
}

pub fn Input.shares_no_id_with(self, other: Input) -> Bool {
  not other.uses_id(@id)
    and @ranges.all.all(range => not other.uses_id(range.part.id))
    and @options.all(option => not other.uses_id(option.id))
}

// An input can't be in an ordinary case until something is known to work for it.
pub fn Input.is_ready(self) -> Bool {
  @ranges.all.any(range => range.part.verdict == :accepted)
    or @options.any(option => option.verdict == :accepted)
}

// The numbers that nobody has described. A choice has none.
pub fn Input.gaps(self) -> List<Span> {
  claim every amount in -endless..=endless {
    (any gap in result { gap.low <= amount <= gap.high }) == @leaves_out(amount)
  }

  if @scale is none { return [] }
  lowest = @lowest()
  @ranges.gaps()
    .filter(gap => gap.high >= lowest)
    .map(gap => Span { ..gap, low: max(gap.low, lowest) })
}

// The input is a number that could be this amount, which is in none of its ranges.
pub spec fn Input.leaves_out(self, amount: Int) -> Bool {
  @scale is not none
    and (amount >= 0 or @is_length != true)
    and every range in @ranges.all { amount < range.span.low or range.span.high < amount }
}

// The unknown ranges and the gaps, from lowest to highest.
pub fn Input.unexplained(self) -> List<Text> {
  claim result.is_empty() != @has_unexplained()

  unknown = @ranges.all.filter(range => range.part.verdict == :unknown).map(range => range.span)
  gaps = @gaps()
  prove gaps.is_empty() or @leaves_out(gaps[0].low)
  (unknown + gaps).sorted_by(span => span.low).map(span => @describe(span))
}

pub spec fn Input.has_unexplained(self) -> Bool {
  (any range in @ranges.all { range.part.verdict == :unknown })
    or any amount in -endless..=endless { @leaves_out(amount) }
}

pub fn Input.names_with(self, verdict: Verdict) -> List<Text> {
  @options.filter(option => option.verdict == verdict).map(option => option.name)
}

// Values that are spelled differently in any way may behave differently, as MB and Mb do.
pub fn Input.has_option(self, name: Str) -> Bool { @options.any(option => option.name == name) }

// A number belongs in a range. As an option too, it could be both valid and invalid, or have two
// cases that share one result.
pub fn Input.can_take_option(self, name: Str) -> Bool {
  not @has_option(name) and not @is_number(name)
}

pub fn Input.is_number(self, name: Str) -> Bool { @scale is some(scale) and scale.is_number(name) }

pub fn Input.rename_option(edit self, id: Int, name: Str) {
  if edit @options.first_where(option => option.id == id) is some(option) { option.name = name }
}

pub fn Input.remove_part(edit self, id: Int) {
  claim @id == old @id
  claim if (old self).has_distinct_ids() { @has_distinct_ids() }
  claim every range in @ranges.all { old @ranges.all.has(range) }
  claim every option in @options { old @options.has(option) }
  claim every other: Int { @tests(other) == (other != id and (old self).tests(other)) }

  @ranges.remove(id)
  @options.retain(option => option.id != id)
}

pub fn Input.toggle_worry(edit self, id: Int) {
  @ranges.toggle_worry(id)
  for edit option in @options {
    if option.id == id { option.is_worry = not option.is_worry }
  }
}

// Both ends of each range, and then each option. Work that was saved by the first release may have
// a number among its options, which is left out here and listed as an open question.
pub fn Input.values(self) -> List<Value> {
  claim @is_covered_by(result)
  claim every value in result { @accounts_for(value) }

  scale = @scale else Scale {}
  var values = List<Value>()
  for range in @ranges.all {
    if not range.part.is_testable() { continue }
    for amount in range.span.boundaries() {
      values.push(@value_of(range.part, scale.show(amount), range.part.name))
    }
  }

  for option in @options {
    if not option.is_testable() or @is_number(option.name) { continue }
    values.push(@value_of(option, option.name, ""))
  }

  values
}

// What's said to happen for something that was entered, which may no longer be one of the values.
pub fn Input.behavior_at(self, text: Str) -> Text {
  if @values().first_where(value => value.text == text) is some(value) { return value.behavior }
  amount = @scale?.amount_in(text) else return ""
  @ranges.at(amount)?.part.name else ""
}

fn Input.value_of(self, part: Part, text: Str, behavior: Str) -> Value {
  risk = @stakes.risk * if part.is_worry { worry_factor } else { 1 }
  Value { part: part.id, text, behavior, is_valid: part.verdict == :accepted, risk }
}

// Nothing that was said is missed. Whatever is accepted or rejected has a value, and if it's a
// range, it has one for each of its ends. An option that's a number goes by its range.
pub spec fn Input.is_covered_by(self, values: [Value]) -> Bool {
  (every range in @ranges.all {
    if range.part.verdict is :accepted | :rejected {
      (any value in values { stands_for(value, range.part) })
        and (range.span.low == -endless or @has_end(values, range.part, range.span.low))
        and (range.span.high == endless or @has_end(values, range.part, range.span.high))
    }
  })
    and every option in @options {
      if option.verdict is :accepted | :rejected and not @is_number(option.name) {
        any value in values { stands_for(value, option) and value.text == option.name }
      }
    }
}

spec fn Input.has_end(self, values: [Value], part: Part, end: Amount) -> Bool {
  any value in values { stands_for(value, part) and @writes(end, value.text) }
}

// Nothing is made up. The value is one of the options, or a number in one of the ranges. Only a
// range says whether a number is valid.
pub spec fn Input.accounts_for(self, value: Value) -> Bool {
  (any option in @options {
    stands_for(value, option) and value.text == option.name and not @is_number(option.name)
  })
    or any range in @ranges.all {
      stands_for(value, range.part)
        and any amount in range.span.low..=range.span.high { @writes(amount, value.text) }
    }
}

// The value is valid if its part was said to be accepted, and invalid if that was rejected. No
// value stands for a part that's neither.
spec fn stands_for(value: Value, part: Part) -> Bool {
  value.part == part.id and part.verdict == if value.is_valid { :accepted } else { :rejected }
}

spec fn Input.writes(self, amount: Amount, text: Str) -> Bool {
  (@scale else Scale {}).show(amount) == text
}
