// Decides what to ask next. The questions follow from the answers, so a range that's changed or
// removed at any time brings up the gap that it leaves.
import ./amounts { endless }
import ./conditions { is_about }
import ./feature { Feature, Topic }
import ./input { Input }
import ./modeling { accepts_something, planned_inputs }
import ./ranges { Range, Span }

pub type Question = about(Topic) | gap(input: Int, span: Span) | condition(input: Int)

// Each input is gone into before the next, and the questions about all of them come last.
pub fn open_questions(feature: Feature) -> List<Question> {
  claim every input in feature.inputs {
    every span in input.gaps() { result.has(:gap(input.id, span)) }
  }

  // Every number that's in none of an input's ranges is in a gap that's asked about.
  claim every input in feature.inputs {
    every amount in -endless..=endless {
      if input.leaves_out(amount) {
        any question in result { asks_about(question, input, amount) }
      }
    }
  }

  claim every input in feature.inputs {
    if feature.has_lost_condition(input.id) { result.has(:condition(input.id)) }
  }

  feature.inputs.flat_map(input => questions_about(input, feature.settled))
    + closing_questions(feature)
}

spec fn asks_about(question: Question, input: Input, amount: Int) -> Bool {
  question is :gap(id, span) and id == input.id and span.low <= amount <= span.high
}

fn questions_about(input: Input, settled: [Topic]) -> List<Question> {
  claim every span in input.gaps() { result.has(:gap(input.id, span)) }

  var open = List<Question>()
  if not settled.has(:values(input.id)) or not input.is_ready() {
    open.push(:about(:values(input.id)))
  }

  open.append(input.gaps().map(span => Question.gap(input.id, span)))
  if not settled.has(:rejects(input.id)) { open.push(:about(:rejects(input.id))) }
  open
}

fn closing_questions(feature: Feature) -> List<Question> {
  if feature.inputs.is_empty() { return [:about(:inputs)] }
  topics: List<Topic> = if feature.inputs.size == 1 {
    [:risks]
  } else {
    [:conditions, :rules, :risks]
  }

  lost = feature.inputs_with_lost_conditions()
  unsettled([:inputs], feature)
    + lost.map(input => Question.condition(input.id))
    + unsettled(topics, feature)
}

fn unsettled(topics: [Topic], feature: Feature) -> List<Question> {
  topics.filter(topic => not feature.settled.has(topic)).map(topic => Question.about(topic))
}

// A question that the person went back to comes first, for as long as it still makes sense.
pub fn next_question(feature: Feature, revisited: Question?) -> Question? {
  // The interview never ends while some number hasn't been described.
  claim if result is none {
    every input in feature.inputs {
      every amount in -endless..=endless { not input.leaves_out(amount) }
    }
  }

  if revisited is some(question) and can_ask(question, feature) { return question }
  open_questions(feature).first()
}

fn can_ask(question: Question, feature: Feature) -> Bool {
  match question {
    :gap(id, span) => feature.input(id) is some(input) and input.gaps().has(span)
    :about(:values(id)) | :about(:rejects(id)) => feature.input(id) is not none
    :about(:inputs) => true
    :condition(id) =>
      feature.input(id) is not none and (feature.inputs.size >= 2 or feature.has_lost_condition(id))
    :about(:conditions) | :about(:rules) => feature.inputs.size >= 2
    :about(:risks) => feature.inputs.size >= 1
  }
}

// The ranges that a gap touches, which it may turn out to be more of.
pub fn neighbors(input: Input, gap: Span) -> List<Range> {
  [Int(gap.low) - 1, Int(gap.high) + 1].filter_map(amount => input.ranges.at(amount))
}

// The range, stretched to take in a gap that it touches.
pub fn stretched(range: Range, gap: Span) -> Span {
  Span { low: min(range.span.low, gap.low), high: max(range.span.high, gap.high) }
}

// Something about an input that no case can test, because it isn't known what should happen.
// `question` is where to answer it.
pub data LooseEnd { question: Question, text: Text }

pub fn loose_ends(feature: Feature) -> List<LooseEnd> {
  // No input is left out of the cases without being listed.
  claim every input in feature.inputs {
    planned_inputs(feature).has(input) or any end in result {
      end.question
        == if accepts_something(input) { :condition(input.id) } else { :about(:values(input.id)) }
    }
  }

  planned = planned_inputs(feature)
  feature.inputs.flat_map(input => loose_ends_of(input, planned, feature))
}

fn loose_ends_of(input: Input, planned: [Input], feature: Feature) -> List<LooseEnd> {
  claim accepts_something(input) or any end in result { end.question == :about(:values(input.id)) }
  claim (every clause in feature.only_when(input.id) {
    any other in planned { is_about(clause, other) }
  }) or any end in result { end.question == :condition(input.id) }

  ends_of(:condition(input.id), doubts_about_applying(input, planned, feature))
    + ends_of(:about(:values(input.id)), unknowns_of(input))
    + ends_of(:about(:rejects(input.id)), stray_numbers_of(input))
}

fn ends_of(question: Question, texts: [Text]) -> List<LooseEnd> {
  claim texts.is_empty() or any end in result { end.question == question }

  texts.map(text => LooseEnd { question, text })
}

pub fn when_question(input: Input) -> Text { "When does {input.name} apply?" }

fn doubts_about_applying(input: Input, planned: [Input], feature: Feature) -> List<Text> {
  claim result.is_empty() == every clause in feature.only_when(input.id) {
    any other in planned { is_about(clause, other) }
  }

  if feature.has_lost_condition(input.id) { return [when_question(input)] }
  unmet =
    feature.only_when(input.id).filter(clause => not planned.any(other => is_about(clause, other)))
  if unmet.is_empty() { return [] }
  names = feature.inputs
    .filter(other => unmet.any(clause => is_about(clause, other)))
    .map(other => other.name)
  ["{input.name} depends on {names.join(" and ")}, which no case sets, so it's left out too."]
}

fn stray_numbers_of(input: Input) -> List<Text> {
  input.options.filter(option => input.is_number(option.name)).map(option => {
    "{input.name} has {option.name} among its values to reject, but a number goes by its range. Which is right?"
  })
}

fn unknowns_of(input: Input) -> List<Text> {
  claim accepts_something(input) or not result.is_empty()

  if not input.is_ready() {
    return ["{input.name} has no accepted value yet, so no case sets it."]
  }

  input.unexplained().map(numbers => "What happens when {input.name} is {numbers}?")
}
