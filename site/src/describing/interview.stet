// Decides what to ask next. The questions follow from the answers, so a range that's changed or
// removed at any time brings up the gap that it leaves.
import ./amounts { endless }
import ./feature { Feature, Topic }
import ./input { Input }
import ./ranges { Range, Span }

pub type Question = about(Topic) | gap(input: Int, span: Span)

// Each input is gone into before the next, and the questions about all of them come last.
pub fn open_questions(feature: Feature) -> List<Question> {
  claim every input in feature.inputs {
    every span in input.gaps() { result.has(:gap(input.id, span)) }
  }

  // Every number that's in none of an input's ranges is in a gap that's asked about.
  claim every input in feature.inputs {
    every amount in -endless..=endless {
      if input.leaves_out(amount) {
        any question in result { asks_about(question, input, amount) }
      }
    }
  }

  feature.inputs.flat_map(input => questions_about(input, feature.settled))
    + closing_questions(feature)
}

spec fn asks_about(question: Question, input: Input, amount: Int) -> Bool {
  question is :gap(id, span) and id == input.id and span.low <= amount <= span.high
}

fn questions_about(input: Input, settled: [Topic]) -> List<Question> {
  claim every span in input.gaps() { result.has(:gap(input.id, span)) }

  var open = List<Question>()
  if not settled.has(:values(input.id)) or not input.is_ready() {
    open.push(:about(:values(input.id)))
  }

  open.append(input.gaps().map(span => Question.gap(input.id, span)))
  if not settled.has(:rejects(input.id)) { open.push(:about(:rejects(input.id))) }
  open
}

fn closing_questions(feature: Feature) -> List<Question> {
  if feature.inputs.is_empty() { return [:about(:inputs)] }
  topics: List<Topic> = if feature.inputs.size == 1 {
    [:inputs, :risks]
  } else {
    [:inputs, :rules, :risks]
  }

  topics.filter(topic => not feature.settled.has(topic)).map(topic => Question.about(topic))
}

// A question that the person went back to comes first, for as long as it still makes sense.
pub fn next_question(feature: Feature, revisited: Question?) -> Question? {
  // The interview never ends while some number hasn't been described.
  claim if result is none {
    every input in feature.inputs {
      every amount in -endless..=endless { not input.leaves_out(amount) }
    }
  }

  if revisited is some(question) and can_ask(question, feature) { return question }
  open_questions(feature).first()
}

fn can_ask(question: Question, feature: Feature) -> Bool {
  match question {
    :gap(id, span) => feature.input(id) is some(input) and input.gaps().has(span)
    :about(:values(id)) | :about(:rejects(id)) => feature.input(id) is not none
    :about(:inputs) => true
    :about(:rules) => feature.inputs.size >= 2
    :about(:risks) => feature.inputs.size >= 1
  }
}

// The ranges that a gap touches, which it may turn out to be more of.
pub fn neighbors(input: Input, gap: Span) -> List<Range> {
  [Int(gap.low) - 1, Int(gap.high) + 1].filter_map(amount => input.ranges.at(amount))
}

// The range, stretched to take in a gap that it touches.
pub fn stretched(range: Range, gap: Span) -> Span {
  Span { low: min(range.span.low, gap.low), high: max(range.span.high, gap.high) }
}

// Something about an input that no case can test, because it isn't known what should happen.
// `topic` is where to answer it.
pub data LooseEnd { topic: Topic, text: Text }

pub fn loose_ends(feature: Feature) -> List<LooseEnd> {
  feature.inputs.flat_map(input => {
    unknowns_of(input).map(text => LooseEnd { topic: :values(input.id), text })
      + stray_numbers_of(input).map(text => LooseEnd { topic: :rejects(input.id), text })
  })
}

fn stray_numbers_of(input: Input) -> List<Text> {
  input.options.filter(option => input.is_number(option.name)).map(option => {
    "{input.name} has {option.name} among its values to reject, but a number goes by its range. Which is right?"
  })
}

fn unknowns_of(input: Input) -> List<Text> {
  if not input.is_ready() {
    return ["{input.name} has no accepted value yet, so no case sets it."]
  }

  input.unexplained().map(numbers => "What happens when {input.name} is {numbers}?")
}
