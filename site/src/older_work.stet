// Brings up to date the work that an earlier release saved. Each step of `upgraded` is for one
// thing that has changed since. Three more changes need no step:
// - Marks had no order, so they all have turn 0, and a Fail stands when two are merged.
// - A number could be among the values to reject. It gets no case, and is an open question.
// - A rule's clauses are still saved as "conditions".
import ./describing/feature { Feature }
import ./describing/interview { open_questions }
import ./describing/ranges { Range, Span }
import ./planning/model { Value }
import ./project { Project }
import ./recording/results { behavior_of }
import ./recording/settings { Setting }

// Call this on whatever is read.
pub fn upgraded(take project: Project) -> Project {
  say_what_marks_expected(edit project)

  // Results used to stay in the step that they were recorded in.
  project.follow_steps()
  tell_lengths_apart(edit project.feature)
  excuse_from_conditions(edit project.feature)
  project
}

// A mark didn't say what its case expected. It was made under the answers that were saved with it.
fn say_what_marks_expected(edit project: Project) {
  for edit result in project.results {
    if result.outcome != :not_run and result.behavior is none {
      result.behavior = behavior_under(project.feature, result.settings)
    }
  }
}

// What these answers expect of a case, even if it's not on their list.
fn behavior_under(feature: Feature, settings: [Setting]) -> Text {
  behavior_of(settings.map(setting => {
    behavior = feature.input(setting.input)?.behavior_at(setting.text) else ""
    Value { part: 0, text: setting.text, behavior, is_valid: setting.is_valid }
  }))
}

// A length was saved as a plain number in characters, which could have ranges below 0. One that
// accepts a negative boundary isn't a length.
fn tell_lengths_apart(edit feature: Feature) {
  settled = copy feature.settled
  for input in feature.inputs.filter(input => input.is_length is none) {
    accepted = input.ranges.all.filter(range => range.part.verdict == :accepted)
    is_length = input.scale?.unit == "characters"
      and accepted.all(range => range.span.boundaries().all(end => end >= 0))

    feature.set_is_length(input.id, is_length)
    for range in input.ranges.all {
      if is_length and range.span.low < 0 { start_at_zero(edit feature, input.id, range) }
    }
  }

  // No rule has changed for any length that could be entered, so there's nothing to ask again.
  feature.settled = settled
}

fn start_at_zero(edit feature: Feature, input_id: Int, range: Range) {
  if range.span.high < 0 { return feature.remove_part(range.part.id) }
  span = Span { ..range.span, low: 0 }
  feature.put_range(input_id, range.part.id, span, range.part.name, range.part.verdict) catch _ {
    panic("it has only shrunk")
  }
}

// Nobody was asked about conditions. If the interview was finished, it stays so.
fn excuse_from_conditions(edit feature: Feature) {
  if feature.predates_conditions and open_questions(feature) == [:about(:conditions)] {
    feature.settle(:conditions)
  }

  feature.predates_conditions = false
}
