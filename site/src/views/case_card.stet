// One case of the checklist: what to enter, what to expect, and how it went.
import icons { Icon }
import ../checklist { Item, check_again_text, expectation, target_text }
import ../planning/model { Model }
import ../planning/plan { Case }
import ../planning/progress { Gain, suspects }
import ../recording/results { Outcome, Result }
import ../recording/settings { in_steps_of }
import ../workspace

const most_suspects = 4

pub view CaseCard(item: Item, model: Model, passed: [Case]) {
  number = item.number
  is_error = item.case.fault() is not none

  <li
    class="case"
    data-outcome={item.outcome.name}
    class.error={is_error}
    aria-label="Case {number}"
  >
    <span class="number">{number}</span>
    <dl>
      for value in item.case.values key value.input {
        <div class.invalid={not value.is_valid} class.absent={not value.is_set()}>
          <dt>{model.factors[value.input].name}</dt>
          <dd>{value.text}</dd>
        </div>
      }
    </dl>
    <div class="verdict">
      <p>
        if is_error {
          <span class="tag" data-verdict="rejected">"Error case"</span> " "
        }
        <span class="expected">{expectation(item.case, model)}</span>
        if not is_error { " " <small class="gain">{gain_text(item.gain)}</small> }
      </p>
      <Mark item={item} outcome={:passed}><Icon name={icons.check}/>"Pass"</Mark>
      <Mark item={item} outcome={:failed}><Icon name={icons.x}/>"Fail"</Mark>
    </div>
    if check_again_text(item, model) is some(text) {
      <p class="check-again" data-verdict="unknown">{text}</p>
    }
    <Note item={item}/>
    if item.outcome == :failed and not is_error {
      <Suspects case={item.case} model={model} passed={passed}/>
    }
  </li>
}

// Pressing the button again takes the mark off.
view Mark(item: Item, outcome: Outcome, children: view()) {
  is_marked = item.outcome == outcome
  next: Outcome = if is_marked { :not_run } else { outcome }

  <button
    class="small mark"
    data-verdict={if outcome == :passed { "accepted" } else { "rejected" }}
    aria-label="Case {item.number} {outcome.name}"
    aria-pressed={is_marked}
    on.click={update(item.result, (it, recorded) => it.mark(next, item.case.values, recorded))}
  >
    children()
  </button>
}

// Each key is saved as it's typed, since a field isn't told when the page is left.
view Note(item: Item) {
  var is_typing = false

  fn write(note: Str) {
    update(item.result, (it, _) => it.note = note, extends_step: @is_typing)
    @is_typing = true
  }

  if item.result.outcome == :failed or not item.result.note.is_empty() or @is_typing {
    <input
      class="note"
      aria-label="Note on case {item.number}"
      placeholder="What happened?"
      value={item.result.note}
      on.input={write(value)}
      on.blur={@is_typing = false}
    />
    <p class="printed-note">{item.result.note}</p>
  }
}

fn update(drawn: Result, make_change: fn(edit Result, [Result]), extends_step: Bool = false) {
  workspace.change(project => {
    // Another tab may have changed a step since the case was drawn.
    var result = project.result_of(in_steps_of(project.feature, drawn.settings))
    make_change(edit result, project.results)
    project.record(result)
  }, extends_step: extends_step)
}

fn gain_text(gain: Gain) -> Text {
  values = gain.values.with_noun("value", "values")
  pairs = gain.pairs.with_noun("pair", "pairs")
  match (gain.values > 0, gain.pairs > 0) {
    (true, true) => "Adds {values} and {pairs}."
    (true, false) => "Adds {values}."
    (false, true) => "Adds {pairs}."
    (false, false) => ""
  }
}

view Suspects(case: Case, model: Model, passed: [Case]) {
  live found = suspects(case, passed).map(target => target_text(target, model))

  <p class="suspects">
    if @found.is_empty() {
      "Every pair here has passed in another case, so it may take three or more values to fail."
    } else if @found.size > most_suspects {
      "Pass more cases, and this will narrow down which values are to blame."
    } else {
      "Not in any case that passed: " <strong>{@found.join("; ")}</strong>
    }
  </p>
}
