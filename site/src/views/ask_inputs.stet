// "What can vary?"
import icons { Icon }
import unicode
import ../conversation
import ../describing/feature { Feature, Kind }
import ../workspace
import ./question_card { MoveOn, Problem, QuestionCard }

pub view AskInputs(feature: Feature) {
  title = if feature.inputs.is_empty() {
    "What can vary in {feature.name}?"
  } else {
    "What else can vary?"
  }

  hint = if feature.inputs.is_empty() {
    "Name one thing that differs from one use to the next. We'll go through them one at a time."
  } else {
    "Think past the fields on the screen: who's signed in, their device, their language, what they did before."
  }

  <QuestionCard eyebrow="Inputs" title={title} hint={hint}>
    <InputForm key={feature.inputs.size} feature={feature}/>
  </QuestionCard>
}

view InputForm(feature: Feature) {
  var name = ""
  var kind = Kind.choice
  var problem: Text? = none

  fn add() {
    (typed, chosen) = (unicode.trim(@name), @kind)
    @problem = feature.objection_to_name(typed)
    if @problem is not none { return }
    workspace.revise(it => _ = it.add_input(typed, chosen))
    conversation.move_on()
  }

  fn finish() {
    if @name.is_blank() { return conversation.settle(:inputs) }
    @problem = "{unicode.trim(@name)} isn't added yet. Add it, or clear its name."
  }

  <form on.submit={add()}>
    <label>
      "Its name" <input autofocus placeholder="e.g. Payment method" value={edit @name}/>
    </label>
    <fieldset class="kinds">
      <legend>"What kind of thing is it?"</legend>
      for option in Kind.all {
        <label class="kind">
          <input
            type="radio"
            name="kind"
            aria-label={option.label}
            checked={@kind == option}
            on.change={@kind = option}
          />
          <span><strong>{option.label}</strong> <small>{option.hint}</small></span>
        </label>
      }
    </fieldset>
    <Problem message={@problem}/>
    <div><button><Icon name={icons.plus}/>"Add this input"</button></div>
  </form>
  if not feature.inputs.is_empty() { <MoveOn label="Nothing else varies" on.click={finish()}/> }
}
