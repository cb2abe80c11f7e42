// "Does any input only apply sometimes?" and "When does it apply?"
import ../conversation
import ../describing/feature { Feature }
import ../describing/input { Input }
import ../describing/interview { when_question }
import ../describing/sentences { read_back, when_it_applies }
import ../planner
import ../workspace
import ./consequences { UnusableValues }
import ./picker { Picker }
import ./question_card { MoveOn, Problem, QuestionCard }

pub view AskConditions(feature: Feature) {
  <QuestionCard
    eyebrow="Conditions"
    takes_focus={true}
    title="Does any input only apply sometimes?"
    hint="Think of fields that come and go, such as a card's brand, which is only asked for when paying by card. A case will only set such an input when it applies."
  >
    <ul class="list conditions">
      for input in feature.inputs {
        has_condition = not feature.only_when(input.id).is_empty()
        label = if has_condition { "Change" } else { "Only sometimes" }
        <li>
          <div><strong>{input.name}</strong> <small>{when_it_applies(input, feature)}</small></div>
          <button
            class="small"
            aria-label="{label}: {input.name}"
            on.click={conversation.revisit(:condition(input.id))}
          >
            {label}
          </button>
        </li>
      }
    </ul>
    if planner.plan is some(plan) { <UnusableValues plan={plan}/> }
    <MoveOn
      label={
        if feature.conditions.is_empty() {
          "They all always apply"
        } else {
          "The rest always apply"
        }
      }
      on.click={conversation.settle(:conditions)}
    />
  </QuestionCard>
}

pub view AskCondition(feature: Feature, input: Input) {
  var chosen = feature.only_when(input.id).flat_map(clause => clause)
  var problem: Text? = none
  live clauses = feature.clauses_of(@chosen)

  fn save(parts: List<Int>) {
    is_saved = workspace.revise(it => it.set_condition(input.id, parts)) catch refusal {
      chain = (refusal.names[1..] + [input.name]).join(", which depends on ")
      @problem = "That would make a loop: {input.name} would depend on {chain}."
      return
    }

    if is_saved { conversation.revisit(:about(:conditions)) }
  }

  fn save_picked() {
    if @clauses.is_empty() {
      @problem = "Pick a value of another input, or say that it always applies."
    } else {
      save(copy @chosen)
    }
  }

  is_lost = feature.has_lost_condition(input.id)
  hint = if is_lost {
    "{input.name} has lost its condition, because a value that it needed was removed or is no longer tested. No case sets it until you answer."
  } else {
    "Pick the values with which it applies. Any picked value of an input will do, and each input that you pick from has to have one."
  }

  <QuestionCard eyebrow={input.name} takes_focus={true} title={when_question(input)} hint={hint}>
    <Picker
      inputs={feature.inputs.filter(other => other.id != input.id)}
      chosen={edit @chosen}
      on.change={@problem = none}
    >
      if @clauses.is_empty() {
        "Only when …"
      } else {
        <strong>{read_back(@clauses, feature)}</strong>
      }
    </Picker>
    <Problem message={@problem}/>
    <div class="row">
      <button on.click={save([])}>"It always applies"</button>
      if not is_lost {
        <button class="ghost" on.click={conversation.revisit(:about(:conditions))}>"Cancel"</button>
      }
    </div>
    <MoveOn label="That's when it applies" on.click={save_picked()}/>
  </QuestionCard>
}
