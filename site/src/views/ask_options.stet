// "What can it be?" and "What should it reject?"
import icons { Icon }
import unicode
import widgets/combobox
import ../conversation
import ../describing/input { Input }
import ../describing/part { Verdict }
import ../describing/range_draft { negative_length }
import ../workspace
import ./question_card { MoveOn, Problem, QuestionCard }

pub view AskOptions(input: Input) {
  var was_stopped = false

  fn finish() {
    if input.is_ready() { conversation.settle(:values(input.id)) } else { @was_stopped = true }
  }

  <QuestionCard
    eyebrow={input.name}
    title="What can {input.name} be?"
    hint="List the options that should work. Where several are handled by the same code, one can stand for them all."
  >
    <OptionsField input={input} verdict={:accepted} label="Options that work"/>
    if @was_stopped and not input.is_ready() {
      <Problem message="Give at least one option that works."/>
    }
    <MoveOn label="That's all of them" on.click={finish()}/>
  </QuestionCard>
}

pub view AskRejects(input: Input) {
  has_some = input.options.any(option => option.verdict == :rejected)
  title = if input.scale is none {
    "Is there any {input.name} that should be rejected?"
  } else {
    "What else might someone enter for {input.name}?"
  }

  <QuestionCard
    eyebrow={input.name}
    title={title}
    hint="Each invalid value gets a case of its own in which everything else is valid, so that one failure can't hide another."
  >
    <OptionsField input={input} verdict={:rejected} label="Values to reject"/>
    <Suggestions input={input}/>
    <MoveOn
      on.click={conversation.settle(:rejects(input.id))}
      label={if has_some { "That's all of them" } else { "Nothing to reject" }}
    />
  </QuestionCard>
}

view OptionsField(input: Input, verdict: Verdict, label: Str) {
  var problem: Text? = none
  live listed = input.options.filter(option => option.verdict == verdict)

  fn set_names(typed: [Text]) {
    names = typed.map(name => copy unicode.trim(name)).filter(name => not name.is_empty())
    @problem = names.filter_map(name => objection(input, name, verdict)).first()
    workspace.revise(feature => feature.set_options(input.id, names, verdict))
  }

  <div class="stack options" data-verdict={verdict.name}>
    <label for="options">{label}</label>
    <combobox.MultiSelect
      id="options"
      autofocus
      allows_custom={true}
      options={[]}
      no_options=""
      chosen={@listed.map(option => combobox.Option { value: option.name, label: option.name })}
      on.change={set_names(value.map(option => option.label))}
    />
    <small class="muted">"Press Enter after each one, or paste a list with commas."</small>
    <Problem message={@problem}/>
  </div>
}

fn objection(input: Input, name: Str, verdict: Verdict) -> Text? {
  opposite = Input { ..input, options: input.options.filter(option => option.verdict != verdict) }
  if opposite.has_option(name) { return "{name} can't be both accepted and rejected." }

  if input.has_option(name) or input.can_take_option(name) { return none }
  if input.scale?.amount_in(name) is some(amount) and amount < input.lowest() {
    return negative_length
  }

  "{name} is a number, so it belongs in one of the ranges."
}

view Suggestions(input: Input) {
  live offered = usual_mistakes(input).filter(name => not input.has_option(name))

  if not @offered.is_empty() {
    <div class="row" tabindex="-1">
      <span class="muted">"Often forgotten:"</span>
      for name in @offered {
        <button
          class="small"
          on.click={workspace.revise(feature => feature.add_options(input.id, [name], :rejected))}
        >
          <Icon name={icons.plus}/>
          {name}
        </button>
      }
    </div>
  }
}

fn usual_mistakes(input: Input) -> List<Text> {
  scale = input.scale else return ["nothing chosen", "one that no longer exists"]
  if scale.unit == "characters" { return ["only spaces", "control characters"] }
  ["blank", "not a number", if scale.places == 0 { "a fraction" } else { "too many decimals" }]
}
