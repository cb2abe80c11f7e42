// "What can it be?" and "What should it reject?"
import icons { Icon }
import unicode
import widgets/toasts
import ../conversation
import ../describing/input { Input }
import ../describing/options { enter_options, objections }
import ../describing/part { Verdict }
import ../describing/typed_values { ValuesDraft }
import ../workspace
import ./question_card { MoveOn, Problem, QuestionCard }
import ./values_field { ValuesField }

pub view AskOptions(input: Input) {
  <QuestionCard
    eyebrow={input.name}
    title="What can {input.name} be?"
    hint="List the options that should work. Where several are handled by the same code, one can stand for them all."
  >
    <OptionsForm key={input.id} input={input} verdict={:accepted} label="Options that work"/>
  </QuestionCard>
}

pub view AskRejects(input: Input) {
  title = if input.scale is none {
    "Is there any {input.name} that should be rejected?"
  } else {
    "What else might someone enter for {input.name}?"
  }

  <QuestionCard
    eyebrow={input.name}
    title={title}
    hint="Each invalid value gets a case of its own in which everything else is valid, so that one failure can't hide another."
  >
    <OptionsForm key={input.id} input={input} verdict={:rejected} label="Values to reject"/>
  </QuestionCard>
}

// Why values were last refused. It shows under the field until she enters or removes another.
// It's unseen if it came up as she left the field, or as the question went. Then it also stops
// "That's all of them" once, or else a notice repeats it when the question goes.
type Refusal = nothing | seen(Text) | unseen(Text)

fn Refusal.message(self) -> Text? {
  match self {
    :nothing => none
    :seen(text) | :unseen(text) => text
  }
}

// Its buttons leave the focus in the field and take in the draft themselves. If leaving the field
// did that, a new chip or a message could move a button away halfway through a click.
view OptionsForm(input: Input, verdict: Verdict, label: Str) {
  var draft = ValuesDraft {}
  var refusal = Refusal.nothing
  var was_stopped = false
  live names = input.names_with(verdict)

  // Takes in the draft. That stays in the field only if the screen was out of date.
  fn enter(is_leaving: Bool = false) {
    if @draft == ValuesDraft {} { return }
    (typed, asked) = (copy @draft, copy conversation.question)
    var reasons = List<Text>()
    is_saved = workspace.revise(it => reasons = enter_options(edit it, input.id, verdict, typed))
    if is_saved {
      @draft = ValuesDraft {}
      @refusal = if reasons.is_empty() { :nothing } else { :seen(reasons.join(" ")) }
    }

    may_miss_it = is_leaving or (is_saved and conversation.question != asked)
    if may_miss_it and @refusal is :seen(text) { @refusal = :unseen(text) }
  }

  // The browser's Back button takes the question away without leaving the field.
  fn tell_what_was_lost() {
    var notices = List<Text>()
    if @refusal is :unseen(text) { notices.push(text) }
    if not @draft.text.is_blank() and @draft.correcting != @draft.text {
      notices.push("“{@draft.text}” was still in the field, so it wasn't added.")
      notices.append(objections(input, @draft.values(), verdict))
    }

    if not notices.is_empty() {
      toasts.show(notices.join(" "), kind: :warning, duration: 15s)
    }
  }

  task watch_for_leaving {
    on_exit(() => tell_what_was_lost())
    await until false
  }

  fn remove(name: Str) {
    id = input.options.first_where(option => option.name == name)?.id else return
    @refusal = :nothing
    enter()
    workspace.revise(feature => feature.remove_part(id))
  }

  fn add_suggested(name: Text) {
    enter()
    workspace.revise(feature => feature.add_options(input.id, [name], :rejected))
  }

  fn finish() {
    enter(is_leaving: true)
    if @refusal is :unseen(text) {
      @refusal = :seen(text)
      return
    }

    if @draft != ValuesDraft {} { return }
    if verdict == :rejected { return conversation.settle(:rejects(input.id)) }
    @was_stopped = workspace.project?.feature.input(input.id)?.is_ready() != true
    if not @was_stopped { conversation.settle(:values(input.id)) }
  }

  <div class="stack options" data-verdict={verdict.name}>
    <ValuesField
      label={label}
      names={@names}
      draft={edit @draft}
      on.enter={enter()}
      on.leave={enter(is_leaving: true)}
      on.remove={remove(value)}
    />
    <Problem message={@refusal.message()}/>
  </div>
  if verdict == :rejected {
    <Suggestions input={input} on.pick={add_suggested(value)}/>
  }
  if @was_stopped and not input.is_ready() {
    <Problem message="Give at least one option that works."/>
  }
  <MoveOn
    label={
      if verdict == :rejected and @names.is_empty() {
        "Nothing to reject"
      } else {
        "That's all of them"
      }
    }
    on.click={finish()}
    on.mousedown={event.prevent_default()}
  />
}

view Suggestions(input: Input, on.pick: Text) {
  // She needs no reminder of "blank" if she has listed "Blank".
  live offered = usual_mistakes(input).filter(name => {
    not input.options.any(option => unicode.equals_no_case(option.name, name))
  })

  if not @offered.is_empty() {
    <div class="row" tabindex="-1">
      <span class="muted">"Often forgotten:"</span>
      for name in @offered {
        <button class="small" on.click={on.pick(name)} on.mousedown={event.prevent_default()}>
          <Icon name={icons.plus}/>
          {name}
        </button>
      }
    </div>
  }
}

fn usual_mistakes(input: Input) -> List<Text> {
  scale = input.scale else return ["nothing chosen", "one that no longer exists"]
  if scale.unit == "characters" { return ["only spaces", "control characters"] }
  ["blank", "not a number", if scale.places == 0 { "a fraction" } else { "too many decimals" }]
}
