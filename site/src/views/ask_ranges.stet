// "Where does its behavior change?"
import icons { Icon }
import unicode
import ../conversation
import ../describing/amounts { Misread, Places, Scale }
import ../describing/feature { Feature, NegativeLength, NumberAmongOptions }
import ../describing/input { Input }
import ../describing/part { Verdict }
import ../describing/range_draft {
  Objection, RangeDraft, draft_of, negative_length, overlap_message,
}
import ../describing/ranges { Overlap, Range }
import ../workspace
import ./number_line { NumberLine }
import ./question_card { MoveOn, Problem, QuestionCard }

pub view AskRanges(input: Input, scale: Scale) {
  var draft = RangeDraft {}
  var problem: Text? = none

  fn start_on(next: RangeDraft) {
    (@draft, @problem) = (next, none)
    Window.focus("from")
  }

  // Returns false if the draft is still in the form.
  fn save_draft() -> Bool {
    typed = copy @draft
    is_saved = workspace.revise(it => put_draft(edit it, input, typed, scale)) catch objection {
      @problem = objection.message
      return false
    }

    if is_saved { (@draft, @problem) = (RangeDraft {}, none) }
    is_saved
  }

  // A range that's been typed and not added yet still counts. With none to save, she still stays
  // if another tab has changed the answers unseen.
  fn finish() {
    can_go_on = if @draft.is_blank() { not workspace.was_out_of_date() } else { save_draft() }
    if not can_go_on { return }
    if workspace.project?.feature.input(input.id)?.is_ready() else false {
      conversation.settle(:values(input.id))
    } else {
      @problem = "Give at least one range that's accepted."
    }
  }

  <QuestionCard
    eyebrow={input.name}
    title="Where does the behavior change with {input.name}?"
    hint="Describe each range that's treated differently. Both ends of each will be tested, and I'll ask about any gaps."
  >
    <ScaleFields input={input} scale={scale}/>
    <NumberLine input={input}/>
    if not input.ranges.all.is_empty() {
      <ul class="list" tabindex="-1">
        for range in input.ranges.all key range.part.id {
          <RangeRow range={range} scale={scale} on.revise={start_on(draft_of(range, scale))}/>
        }
      </ul>
    }
    <RangeForm
      draft={edit @draft}
      is_length={input.is_length == true}
      on.save={if save_draft() { Window.focus("from") }}
      on.cancel={start_on(RangeDraft {})}
    />
    <Problem message={@problem}/>
    <MoveOn label="That's all I know" on.click={finish()}/>
  </QuestionCard>
}

// Fails with an Objection, which says what's wrong with the draft.
fn put_draft(edit feature: Feature, input: Input, draft: RangeDraft, scale: Scale) {
  span = draft.span(scale, input.lowest())
  feature.put_range(
    input.id,
    draft.id,
    span,
    unicode.trim(draft.name),
    draft.verdict,
  ) catch refusal {
    message = match refusal {
      Overlap(overlap) => overlap_message(span, overlap.other, scale)
      NegativeLength(_) => negative_length
    }

    fail Objection { message }
  }
}

view ScaleFields(input: Input, scale: Scale) {
  var problem: Text? = none

  fn rescale(next: Scale) {
    @problem = none
    workspace.revise(feature => feature.rescale(input.id, next)) catch refusal {
      @problem = match refusal {
        Misread(_) => "Some of the ranges can't be written in steps of {next.digits(1)}."
        NumberAmongOptions(option) => "{option.name} would then belong in one of the ranges. Remove it from the values to reject first."
      }
    }
  }

  <div class="row scale">
    <label>
      "Smallest step"
      <select
        value={Int(scale.places)}
        on.change={rescale(Scale { ..scale, places: Places.of(value) else return })}
      >
        for places in 0..=3 {
          <option value={places}>{Scale { places }.digits(1)}</option>
        }
      </select>
    </label>
    <label>
      "Unit"
      <input
        placeholder="$, kg, days"
        value={scale.unit}
        on.change={rescale(Scale { ..scale, unit: unicode.trim(value) })}
      />
    </label>
  </div>
  <Problem message={@problem}/>
}

view RangeRow(range: Range, scale: Scale, on.revise) {
  label = range.span.describe(scale)

  <li class="range">
    <span class="tag" data-verdict={range.part.verdict.name}>{range.part.verdict.label}</span>
    <div><strong>{label}</strong> " " <span class="muted">{range.part.name}</span></div>
    <button class="ghost icon small" aria-label="Change {label}" on.click={on.revise()}>
      <Icon name={icons.pencil}/>
    </button>
    <button
      class="ghost icon small"
      aria-label="Remove {label}"
      on.click={workspace.revise(feature => feature.remove_part(range.part.id))}
    >
      <Icon name={icons.x}/>
    </button>
  </li>
}

view RangeForm(edit draft: RangeDraft, is_length: Bool, on.save, on.cancel) {
  <form class="range-form" on.submit={on.save()}>
    <label>
      "From"
      <input
        id="from"
        autofocus
        placeholder={if is_length { "0" } else { "no start" }}
        value={edit @draft.from}
      />
    </label>
    <label>"Up to and including" <input placeholder="no end" value={edit @draft.to}/></label>
    <label>
      "It's"
      <select value={edit @draft.verdict}>
        for verdict in Verdict.all {
          <option value={verdict.name}>{verdict.label}</option>
        }
      </select>
    </label>
    <label class="behavior">
      "What happens there"
      <input placeholder="e.g. shipping is free" value={edit @draft.name}/>
    </label>
    <div class="row">
      if @draft.id is none {
        <button><Icon name={icons.plus}/>"Add this range"</button>
      } else {
        <button>"Save"</button>
        <button type="button" class="ghost" on.click={on.cancel()}>"Cancel"</button>
      }
    </div>
  </form>
}
