// "What happens in between?"
import unicode
import widgets/toasts
import ../conversation
import ../describing/input { Input }
import ../describing/interview { neighbors, stretched }
import ../describing/part { Verdict }
import ../describing/ranges { Range, Span }
import ../workspace
import ./number_line { NumberLine }
import ./question_card { QuestionCard }

pub view AskGap(input: Input, gap: Span) {
  var behavior = ""

  fn put(id: Int?, span: Span, name: Str, verdict: Verdict) {
    workspace.revise(feature => feature.put_range(input.id, id, span, name, verdict)) catch _ {
      toasts.show("Those numbers have just been described in another tab.", kind: :warning)
    }
  }

  fn answer(verdict: Verdict) { put(none, gap, unicode.trim(@behavior), verdict) }

  fn stretch(range: Range) {
    put(range.part.id, stretched(range, gap), range.part.name, range.part.verdict)
  }

  <QuestionCard
    eyebrow="{input.name} · a gap"
    title="What happens when {input.name} is {input.describe(gap)}?"
    hint={why_ask(gap, input)}
  >
    <NumberLine input={input} asked={gap}/>
    <label>
      "What happens there, if you know"
      <input autofocus placeholder="e.g. it shows an error" value={edit @behavior}/>
    </label>
    <div class="answers">
      <Answer
        verdict={:rejected}
        title="It's rejected"
        detail="Each end gets an error case."
        on.click={answer(:rejected)}
      />
      <Answer
        verdict={:accepted}
        title="It works, in its own way"
        detail="Each end becomes a value to pair."
        on.click={answer(:accepted)}
      />
      for range in neighbors(input, gap) key range.part.id {
        <Answer
          verdict={range.part.verdict}
          title="The same as {input.describe(range.span)}"
          detail="That range becomes {input.describe(stretched(range, gap))}."
          on.click={stretch(range)}
        />
      }
      <Answer
        verdict={:unreachable}
        title="It can't be entered"
        detail="There's nothing to test."
        on.click={answer(:unreachable)}
      />
      <Answer
        verdict={:unknown}
        title="I don't know"
        detail="It's listed as an open question."
        on.click={answer(:unknown)}
      />
    </div>
    if gap.low < gap.high {
      <p>
        <button class="link" on.click={conversation.revisit(:about(:values(input.id)))}>
          "It changes partway through"
        </button>
      </p>
    }
  </QuestionCard>
}

fn why_ask(gap: Span, input: Input) -> Text {
  if gap.low == input.lowest() {
    return "Your ranges start above this. Someone will try going lower."
  }

  if not gap.has_ceiling() {
    return "Your ranges stop below this. Someone will try going higher."
  }

  "This falls between two of your ranges. If nobody described it, perhaps nobody built it."
}

view Answer(verdict: Verdict, title: Str, detail: Str, on.click) {
  <button
    class="plain answer"
    data-verdict={verdict.name}
    aria-label={title}
    aria-description={detail}
    on.click={on.click()}
  >
    <strong>{title}</strong>
    <small>{detail}</small>
  </button>
}
