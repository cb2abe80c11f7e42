// The checklist's questions about what an input was in the earlier results that are missing it.
import ../recording/filling { Blank }
import ../recording/settings { Setting }
import ../workspace

pub view BlanksNotice(blanks: [Blank], on.click) {
  <p class="blanks-notice" data-verdict="unknown">
    "Earlier results are missing {blanks.map(blank => blank.factor.name).join(" and ")}. "
    <button class="link" on.click={on.click()}>
      if blanks.size == 1 { "Say what it was" } else { "Say what they were" }
    </button>
  </p>
}

pub view AskBlank(blank: Blank) {
  factor = blank.factor

  <div class="blank card" role="group" aria-labelledby="blank-{factor.id}">
    <h3 id="blank-{factor.id}">
      "What was {factor.name} in {blank.count.with_noun("earlier result", "earlier results")}?"
    </h3>
    <div class="row">
      for value in factor.values key value.index {
        <button
          class="small"
          class.invalid={not value.is_valid}
          aria-label="{factor.name}: {value.text}"
          on.click={workspace.fill_in(Setting {
            input: factor.id,
            text: value.text,
            is_valid: value.is_valid,
          })}
        >
          {value.text}
        </button>
      }
    </div>
    if blank.count > 1 {
      <small class="muted">
        "One answer goes for all of them. If the runs differed, leave this unanswered."
      </small>
    }
  </div>
}
