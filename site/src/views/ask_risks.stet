// "Where would a fault hurt most?"
import ../conversation
import ../describing/feature { Feature }
import ../describing/input { Input, Stakes }
import ../workspace
import ./part_toggles { PartToggles }
import ./question_card { MoveOn, QuestionCard }

pub view AskRisks(feature: Feature) {
  <QuestionCard
    eyebrow="Risk"
    takes_focus={true}
    title="Where would a bug hurt most?"
    hint="Say how much is at stake with each input, and press any value that worries you because it's new or has broken before. This sets the order of the checklist."
  >
    for input in feature.inputs { <RiskRow input={input}/> }
    <MoveOn label="That's about right" on.click={conversation.settle(:risks)}/>
  </QuestionCard>
}

view RiskRow(input: Input) {
  live worries = input.parts().filter(it => it.part.is_worry).map(it => it.part.id)

  fn set_stakes(stakes: Stakes) {
    workspace.revise(feature => feature.set_stakes(input.id, stakes))
  }

  fn toggle_worry(id: Int) { workspace.revise(feature => feature.toggle_worry(id)) }

  <div class="risk">
    <strong>{input.name}</strong>
    <div class="segmented" role="group" aria-label="Stakes of {input.name}">
      for stakes in Stakes.all {
        <button
          class="small"
          aria-label="{stakes.label} stakes for {input.name}"
          aria-pressed={input.stakes == stakes}
          on.click={set_stakes(stakes)}
        >
          {stakes.label}
        </button>
      }
    </div>
    <PartToggles input={input} pressed={@worries} on.toggle={toggle_worry(value)}/>
  </div>
}
