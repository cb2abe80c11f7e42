// What the interview shows once it has nothing left to ask.
import ../describing/feature { Feature }
import ../planner
import ../planning/plan { Plan }
import ../workspace
import ./question_card { MoveOn, QuestionCard }

// Above this, the exact number of combinations tells a person nothing more.
const most_counted = 1_000_000_000_000

pub view WrapUp(feature: Feature) {
  <QuestionCard
    eyebrow="No more questions"
    takes_focus={true}
    title="That's enough to test {feature.name}."
    hint="If you learn something new while testing, change it in the notes. The cases that you've run will be kept wherever they still make sense."
  >
    <div aria-busy={planner.is_busy}>
      if planner.plan is some(plan) { <Figures plan={plan}/> }
    </div>
    <MoveOn label="See the checklist" on.click={workspace.show(:checklist)}/>
  </QuestionCard>
}

view Figures(plan: Plan) {
  covered = plan.entries.count(entry => entry.target.is_pair() and entry.status is :covered(_))

  <dl class="stats">
    <div><dt>"Combinations, before rules"</dt><dd>{combinations(plan)}</dd></div>
    <div><dt>"Pairs covered"</dt><dd>{covered.with_commas()}</dd></div>
    <div><dt>"Cases to run"</dt><dd>{plan.cases.size}</dd></div>
  </dl>
}

fn combinations(plan: Plan) -> Text {
  var product = 1
  for factor in plan.model.factors {
    product *= factor.values.count(value => value.is_valid)
    if product > most_counted { return "over a trillion" }
  }

  product.with_commas()
}
