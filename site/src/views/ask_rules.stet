// "Which combinations can't occur?"
import icons { Icon }
import unicode
import ../conversation
import ../describing/feature { Feature }
import ../describing/sentences { describe }
import ../planner
import ../workspace
import ./consequences { ImpliedPairs, UnusableValues }
import ./picker { Picker }
import ./question_card { MoveOn, Problem, QuestionCard }

pub view AskRules(feature: Feature) {
  var chosen = List<Int>()
  var reason = ""
  var problem: Text? = none
  live clauses = feature.clauses_of(@chosen)

  fn add() {
    (parts, why) = (copy @chosen, copy unicode.trim(@reason))
    if not workspace.revise(it => it.add_rule(parts, why)) { return }

    // With fewer clauses, `add_rule` has added nothing.
    if @clauses.size >= 2 {
      (@chosen, @reason, @problem) = ([], "", none)
    } else {
      @problem = "A combination needs values from at least two inputs."
    }
  }

  // A combination that's been picked and not added yet is added, and then she can see what follows.
  fn finish() {
    if @clauses.is_empty() { conversation.settle(:rules) } else { add() }
  }

  <QuestionCard
    eyebrow="Impossible combinations"
    takes_focus={true}
    title="Which combinations can't occur?"
    hint="Pick values that can never be used together, such as a way to pay that some country doesn't offer. No case will ask you to try them."
  >
    <form class="builder" on.submit={add()}>
      <Picker inputs={feature.inputs} chosen={edit @chosen} on.change={@problem = none}>
        "It never happens that "
        if not @clauses.is_empty() { <strong>{describe(@clauses, feature)}</strong> }
        {match @clauses.size {
          0 => "…"
          1 => " and …"
          else => "."
        }}
      </Picker>
      <div class="reason">
        <label>"Why not, if you know" <input value={edit @reason}/></label>
        <button><Icon name={icons.ban}/>"Rule it out"</button>
      </div>
      <Problem message={@problem}/>
    </form>
    if not feature.rules.is_empty() { <RuleList feature={feature}/> }
    if planner.plan is some(plan) {
      <UnusableValues plan={plan}/>
      <ImpliedPairs plan={plan}/>
    }
    <MoveOn label="Everything else can occur" on.click={finish()}/>
  </QuestionCard>
}

view RuleList(feature: Feature) {
  <ul class="list rules" tabindex="-1">
    for rule in feature.rules {
      sentence = describe(rule.clauses, feature)
      <li>
        <div><span>"Never: {sentence}"</span> <small>{rule.reason}</small></div>
        <button
          class="ghost icon small"
          aria-label="Allow: {sentence}"
          on.click={workspace.remove_rule(rule.id)}
        >
          <Icon name={icons.x}/>
        </button>
      </li>
    }
  </ul>
}
