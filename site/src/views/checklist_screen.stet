// The cases to run, in order.
import ../checklist { Item, earlier_results }
import ../conversation
import ../describing/feature { Feature }
import ../describing/interview { loose_ends, open_questions }
import ../forecast { forecast }
import ../planner
import ../planning/plan { Plan }
import ../project { Project }
import ../recording/filling { Blank, blanks_in }
import ../recording/results { Result }
import ../workspace
import ./ask_blanks { AskBlank, BlanksNotice }
import ./case_card { CaseCard }
import ./consequences { UnusableValues }
import ./stop_early { StopEarly }

pub view ChecklistScreen(project: Project, plan: Plan) {
  live passed = planner.items.filter(item => item.outcome == :passed).map(item => item.case)
  live outlook = forecast(plan, planner.items, planner.stop_after)
  live earlier = earlier_results(planner.items, project)
  live blanks = blanks_in(@earlier, planner.items, plan.model)

  <div class="two-columns">
    <div class="main-column">
      <Heading project={project} plan={plan}/>
      if not @blanks.is_empty() {
        <BlanksNotice blanks={@blanks} on.click={go_to_earlier_results()}/>
      }
      <UnusableValues plan={plan}/>
      <ol class="cases">
        for item in planner.items key item.case.values {
          if item.number == @outlook.stop_after + 1 {
            <li class="stop-line">
              "Stopping here leaves {@outlook.left.size.with_noun("value or pair", "values and pairs")} untested"
            </li>
          }
          <CaseCard item={item} model={plan.model} passed={@passed}/>
        }
      </ol>
      <LooseEnds project={project}/>
      if not @earlier.is_empty() {
        <EarlierResults results={@earlier} blanks={@blanks} feature={project.feature}/>
      }
    </div>
    if not plan.cases.is_empty() or not @outlook.left.is_empty() {
      <StopEarly project={project} model={plan.model} items={planner.items} forecast={@outlook}/>
    }
  </div>
}

view Heading(project: Project, plan: Plan) {
  errors = plan.cases.count(case => case.fault() is not none)
  questions = open_questions(project.feature).size

  <header>
    <h1>"{plan.cases.size.with_noun("case", "cases")} for {project.feature.name}"</h1>
    <p class="muted" id="makeup">
      "{(plan.cases.size - errors).with_noun("ordinary case", "ordinary cases")} and {errors.with_noun("error case", "error cases")}. "
      if project.kept_rows().is_empty() {
        "The ones that try the most risk come first."
      } else {
        "Those that you'd begun before your answers changed come first, and the rest follow by risk."
      }
    </p>
    <p class="tally" id="tally">{tally(planner.items)}</p>
  </header>
  if questions > 0 {
    <p class="unfinished" data-verdict="unknown">
      "The interview has {questions.with_noun("question", "questions")} left, so this list may change. "
      <button class="link" on.click={workspace.show(:interview)}>"Go on with it"</button>
    </p>
  }
}

fn tally(items: [Item]) -> Text {
  passed = items.count(item => item.outcome == :passed)
  failed = items.count(item => item.outcome == :failed)
  "{passed} passed · {failed} failed · {items.size - passed - failed} to go"
}

view LooseEnds(project: Project) {
  live ends = loose_ends(project.feature)

  if not @ends.is_empty() {
    <section class="loose-ends">
      <h2>"Open questions"</h2>
      <p class="muted">"No case covers these, since nobody has said what should happen."</p>
      <ul class="list">
        for at, end in @ends key at {
          <li>
            <span>{end.text}</span>
            <button
              class="small"
              aria-label="Answer: {end.text}"
              on.click={conversation.revisit(end.question)}
            >
              "Answer"
            </button>
          </li>
        }
      </ul>
    </section>
  }
}

fn go_to_earlier_results() {
  Window.focus("earlier-results")
  Window.scroll_to("earlier-results")
}

view EarlierResults(results: [Result], blanks: [Blank], feature: Feature) {
  <section class="earlier" id="earlier-results" tabindex="-1" aria-labelledby="earlier-title">
    <h2 id="earlier-title">"Earlier results"</h2>
    <p class="muted">
      "Your answers have changed since these, so they no longer count toward coverage."
    </p>
    for blank in blanks key blank.factor.id { <AskBlank blank={blank}/> }
    <ul class="list">
      for result in results key result.settings {
        <li>
          <div>
            <span>{result.summary(feature)}</span>
            <small>{result.note}</small>
          </div>
        </li>
      }
    </ul>
  </section>
}
