// The current question, with the notes so far beside it.
import ../conversation
import ../describing/feature { Feature }
import ../describing/interview { Question }
import ./ask_conditions { AskCondition, AskConditions }
import ./ask_gap { AskGap }
import ./ask_ranges { AskRanges }
import ./ask_risks { AskRisks }
import ./ask_rules { AskRules }
import ./notebook { Notebook }
import ./wrap_up { WrapUp }
import ./ask_inputs { AskInputs }
import ./ask_options { AskOptions, AskRejects }

pub view InterviewScreen(feature: Feature) {
  <div class="two-columns">
    <div id="question">
      if conversation.question is some(question) {
        <Ask key={question} feature={feature} question={question}/>
      } else {
        <WrapUp feature={feature}/>
      }
    </div>
    <Notebook feature={feature}/>
  </div>
}

view Ask(feature: Feature, question: Question) {
  match question {
    :about(:inputs) => <AskInputs feature={feature}/>
    :about(:values(id)) => if feature.input(id) is some(input) {
      if input.scale is some(scale) {
        <AskRanges input={input} scale={scale}/>
      } else {
        <AskOptions input={input}/>
      }
    }
    :gap(id, span) => if feature.input(id) is some(input) { <AskGap input={input} gap={span}/> }
    :about(:rejects(id)) => if feature.input(id) is some(input) { <AskRejects input={input}/> }
    :about(:conditions) => <AskConditions feature={feature}/>
    :condition(id) => if feature.input(id) is some(input) {
      // The picks start over if Undo or another tab changes the condition.
      <AskCondition key={feature.only_when(id)} feature={feature} input={input}/>
    }
    :about(:rules) => <AskRules feature={feature}/>
    :about(:risks) => <AskRisks feature={feature}/>
  }
}
