// Which question is on the screen.
import ./describing/feature { Topic }
import ./describing/interview { Question, next_question }
import ./workspace

// A question that the person has gone back to.
var revisited: Question? = none

pub live question = if workspace.project is some(project) {
  next_question(project.feature, @revisited)
} else {
  none
}

task forget_question {
  restart on workspace.open_id

  @revisited = none
}

// A long question may have been scrolled through, and the next one should be read from its top.
task show_new_question {
  run while workspace.screen == :interview and workspace.project is not none
  restart on @question

  Window.scroll_to("question")
}

pub fn revisit(question: Question) {
  @revisited = question
  if workspace.screen != :interview { workspace.show(:interview) }
  Window.scroll_to("question")
}

pub fn move_on() { @revisited = none }

// The person has nothing more to say on this topic.
pub fn settle(topic: Topic) {
  workspace.revise(feature => feature.settle(topic))
  move_on()
}
