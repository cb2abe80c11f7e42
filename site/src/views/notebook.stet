// The notes so far. Each one leads back to the question that it answers.
import icons { Icon }
import unicode
import widgets/dialog
import widgets/menus
import ../conversation
import ../describing/feature { Feature }
import ../describing/input { Input }
import ../describing/sentences { describe, when_it_applies }
import ../workspace
import ./question_card { Problem }

pub view Notebook(feature: Feature) {
  <aside class="notebook" aria-label="Notes" tabindex="-1">
    <header>
      <h2>"What varies"</h2>
      if not feature.inputs.is_empty() {
        <button class="link" on.click={conversation.revisit(:about(:risks))}>
          "Change the risks"
        </button>
      }
    </header>
    for input in feature.inputs { <InputNote feature={feature} input={input}/> }
    if feature.inputs.is_empty() {
      <p class="muted">"Your answers will collect here, and you can change any of them later."</p>
    } else {
      <p>
        <button class="link" on.click={conversation.revisit(:about(:inputs))}>
          "Add an input"
        </button>
      </p>
    }
    if feature.inputs.size >= 2 { <RuleNotes feature={feature}/> }
  </aside>
}

view InputNote(feature: Feature, input: Input) {
  var is_renaming = false

  <section class="note">
    <header>
      <h3>
        {input.name}
        if input.stakes != :medium { " " <small>"{input.stakes.name} stakes"</small> }
      </h3>
      <menus.Menu class="ghost icon small" aria-label="Change {input.name}">
        view label() { <Icon name={icons.ellipsis}/> }
        <menus.MenuItem on.click={conversation.revisit(:about(:values(input.id)))}>
          "Change its values"
        </menus.MenuItem>
        <menus.MenuItem on.click={conversation.revisit(:about(:rejects(input.id)))}>
          "Change what it rejects"
        </menus.MenuItem>
        if feature.inputs.size >= 2 {
          <menus.MenuItem on.click={conversation.revisit(:condition(input.id))}>
            "Change when it applies"
          </menus.MenuItem>
        }
        <menus.MenuItem on.click={@is_renaming = true}>"Rename"</menus.MenuItem>
        <menus.MenuItem on.click={workspace.revise(it => it.remove_input(input.id))}>
          "Remove"
        </menus.MenuItem>
      </menus.Menu>
    </header>
    if not feature.only_when(input.id).is_empty() {
      <button
        class="link condition"
        class.lost={feature.has_lost_condition(input.id)}
        on.click={conversation.revisit(:condition(input.id))}
      >
        {when_it_applies(input, feature)}
      </button>
    }
    <Tags input={input}/>
    if @is_renaming {
      <RenameDialog feature={feature} input={input} on.close={@is_renaming = false}/>
    }
  </section>
}

view Tags(input: Input) {
  <ul class="tags">
    for labeled in input.parts() key labeled.part.id {
      part = labeled.part
      <li class="tag" data-verdict={part.verdict.name} title={part.verdict.label}>
        match part.verdict {
          :accepted => {}
          :rejected => <Icon name={icons.x} aria-label="Rejected:"/>
          :unreachable => <Icon name={icons.ban} aria-label="Can't be entered:"/>
          :unknown => <Icon name={icons.circle_question_mark} aria-label="Nobody knows:"/>
        }
        {labeled.label}
        if part.is_worry { <Icon name={icons.flame} aria-label="A worry"/> }
      </li>
    }
    for gap in input.gaps() if not input.ranges.all.is_empty() key gap.low {
      <li>
        <button
          class="plain tag gap"
          data-verdict="gap"
          on.click={conversation.revisit(:gap(input.id, gap))}
        >
          "{input.describe(gap)}?"
        </button>
      </li>
    }
  </ul>
}

view RenameDialog(feature: Feature, input: Input, on.close) {
  var name = input.name
  var problem: Text? = none

  fn rename() {
    typed = copy unicode.trim(@name)
    @problem = feature.objection_to_name(typed, except: input.id)
    if @problem is not none { return }
    workspace.revise(it => it.rename_input(input.id, typed))
    on.close()
  }

  <dialog.Dialog aria-label="Rename {input.name}" on.close={on.close()}>
    <form on.submit={rename()}>
      <label>"New name" <input autofocus value={edit @name}/></label>
      <Problem message={@problem}/>
      <footer>
        <button type="button" on.click={on.close()}>"Cancel"</button>
        <button class="primary">"Save the name"</button>
      </footer>
    </form>
  </dialog.Dialog>
}

view RuleNotes(feature: Feature) {
  <header class="later">
    <h2>"What can't occur"</h2>
    <button class="link" on.click={conversation.revisit(:about(:rules))}>"Change the rules"</button>
  </header>
  if feature.rules.is_empty() { <p class="muted">"Nothing is ruled out."</p> }
  for rule in feature.rules {
    <p class="rule">{describe(rule.clauses, feature)} <small>{rule.reason}</small></p>
  }
}
