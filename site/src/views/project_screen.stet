// The frame around an open project.
import icons { Icon }
import router
import unicode
import widgets/shortcuts
import widgets/tabs
import ../planner
import ../project { Project }
import ../workspace { Screen }
import ./checklist_screen { ChecklistScreen }
import ./export_menu { ExportMenu }
import ./interview_screen { InterviewScreen }
import ./pairs_screen { PairsScreen }
import ./with_plan { WithPlan }

type Step = undo | redo

const commands: List<shortcuts.Command<Step>> = [
  shortcuts.Command { id: :undo, label: "Undo", keys: "mod+z" },
  shortcuts.Command { id: :redo, label: "Redo", keys: "mod+shift+z" },
]

pub view ProjectScreen(project: Project) {
  var listener = shortcuts.Listener()

  <title>"{project.feature.name} · What Should We Test"</title>
  <div
    on.keydown={match @listener.press(event, commands) {
      some(:undo) => workspace.undo_step()
      some(:redo) => workspace.redo_step()
      none => {}
    }}
  >
    <Bar project={project}/>
    <main>
      <tabs.Panel id="screens">
        match workspace.screen {
          :interview => <InterviewScreen feature={project.feature}/>
          :checklist => <WithPlan>
            view body(plan) { <ChecklistScreen project={project} plan={plan}/> }
          </WithPlan>
          :pairs => <WithPlan>
            view body(plan) { <PairsScreen project={project} plan={plan}/> }
          </WithPlan>
        }
      </tabs.Panel>
    </main>
  </div>
}

view Bar(project: Project) {
  <header class="bar">
    <div class="name">
      <button class="ghost icon" aria-label="All features" on.click={router.push("?")}>
        <Icon name={icons.arrow_left}/>
      </button>
      <input aria-label="Feature's name" value={project.feature.name} on.change={rename(value)}/>
    </div>
    <tabs.Tabs
      id="screens"
      class="screens"
      aria-label="Screens"
      items={Screen.all}
      selected={workspace.screen}
      on.select={workspace.show(value)}
    >
      view label(screen) {
        {screen.label}
        if screen == :checklist and not planner.items.is_empty() {
          <span class="badge" aria-hidden="true">{planner.items.size}</span>
        }
      }
    </tabs.Tabs>
    <div class="tools">
      <button
        class="ghost icon"
        aria-label="Undo"
        disabled={not workspace.can_undo}
        on.click={workspace.undo_step()}
      >
        <Icon name={icons.undo_2}/>
      </button>
      <button
        class="ghost icon"
        aria-label="Redo"
        disabled={not workspace.can_redo}
        on.click={workspace.redo_step()}
      >
        <Icon name={icons.redo_2}/>
      </button>
      <ExportMenu project={project}/>
    </div>
  </header>
}

fn rename(name: Str) {
  if not name.is_blank() {
    workspace.revise(feature => feature.name = unicode.trim(name))
  }
}
