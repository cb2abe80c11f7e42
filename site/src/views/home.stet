// The first screen, which starts an interview or reopens one.
import browser
import icons { Icon }
import unicode
import uploads
import widgets/dialog
import widgets/toasts
import ../project_file { read_project }
import ../describing/example { checkout }
import ../describing/feature { Feature }
import ../project { Project }
import ../workspace
import ./preview { Preview }

pub view Home() {
  <title>"What Should We Test"</title>
  <main class="home">
    <section class="pitch">
      <p class="eyebrow">"What Should We Test"</p>
      <h1>"One afternoon. No spec. " <em>"Start with the cases that matter."</em></h1>
      <p class="lead">
        "Answer a few questions about a feature. You'll get a short checklist in which every possible pair of values meets, with the riskiest cases first."
      </p>
      <StartForm/>
    </section>
    <Preview/>
    if not workspace.projects.is_empty() { <SavedProjects/> }
    if not workspace.unreadable.is_empty() { <UnreadableWork/> }
  </main>
}

view StartForm() {
  var name = ""

  fn start() {
    if @name.is_blank() { return }
    workspace.add(Project { feature: Feature(unicode.trim(@name)) })
  }

  <form class="start" on.submit={start()}>
    <label>
      "What are you testing?"
      <input required autofocus placeholder="e.g. The sign-up form" value={edit @name}/>
    </label>
    <button class="primary">"Start the interview" <Icon name={icons.arrow_right}/></button>
  </form>
  <p class="row">
    <button
      class="link"
      on.click={workspace.add(
        Project { feature: checkout(), minutes: 120 },
        first_screen: :checklist,
      )}
    >
      "See a finished example"
    </button>
    <uploads.FileButton
      class="link"
      accept=".json"
      on.files={for file in value { open_file(file) }}
    >
      "Open a saved file"
    </uploads.FileButton>
  </p>
}

action open_file(file: File) {
  queue if running

  if read_project(await Files.read_text(file) else "") is some(project) {
    workspace.add(project, first_screen: :checklist)
  } else {
    toasts.show("That isn't a file that this page saved, or it's been damaged.", kind: :error)
  }
}

view SavedProjects() {
  <section class="saved">
    <h2>"Saved in this browser"</h2>
    <ul class="list" tabindex="-1">
      for id, project in workspace.projects {
        name = project.feature.name
        <li>
          <div>
            <a href="?feature={id}">{name}</a>
            <small>{summary(project)}</small>
          </div>
          <button class="ghost icon" aria-label="Delete {name}" on.click={delete(id, name)}>
            <Icon name={icons.trash_2}/>
          </button>
        </li>
      }
    </ul>
  </section>
}

fn summary(project: Project) -> Text {
  inputs = project.feature.inputs.size.with_noun("input", "inputs")
  "{inputs}, {project.run_count().with_noun("case", "cases")} run"
}

view UnreadableWork() {
  <section class="unreadable">
    <h2>"Some saved work couldn't be read"</h2>
    <ul class="list" tabindex="-1">
      for at, text in workspace.unreadable key at {
        name = "unreadable work {at + 1}"
        <li>
          <div>
            <span>"Unreadable work {at + 1}"</span>
            <small>"It's damaged, or was saved by another version of this page."</small>
          </div>
          <button
            class="small"
            aria-label="Download {name}"
            on.click={Files.download(File([text], "{name}.json"))}
          >
            "Download"
          </button>
          <button
            class="ghost icon"
            aria-label="Delete {name}"
            on.click={delete_unreadable(text, name)}
          >
            <Icon name={icons.trash_2}/>
          </button>
        </li>
      }
    </ul>
  </section>
}

action delete(id: Int, name: Text) {
  skip if running

  if await confirm_deleting("“{name}”") { workspace.remove(id) }
}

action delete_unreadable(text: Text, name: Text) {
  skip if running

  if await confirm_deleting(name) { workspace.remove_unreadable(text) }
}

fn confirm_deleting(what: Str) -> Bool {
  detail = "Its answers and results will be gone for good."
  await dialog.confirm("Delete {what}?", detail: detail, accept: "Delete", is_destructive: true)
}
