// The saved projects, and the one that the address has open. Every change goes through here.
import json { Json, RawJson }
import router
import storage
import extra/undo
import widgets/toasts
import ./describing/feature { Feature }
import ./describing/input { Input }
import ./describing/modeling { model_for }
import ./older_work { upgraded }
import ./project { Project }
import ./recording/filling
import ./recording/settings { Setting }
import ./timing { Minutes, Pace }

pub table Screen | label: Str {
  interview      | "Interview"
  checklist      | "Checklist"
  pairs          | "Pairs"
}

// `unreadable` has the text of whatever was saved and couldn't be read, until she deletes it.
data Saved { projects: Map<Int, Project> = Map(), next_id: Int = 1, unreadable: List<Text> = [] }
Saved is Json { is_saved = true }

// The same, with each project still to be read, so that one can't spoil the rest.
data Unread { projects: Map<Int, RawJson> = Map(), next_id: Int = 1, unreadable: List<Text> = [] }
Unread is Json

fn read_saved(text: Str) -> Saved? {
  var saved = decoded(text)
  for _, edit project in saved.projects { project = upgraded(project) }

  saved
}

fn decoded(text: Str) -> Saved {
  if json.try_decode<Saved>(text) is some(whole) { return whole }
  unread = json.try_decode<Unread>(text) else return Saved { unreadable: [text] }
  var saved = Saved { next_id: unread.next_id, unreadable: unread.unreadable }
  for id, raw in unread.projects {
    match json.try_decode<Project>(raw.text()) {
      some(project) => saved.projects[id] = project
      none => saved.unreadable.push(raw.text())
    }
  }

  saved
}

live store =
  storage.slot("projects", Saved {}, from_text: read_saved, on.outside_change: @history.clear())

var history = undo.History<Project>.new(max_steps: 200)

// Whether "If I stop now" is ticked. It's about this moment, so it isn't saved.
pub var is_stopping_now = false

pub live projects = @store.value.projects
pub live unreadable = @store.value.unreadable
pub live open_id = router.query("feature")?.to_int() else 0
pub live project: Project? = @projects.get(@open_id)
pub live screen = Screen.from_name(router.query("show") else "") else :interview
pub live can_undo = @history.can_undo()
pub live can_redo = @history.can_redo()

task forget_last_project {
  restart on @open_id

  @history.clear()
  @is_stopping_now = false
}

pub fn show(screen: Screen) { router.push("?feature={@open_id}&show={screen.name}") }

pub fn add(project: Project, first_screen: Screen = :interview) {
  id = @store.change(saved => {
    saved.projects[saved.next_id] = copy project
    saved.next_id += 1
    saved.next_id - 1
  })

  router.push("?feature={id}&show={first_screen.name}")
}

pub fn remove(id: Int) {
  @store.change(saved => saved.projects.retain((other, _) => other != id))
}

pub fn remove_unreadable(text: Str) {
  @store.change(saved => saved.unreadable.retain(other => other != text))
}

// Changes the open project, as one step to undo. If the change fails, nothing is saved.
// With `extends_step`, it's undone along with the change before it.
pub fn change<E>(make_change: fn(edit Project) fails E, extends_step: Bool = false) fails E {
  // A tab that was asleep may not have heard of another's changes yet.
  @store.read_again()
  before = copy (@project else return)
  after = before.changed(make_change) else return
  save(after)
  if not (extends_step and @history.can_undo()) { @history.record(before) }
}

// An answer only makes sense beside those that were on the screen. If another tab has changed them,
// this brings the screen up to date, says so and returns true.
pub fn was_out_of_date() -> Bool {
  shown = copy @project?.feature
  @store.read_again()
  if @project?.feature == shown { return false }
  toasts.show("Another tab had changed the answers. Check them, and try again.", kind: :warning)
  true
}

// Changes an answer, and says so if that took a rule or a condition with it. It returns false, and
// changes nothing, if the screen was out of date. A form then keeps what she entered.
pub fn revise<E>(make_change: fn(edit Feature) fails E) -> ignorable Bool fails E {
  if was_out_of_date() { return false }
  rules_before = rule_count()
  lost_before = without_their_conditions()
  change(project => make_change(edit project.feature))
  if rule_count() < rules_before {
    lost = (rules_before - rule_count()).with_noun("rule", "rules")
    toasts.show("Removed {lost} that depended on it. Undo brings everything back.", kind: :warning)
  }

  for input in without_their_conditions() {
    if lost_before.any(it => it.id == input.id) { continue }
    toasts.show(
      "{input.name} has lost its condition, so no case sets it until you say when it applies.",
      kind: :warning,
    )
  }

  true
}

// She asked for this rule to go, so she isn't warned of it as she would be by `revise`.
pub fn remove_rule(id: Int) {
  if not was_out_of_date() { change(project => project.feature.remove_rule(id)) }
}

fn rule_count() -> Int { @project?.feature.rules.size else 0 }

fn without_their_conditions() -> List<Input> {
  @project?.feature.inputs_with_lost_conditions() else []
}

// Says what an input was in the earlier results that she was asked about, and in no others.
pub fn fill_in(picked: Setting) {
  asked_about = runs_missing(picked.input)
  if was_out_of_date() { return }
  if runs_missing(picked.input) != asked_about {
    toasts.show("Another tab had changed these results. Check them, and try again.", kind: :warning)
    return
  }

  var back = 0
  change(project => back = filling.fill_in(edit project, picked))
  if back == 0 {
    toasts.show("That's filled in, but it doesn't bring any result back.")
  } else {
    toasts.show(
      "{back.with_noun("result is", "results are")} back on the checklist.",
      kind: :success,
    )
  }
}

fn runs_missing(input: Int) -> List<List<Setting>> {
  open = @project else return []
  model = model_for(open.feature)
  open.results.filter(it => filling.is_missing(it, input, model)).map(it => it.settings)
}

pub fn undo_step() {
  @store.read_again()
  var restored = copy (@project else return)
  if @history.undo(edit restored) { restore(restored) }
}

pub fn redo_step() {
  @store.read_again()
  var restored = copy (@project else return)
  if @history.redo(edit restored) { restore(restored) }
}

// The time is for trying out what-ifs, so a change to it isn't a step to undo.
pub fn set_time(minutes: Minutes, minutes_per_case: Pace) {
  @is_stopping_now = false
  @store.read_again()
  if @project is some(project) { save(Project { ..project, minutes, minutes_per_case }) }
}

pub fn set_stopping_now(is_ticked: Bool) { @is_stopping_now = is_ticked }

// Has the planner build around every result. She didn't ask for this, so it isn't a step to undo.
pub fn keep_all_results() {
  @store.read_again()
  var after = copy (@project else return)
  after.keep_all_results()
  save(after)
}

fn restore(version: Project) {
  now = copy (@project else return)
  save(Project { ..version, minutes: now.minutes, minutes_per_case: now.minutes_per_case })
}

fn save(project: Project) {
  id = @open_id
  @store.change(saved => saved.projects[id] = copy project)
}
