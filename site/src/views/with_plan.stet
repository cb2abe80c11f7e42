// Draws what needs a plan, once there's one with something in it.
import ../planner
import ../planning/plan { Plan }
import ../workspace

// A plan that's out of date stays on the screen until the next is ready, but can't be ticked.
pub view WithPlan(body: view(Plan)) {
  <div class="planned" aria-busy={planner.is_busy} inert={planner.is_busy}>
    match planner.plan {
      none => <p class="empty">"Working out the cases…"</p>
      some(plan) if plan.entries.is_empty() => <div class="empty">
        <h2>"Nothing to test yet"</h2>
        <p>"Describe something that can vary, and its cases will appear here."</p>
        <button class="primary" on.click={workspace.show(:interview)}>"Go to the interview"</button>
      </div>
      some(plan) => body(plan)
    }
  </div>
}
