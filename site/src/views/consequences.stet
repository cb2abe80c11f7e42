// What the rules and conditions forbid that none of them says outright, which is how a wrong one
// shows.
import ../checklist { target_text, value_text }
import ../planning/plan { Plan }
import ../planning/progress { implied_pairs, unusable_values }

const most_shown = 6

pub view UnusableValues(plan: Plan) {
  <Warning
    class="unusable"
    lead="Is this right? Your {limits_of(plan)} leave no way at all to test:"
    texts={unusable_values(plan).map(value => value_text(value, plan.model))}
  />
}

pub view ImpliedPairs(plan: Plan) {
  <Warning
    class="implied"
    lead="Is this right? Taken together, your {limits_of(plan)} also rule out:"
    texts={implied_pairs(plan).map(pair => target_text(pair, plan.model))}
  />
}

fn limits_of(plan: Plan) -> Text {
  if plan.model.has_conditions() { "rules and conditions" } else { "rules" }
}

view Warning(lead: Str, texts: [Text], ...aside) {
  if not texts.is_empty() {
    <aside data-verdict="unknown" ...>
      <strong>{lead}</strong>
      <ul>
        for at, text in texts[..min(texts.size, most_shown)] key at { <li>{text}</li> }
        if texts.size > most_shown { <li>"and {texts.size - most_shown} more"</li> }
      </ul>
    </aside>
  }
}
