// What the rules forbid that none of them says outright, which is how a wrong rule shows.
import ../checklist { target_text, value_text }
import ../planning/plan { Plan }
import ../planning/progress { implied_pairs, unusable_values }

const most_shown = 6

pub view UnusableValues(plan: Plan) {
  <Warning
    class="unusable"
    lead="Is this right? Your rules leave no way at all to test:"
    texts={unusable_values(plan).map(value => value_text(value, plan.model))}
  />
}

pub view ImpliedPairs(plan: Plan) {
  <Warning
    class="implied"
    lead="Is this right? Taken together, your rules also rule out:"
    texts={implied_pairs(plan).map(pair => target_text(pair, plan.model))}
  />
}

view Warning(lead: Str, texts: [Text], ...aside) {
  if not texts.is_empty() {
    <aside data-verdict="unknown" ...>
      <strong>{lead}</strong>
      <ul>
        for at, text in texts[..min(texts.size, most_shown)] key at { <li>{text}</li> }
        if texts.size > most_shown { <li>"and {texts.size - most_shown} more"</li> }
      </ul>
    </aside>
  }
}
