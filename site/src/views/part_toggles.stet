// One input's options and ranges, as a row of buttons that stay pressed.
import ../describing/input { Input }

pub view PartToggles(input: Input, pressed: [Int], on.toggle: Int) {
  <div class="toggles" role="group" aria-label={input.name}>
    for labeled in input.testable_parts() key labeled.part.id {
      <button
        type="button"
        class="plain toggle"
        data-verdict={labeled.part.verdict.name}
        aria-label="{input.name}: {labeled.label}"
        aria-pressed={pressed.has(labeled.part.id)}
        on.click={on.toggle(labeled.part.id)}
      >
        {labeled.label}
      </button>
    }
  </div>
}
