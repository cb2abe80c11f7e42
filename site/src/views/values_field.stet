// A field that shows its values as chips, which can be corrected and removed. It stands in for
// MultiSelect, which would cut a value up at every comma and semicolon.
import widgets/list_keys
import ../describing/typed_values { ValuesDraft, values_in }

const stops = ".values .chip-remove, .values input"

// `on.enter` and `on.leave` ask for the draft to be taken in and cleared. A click on a chip leaves
// the focus where it is, so that the chip stays put until the click is over.
pub view ValuesField(
  label: Str,
  names: [Text],
  edit draft: ValuesDraft,
  on.enter,
  on.leave,
  on.remove: Text,
) {
  live shown = names.filter(name => @draft.correcting != name)

  fn correct(name: Str) {
    on.enter()
    @draft = ValuesDraft { text: name, correcting: name }
    Window.focus("values")
    Window.place_caret("values", name)
  }

  fn remove(name: Str) {
    on.remove(name)
    Window.focus("values")
  }

  // A list is taken in at once, before the browser can drop its line breaks.
  fn insert(event: TextEvent) {
    is_list = event.text.has('\n')
      or event.text.has('\r')
      or (@draft.text.is_empty() and values_in(event.text).size > 1)
    if not is_list { return }
    event.prevent_default()
    (from, to) = event.selection else (@draft.text.size, @draft.text.size)
    @draft.text = "{@draft.text[..from]}{event.text}{@draft.text[to..]}"
    on.enter()
  }

  fn press_in_field(event: KeyEvent) {
    match event.key {
      "Enter" => on.enter()
      "Escape" if @draft.correcting is not none => @draft = ValuesDraft {}
      "Backspace" if @draft.text.is_empty() and not event.repeat => {
        if @draft.correcting is none {
          correct(copy (@shown.last() else return))
        } else {
          on.enter()
        }
      }
      "ArrowLeft" if @draft.text.is_empty() and not @shown.is_empty() =>
        Window.focus_match(stops, @shown.size - 1)
      else => return
    }

    event.prevent_default()
  }

  fn press_on_chip(event: KeyEvent, at: Size, name: Str) {
    match event.key {
      "Backspace" => correct(name)
      "Delete" => remove(name)
      else => {
        move = list_keys.move_for(event.key, :row) else return
        next = list_keys.item_after(move, at, @shown.size + 1, :stop, _ => true) else return
        Window.focus_match(stops, next)
      }
    }

    event.prevent_default()
  }

  <label for="values">{label}</label>
  <div
    class="multi-select values"
    on.mousedown={if event.target_is_self { event.prevent_default() }}
    on.click={if event.target_is_self { Window.focus("values") }}
  >
    for at, name in @shown key name {
      <span
        class="chip"
        on.keydown={press_on_chip(event, at, name)}
        on.mousedown={event.prevent_default()}
      >
        <button type="button" class="plain" tabindex="-1" on.click={correct(name)}>{name}</button>
        " "
        <button
          type="button"
          class="chip-remove"
          tabindex="-1"
          aria-label="Remove: {name}"
          on.click={remove(name)}
        >
          "×"
        </button>
      </span>
    }
    <input
      id="values"
      autofocus
      autocomplete="off"
      autocapitalize="off"
      aria-describedby="values-hint"
      value={edit @draft.text}
      on.keydown={press_in_field(event)}
      on.paste={insert(event)}
      on.drop={insert(event)}
      on.blur={on.leave()}
    />
    <span class="sr-only" role="status">
      if @draft.correcting is some(name) { "Editing: {name}" }
    </span>
  </div>
  <small id="values-hint" class="muted">
    if @draft.is_kept_whole() {
      "This stays one value while you correct it. Press Enter to keep it, or Escape to put it back."
    } else {
      "Press Enter after each one, or give a list. Only a line break, a tab, or a comma with a space after it separates values. Double quotes around a whole value keep it in one piece, and aren't part of it."
    }
  </small>
}
