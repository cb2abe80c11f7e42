// The values to pick a combination from, and a sentence that reads it back.
import ../describing/input { Input }
import ./part_toggles { PartToggles }

pub view Picker(inputs: [Input], edit chosen: List<Int>, on.change, children: view()) {
  fn toggle(id: Int) {
    if @chosen.has(id) { @chosen.retain(other => other != id) } else { @chosen.push(id) }
    on.change()
  }

  <div class="picker">
    for input in inputs {
      <div class="input-row">
        <strong>{input.name}</strong>
        <PartToggles input={input} pressed={@chosen} on.toggle={toggle(value)}/>
      </div>
    }
    <p class="sentence" role="status">children()</p>
  </div>
}
