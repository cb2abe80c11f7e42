// What the page does, shown on a small example beside the first screen's form.
import ../describing/amounts { endless }
import ../describing/input { Input }
import ../describing/feature { Feature }
import ../describing/part { Verdict }
import ../describing/ranges { Span }
import ./number_line { NumberLine }

const gap = Span { low: 10, high: 19 }

fn quantity() -> Input {
  var feature = Feature("Order")
  id = feature.add_input("Quantity", :number)
  ranges: List<(Span, Text, Verdict)> = [
    (Span { low: -endless, high: 0 }, "", :rejected),
    (Span { low: 1, high: 9 }, "full price", :accepted),
    (Span { low: 20, high: endless }, "bulk price", :accepted),
  ]
  for (span, name, verdict) in ranges {
    feature.put_range(id, none, span, name, verdict) catch _ { panic("these ranges are apart") }
  }

  feature.inputs[0]
}

pub view Preview() {
  <ol class="preview" aria-label="How it works">
    <li class="card">
      <p class="eyebrow">"1 · It finds what nobody said"</p>
      <h2>"What happens when Quantity is 10 to 19?"</h2>
      <NumberLine input={quantity()} asked={gap}/>
    </li>
    <li class="card">
      <p class="eyebrow">"2 · It packs the boundaries into cases"</p>
      <h2>"In the example, 432 combinations become 16 cases."</h2>
      <p class="muted">
        "Every possible pair still meets, and each invalid value gets one more case to itself."
      </p>
    </li>
    <li class="card">
      <p class="eyebrow">"3 · It tells you what's left"</p>
      <h2>"Stop when you have to."</h2>
      <p class="muted">"Say how long you have, and see just which values and pairs go untested."</p>
    </li>
  </ol>
}
