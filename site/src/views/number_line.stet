// A number's ranges and gaps from left to right, with a pin at each value that will be tested.
// It isn't to scale, since a range of one number matters as much as a range of a million.
import ../describing/amounts { Scale }
import ../describing/input { Input }
import ../describing/part { Part }
import ../describing/ranges { Span }

// A gap has no part.
data Stretch { span: Span, part: Part? }

fn stretches(input: Input) -> List<Stretch> {
  described = input.ranges.all.map(range => Stretch { span: range.span, part: range.part })
  gaps = input.gaps().map(span => Stretch { span, part: none })
  (described + gaps).sorted_by(stretch => stretch.span.low)
}

pub view NumberLine(input: Input, asked: Span? = none) {
  scale = input.scale else Scale {}

  <ol class="line" aria-label="The ranges of {input.name}">
    for stretch in stretches(input) key stretch.span.low {
      <li data-verdict={stretch.part?.verdict.name else "gap"} class.asked={asked == stretch.span}>
        <div class="band">
          <strong>{stretch.span.describe(scale)}</strong>
          <small>{caption(stretch.part)}</small>
        </div>
        if stretch.part is some(part) and part.is_testable() {
          <div class="pins">
            for amount in stretch.span.boundaries() {
              <span
                class="pin"
                class.low={amount == stretch.span.low}
                class.high={amount == stretch.span.high}
              >
                {scale.digits(amount)}
              </span>
            }
          </div>
        }
      </li>
    }
  </ol>
}

fn caption(described: Part?) -> Text {
  part = described else return "Not described"
  if part.name.is_empty() { part.verdict.label } else { part.name }
}
