import ./amounts { Places }
import ./part { Part }
import ./ranges { Ranges }

type Typable = Int where -99_999_999_999_999 <= it <= 99_999_999_999_999

test "any gap that's asked about becomes a range like those that she types" (
  drawn: Typable,
  places: Places,
) {
  amount = each(drawn, 99_999_999_999_999, -99_999_999_999_999)
  (scale, with_unit) = (Scale { places }, Scale { places, unit: "kg" })
  part = Part { id: 1, name: "", verdict: :accepted }
  typed = RangeDraft { from: scale.digits(amount), to: scale.digits(amount) }
  var ranges = Ranges()
  ranges.put(Range { span: typed.span(scale, -endless), part })
  for at, span in copy ranges.gaps() {
    ranges.put(Range { span, part: Part { ..part, id: at + 2 } })
  }

  expect ranges.all.size == 3 and ranges.rescaled(scale, with_unit) == ranges
  for range in ranges.all {
    expect draft_of(range, scale).span(scale, -endless) == range.span
    expect range.span.boundaries().all(end => with_unit.is_number(with_unit.show(end)))
  }
}

// Otherwise the gap beyond it would be longer again.
test "a range can't reach out to a number that's too long" {
  expect RangeDraft { to: "100000000000000" }.span(Scale {}, -endless) fails Objection { .. }
  expect RangeDraft { from: "-100000000000000" }.span(Scale {}, -endless) fails Objection { .. }
}
