// A range as it's being typed, and what to say when it can't be used.
import unicode
import ./amounts { Amount, Misread, Scale, endless, max_digits, past_longest }
import ./part { Verdict }
import ./ranges { Range, Span }

// `id` is that of the range that's being changed, if any. An end that's blank means no end,
// except that a length starts at 0.
pub data RangeDraft {
  id: Int? = none,
  from: Text = "",
  to: Text = "",
  name: Text = "",
  verdict: Verdict = :accepted,
}

pub data Objection { message: Text }

pub const negative_length = "A length can't be negative."

pub fn draft_of(range: Range, scale: Scale) -> RangeDraft {
  RangeDraft {
    id: range.part.id,
    from: if range.span.has_floor() { scale.digits(range.span.low) } else { "" },
    to: if range.span.has_ceiling() { scale.digits(range.span.high) } else { "" },
    name: range.part.name,
    verdict: range.part.verdict,
  }
}

pub fn RangeDraft.is_blank(self) -> Bool {
  @id is none and @from.is_blank() and @to.is_blank() and @name.is_blank()
}

pub fn RangeDraft.span(self, scale: Scale, lowest: Amount) -> Span {
  claim if succeeds { result.low >= lowest }

  if @is_blank() {
    fail Objection { message: "Say where the range starts, or where it ends." }
  }

  low = read_end(@from, scale, if_blank: lowest, outermost: past_longest)
  high = read_end(@to, scale, if_blank: endless, outermost: -past_longest)
  if min(low, high) < lowest { fail Objection { message: negative_length } }

  if low > high {
    fail Objection { message: "The range ends before it starts." }
  }

  Span { low, high }
}

// `outermost` is too long for `Scale.read`, but a range that was once a gap can end there.
fn read_end(typed: Str, scale: Scale, if_blank: Amount, outermost: Amount) -> Amount {
  text = unicode.trim(typed)
  if text.is_empty() { return if_blank }
  if text == scale.digits(outermost) { return outermost }
  scale.read(text) catch misread { fail Objection { message: explain(misread, text, scale) } }
}

fn explain(misread: Misread, text: Str, scale: Scale) -> Text {
  match misread {
    :not_a_number => "“{text}” isn't a number. Use digits, with a point before any decimals."
    :too_fine => "{text} falls between steps of {scale.digits(1)}. Choose a smaller step above."
    :too_long => "{text} is too long. A number can have up to {max_digits} digits."
  }
}

pub fn overlap_message(span: Span, other: Range, scale: Scale) -> Text {
  if not span.overlaps(other.span) { panic("these don't overlap") }
  shared = Span { low: max(span.low, other.span.low), high: min(span.high, other.span.high) }
  "Which is it for {shared.describe(scale)}? That's already in the range {other.span.describe(scale)}, and a number can only behave one way. Move one of the ends."
}
