// The ranges of one number, and the gaps between them.
import json { Json }
import ./amounts { Amount, Scale, endless }
import ./part { Part }

// Both ends are included.
pub data Span { low: Amount, high: Amount } where low <= high
pub Span is Json

pub fn Span.has(self, amount: Int) -> Bool { @low <= amount <= @high }
pub fn Span.has_floor(self) -> Bool { @low > -endless }
pub fn Span.has_ceiling(self) -> Bool { @high < endless }
pub fn Span.overlaps(self, other: Span) -> Bool { @low <= other.high and other.low <= @high }

// The values to test, which are the span's ends. The values just outside it are the ends of its
// neighbors. A span that has no ends is tested at zero.
pub fn Span.boundaries(self) -> List<Amount> {
  claim if @low != -endless { result.has(@low) }
  claim if @high != endless { result.has(@high) }
  claim 1 <= result.size <= 2 and every amount in result { @low <= amount <= @high }

  if not @has_floor() {
    return [if @has_ceiling() { @high } else { 0 }]
  }

  if not @has_ceiling() or @low == @high { [@low] } else { [@low, @high] }
}

pub fn Span.describe(self, scale: Scale) -> Text {
  // In "8 to 64 characters", the unit is only said once.
  start = if scale.is_currency() { scale.show(@low) } else { scale.digits(@low) }
  match (@has_floor(), @has_ceiling()) {
    (false, false) => "any number"
    (false, true) => "{scale.show(@high)} or less"
    (true, false) => "{scale.show(@low)} or more"
    (true, true) => if @low == @high { scale.show(@low) } else { "{start} to {scale.show(@high)}" }
  }
}

pub data Range { span: Span, part: Part }
pub Range is Json

pub data Overlap { other: Range }

// They're in order, and no number is in two of them.
pub type Ranges { pub readonly all: List<Range> }
  // allow(slow-guard): Each range is typed in by hand, so there are few.
  claim every later in 0..@all.size {
    every earlier in 0..later { @all[earlier].span.high < @all[later].span.low }
  }

pub Ranges is Json

pub fn Ranges.new() -> Ranges { Ranges { all: [] } }

pub fn Ranges.has_distinct_ids(self) -> Bool {
  every later in 0..@all.size {
    every earlier in 0..later { @all[earlier].part.id != @all[later].part.id }
  }
}

// Adds the range, in place of any that has the same id.
pub fn Ranges.put(edit self, range: Range) {
  claim fails == any other in old @all {
    other.part.id != range.part.id
      and max(other.span.low, range.span.low) <= min(other.span.high, range.span.high)
  }

  claim if fails { identical(self, old self) } else { @all.has(range) }
  claim every other in old @all { other.part.id == range.part.id or @all.has(other) }
  claim if succeeds {
    every other in @all {
      other == range or (other.part.id != range.part.id and old @all.has(other))
    }
  }

  claim if (old self).has_distinct_ids() { @has_distinct_ids() }

  var others = @all.filter(other => other.part.id != range.part.id)
  if others.first_where(other => other.span.overlaps(range.span)) is some(other) {
    fail Overlap { other }
  }

  position = others.find_where(other => other.span.low > range.span.high) else others.size
  others.insert(position, range)
  @all = others
}

pub fn Ranges.remove(edit self, id: Int) { @all.retain(range => range.part.id != id) }

pub fn Ranges.toggle_worry(edit self, id: Int) {
  at = @all.find_where(range => range.part.id == id) else return
  @all[at].part.is_worry = not @all[at].part.is_worry
}

pub fn Ranges.at(self, amount: Int) -> Range? { @all.first_where(range => range.span.has(amount)) }

// The numbers that nobody has described, including those below and above all the ranges.
pub fn Ranges.gaps(self) -> List<Span> {
  claim every amount in -endless..=endless {
    (any gap in result { gap.has(amount) }) != (any range in @all { range.span.has(amount) })
  }

  var gaps = List<Span>(), next = -endless
  for at, range in @all {
    invariant next == if at == 0 { -endless } else { @all[at - 1].span.high + 1 }
    invariant every gap in gaps { gap.high < next }
    invariant every amount in -endless..next {
      (any gap in gaps { gap.has(amount) }) != (any other in @all { other.span.has(amount) })
    }

    if next < range.span.low { gaps.push(Span { low: next, high: range.span.low - 1 }) }
    next = range.span.high + 1
  }

  if next <= endless { gaps.push(Span { low: next, high: endless }) }
  gaps
}

// The same ranges in other steps. This fails if an end can't be written in those.
pub fn Ranges.rescaled(self, from: Scale, to: Scale) -> Ranges {
  claim if succeeds {
    result.has_distinct_ids() and every range in result.all {
      any before in @all { before.part == range.part }
    }
  }

  var rescaled = Ranges()
  for range in @all {
    span = Span {
      low: converted(range.span.low, from, to),
      high: converted(range.span.high, from, to),
    }

    rescaled.put(Range { ..range, span }) catch _ { panic("the ends keep their order") }
  }

  rescaled
}

fn converted(amount: Amount, from: Scale, to: Scale) -> Amount {
  if amount.abs() == endless or from.places == to.places { return amount }
  to.read(from.digits(amount))
}
