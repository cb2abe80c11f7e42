import ./amounts { Misread }

fn range(id: Int, low: Amount, high: Amount) -> Range {
  Range { span: Span { low, high }, part: Part { id, name: "", verdict: :accepted } }
}

fn gaps_in(ranges: Ranges, scale: Scale = Scale {}) -> List<Text> {
  ranges.gaps().map(gap => gap.describe(scale))
}

test "gaps are found below, between and above the ranges, but not between ones that touch" {
  var ranges = Ranges()
  expect gaps_in(ranges) == ["any number"]
  for added in [range(1, 20, 99), range(2, 1, 9), range(3, 100, 100), range(4, 102, 110)] {
    ranges.put(added)
  }

  expect gaps_in(ranges) == ["0 or less", "10 to 19", "101", "111 or more"]
}

test "ranges that share even one number are refused, but a range may move over its own place" {
  var ranges = Ranges()
  ranges.put(range(1, 1, 10))
  expect ranges.put(range(2, 10, 20)) fails Overlap { .. }
  ranges.put(range(1, 5, endless))
  expect gaps_in(ranges) == ["4 or less"]
}

test "finer steps open gaps, and coarser ones are refused if an end would move" {
  (whole, cents) = (Scale {}, Scale { places: 2 })
  var ranges = Ranges()
  ranges.put(range(1, -endless, 9))
  ranges.put(range(2, 10, endless))
  expect gaps_in(ranges.rescaled(whole, cents), cents) == ["9.01 to 9.99"]
  expect ranges.rescaled(cents, whole) fails Misread.too_fine
}

test "saved ranges that overlap aren't read" {
  text = json.encode([range(1, 1, 5), range(2, 5, 9)])
  expect json.try_decode<Ranges>("\{\"all\":{text}}") is none
  expect json.try_decode<Ranges>("\{\"all\":{text.replace("\"low\":5", "\"low\":6")}}") is not none
}

test "finer steps keep every range where it was, and can be taken back" (ends: List<(i16, u8)>) {
  (tenths, thousandths) = (Scale { places: 1 }, Scale { places: 3 })
  var ranges = Ranges()
  for id, (low, width) in ends {
    ranges.put(range(id, if width == 255 { -endless } else { low }, Int(low) + width)) catch _ {
      continue
    }
  }

  finer = ranges.rescaled(tenths, thousandths)
  expect finer.all.map(it => (it.part, Int(it.span.high)))
    == ranges.all.map(it => (it.part, it.span.high * 100))
  expect finer.rescaled(thousandths, tenths) == ranges
}
