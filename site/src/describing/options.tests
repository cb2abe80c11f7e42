table Word | text: Str {
  lower    | "mb"
  mixed    | "Mb"
  upper    | "MB"
  accented | "\u{e9}"
  combined | "e\u{301}"
  padded   | " mb"
  number   | "1,000"
  blank    | " "
}

data Entry { words: (Word, Word, Word), is_accepted: Bool, corrected: u8? }

test "each value that's entered is kept as it's written, or she's told why not" (
  is_number: Bool,
  entries: List<Entry>,
) {
  var feature = Feature("Any")
  id = feature.add_input("Unit", if is_number { :number } else { :choice })
  for entry in entries {
    verdict: Verdict = if entry.is_accepted and not is_number { :accepted } else { :rejected }
    values = [entry.words.0, entry.words.1, entry.words.2].map(word => Text(word.text))
    before = copy feature.inputs[0].options
    own = feature.inputs[0].names_with(verdict)
    draft = ValuesDraft {
      text: values.map(value => "\"{value}\"").join(", "),
      correcting: if entry.corrected is some(at) { own.get(at % 4) } else { none },
    }

    reasons = enter_options(edit feature, id, verdict, draft)
    options = feature.inputs[0].options
    for value in values {
      is_refused = value == " "
        or (is_number and value == "1,000")
        or before.any(option => option.name == value and option.verdict != verdict)
      kept = options.count(option => option.name == value and option.verdict == verdict)
      expect kept == if is_refused { 0 } else { 1 }
      expect is_refused
        == reasons.any(reason => reason.starts_with("{value} ") or reason.starts_with("“{value}”"))
    }

    expect before.all(option => options.has(option) or draft.correcting == option.name)
  }
}
