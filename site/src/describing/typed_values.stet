// The one rule for reading options and values to reject, whether they're typed or pasted.
import unicode

const spaces = ascii_set(" ")

// A line break, a tab, or a comma with a space after it separates values. Double quotes around a
// whole value keep it just as it is, and any other loses the spaces at its ends.
pub fn values_in(typed: Str) -> List<Text> {
  var values = List<Text>(), at = 0
  while at < typed.size {
    start = typed.bytes.skip(at, spaces)
    if closing_quote(typed, start) is some(end) {
      values.push(typed[start + 1..end])
      at = end + 1
      continue
    }

    at = start
    while not ends_value(typed, at) { at += 1 }

    value = unicode.trim(typed[start..at])
    if not value.is_empty() { values.push(value) }
    at += 1
  }

  values
}

fn ends_value(typed: [u8], at: Int) -> Bool {
  typed[at..] is [] | ['\n' | '\r' | '\t', ..] | [',', ' ', ..]
}

// Where the value in quotes that starts here ends. It's none unless a whole one does start here.
fn closing_quote(typed: [u8], start: Int) -> Int? {
  if not typed[start..].starts_with(`"`) { return none }
  end_outside_quotations(typed, start) else end_after_lone_quote(typed, start)
}

// It ends at the first quote that comes before a separator, unless that closes a quotation inside
// it, as in JSON.
fn end_outside_quotations(typed: [u8], start: Int) -> Int? {
  var is_in_quotation = false
  for at in start + 1..typed.size {
    if typed[at] != '"' { continue }
    if is_before_separator(typed, at) and not is_in_quotation { return at }
    is_in_quotation = opens_quotation(typed, at, is_in_quotation)
  }

  none
}

// If no quote is left to end it, the first one inside may have had no partner, as in "a "b". Then
// quotations are ignored. But in "a" or "b" that one is the opening quote's partner.
fn end_after_lone_quote(typed: [u8], start: Int) -> Int? {
  first = start + 1 + try typed[start + 1..].find('"')
  if not is_at_word_start(typed, first) { return none }
  for at in first..typed.size {
    if typed[at] == '"' and is_before_separator(typed, at) { return at }
  }

  none
}

// A quotation opens at the start of a word. The next quote closes it, unless that comes between a
// space and a word, and so opens one afresh.
fn opens_quotation(typed: [u8], quote: Int, is_in_quotation: Bool) -> Bool {
  if is_before_separator(typed, quote) or typed[quote + 1] == ' ' { return false }
  if is_in_quotation { typed[quote - 1] == ' ' } else { is_at_word_start(typed, quote) }
}

fn is_before_separator(typed: [u8], quote: Int) -> Bool {
  ends_value(typed, typed.skip(quote + 1, spaces))
}

// The quote in 5" follows a digit, so it isn't.
fn is_at_word_start(typed: [u8], quote: Int) -> Bool {
  typed[quote - 1] is ' ' | '"' | '(' | '[' | '{' | ',' | ':' | '='
}

// What's in the field, and the value that it's a correction of, if any.
pub data ValuesDraft { text: Text = "", correcting: Text? = none }

// The value that's being corrected would be cut up or changed if it were read by the rule again.
pub fn ValuesDraft.is_kept_whole(self) -> Bool {
  @correcting is some(name) and values_in(name) != [name]
}

pub fn ValuesDraft.values(self) -> List<Text> {
  name = @correcting else return values_in(@text)
  if @text == name { return [name] }
  has_new_quotes = @text.starts_with(`"`) and @text.ends_with(`"`) and not name.starts_with(`"`)
  if not @is_kept_whole() or has_new_quotes or @text.is_blank() { return values_in(@text) }
  if name == unicode.trim(name) { [unicode.trim(@text)] } else { [@text] }
}
