// The one rule for reading options and values to reject, whether they're typed or pasted.
import unicode

const spaces = ascii_set(" ")

// A line break, a tab, or a comma with a space after it separates values. Double quotes around a
// whole value keep it just as it is, and any other loses the spaces at its ends.
pub fn values_in(typed: Str) -> List<Text> {
  var values = List<Text>(), at = 0
  while at < typed.size {
    start = typed.bytes.skip(at, spaces)
    if closing_quote(typed, start) is some(end) {
      values.push(typed[start + 1..end])
      at = end + 1
      continue
    }

    at = start
    while not ends_value(typed, at) { at += 1 }

    value = unicode.trim(typed[start..at])
    if not value.is_empty() { values.push(value) }
    at += 1
  }

  values
}

fn ends_value(typed: [u8], at: Int) -> Bool {
  typed[at..] is [] | ['\n' | '\r' | '\t', ..] | [',', ' ', ..]
}

// It's none unless a whole value in quotes starts there. A quotation inside the value doesn't end
// it, so that a piece of JSON can be kept whole.
fn closing_quote(typed: [u8], start: Int) -> Int? {
  if not typed[start..].starts_with(`"`) { return none }
  var quotes = List<Int>(), is_in_quotation = false
  for at in start + 1..typed.size {
    if typed[at] != '"' { continue }
    if not is_in_quotation and can_close(typed, at) { return at }
    can_start = if is_in_quotation { typed[at - 1] == ' ' } else { can_open(typed, at) }
    is_in_quotation = can_start and not can_close(typed, at) and typed[at + 1] != ' '
    quotes.push(at)
  }

  // In "a "b" the second quote has no partner, while in "a" or "b" it's the first one's.
  if can_open(typed, try quotes.first()) {
    quotes.first_where(at => can_close(typed, at))
  } else {
    none
  }
}

fn can_close(typed: [u8], quote: Int) -> Bool { ends_value(typed, typed.skip(quote + 1, spaces)) }

// The quote in 5" follows a digit, so it opens nothing.
fn can_open(typed: [u8], quote: Int) -> Bool {
  typed[quote - 1] is ' ' | '"' | '(' | '[' | '{' | ',' | ':' | '='
}

// What's in the field, and the value that it's a correction of, if any.
pub data ValuesDraft { text: Text = "", correcting: Text? = none }

// The value that's being corrected would be cut up or changed if it were read by the rule again.
pub fn ValuesDraft.is_kept_whole(self) -> Bool {
  @correcting is some(name) and values_in(name) != [name]
}

pub fn ValuesDraft.values(self) -> List<Text> {
  name = @correcting else return values_in(@text)
  if @text == name { return [name] }
  has_new_quotes = @text.starts_with(`"`) and @text.ends_with(`"`) and not name.starts_with(`"`)
  if not @is_kept_whole() or has_new_quotes or @text.is_blank() { return values_in(@text) }
  if name == unicode.trim(name) { [unicode.trim(@text)] } else { [@text] }
}
