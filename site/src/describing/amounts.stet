// Numbers are counted in an input's smallest steps, so 49.99 is 4999 where there are two decimal
// places. The value just past a boundary is then always one away, and nothing is ever rounded.
import json { Json }
import unicode

// This stands for "no end". It's well beyond anything that `Scale.read` accepts.
pub const endless = 1_000_000_000_000_000
pub const max_digits = 14

// One step past the longest number, where the gap above that starts.
pub const past_longest = 100_000_000_000_000

pub type Amount = Int where -endless <= it <= endless
pub type Places = Int where 0 <= it <= 3

pub data Scale { places: Places = 0, unit: Text = "" }
pub Scale is Json

pub type Misread = not_a_number | too_fine | too_long

// Commas are only taken between thousands, so that "1,5" and "0,250" aren't read as 15 and 250.
pub fn Scale.read(self, typed: Str) -> Amount {
  text = unicode.trim(typed).replace("−", "-")
  (whole, fraction) = (text.strip_prefix("-") else text).cut('.')
  var decimals: Text = fraction else ""
  digits = without_commas(whole) else fail Misread.not_a_number
  all_digits = digits + decimals
  if all_digits.is_empty() or not all_digits.bytes.all(byte => byte.is_digit()) {
    fail Misread.not_a_number
  }

  while decimals.size > @places and decimals.ends_with("0") { decimals.truncate(decimals.size - 1) }
  if decimals.size > @places { fail Misread.too_fine }
  steps = "0{digits}{decimals.pad_end(@places, fill: '0')}".to_int() else fail Misread.too_long
  if "{steps}".size > max_digits { fail Misread.too_long }
  if text.starts_with("-") { -steps } else { steps }
}

// Whether it's a number in these steps, with or without the unit.
pub fn Scale.is_number(self, typed: Str) -> Bool {
  bare: Text = if @is_currency() {
    typed.replace(@unit, "")
  } else if @unit == "characters" and typed == "1 character" {
    "1"
  } else {
    typed.strip_suffix(@unit) else typed
  }

  @can_read(bare) or @can_read(typed)
}

// The number in something that `show` wrote, whatever the step and the unit were then.
pub fn Scale.amount_in(self, shown: Str) -> Amount? {
  @read(digits_in(shown)) catch _ { return none }
}

// A number that was shown in this unit, as it's written in these steps. It's none for anything
// else.
pub fn Scale.respelled(self, shown: Str) -> Text? {
  was = Scale { ..self, places: try Places.of(digits_in(shown).cut('.').1?.size else 0) }
  if was.show(try was.amount_in(shown)) == shown { @show(try @amount_in(shown)) } else { none }
}

fn digits_in(shown: Str) -> Text {
  shown.cut(' ').0.bytes.filter(byte => byte is '0'..='9' | '.' | '-').utf8_lossy()
}

fn Scale.can_read(self, typed: Str) -> Bool {
  if [past_longest, -past_longest].any(end => @digits(end) == typed.trim()) { return true }
  _ = @read(typed) catch _ { return false }
  true
}

fn without_commas(whole: Str) -> Text? {
  groups = whole.split(',').list()
  is_grouped = 1 <= groups[0].size <= 3
    and not whole.starts_with("0")
    and groups[1..].all(group => group.size == 3)
  if groups.size > 1 and not is_grouped { return none }
  whole.replace(",", "")
}

// The number as it would be typed.
pub fn Scale.digits(self, amount: Amount) -> Text {
  sign = if amount < 0 { "-" } else { "" }
  if @places == 0 { return "{amount}" }
  one = 10.pow(@places)
  "{sign}{amount.abs() / one}.{(amount.abs() % one).zero_pad(@places)}"
}

// The number with its unit, as in "$49.99" or "8 characters".
pub fn Scale.show(self, amount: Amount) -> Text {
  digits = @digits(amount)
  if @is_currency() {
    return "{if amount < 0 { "-" } else { "" }}{@unit}{@digits(amount.abs())}"
  }

  match @unit {
    "" => digits
    "%" => "{digits}%"
    "characters" if digits == "1" => "1 character"
    else => "{digits} {@unit}"
  }
}

pub fn Scale.is_currency(self) -> Bool { @unit is "$" | "€" | "£" | "¥" | "₹" }
