test values_in {
  ""                     => []
  " , \n\t"              => []
  " a ,  b, "            => ["a", "b"]
  "a,\nb,\tc,"           => ["a,", "b,", "c,"]
  "é, ü\r\n\r\nß"        => ["é", "ü", "ß"]
  `"a, b" , "c"`         => ["a, b", "c"]
  "\"a\tb\"\t\"c\nd\"\n" => ["a\tb", "c\nd"]
  `" a ", ""`            => [" a ", ""]
}

test "a quote that isn't around a whole value is an ordinary character" {
  for text in [`"`, `"a`, `a"`, `say "hi"`, `"a" b`, `"a" or "b"`, `"a","b"`, `" OR "1"="1`] {
    expect values_in(text) == [text]
  }

  expect values_in(`5", 7"`) == [`5"`, `7"`]
  expect values_in(`a "b, c" d`) == [`a "b`, `c" d`]
  expect values_in(`"a, b`) == [`"a`, "b"]
  expect values_in(`"Big" box, "Small"`) == [`"Big" box`, "Small"]
}

test "a value in quotes can have quotes of its own" {
  value = each(
    `5" wide, 7" tall`,
    `"hi"`,
    `a "b, c`,
    `" OR 1=1`,
    `say "hi", then go`,
    `{"a": "b", "c": ["", "d"]}`,
  )
  expect values_in("\"{value}\", \"{value}\"") == [value, value]
}

// Each text starts with the value's opening quote.
test closing_quote {
  `"a", "b"`, 0         => 2
  `"a "b", c", d`, 0    => 9
  `"a "b "c", d", e`, 0 => 12
  `"a "b", c`, 0        => 5
  `"5" wide", a`, 0     => 8
  `"a" or "b"`, 0       => none
  `"a, b`, 0            => none
}

test "any values come back from a list in which each is in quotes" (drawn: List<Text>) {
  values = drawn.map(value => value.replace(`"`, ""))
  expect values_in(values.map(value => "\"{value}\"").join(each(", ", "\t", "\n"))) == values
}

test "nothing is lost from any text but separators, spaces and quotes" (text: Text) {
  expect substance(values_in(text).join("")) == substance(text)
}

fn substance(text: Str) -> Text {
  var kept = ""
  for char in text.chars {
    if char is not ',' | '"' and unicode.trim("{char}") != "" { kept.push_char(char) }
  }

  kept
}

fn corrected(name: Str, text: Str) -> List<Text> { ValuesDraft { text, correcting: name }.values() }

// Older work can have any of these, and the second can't be written under the rule at all.
test "a correction doesn't split a value, whatever was saved" (drawn: Text) {
  name = each("Portland, OR", `5", 7"`, `"a, b"`, `"a"`, " a ", "a\tb", "a{drawn}a")
  expect corrected(name, name) == [name] and corrected(name, "{name}z") == ["{name}z"]
}

test corrected {
  "Cash", "Notes, Coins"             => ["Notes", "Coins"]
  "Cash", `"Cash, exact"`            => ["Cash, exact"]
  "Portland, OR", "Portland, ME "    => ["Portland, ME"]
  "Portland, OR", `"Portland, ME"`   => ["Portland, ME"]
  "Portland, OR", `"Portland", "OR"` => ["Portland", "OR"]
  "Portland, OR", " "                => []
}
