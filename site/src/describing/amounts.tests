const cents = Scale { places: 2, unit: "$" }

test "numbers are read exactly, as people write them" {
  expect cents.read("49.99") == 4999 and cents.read(" 50 ") == 5000 and cents.read(".5") == 50
  expect cents.read("-0.01") == -1 and cents.read("1,000.10") == 100_010
  expect Scale {}.read("7.00") == 7
}

test "text that isn't plainly one number is refused" {
  typed = each("", "-", ".", "abc", "1,5", "1.2.3", "--1", "1e3", "1 2", "+-1", ",100")
  expect cents.read(typed) fails Misread.not_a_number
}

test "a number is refused and not rounded" {
  expect cents.read("0.005") fails Misread.too_fine
  expect cents.read("1000000000000") fails Misread.too_long
  expect cents.read("99999999999999999999999") fails Misread.too_long
}

type Typable = Int where -99_999_999_999_999 <= it <= 99_999_999_999_999

test "a number reads back as it's written" (amount: Typable, places: Places) {
  scale = Scale { places }
  expect scale.read(scale.digits(amount)) == amount
}

test "a unit changes nothing about the number that's shown" (amount: Typable, places: Places) {
  scale = Scale { places, unit: each("", "$", "€", "%", "kg") }
  expect scale.read(scale.show(amount).replace(scale.unit, "")) == amount
  expect Scale { places }.amount_in(scale.show(amount)) == amount
}

test "units go where people put them" {
  expect cents.show(-5) == "-$0.05"
  expect Scale { unit: "%" }.show(20) == "20%" and Scale { unit: "kg" }.show(3) == "3 kg"
  expect Scale { unit: "characters" }.show(1) == "1 character"
}

test "whatever is shown is known for a number" (amount: Typable, places: Places, unit: Text) {
  scale = Scale { places, unit: each(unit, "", "$", "%", "characters", "0") }
  expect scale.is_number(scale.show(amount)) and scale.is_number(scale.digits(amount))
}

expect ["blank", "$", "$0.005", "5 kg"].all(typed => not cents.is_number(typed))

test "a number is respelled for a new step, and never for a new unit" (
  whole: i32,
  from: Places,
  to: Places,
) {
  unit = each("", "$", "%", "characters", "0.5 l")
  shown = Scale { places: from, unit }.show(whole * 10.pow(from))
  expect Scale { places: to, unit }.respelled(shown)
    == Scale { places: to, unit }.show(whole * 10.pow(to))
  expect Scale { places: to, unit: each("€", "kg") }.respelled(shown) is none
}

expect ["blank", "$", "$0.005", "5", "$05"].all(shown => cents.respelled(shown) is none)
expect Scale { unit: "characters" }.respelled("1.0 characters") == "1 character"

test "a comma is only taken where the number would be written with one" (
  first: u16,
  others: List<u16>,
  places: Places,
) {
  head = Int(first % 1000).zero_pad(each(1, 2, 3))
  groups = others[..min(others.size, 2)].map(group => Int(group % 1000).zero_pad(each(2, 3)))
  typed = each("", "-") + ([head] + groups).join(",")
  number = typed.replace(",", "").to_int() else panic("it's all digits")
  if groups.is_empty() or typed == number.with_commas() {
    expect Scale { places }.read(typed) == number * 10.pow(places)
  } else {
    expect Scale { places }.read(typed) fails Misread.not_a_number
  }
}
