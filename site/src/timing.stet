// How much time she has, and how many cases that's enough for.

pub type Minutes = Int where 0 <= it <= 1_000_000, "Give a whole number of minutes."
pub type Pace = Int where 1 <= it <= 1000, "Give a whole number of minutes, from 1 to 1000."

pub fn cases_that_fit(minutes: Minutes, pace: Pace) -> Int {
  claim result * pace <= minutes < (result + 1) * pace

  minutes / pace
}

pub fn duration_text(minutes: Int) -> Text {
  if minutes < 60 { return "{minutes} min" }
  if minutes % 60 == 0 { "{minutes / 60} h" } else { "{minutes / 60} h {minutes % 60} min" }
}

expect [0, 59, 60, 135].map(duration_text) == ["0 min", "59 min", "1 h", "2 h 15 min"]
