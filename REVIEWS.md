# Reviews

## 2027-01-09, at be1c04f

I tried the built page in Chromium, with real clicks and keys:

- Filling in earlier results: with two new inputs, a double click, conditions that come and go, a
  change of step, Undo and a reload.
- 60 generated features with rules, conditions and rejected values, each compared with a list of all
  its combinations, before and after filling in an input. The cases, coverage, questions and marks
  all agreed.
- Large features: 195 by 150 options, 60 switches, 20 inputs of 10 values, and 30 inputs with 40
  rules and 12 conditions. Each was planned in under 2 s, and notes could still be typed.
- Odd names and notes in the Markdown, the CSV and a saved file; a file opened twice and one cut
  short; correcting an option; and two tabs.

### Bugs

**1. Filling in can put an older Pass over a newer Fail.**

1. Start a feature with Method (Bank, Card) and Verified (yes or no). Pass Bank with Verified: Yes.
2. Make Verified apply only when Method is Card. Fail the Bank case, with the note "money sent twice".
3. Change Verified to "It always applies". The checklist asks "What was Verified in 1 earlier
   result?" Pick Yes.

Bank with Verified: Yes should be failed. That's its latest run, README.md says that the newer mark
stands, and the ticket says that results come back with their marks.

The page shows it as passed, and the tally is "1 passed · 0 failed · 3 to go". The Markdown has
"Passed. (Earlier result: Failed. money sent twice)". So the failure survives only in a note, which
calls it the earlier run, and a case that's now broken is reported as working.

It also happens if she runs a case while an input has lost its condition, then gives the condition
again and fills the input in. The wrong mark is still there after a reload.

**2. A value to reject that's refused can vanish without a word.** This one is minor.

1. Add a number, Quantity, which is accepted from 1 up and can't be entered otherwise.
2. Under "Values to reject", enter `blank`. Then type `1000000` and, without pressing Enter, click
   "That's all of them".

The page should stay on the question and say that a number belongs in a range. A value that's left in
the field otherwise counts, and after Enter a refused one gets its message.

It goes on to "What else can vary?" with no message. The checklist has no error case for 1000000 and
no open question about it. The same happens to `save10` where `SAVE10` is an accepted option.

### For the owner to decide

- **Results don't count if the picked number's range has wording.** In Pay, pass five cases and fail
  one. Add Quantity, 1 to 9, with "full price" under "What happens there", and pick 1. All six come
  back as "Check again", and the tally is "0 passed · 0 failed · 9 to go". README.md says so, but the
  ticket says that they count, and the form invites such wording.
- **Options that differ only in case are taken for one.** `Mb, MB, kB` gives Mb and kB, with no
  message, so MB is in no case or pair. Nor can `mb` be rejected while `Mb` is accepted. README.md
  doesn't mention this.
- **The forecast says 100% while an input is left out.** Add a number to Pay and give it no range.
  The panel says "Every possible value and pair is tried", though the input is an open question.
- **A pair can be "Impossible" and be in an error case.** Give C one accepted value, c1, and a
  rejected one, and rule out a1 with b1 and c1. The Markdown lists a1 + b1 as impossible, and case 4
  asks for a1 and b1 with the rejected value. If a1 and b1 really can't meet, she can't run that case.
- **Undo is the only way back from a wrong pick or a removed input, and it's easily lost.** A reload
  clears it, and so does a mark in another tab, even on a different feature. Results that had a
  removed input don't come back if she adds it again and fills it in.

## 2027-01-09, at 9d1da65

A second look at the same code, in Chromium, where the review above didn't look. Its bugs are still
open. I tried:

- What the forms read: separators and quotes in options, decimal commas, 64-bit numbers, refused
  steps and times, removing a range while changing it, and double clicks in the interview.
- About 4,900 random clicks and entries, with no error in the console. The 38 features that they left
  gave the same checklist after a reload, and from a saved file.
- Full storage (the page says so, and can still save a file), one damaged feature among good ones,
  and files from older releases.
- The printout in gray, a phone's width, the search under Pairs, and the browser's Back button.
- 30 generated features with 10 to 16 inputs and 20 to 44 rules, none of which left a pair uncovered.
  With 183 results on 20 inputs, a note could still be typed, and filling in took under 2 s.

### Bugs

**1. A value with a semicolon is cut up, and the cases test the pieces.**

1. Add a choice, Comment, with the option `hello`.
2. Under "Values to reject", type `<script>alert(1);</script>` and press Enter.

There should be one error case, with that value. The field says "Press Enter after each one, or paste
a list with commas", and neither it nor README.md mentions semicolons.

There are two: "Should be rejected because Comment is `<script>alert(1)`" and "… is `</script>`". No
case has the value that she gave, and there's no warning. `Robert'); DROP TABLE users;--` becomes
three values, of which one is `--`. Double quotes keep a value whole, but then they're part of it on
the card.

**2. `0,250` is read as 250.** This one is minor.

1. Add a number, Weight, and set its smallest step to 0.001.
2. Add a range from `0,250` to `0,750`.

It should be refused with "Use digits, with a point before any decimals", as `0,25` is. Nobody writes
250 as 0,250, so that comma isn't between thousands.

It's taken with no message, as 250.000 to 750.000, and the cases test boundaries that are 1,000 times
too large. Someone who writes decimal commas can easily read those as the numbers that she meant.

### For the owner to decide

- **A comma splits an option even when it's typed.** `$1,000`, `$5,000` and `$10,000`, each followed
  by Enter, give the options $1, 000, $5 and $10. The hint only speaks of commas in a pasted list.
- **The forecast can count more cases than there's time for.** In the example, give 60 minutes in all
  and pass cases 7 to 12, which takes the hour. It says "6 of 21 cases, 1 h" and 91%, which is what 12
  cases try. "If I stop now" gives 61%. README.md gives the rule, but the page doesn't.
- **A failed case counts as trying all its pairs,** though one fault can hide the others. Fail every
  case in the example, and it says "Every possible value and pair is tried".
- **Giving a number its first unit takes its results off the list.** Mark Weight 1 and 9, and then
  type the unit kg. Both become earlier results, and no question offers to bring them back. The CSV
  has no earlier results, so it shows the failed case as "Not run", with no trace of the failure.
- **The CSV has no ' before `DEC25`, `MAR12` or `Jan 5`.** README.md promises one before any value that
  a spreadsheet would change, and `stet doc csv.Writer.for_people` says that MAR12 is read as a date.
  I had no spreadsheet to try it in.
- **A full list leaves out pairs with a worry,** as README.md says. With 20 by 20 options and four
  worries, such pairs head the 100 that are uncovered, while pairs with no worry get cases.
- **The printout names only eight of the things that are untested,** and doesn't say that the list
  goes on. The totals are printed above it.
