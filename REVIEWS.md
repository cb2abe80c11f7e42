# Reviews

## 2027-01-09, at be1c04f

I tried the built page in Chromium, with real clicks and keys:

- Filling in earlier results: with two new inputs, a double click, conditions that come and go, a
  change of step, Undo and a reload.
- 60 generated features with rules, conditions and rejected values, each compared with a list of all
  its combinations, before and after filling in an input. The cases, coverage, questions and marks
  all agreed.
- Large features: 195 by 150 options, 60 switches, 20 inputs of 10 values, and 30 inputs with 40
  rules and 12 conditions. Each was planned in under 2 s, and notes could still be typed.
- Odd names and notes in the Markdown, the CSV and a saved file; a file opened twice and one cut
  short; correcting an option; and two tabs.

### Bugs

**1. Filling in can put an older Pass over a newer Fail.**

1. Start a feature with Method (Bank, Card) and Verified (yes or no). Pass Bank with Verified: Yes.
2. Make Verified apply only when Method is Card. Fail the Bank case, with the note "money sent twice".
3. Change Verified to "It always applies". The checklist asks "What was Verified in 1 earlier
   result?" Pick Yes.

Bank with Verified: Yes should be failed. That's its latest run, README.md says that the newer mark
stands, and the ticket says that results come back with their marks.

The page shows it as passed, and the tally is "1 passed · 0 failed · 3 to go". The Markdown has
"Passed. (Earlier result: Failed. money sent twice)". So the failure survives only in a note, which
calls it the earlier run, and a case that's now broken is reported as working.

It also happens if she runs a case while an input has lost its condition, then gives the condition
again and fills the input in. The wrong mark is still there after a reload.

**2. A value to reject that's refused can vanish without a word.** This one is minor.

1. Add a number, Quantity, which is accepted from 1 up and can't be entered otherwise.
2. Under "Values to reject", enter `blank`. Then type `1000000` and, without pressing Enter, click
   "That's all of them".

The page should stay on the question and say that a number belongs in a range. A value that's left in
the field otherwise counts, and after Enter a refused one gets its message.

It goes on to "What else can vary?" with no message. The checklist has no error case for 1000000 and
no open question about it. The same happens to `save10` where `SAVE10` is an accepted option.

### For the owner to decide

- **Results don't count if the picked number's range has wording.** In Pay, pass five cases and fail
  one. Add Quantity, 1 to 9, with "full price" under "What happens there", and pick 1. All six come
  back as "Check again", and the tally is "0 passed · 0 failed · 9 to go". README.md says so, but the
  ticket says that they count, and the form invites such wording.
- **Options that differ only in case are taken for one.** `Mb, MB, kB` gives Mb and kB, with no
  message, so MB is in no case or pair. Nor can `mb` be rejected while `Mb` is accepted. README.md
  doesn't mention this.
- **The forecast says 100% while an input is left out.** Add a number to Pay and give it no range.
  The panel says "Every possible value and pair is tried", though the input is an open question.
- **A pair can be "Impossible" and be in an error case.** Give C one accepted value, c1, and a
  rejected one, and rule out a1 with b1 and c1. The Markdown lists a1 + b1 as impossible, and case 4
  asks for a1 and b1 with the rejected value. If a1 and b1 really can't meet, she can't run that case.
- **Undo is the only way back from a wrong pick or a removed input, and it's easily lost.** A reload
  clears it, and so does a mark in another tab, even on a different feature. Results that had a
  removed input don't come back if she adds it again and fills it in.
