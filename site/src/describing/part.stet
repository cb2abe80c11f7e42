// A part is one option of a choice, or one range of a number: a set of values that the feature
// treats alike.
import json { Json }

pub table Verdict | label: Str {
  accepted        | "Accepted"
  rejected        | "Rejected"
  unreachable     | "Can't be entered"
  unknown         | "Nobody knows"
}

pub Verdict is Json

// `name` is an option's text, or what a range does. `is_worry` marks a part that's likely to break.
pub data Part { key id: Int, name: Text, verdict: Verdict, is_worry: Bool = false }
pub Part is Json

// A case needs both a value that can be entered and an outcome to expect.
pub fn Part.is_testable(self) -> Bool { @verdict is :accepted | :rejected }
