// A label names a cheese, as "mature-42" does. The same label always gives the same tunnels.
import json { Json }

// A worm heads for a new place on each leg of its journey, before it makes for the outside.
pub table Ripeness | title: Str | legs: Size | slices: Size {
  mild             | "Mild"     | 3          | 6
  mature           | "Mature"   | 4          | 5
  pungent          | "Pungent"  | 5          | 5
}

pub Ripeness is Json

pub const last_number = 9999

pub type Number = Int where 1 <= it <= last_number

pub data Label { ripeness: Ripeness, number: Number }
pub Label is Json

pub fn Label.title(self) -> Text { "{@ripeness.title} No. {@number}" }

pub fn Label.code(self) -> Text { "{@ripeness.name}-{@number}" }

pub fn Label.parse(code: Str) -> Label? {
  (name, some(digits)) = code.cut('-') else return none
  Label { ripeness: try Ripeness.from_name(name), number: try Number.of(try digits.to_int()) }
}

pub proof fn a_link_names_its_cheese(label: Label) { claim Label.parse(label.code()) == label }

test "a label's code reads back" (label: Label) { expect Label.parse(label.code()) == label }

test "a mistyped code names no cheese" {
  expect Label.parse(each("", "mild", "mild-", "mild-0", "mild-10000", "blue-1", "mild--1")) is none
}
