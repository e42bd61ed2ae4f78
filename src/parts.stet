// The words in which builds, bundles and rules are all written.
import json { Json }

// Names are printed, so none may be blank or hold a character that could rearrange the report.
pub type Name = Text where is_name(it), "must be a name, with no control characters"

fn is_name(text: Str) -> Bool {
  not text.is_blank() and not text.char_list().any(char => char.is_unsafe_to_print())
}

// What a part is set to: one of its options, or a whole number of its unit.
pub type Value = option(Text) | amount(i32)

pub Value is Json { tag = :untagged }

// A value for each of some parts. A build has one for every part.
pub type Choices = Map<Text, Value>

pub spec fn includes(whole: Choices, some_choices: Choices) -> Bool {
  every part, value in some_choices { whole.get(part) == value }
}

pub fn has_all(whole: Choices, wanted: Choices) -> Bool {
  claim result == includes(whole, wanted)

  wanted.all((part, value) => whole.get(part) == value)
}

// Both ends are included.
pub data Range is Json { min: i32, max: i32 } where min <= max, "min is above max"

pub fn Range.has(self, amount: i32) -> Bool { @min <= amount <= @max }

// The build with these choices made, and its other parts as they were.
pub fn overlay(build: Choices, choices: Choices) -> Choices {
  claim every part: Text { result.get(part) == (choices.get(part) else build.get(part)) }

  var changed = copy build
  for part, value in choices { changed[part] = value }
  changed
}
