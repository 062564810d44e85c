// Finds a village or a question by its name. An umlaut can be written as one character or as two,
// and the user can't see which the survey has.
import unicode

// Two names are the same if their keys are.
pub fn key(name: Str) -> Text { unicode.nfc(name) }

pub type Names { numbers: Map<Text, Size> }

// An index from an earlier version may have two names with one key, so an exact match comes first.
pub fn Names.new(all: [Text]) -> Names {
  var numbers = Map<Text, Size>()
  for number, name in all { numbers[key(name)] = number }
  for number, name in all { numbers[name] = number }
  Names { numbers }
}

// Returns the name's place in the list.
pub fn Names.find(self, name: Str) -> Size? { @numbers.get(name) else @numbers.get(key(name)) }
