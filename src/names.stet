// Finds a village or a question by its name, whatever differences the user can't see.
import unicode
import ./spelling

// Two names are the same if their keys are.
pub fn key(name: Str) -> Text { spelling.normalize(name) }

pub type Names { numbers: Map<Text, Size> }

// An index from an earlier version may have two names with one key. So an exact match comes first,
// and then one that differs only in how its accents are encoded.
pub fn Names.new(all: [Text]) -> Names {
  var numbers = Map<Text, Size>()
  for number, name in all { numbers[key(name)] = number }
  for number, name in all { numbers[unicode.nfc(name)] = number }
  for number, name in all { numbers[name] = number }
  Names { numbers }
}

// Returns the name's place in the list.
pub fn Names.find(self, name: Str) -> Size? {
  @numbers.get(name) else @numbers.get(unicode.nfc(name)) else @numbers.get(key(name))
}
