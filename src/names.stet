// Finds a village or a question by its name, whatever differences the user can't see.
import unicode
import ./csv_file { Mistake }
import ./spelling

// Two names are the same if their keys are.
pub fn key(name: Str) -> Text { spelling.normalize(name) }

// The user named something that the index doesn't have.
pub data Unknown { message: Text }

pub type Kind = village | question

pub type Names { kind: Kind, numbers: Map<Text, Size> }

// An index from an earlier version may have two names with one key. So an exact match comes first,
// and then one that differs only in how its accents are encoded.
pub fn Names.new(kind: Kind, all: [Text]) -> Names {
  var numbers = Map<Text, Size>()
  for number, name in all { numbers[key(name)] = number }
  for number, name in all { numbers[unicode.nfc(name)] = number }
  for number, name in all { numbers[name] = number }
  Names { kind, numbers }
}

// Returns the name's place in the list.
pub fn Names.find(self, name: Str) -> Size fails Unknown {
  number = @numbers.get(name) else @numbers.get(unicode.nfc(name)) else @numbers.get(key(name))
  number else fail Unknown { message: "there's no {@kind.name} \"{name}\"" }
}

// The same, for a name that's on this line of a file.
pub fn Names.find_on_line(self, name: Str, line: Int) -> Size fails Mistake {
  @find(name) catch unknown { fail Mistake { line, message: unknown.message } }
}
