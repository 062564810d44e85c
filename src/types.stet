// Reads a types file, which says which types a question's forms count as.
import csv
import ./answers
import ./names { Names }
import ./survey { Mistake }

pub const headings: List<Text> = ["question", "form", "type"]

// One of the file's rows, without its forms.
data Row { line: Int, types: List<Text> }

// The maps give the number of a form's row, so that a row's types are kept once however many forms
// it has. Questions are named as the index spells them.
pub type Types {
  rows: List<Row> = [],
  for_one: Map<Text, Map<Text, Size>> = Map(),  // by question, and then by form
  for_all: Map<Text, Size> = Map(),
  first_rows: Map<Text, Size> = Map(),  // whatever their question
}

// `questions` has the names of the index's questions.
pub fn parse(questions: [Text], text: Str) -> Types fails Mistake {
  numbers = Names(questions)
  var reader = after_header(text), types = Types {}
  while reader.next() catch e { fail Mistake.of(e) } {
    line = reader.line
    [name, form_cell, type_cell] = reader.row
      else fail Mistake { line, message: "expected a question, a form and a type" }
    var question: Str? = none
    if not name.is_empty() {
      number = numbers.find(name)
        else fail Mistake { line, message: "there's no question \"{name}\"" }
      question = questions[number]
    }

    forms = answers.forms_in(form_cell)
    if forms.is_empty() { fail Mistake { line, message: "the row has no form" } }
    types.add(question, forms, Row { line, types: answers.forms_in(type_cell) })
  }

  types
}

fn after_header(text: Str) -> csv.Reader fails Mistake {
  separator = survey.separator_for(text, headings) catch _ { fail wrong_header(text) }
  var reader = csv.reader(text, separator)
  _ = reader.next() catch e { fail Mistake.of(e) }
  if reader.row != headings { fail wrong_header(text) }
  reader
}

fn wrong_header(text: Str) -> Mistake {
  blank_lines = text.trim_prefix("\u{feff}").lines().find_where(line => not line.is_empty()) else 0
  Mistake { line: blank_lines + 1, message: "expected the CSV header {headings.join(",")}" }
}

// Without a question, the row is for every question.
fn Types.add(edit self, question: Str?, forms: [Text], take row: Row) fails Mistake {
  for form in forms {
    earlier = if question is some(name) { @row_for(name, form) } else { @first_rows.get(form) }
    if earlier is some(number) {
      fail Mistake {
        line: row.line,
        message: "line {@rows[number].line} already covers \"{form}\"",
      }
    }
  }

  number = @rows.size
  @rows.push(row)
  edit covered = if question is some(name) { @for_one.get_or_insert(name, Map()) } else { @for_all }
  for form in forms {
    covered[form] = number
    _ = @first_rows.get_or_insert(form, number)
  }
}

fn Types.row_for(self, question: Str, form: Str) -> Size? {
  @for_one.get(question)?.get(form) else @for_all.get(form)
}

// Returns the types of an answer with these forms. There are none if its forms count as nothing.
pub fn Types.of(self, question: Str, forms: [Text]) -> List<Text> {
  var found = Set<Text>(), used_rows = Set<Size>()
  for form in forms {
    if @row_for(question, form) is some(number) {
      if used_rows.add(number) { found.extend(@rows[number].types) }
    } else {
      found.add(form)
    }
  }

  found.keys()
}

// Returns the cell with each form replaced by its types.
pub fn Types.regroup(self, question: Str, cell: Str) -> Text {
  @of(question, answers.forms_in(cell)).join("|")
}

// Returns the forms that each wanted type gathers, out of these and in their order.
pub fn Types.gather(self, question: Str, forms: [Text], wanted: [Text]) -> Map<Text, List<Text>> {
  var found = Map.of(wanted, name => (name, List<Text>()))

  // A row may have very many types, so they're sifted once, and not for each of its forms.
  sifted = @rows.map(row => row.types.filter(name => found.has(name)))
  for form in forms {
    if @row_for(question, form) is some(number) {
      for name in sifted[number] { found.get_or_insert(name, []).push(form) }
    } else if edit found.get(form) is some(gathered) {
      gathered.push(form)
    }
  }

  found
}
