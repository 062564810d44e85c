// Reads a types file, which says which types a question's forms count as.
import ./answers
import ./csv_file { Mistake }
import ./names { Names }

pub const headings: List<Text> = ["question", "form", "type"]

// One of the file's rows, without its forms.
type Row { line: Int, types: List<Text> }
  claim @types.all_distinct(name => name)

// The maps give the number of a form's row, so that a row's types are kept once however many forms
// it has. Questions are named as the index spells them.
pub type Types {
  rows: List<Row> = [],
  for_one: Map<Text, Map<Text, Size>> = Map(),  // by question, and then by form
  for_all: Map<Text, Size> = Map(),
  first_rows: Map<Text, Size> = Map(),  // whatever their question
}
  claim every form: Text {
    @first_rows.has(form)
      == (@for_all.has(form) or any _, covered in @for_one { covered.has(form) })
  }

// `questions` has the names of the index's questions.
pub fn parse(questions: [Text], text: Str) -> Types fails Mistake {
  numbers = Names(:question, questions)
  var reader = csv_file.open(text, headings, :exact), types = Types {}
  while csv_file.next_row(edit reader) {
    line = reader.line
    [name, form_cell, type_cell] = reader.row
      else fail Mistake { line, message: "expected a question, a form and a type" }
    var question: Str? = none
    if not name.is_empty() { question = questions[numbers.find_on_line(name, line)] }
    forms = answers.forms_in(form_cell)
    if forms.is_empty() { fail Mistake { line, message: "the row has no form" } }
    types.add(question, forms, Row { line, types: answers.forms_in(type_cell) })
  }

  types
}

// Without a question, the row is for every question.
fn Types.add(edit self, question: Str?, forms: [Text], take row: Row) fails Mistake {
  proved require forms.all_distinct(form => form)

  // It's refused just if an earlier row covers one of its forms for one of its questions.
  claim fails == any form in forms { (old self).is_covered(question, form) }

  // It covers just those forms for those questions, and no other row changes.
  claim if succeeds {
    @rows == old @rows + [old row] and @also_covers(old self, question, forms, (old @rows).size)
  }

  for form in forms {
    earlier = @earlier_row(question, form) else continue
    fail Mistake { line: row.line, message: "line {@rows[earlier].line} already covers \"{form}\"" }
  }

  number = @rows.size
  @rows.push(row)
  for at, form in forms {
    invariant @also_covers(old self, question, forms[..at], number)

    @cover(question, form, number)
  }
}

fn Types.earlier_row(self, question: Str?, form: Text) -> Size? {
  claim (result is not none) == @is_covered(question, form)

  if question is some(name) { @row_for(name, form) } else { @first_rows.get(form) }
}

fn Types.cover(edit self, question: Str?, form: Text, number: Size) {
  claim @rows == old @rows
  claim if not (old self).is_covered(question, form) {
    @also_covers(old self, question, [form], number)
  }

  edit covered = if question is some(name) { @for_one.get_or_insert(name, Map()) } else { @for_all }
  covered[form] = number
  _ = @first_rows.get_or_insert(form, number)
}

fn Types.row_for(self, question: Str, form: Str) -> Size? {
  @for_one.get(question)?.get(form) else @for_all.get(form)
}

// Returns the types of an answer with these forms. There are none if its forms count as nothing.
pub fn Types.of(self, question: Str, forms: [Text]) -> List<Text> {
  claim result.all_distinct(name => name)
  claim every name: Text {
    result.has(name) == any form in forms { @counts_as(question, form, name) }
  }

  // No types file can turn a gap into an answer.
  claim if forms.size == 0 { result.size == 0 }

  var found = Set<Text>(), used_rows = Set<Size>()
  for at, form in forms {
    invariant every name: Text {
      found.has(name) == any earlier in forms[..at] { @counts_as(question, earlier, name) }
    }

    invariant every number in used_rows {
      number < @rows.size and every name in @rows[number].types { found.has(name) }
    }

    if @row_for(question, form) is some(number) {
      if used_rows.add(number) { found.extend(@rows[number].types) }
    } else {
      found.add(form)
    }
  }

  found.keys()
}

// Returns the cell with each form replaced by its types.
pub fn Types.regroup(self, question: Str, cell: Str) -> Text {
  @of(question, answers.forms_in(cell)).join("|")
}

// Returns the forms that each wanted type gathers, out of these and in their order.
pub fn Types.gather(self, question: Str, forms: [Text], wanted: [Text]) -> Map<Text, List<Text>> {
  claim every name in wanted {
    result.get(name) == forms.filter(form => @counts_as(question, form, name))
  }

  var found = Map.of(wanted, name => (name, List<Text>()))

  // A row may have very many types, so they're sifted once, and not for each of its forms.
  sifted = @rows.map(row => row.types.filter(name => found.has(name)))
  for at, form in forms {
    invariant every name in wanted {
      found.get(name) == forms[..at].filter(each => @counts_as(question, each, name))
    }

    if @row_for(question, form) is some(number) {
      add_form(edit found, sifted[number], form)
    } else {
      add_form(edit found, [form], form)
    }
  }

  found
}

// Adds the form to the list of each of these types that has one.
fn add_form(edit found: Map<Text, List<Text>>, types: [Text], form: Text) {
  proved require types.all_distinct(name => name)

  claim every name, before in old found {
    found.get(name) is some(after)
      and after == if types.has(name) { before + [form] } else { before }
  }

  for at, name in types {
    invariant every other, before in old found {
      found.get(other) is some(after)
        and after == if types[..at].has(other) { before + [form] } else { before }
    }

    if edit found.get(name) is some(gathered) { gathered.push(form) }
  }
}

// The rest of this file is only for the proofs.

// A form counts as its row's types, or as itself if it has no row. No row is applied to those.
pub spec fn Types.counts_as(self, question: Str, form: Text, name: Text) -> Bool {
  number = @row_for(question, form) else return form == name
  @rows.get(number) is some(row) and row.types.has(name)
}

// Whether a row has this form for the question, or without one, for any question.
spec fn Types.is_covered(self, question: Str?, form: Text) -> Bool {
  any name: Text { is_for(question, name) and @row_for(name, form) is not none }
}

// Whether these forms now have the row with this number, and every other has the row that it had.
spec fn Types.also_covers(
  self,
  before: Types,
  question: Str?,
  forms: [Text],
  number: Size,
) -> Bool {
  every name: Text {
    every form: Text {
      if is_for(question, name) and forms.has(form) {
        @row_for(name, form) == number
      } else {
        @row_for(name, form) == before.row_for(name, form)
      }
    }
  }
}

// Whether a row with this question applies to the one that's named.
spec fn is_for(question: Str?, name: Text) -> Bool { question is none or question == name }
