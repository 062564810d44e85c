// Reads a survey: a CSV file with a row for each village and a column for each question.
import csv
import ./csv_file { Mistake, line_breaks }
import ./names
import ./runs { AnswerId }

const village_headings: List<Text> = ["village", "latitude", "longitude"]
const any_separator = ascii_set(",;\t")

// The coordinates are kept as they were written, so that they read back exactly too.
pub data Village { name: Text, latitude: Latitude, longitude: Longitude }

type Latitude = Text where is_degrees(it, 90.0)
type Longitude = Text where is_degrees(it, 180.0)

// `answers` has the question's distinct cells, and `cells` says which of them each village gave.
pub data Column { question: Text, answers: List<Text>, cells: List<AnswerId> }
  where every cell in cells { cell < answers.size }

pub data Survey { villages: List<Village>, columns: List<Column> }
  where every column in columns { column.cells.size == villages.size }

fn is_degrees(text: Str, limit: F64) -> Bool {
  text.to_float() is some(degrees) and degrees.abs() <= limit
}

pub fn parse(text: Str) -> Survey fails Mistake {
  var reader = csv_file.open(text, village_headings, :may_have_more)
  questions = copy reader.row[village_headings.size..]
  check_questions(questions, reader.line)

  var villages = List<Village>(), seen = Set<Text>()
  var drafts = List.filled(questions.size, Draft {}), batch = Batch {}
  while csv_file.next_row(edit reader) {
    // Rows that a stray quote has joined may also have the wrong number of cells. So this comes
    // before `parse_village`, which would blame that and hide the cause.
    check_quotes(reader.row, questions.size, reader.line)
    village = parse_village(reader.row, questions.size, reader.line)
    if not seen.add(names.key(village.name)) {
      fail Mistake { line: reader.line, message: "there's already a village \"{village.name}\"" }
    }

    villages.push(village)
    batch.add_row(reader.row[village_headings.size..])
    if batch.row_count == batch_rows { batch.move_to(edit drafts) }
  }

  batch.move_to(edit drafts)
  if villages.is_empty() {
    fail Mistake { line: 1, message: "the survey has no villages" }
  }

  columns = List.filled_by(questions.size, at => {
    Column { question: questions[at], answers: drafts[at].ids.keys(), cells: drafts[at].cells }
  })

  Survey { villages, columns }
}

// A column that's being read.
type Draft { ids: Map<Text, AnswerId> = Map(), cells: List<AnswerId> = [] }

// The cells of some rows, end to end. Numbering one row at a time would miss the cache at every
// question's map, so a batch is numbered a column at a time.
type Batch { text: Text = "", starts: List<Size> = [0], row_count: Size = 0 }

const batch_rows = 64

fn Batch.add_row(edit self, cells: [Text]) {
  for cell in cells {
    @text.add(cell)
    @starts.push(@text.size)
  }

  @row_count += 1
}

fn Batch.move_to(edit self, edit drafts: [Draft]) {
  width = drafts.size
  drafts.parallel_each((question, edit draft) => {
    for row in 0..@row_count {
      at = row * width + question
      next_id = u32(draft.ids.size)
      draft.cells.push(draft.ids.get_or_insert(@text[@starts[at]..@starts[at + 1]], next_id))
    }
  })

  @text.clear()
  @starts.truncate(1)
  @row_count = 0
}

fn check_questions(questions: [Text], line: Int) {
  if questions.is_empty() {
    fail Mistake { line, message: "the survey has no questions" }
  }

  var seen = Set<Text>()
  for question in questions {
    if names.key(question).is_blank() { fail Mistake { line, message: "a question has no name" } }
    if not seen.add(names.key(question)) {
      fail Mistake { line, message: "there's already a question \"{question}\"" }
    }
  }
}

// Two ditto marks in one column are valid CSV for a cell that runs from one row into a later one.
fn check_quotes(row: [Text], question_count: Int, line: Int) {
  header_separators = village_headings.size + question_count - 1
  for cell in row.slice(village_headings.size, row.size) else [] {
    // A shorter cell has no room for that many separators and a line break. Nearly every cell is
    // that short, so this saves searching them.
    if cell.size <= header_separators or cell.find_in(line_breaks) is none { continue }
    if cell.bytes.count(byte => any_separator.has(byte)) >= header_separators {
      fail Mistake {
        line,
        message: "a stray quote may have joined rows, since an answer has a line break and a whole row's separators",
      }
    }
  }
}

fn parse_village(row: [Text], question_count: Int, line: Int) -> Village {
  expected = village_headings.size + question_count
  if row.size != expected {
    fail Mistake { line, message: "expected {expected} cells, but found {row.size}" }
  }

  if names.key(row[0]).is_blank() { fail Mistake { line, message: "the village has no name" } }
  latitude = Latitude.of(row[1])
    else fail Mistake { line, message: "the latitude \"{row[1]}\" isn't a number from -90 to 90" }
  longitude = Longitude.of(row[2]) else fail Mistake {
    line,
    message: "the longitude \"{row[2]}\" isn't a number from -180 to 180",
  }

  Village { name: row[0], latitude, longitude }
}

// Writes the survey in the form that `parse` reads.
pub fn Survey.to_csv(self) -> Text {
  var writer = csv.Writer.for_programs(',', line_ending: :lf)
  writer.write_row(village_headings + @columns.map(column => column.question))
  for row, village in @villages {
    writer.write_cell(village.name)
    writer.write_cell(village.latitude)
    writer.write_cell(village.longitude)
    for column in @columns { writer.write_cell(column.answers[column.cells[row]]) }
    writer.end_row()
  }

  writer.take_text()
}

// The rest of this file is only for the proofs.

// The total number of runs, with the villages in this order.
pub spec fn Survey.runs_in_order(self, rows: [Int]) -> Int {
  @columns.sum(column => column.runs_in_order(rows))
}

pub spec fn Column.runs_in_order(self, rows: [Int]) -> Int {
  runs.runs_in(rows.map(row => @answer_of(row)))
}

// The number of questions on which two rows have different cells.
pub spec fn Survey.differences(self, a: Int, b: Int) -> Int {
  @columns.count(column => column.answer_of(a) != column.answer_of(b))
}

pub spec fn Column.answer_of(self, row: Int) -> AnswerId { @cells.get(row) else 0 }

// The first village starts a run in each question, and each later one starts another wherever it
// differs from the one before it.
pub proof fn Survey.last_row_adds_runs(self, rows: [Int]) {
  require rows.size > 0

  claim @runs_in_order(rows)
    == if rows.size == 1 {
      @columns.size
    } else {
      @runs_in_order(rows[..rows.size - 1]) + @differences(rows[rows.size - 2], rows[rows.size - 1])
    }

  if rows.size > 1 { columns_add_runs(@columns, rows) }
}

proof fn columns_add_runs(columns: [Column], rows: [Int]) {
  require rows.size > 1

  claim columns.sum(column => column.runs_in_order(rows))
    == columns.sum(column => column.runs_in_order(rows[..rows.size - 1])) + columns.count(
      column => column.answer_of(rows[rows.size - 2]) != column.answer_of(rows[rows.size - 1])
    )

  if columns.last() is some(last) {
    columns_add_runs(columns[..columns.size - 1], rows)
    prove rows.map(row => last.answer_of(row))[..rows.size - 1]
      == rows[..rows.size - 1].map(row => last.answer_of(row))
  }
}
