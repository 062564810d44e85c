// The index: a survey whose villages are chained, and whose questions are packed as runs.
//
// A village has a *row*, which is its place in the survey, and a *position* in the chain. Runs are
// ranges of positions.
//
// The file is `magic`, the Index in Stet's binary format, and the CRC-32 of that, lowest byte
// first.
import bytes { Bytes }
import crc
import parallel
import ./answers
import ./names { Names, Unknown }
import ./runs { Run }
import ./survey { Column, Survey, Village }
import ./types { Types }

pub const magic = "DMAP"
const checksum_size = 4

// `answers` has the question's distinct cells, which the packed runs refer to by number. Once it's
// regrouped, some of them may be alike.
pub data Question { name: Text, answers: List<Text>, packed: List<u8> } where answers.size > 0

pub type Index {
  pub readonly villages: List<Village>,  // by row
  pub readonly chain: List<Size>,        // the row at each position
  pub readonly questions: List<Question>,
} where villages.size > 0 and has_each_row_once(chain, villages.size)

Index is Bytes { is_saved = true }

pub table Unreadable | message: Str {
  foreign            | "isn't a dialect map index"
  damaged            | "is damaged, so build it again"
}

fn has_each_row_once(chain: [Size], village_count: Size) -> Bool {
  chain.size == village_count
    and chain.all(row => row < village_count)
    and Set.of(chain).size == village_count
}

pub fn Index.new(survey: Survey, take chain: List<Size>) -> Index {
  claim result.holds(survey) and result.chain == old chain
  claim result.run_count() == survey.runs_in_order(result.chain)

  questions = parallel.map(survey.columns, column => pack_column(column, chain))
  Index { villages: survey.villages, chain, questions }
}

fn pack_column(column: Column, chain: [Size]) -> Question {
  claim if chain.size < 1 << 32 { is_packed(column, chain, result) }
  claim runs.count(result.packed) == column.runs_in_order(chain)

  cells = chain.map(row => column.cells[row])
  prove cells == chain.map(row => column.answer_of(row))
  found = runs.find(cells)
  packed = runs.pack(found, u32(column.answers.size))
  prove if 0 < column.answers.size and chain.size < 1 << 32 {
    runs.unpack(packed, u32(column.answers.size), chain.size) == found
  } by {
    prove every run in found { run.answer == cells[run.start] < column.answers.size }
  }

  Question { name: column.question, answers: column.answers, packed }
}

pub fn Index.encode(self) -> List<u8> {
  claim decode(result) == self

  var file = copy magic.bytes
  bytes.encode_to(self, edit file)
  file.put_le32(crc.crc32(0, file[magic.size..]))
  file
}

// A question's runs aren't looked at until they're needed.
pub fn decode(file: [u8]) -> Index fails Unreadable {
  claim (fails :foreign) == is_foreign(file)

  rest = file.strip_prefix(magic) else fail :foreign
  body = rest.slice(0, rest.size - checksum_size) else fail :damaged
  if rest.le32(body.size) != crc.crc32(0, body) { fail :damaged }
  bytes.try_decode<Index>(body) else fail :damaged
}

// Returns the village's row.
pub fn Index.find_village(self, name: Str) -> Size fails Unknown {
  Names(:village, @villages.map(village => village.name)).find(name)
}

pub fn Index.find_question(self, name: Str) -> read Question fails Unknown {
  @questions[Names(:question, @question_names()).find(name)]
}

pub fn Index.question_names(self) -> List<Text> { @questions.map(question => question.name) }

pub fn Index.runs_of(self, question: Question) -> List<Run> fails Unreadable {
  claim succeeds == @can_read(question)
  claim if succeeds {
    result == unpacked(question, @chain.size) and runs.covers(result, 0, @chain.size)
  }

  claim if succeeds {
    every run in result {
      run.answer < question.answers.size and every position in run.start..run.end {
        @cell_at(question, position) == question.answers[run.answer]
      }
    }
  } by {
    runs.each_position_has_a_run(result, @chain.size)
  }

  runs.unpack(question.packed, u32(question.answers.size), @chain.size) else fail :damaged
}

// Replaces each form with its types, so that any query of the result goes by types. The chain and
// the runs stay as they are.
pub fn Index.regrouped(self, types: Types) -> Index {
  claim result.villages == @villages and result.chain == @chain
  claim result.questions.size == @questions.size
    and every at, question in @questions { @is_regrouped(question, types, result.questions[at]) }

  questions = parallel.map(@questions, question => question.regrouped(types))
  Index { villages: @villages, chain: @chain, questions }
}

pub fn Question.regrouped(self, types: Types) -> Question {
  Question { ..self, answers: @answers.map(cell => types.regroup(@name, cell)) }
}

pub fn Index.run_count(self) -> Int { @questions.sum(question => runs.count(question.packed)) }

// Returns each row's position in the chain.
pub fn Index.positions(self) -> List<Size> {
  claim result.size == @chain.size
  claim every row, position in result {
    position < @chain.size and @chain[position] == row and position == @position_of(row)
  }

  proof @chain_is_whole()
  var positions = List<Size>.filled(@chain.size, 0)
  for position, row in @chain {
    invariant positions.size == @chain.size and every p in 0..position { positions[@chain[p]] == p }

    positions[row] = position
  }

  positions
}

// Returns one village's answer to each question.
pub fn Index.answers_of(self, row: Size) -> List<Text> fails Unreadable {
  // They're that row's cells in the survey, wherever it is in the chain.
  claim every given: Survey {
    if @holds(given) {
      succeeds
        and result.size == given.columns.size
        and every at, column in given.columns { result[at] == column.answers[column.cells[row]] }
    }
  }

  position = @positions()[row]
  parallel.map(@questions, question => {
    found = @runs_of(question)
    question.answers[found[found.partition_point(run => run.end <= position)].answer]
  })
}

pub fn Index.to_survey(self) -> Survey fails Unreadable {
  // It's the survey that the index was made from, whatever the chain.
  claim every given: Survey {
    if @holds(given) { succeeds and result == given }
  }

  positions = @positions()
  columns = parallel.map(@questions, question => @unpack_column(question, positions))
  Survey { villages: @villages, columns }
}

fn Index.unpack_column(self, question: Question, positions: [Size]) -> Column fails Unreadable {
  proved require positions.size == @chain.size
    and every row, position in positions { @chain.get(position) == row }

  claim every given: Column {
    if is_packed(given, @chain, question) and given.cells.size == @chain.size {
      succeeds and result == given
    }
  }

  by_position = runs.expand(@runs_of(question))
  cells = positions.map(position => by_position[position])
  Column { question: question.name, answers: question.answers, cells }
}

// The rest of this file is only for the proofs.

// Whether a file isn't an index at all, not even a damaged one.
pub spec fn is_foreign(file: [u8]) -> Bool { not file.starts_with(magic) }

// Whether this is an index of the survey.
pub spec fn Index.holds(self, survey: Survey) -> Bool {
  @villages == survey.villages
    and @questions.size == survey.columns.size
    and every at, column in survey.columns { is_packed(column, @chain, @questions[at]) }
}

spec fn is_packed(column: Column, chain: [Size], question: Question) -> Bool {
  question.name == column.question
    and question.answers == column.answers
    and unpacked(question, chain.size) is some(found)
    and runs.covers(found, 0, chain.size)
    and every position, row in chain { column.cells.get(row) == runs.answer_at(found, position) }
}

spec fn unpacked(question: Question, village_count: Int) -> List<Run>? {
  runs.unpack(question.packed, try u32.of(question.answers.size), try Size.of(village_count))
}

pub spec fn Index.can_read(self, question: Question) -> Bool {
  unpacked(question, @chain.size) is not none
}

// The queries' claims are about these cells, and `cells_are_the_surveys` says what they are.
pub spec fn Index.cell_at(self, question: Question, position: Int) -> Str {
  opaque

  found = unpacked(question, @chain.size) else return ""
  question.answers.get(runs.answer_at(found, position)) else ""
}

pub spec fn Index.forms_at(self, question: Question, position: Int) -> [Text] {
  answers.forms_in(@cell_at(question, position))
}

// Whether `after` has the same runs, and each village's cell is its old one, regrouped.
spec fn Index.is_regrouped(self, before: Question, types: Types, after: Question) -> Bool {
  after.name == before.name
    and after.packed == before.packed
    and @can_read(after) == @can_read(before)
    and if @can_read(before) {
      every position in 0..@chain.size {
        @cell_at(after, position) == types.regroup(before.name, @cell_at(before, position))
      }
    } else {
      true
    }
}

// The cell at a village's position is the one in its row of the survey.
pub proof fn Index.cells_are_the_surveys(self, survey: Survey, question: Size, row: Size) {
  require @holds(survey), question < survey.columns.size, row < survey.villages.size

  claim @cell_at(@questions[question], @position_of(row))
    == survey.columns[question].answers[survey.columns[question].cells[row]]
  claim @can_read(@questions[question])

  @chain_is_whole()
}

pub spec fn Index.position_of(self, row: Int) -> Int {
  @chain.find_where(each => each == row) else 0
}

pub proof fn Index.chain_is_whole(self) {
  claim @chain.size == @villages.size and @chain.all_distinct(row => row) and @chain.size < 1 << 32
  claim every row in @chain { row < @chain.size }
  claim every position, row in @chain { @position_of(row) == position }
  claim every row in 0..@chain.size {
    0 <= @position_of(row) < @chain.size and @chain[@position_of(row)] == row
  }

  pigeonhole_in_range(@chain, row => row, 0, @chain.size)
}
