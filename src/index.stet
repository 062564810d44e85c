// The index: a survey whose villages are chained, and whose questions are packed as runs.
//
// A village has a *row*, which is its place in the survey, and a *position* in the chain. Runs are
// ranges of positions.
//
// The file is `magic`, the Index in Stet's binary format, and the CRC-32 of that, lowest byte
// first.
import bytes { Bytes }
import crc
import parallel
import ./runs { Run }
import ./survey { Column, Survey, Village }

const magic = "DMAP"
const checksum_size = 4

// `answers` has the question's distinct cells, which the packed runs refer to by number.
pub data Question { name: Text, answers: List<Text>, packed: List<u8> } where answers.size > 0

pub type Index {
  pub readonly villages: List<Village>,  // by row
  pub readonly chain: List<Size>,        // the row at each position
  pub readonly questions: List<Question>,
} where villages.size > 0 and has_each_row_once(chain, villages.size)

Index is Bytes { is_saved = true }

pub table Unreadable | message: Str {
  foreign            | "isn't a dialect map index"
  damaged            | "is damaged, so build it again"
}

fn has_each_row_once(chain: [Size], village_count: Size) -> Bool {
  chain.size == village_count
    and chain.all(row => row < village_count)
    and Set.of(chain).size == village_count
}

pub fn Index.new(survey: Survey, take chain: List<Size>) -> Index {
  questions = parallel.map(survey.columns, column => pack_column(column, chain))
  Index { villages: survey.villages, chain, questions }
}

fn pack_column(column: Column, chain: [Size]) -> Question {
  found = runs.find(chain.map(row => column.cells[row]))
  packed = runs.pack(found, u32(column.answers.size))
  Question { name: column.question, answers: column.answers, packed }
}

pub fn Index.encode(self) -> List<u8> {
  var file = copy magic.bytes
  bytes.encode_to(self, edit file)
  file.put_le32(crc.crc32(0, file[magic.size..]))
  file
}

// A question's runs aren't looked at until they're needed.
pub fn decode(file: [u8]) -> Index fails Unreadable {
  rest = file.strip_prefix(magic) else fail :foreign
  body = rest.slice(0, rest.size - checksum_size) else fail :damaged
  if rest.le32(body.size) != crc.crc32(0, body) { fail :damaged }
  bytes.try_decode<Index>(body) else fail :damaged
}

pub fn Index.runs_of(self, question: Question) -> List<Run> fails Unreadable {
  runs.unpack(question.packed, u32(question.answers.size), @chain.size) else fail :damaged
}

pub fn Index.run_count(self) -> Int { @questions.sum(question => runs.count(question.packed)) }

// Returns each row's position in the chain.
pub fn Index.positions(self) -> List<Size> {
  var positions = List<Size>.filled(@chain.size, 0)
  for position, row in @chain { positions[row] = position }
  positions
}

// Returns one village's answer to each question.
pub fn Index.answers_of(self, row: Size) -> List<Text> fails Unreadable {
  position = @positions()[row]
  parallel.map(@questions, question => {
    found = @runs_of(question)
    question.answers[found[found.partition_point(run => run.end <= position)].answer]
  })
}

pub fn Index.to_survey(self) -> Survey fails Unreadable {
  positions = @positions()
  columns = parallel.map(@questions, question => {
    by_position = runs.expand(@runs_of(question))
    cells = positions.map(position => by_position[position])
    Column { question: question.name, answers: question.answers, cells }
  })

  Survey { villages: @villages, columns }
}
