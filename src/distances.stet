// Compares every village with every other, for the chain.
//
// This is the one job that grows with the square of the number of villages, so the cells are sliced
// into bit planes. Plane k has bit k of each answer's number. Two villages differ wherever any of
// their planes do, so a few vector instructions compare 256 questions.
import parallel
import ./answers
import ./survey { Column, Survey }

const plane_words = 4
const block_size = 64 * plane_words

// Slicing this many villages together uses whole cache lines of each column.
const rows_at_once = 32

// One bit for each question of a block.
type Plane = [u64; plane_words]

// How two villages' cells compare. Each field is a number of questions.
pub data Pair {
  breaks: u32,     // The cells differ, so a run would end between the two.
  compared: u32,   // Both villages answered.
  identical: u32,  // Both answered, and with the same cell.
}

pub type Distances {
  pub readonly question_count: Size,
  pairs: List<List<Pair>>,  // For each row, its pairs with the rows up to itself.
}

pub fn Distances.new(survey: Survey) -> Distances {
  most_answers = survey.columns.map(column => column.answers.size).max() else 1
  depth = u64(most_answers - 1).bit_width()
  answered = parallel.map(survey.columns, column => column.answers.map(answers.is_answered))
  plane_count = survey.columns.size.ceil_div(block_size) * (depth + 1)
  var planes = List.filled(survey.villages.size, List.filled(plane_count, [u64(0); plane_words]))
  planes.parallel_chunks(rows_at_once, (first_row, edit rows) => {
    slice(survey.columns, answered, depth, first_row, edit rows)
  })

  pairs = parallel.filled_by(planes.size, row => compare_all(planes[row], planes[..row + 1], depth))
  Distances { question_count: survey.columns.size, pairs }
}

pub fn Distances.village_count(self) -> Size { @pairs.size }

pub fn Distances.between(self, a: Size, b: Size) -> Pair { @pairs[max(a, b)][min(a, b)] }

// For proofs, whether the breaks are the survey's.
pub spec fn Distances.measures(self, survey: Survey) -> Bool {
  @question_count == survey.columns.size
    and @pairs.size == survey.villages.size
    and every a in 0..@pairs.size {
      every b in 0..@pairs.size { @breaks(a, b) == survey.differences(a, b) }
    }
}

// For proofs, the breaks between any two numbers, whether they're rows or not.
pub spec fn Distances.breaks(self, a: Int, b: Int) -> Int {
  claim result >= 0

  high = max(a, b)
  low = min(a, b)
  if 0 <= low and high < @pairs.size and low < @pairs[high].size {
    @pairs[high][low].breaks
  } else {
    0
  }
}

// Fills in the planes of some consecutive villages. For each block of questions, one plane says
// which are answered, and then `depth` planes hold the answers' numbers.
fn slice(
  columns: [Column],
  answered: [List<Bool>],
  depth: Size,
  first_row: Size,
  edit rows: [List<Plane>],
) {
  for question, column in columns {
    first = question / block_size * (depth + 1)
    word = question / 64 % plane_words
    bit = question % 64
    for at, answer in column.cells[first_row..first_row + rows.size] {
      edit planes = rows[at]
      planes[first][word] |= u64(Int(answered[question][answer])) << bit
      for k in 0..depth { planes[first + 1 + k][word] |= (u64(answer) >> k & 1) << bit }
    }
  }
}

simd fn compare_all(own: [Plane], others: [List<Plane>], depth: Size) -> List<Pair> {
  var pairs = List<Pair>()
  for other in others { pairs.push(compare(own, other, depth)) }
  pairs
}

inline fn compare(a: [Plane], b: [Plane], depth: Size) -> Pair {
  require a.size == b.size

  var breaks = 0, compared = 0, identical = 0
  for first in 0..a.size by depth + 1 {
    var differ = [u64(0); plane_words]
    for at in first + 1..first + 1 + depth {
      for k in 0..plane_words { differ[k] |= a[at][k] ^ b[at][k] }
    }

    for k in 0..plane_words {
      both = a[first][k] & b[first][k]
      breaks += differ[k].count_ones()
      compared += both.count_ones()
      identical += (both & ~differ[k]).count_ones()
    }
  }

  Pair { breaks: u32(breaks), compared: u32(compared), identical: u32(identical) }
}
