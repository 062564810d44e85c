// Compares every village with every other, for the chain.
//
// This is the one job that grows with the square of the number of villages, so the cells are sliced
// into bit planes. Plane k has bit k of each answer's number. Two villages differ wherever any of
// their planes do, so a few vector instructions compare 256 questions.
part proofs/distances

import parallel
import ./answers
import ./runs { AnswerId }
import ./survey { Column, Survey }

const plane_words = 4
const block_size = 64 * plane_words

// Slicing this many villages together uses whole cache lines of each column.
const rows_at_once = 32

// One bit for each question of a block.
type Plane = [u64; plane_words]

// How two villages' cells compare. Each field is a number of questions.
pub data Pair {
  breaks: u32,     // The cells differ, so a run would end between the two.
  compared: u32,   // Both villages answered.
  identical: u32,  // Both answered, and with the same cell.
}

pub type Distances {
  pub readonly question_count: Size,
  pairs: List<List<Pair>>,  // For each row, its pairs with the rows up to itself.
}

pub fn Distances.new(survey: Survey) -> Distances {
  // Each pair's breaks are the questions on which their cells differ.
  claim result.measures(survey)

  depth = depth_for(survey.columns)
  planes = slice_all(survey, depth)
  pairs = parallel.filled_by(planes.size, row => compare_all(planes[row], planes[..row + 1], depth))
  prove every a in 0..planes.size {
    every b in 0..=a {
      pairs[a].size == a + 1 and pairs[a][b].breaks == survey.differences(a, b)
    }
  } by {
    planes_count_differences(planes[a], planes[b], survey, depth, a, b)
  }

  Distances { question_count: survey.columns.size, pairs }
}

pub fn Distances.village_count(self) -> Size { @pairs.size }

pub fn Distances.between(self, a: Size, b: Size) -> Pair { @pairs[max(a, b)][min(a, b)] }

// For proofs, whether the breaks are the survey's.
pub spec fn Distances.measures(self, survey: Survey) -> Bool {
  @question_count == survey.columns.size
    and @pairs.size == survey.villages.size
    and every a in 0..@pairs.size {
      every b in 0..@pairs.size { @breaks(a, b) == survey.differences(a, b) }
    }
}

// For proofs, the breaks between any two numbers, whether they're rows or not.
pub spec fn Distances.breaks(self, a: Int, b: Int) -> Int {
  claim result >= 0

  high = max(a, b)
  low = min(a, b)
  if 0 <= low and high < @pairs.size and low < @pairs[high].size {
    @pairs[high][low].breaks
  } else {
    0
  }
}

// The number of bits that any answer's number fits in.
fn depth_for(columns: [Column]) -> Size {
  claim result <= 64 and every column in columns { column.answers.size <= 1 << result }

  most_answers = columns.map(column => column.answers.size).max() else 1
  u64(most_answers - 1).bit_width()
}

// Returns each village's planes.
fn slice_all(survey: Survey, depth: Size) -> List<List<Plane>> {
  claim result.size == survey.villages.size
  claim every row, own in result {
    own.size == survey.columns.size.ceil_div(block_size) * (depth + 1)
      and is_sliced(own, survey.columns, depth, row, survey.columns.size)
  }

  answered = parallel.map(survey.columns, column => column.answers.map(answers.is_answered))
  plane_count = survey.columns.size.ceil_div(block_size) * (depth + 1)
  blank = List.filled(plane_count, [u64(0); plane_words])
  var planes = List.filled(survey.villages.size, blank)
  planes.parallel_chunks(rows_at_once, (first_row, edit rows) => {
    invariant every row in 0..min(first_row, planes.size) {
      planes[row].size == plane_count
        and is_sliced(planes[row], survey.columns, depth, row, survey.columns.size)
    }

    invariant every row in first_row..planes.size {
      planes[row].size == plane_count and is_blank(planes[row])
    }

    slice(survey.columns, answered, depth, first_row, edit rows)
  })

  planes
}

// Fills in the planes of some consecutive villages. For each block of questions, one plane says
// which are answered, and then `depth` planes hold the answers' numbers.
fn slice(
  columns: [Column],
  answered: [List<Bool>],
  depth: Size,
  first_row: Size,
  edit rows: [List<Plane>],
) {
  spec were_blank = every planes in old rows { is_blank(planes) }
  claim every at, planes in rows { planes.size == (old rows)[at].size }
  claim if were_blank {
    every at, planes in rows {
      is_sliced(planes, columns, depth, first_row + at, columns.size)
    }
  }

  for question, column in columns {
    invariant if were_blank {
      every at, planes in rows { is_sliced(planes, columns, depth, first_row + at, question) }
    }

    for at, answer in column.cells[first_row..first_row + rows.size] {
      invariant if were_blank {
        every k, planes in rows {
          is_sliced(planes, columns, depth, first_row + k, question + Int(k < at))
        }
      }

      set_bits(edit rows[at], depth, question, answer, answered[question][answer])
    }
  }
}

inline fn set_bits(
  edit planes: List<Plane>,
  depth: Size,
  question: Size,
  answer: AnswerId,
  is_answered: Bool,
) {
  claim planes.size == old planes.size
  claim every other: Size {
    every k in 0..depth {
      answer_bit(planes, depth, other, k)
        == (answer_bit(old planes, depth, other, k) or (other == question and has_bit(answer, k)))
    }
  }

  first = question / block_size * (depth + 1)
  word = question / 64 % plane_words
  bit = question % 64
  planes[first][word] |= u64(Int(is_answered)) << bit
  for k in 0..depth {
    invariant every plane in 0..planes.size {
      every w in 0..plane_words {
        plane == first
          or planes[plane][w]
            == if w == word and first < plane <= first + k {
              with_bit((old planes)[plane][w], bit, has_bit(answer, plane - first - 1))
            } else {
              (old planes)[plane][w]
            }
      }
    }

    planes[first + 1 + k][word] |= (u64(answer) >> k & 1) << bit
  }
}

simd fn compare_all(own: [Plane], others: [List<Plane>], depth: Size) -> List<Pair> {
  claim result.size == others.size
  claim every at, other in others { result[at].breaks == breaks_from(own, other, depth, 0) }

  var pairs = List<Pair>()
  for other in others { pairs.push(compare(own, other, depth)) }
  pairs
}

inline fn compare(a: [Plane], b: [Plane], depth: Size) -> Pair {
  require a.size == b.size

  claim result.breaks == breaks_from(a, b, depth, 0)

  var breaks = 0, compared = 0, identical = 0
  for first in 0..a.size by depth + 1 {
    invariant breaks + breaks_from(a, b, depth, first) == breaks_from(a, b, depth, 0)

    var differ = [u64(0); plane_words]
    for at in first + 1..first + 1 + depth {
      invariant every k in 0..plane_words { differ[k] == differing(a, b, first + 1, at, k) }

      for k in 0..plane_words { differ[k] |= a[at][k] ^ b[at][k] }
    }

    for k in 0..plane_words {
      both = a[first][k] & b[first][k]
      breaks += differ[k].count_ones()
      compared += both.count_ones()
      identical += (both & ~differ[k]).count_ones()
    }
  }

  Pair { breaks: u32(breaks), compared: u32(compared), identical: u32(identical) }
}
