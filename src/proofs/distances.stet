// Proves that counting the bits in which two villages' planes differ counts their differing cells.
part of distances

spec fn word_at(planes: [Plane], plane: Int, word: Int) -> u64 {
  if 0 <= plane < planes.size and 0 <= word < plane_words { planes[plane][word] } else { 0 }
}

spec fn is_blank(planes: [Plane]) -> Bool {
  every plane in planes {
    every word in 0..plane_words { plane[word] == 0 }
  }
}

spec fn with_bit(word: u64, bit: Int, is_set: Bool) -> u64 {
  require 0 <= bit < 64

  claim every j in 0..64 {
    has_bit(result, j) == (has_bit(word, j) or (is_set and j == bit))
  } by {
    set_bit_if(word, bit, is_set)
  }

  word | (if is_set { u64(1) <<% bit } else { 0 })
}

// Bit k of the answer that the planes hold for a question.
spec fn answer_bit(planes: [Plane], depth: Int, question: Int, k: Int) -> Bool {
  first = question / block_size * (depth + 1)
  has_bit(word_at(planes, first + 1 + k, question / 64 % plane_words), question % 64)
}

// Whether the planes hold a row's answers to the first `done` questions, and no others.
spec fn is_sliced(planes: [Plane], columns: [Column], depth: Int, row: Int, done: Int) -> Bool {
  every question: Size {
    every k in 0..depth {
      answer_bit(planes, depth, question, k)
        == (question < min(done, columns.size) and has_bit(columns[question].answer_of(row), k))
    }
  }
}

// Has a bit wherever this word differs in any of the planes `from..to`.
spec fn differing(a: [Plane], b: [Plane], from: Int, to: Int, word: Int) -> u64 {
  decreases to - from

  if to <= from { return 0 }
  differing(a, b, from, to - 1, word) | (word_at(a, to - 1, word) ^ word_at(b, to - 1, word))
}

// What `compare` counts in the blocks from this plane on.
spec fn breaks_from(a: [Plane], b: [Plane], depth: Size, first: Int) -> Int {
  decreases a.size - first

  if first >= a.size { return 0 }
  next = first + 1 + depth
  differing(a, b, first + 1, next, 0).count_ones()
    + differing(a, b, first + 1, next, 1).count_ones()
    + differing(a, b, first + 1, next, 2).count_ones()
    + differing(a, b, first + 1, next, 3).count_ones()
    + breaks_from(a, b, depth, next)
}

// The number of questions from this one on where two rows differ.
spec fn differences_from(columns: [Column], a: Int, b: Int, question: Int) -> Int {
  decreases columns.size - question

  if not 0 <= question < columns.size { return 0 }
  Int(differ_at(columns, a, b, question)) + differences_from(columns, a, b, question + 1)
}

spec fn differ_at(columns: [Column], a: Int, b: Int, question: Int) -> Bool {
  columns.get(question) is some(column) and column.answer_of(a) != column.answer_of(b)
}

spec fn are_planes_of(planes: [Plane], columns: [Column], depth: Int, row: Int) -> Bool {
  planes.size == columns.size.ceil_div(block_size) * (depth + 1)
    and columns.size <= 1 << 48
    and is_sliced(planes, columns, depth, row, columns.size)
    and 0 <= depth <= 64
    and every column in columns { column.answer_of(row) < 1 << depth }
}

proof fn planes_count_differences(
  own: [Plane],
  other: [Plane],
  survey: Survey,
  depth: Size,
  a: Int,
  b: Int,
) {
  require are_planes_of(own, survey.columns, depth, a),
    are_planes_of(other, survey.columns, depth, b)

  claim breaks_from(own, other, depth, 0) == survey.differences(a, b)

  blocks_count_differences(own, other, survey.columns, depth, a, b, 0)
  differences_are_counted(survey.columns, a, b, 0)
}

proof fn differences_are_counted(columns: [Column], a: Int, b: Int, question: Int) {
  require 0 <= question <= columns.size
  decreases columns.size - question

  claim differences_from(columns, a, b, question)
    == columns[question..].count(column => column.answer_of(a) != column.answer_of(b))

  if question < columns.size { differences_are_counted(columns, a, b, question + 1) }
}

proof fn blocks_count_differences(
  own: [Plane],
  other: [Plane],
  columns: [Column],
  depth: Size,
  a: Int,
  b: Int,
  block: Int,
) {
  require are_planes_of(own, columns, depth, a), are_planes_of(other, columns, depth, b), 0 <= block
  decreases columns.size.ceil_div(block_size) - block

  claim breaks_from(own, other, depth, block * (depth + 1))
    == differences_from(columns, a, b, block * block_size)

  if block < columns.size.ceil_div(block_size) {
    word_counts_differences(own, other, columns, depth, a, b, block, 0)
    word_counts_differences(own, other, columns, depth, a, b, block, 1)
    word_counts_differences(own, other, columns, depth, a, b, block, 2)
    word_counts_differences(own, other, columns, depth, a, b, block, 3)
    blocks_count_differences(own, other, columns, depth, a, b, block + 1)
  }
}

proof fn word_counts_differences(
  own: [Plane],
  other: [Plane],
  columns: [Column],
  depth: Size,
  a: Int,
  b: Int,
  block: Int,
  word: Int,
) {
  require are_planes_of(own, columns, depth, a), are_planes_of(other, columns, depth, b)
  require 0 <= block < columns.size.ceil_div(block_size), 0 <= word < plane_words

  spec from = block * (depth + 1) + 1
  spec bits = differing(own, other, from, from + depth, word)
  spec start = block * block_size + 64 * word
  claim bits.count_ones() + differences_from(columns, a, b, start + 64)
    == differences_from(columns, a, b, start)

  prove every bit in 0..64 { has_bit(bits, bit) == differ_at(columns, a, b, start + bit) } by {
    question = start + bit
    prove question / block_size == block
      and question / 64 % plane_words == word
      and question % 64 == bit
    low_bits_differ(own, other, columns, depth, a, b, Size(question), depth)
  }

  ones_are_differences(bits, columns, a, b, start, 0)
}

// After `count` planes, a question's bit says whether that many low bits of its answers differ.
proof fn low_bits_differ(
  own: [Plane],
  other: [Plane],
  columns: [Column],
  depth: Size,
  a: Int,
  b: Int,
  question: Size,
  count: Int,
) {
  require is_sliced(own, columns, depth, a, columns.size),
    is_sliced(other, columns, depth, b, columns.size)
  require 0 <= count <= depth <= 64

  spec from = question / block_size * (depth + 1) + 1
  claim has_bit(
    differing(own, other, from, from + count, question / 64 % plane_words),
    question % 64,
  )
    == (question < columns.size
      and columns[question].answer_of(a) % (1 << count)
        != columns[question].answer_of(b) % (1 << count))

  if count > 0 {
    low_bits_differ(own, other, columns, depth, a, b, question, count - 1)
    if question < columns.size {
      one_more_low_bit(columns[question].answer_of(a), columns[question].answer_of(b), count - 1)
    }
  }
}

proof fn one_more_low_bit(a: AnswerId, b: AnswerId, k: Int) {
  require 0 <= k < 64

  claim (a % (1 << (k + 1)) != b % (1 << (k + 1)))
    == (a % (1 << k) != b % (1 << k) or has_bit(a, k) != has_bit(b, k))
}

proof fn ones_are_differences(bits: u64, columns: [Column], a: Int, b: Int, start: Int, bit: Int) {
  require 0 <= start,
    0 <= bit < 64,
    every k in 0..64 { has_bit(bits, k) == differ_at(columns, a, b, start + k) }
  decreases 64 - bit

  claim (bits >> bit).count_ones() + differences_from(columns, a, b, start + 64)
    == differences_from(columns, a, b, start + bit)

  if bit < 63 { ones_are_differences(bits, columns, a, b, start, bit + 1) }
}
