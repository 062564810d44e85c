// Packs one question's answers as runs, and reads the runs back.
//
// A question's distinct answers are numbered from 0, and a run is a stretch of villages with the
// same one. Each run is a single LEB128 varint, `(length - 1) * answer_count + answer`, so with
// eight answers a run of up to 16 villages takes one byte.
import leb128

// The position of an answer in its question's list of distinct answers.
pub type AnswerId = u32

// The villages from `start` up to but not including `end` all gave this answer.
pub data Run { start: Size, end: Size, answer: AnswerId }

// Splits the cells into the fewest runs that describe them.
pub fn find(cells: [AnswerId]) -> List<Run> {
  claim covers(result, 0, cells.size) and describes(result, cells)
  claim every k in 1..result.size { result[k - 1].answer != result[k].answer }
  claim result.size == runs_in(cells)
  claim every position, cell in cells { answer_at(result, position) == cell }

  var runs = List<Run>(), start = 0
  for at in 0..cells.size {
    invariant 0 <= start <= at and (at < cells.size or start == at)
    invariant covers(runs, 0, start) and describes(runs, cells)
    invariant at == cells.size or runs.size == 0 or runs[runs.size - 1].answer != cells[at]
    invariant runs.size
      == (if at == cells.size { runs_in(cells) } else { runs_in(cells[..at + 1]) - 1 })

    if at + 1 == cells.size or cells[at + 1] != cells[at] {
      runs.push(Run { start, end: at + 1, answer: cells[at] })
      start = at + 1
    }
  }

  runs
}

pub fn pack(runs: [Run], answer_count: u32) -> List<u8> {
  require every run in runs { 0 < run.end - run.start < 1 << 32 }

  claim never panics
  claim result == packed_form(runs, answer_count)
  claim count(result) == runs.size by { each_run_ends_once(runs, answer_count) }

  var packed = List<u8>()
  for at, run in runs {
    invariant packed + packed_form(runs[at..], answer_count) == packed_form(runs, answer_count)

    leb128.put(edit packed, u64(run.end - run.start - 1) * answer_count + run.answer)
  }

  packed
}

// Returns none unless the bytes are runs that cover exactly `village_count` villages.
pub fn unpack(packed: [u8], answer_count: u32, village_count: Size) -> List<Run>? {
  require answer_count > 0

  // Whatever the bytes are, it doesn't panic, and the runs are safe to use.
  claim never panics
  claim terminates
  claim if result is some(found) {
    covers(found, 0, village_count) and every run in found { run.answer < answer_count }
  }

  // It undoes `pack`.
  claim every given: List<Run> {
    if is_packing_of(packed, given, answer_count, 0, village_count) { result == given }
  }

  var runs = List<Run>(), at = 0, start: Size = 0
  runs.reserve(packed.size)
  while at < packed.size {
    decreases packed.size - at
    invariant covers(runs, 0, start) and every run in runs { run.answer < answer_count }
    invariant every given: List<Run> {
      if is_packing_of(packed, given, answer_count, 0, village_count) {
        runs.size <= given.size
          and runs == given[..runs.size]
          and is_packing_of(packed[at..], given[runs.size..], answer_count, start, village_count)
      }
    }

    prove every given: List<Run> {
      if is_packing_of(packed, given, answer_count, 0, village_count) {
        begins_with_run(packed[at..], given[runs.size..], answer_count, start, village_count)
      }
    } by {
      first_run_reads_back(packed[at..], given[runs.size..], answer_count, start, village_count)
    }

    code = try leb128.read(packed, edit at)
    extra_length = code / answer_count
    if extra_length >= u64(village_count - start) { return none }
    end = start + Int(extra_length) + 1
    runs.push(Run { start, end, answer: u32(code % answer_count) })
    start = end
  }

  if start == village_count { runs } else { none }
}

// Counts packed runs without reading them: each has one byte whose top bit is clear.
pub fn count(packed: [u8]) -> Int { packed.count(byte => byte < 0x80) }

// Returns each village's answer.
pub fn expand(runs: [Run]) -> List<AnswerId> {
  claim every given: List<AnswerId> {
    if covers(runs, 0, given.size) and describes(runs, given) { result == given }
  }

  claim every end: Size {
    if covers(runs, 0, end) {
      result.size == end and every position, cell in result { cell == answer_at(runs, position) }
    }
  } by {
    each_position_has_a_run(runs, end)
  }

  var cells = List<AnswerId>()
  for at, run in runs {
    invariant every end: Size {
      if covers(runs, 0, end) {
        cells.size == (if at == 0 { 0 } else { runs[at - 1].end }) and describes(runs[..at], cells)
      }
    }

    invariant every given: List<AnswerId> {
      if covers(runs, 0, given.size) and describes(runs, given) {
        cells.size == (if at == 0 { 0 } else { runs[at - 1].end }) and cells == given[..cells.size]
      }
    }

    cells.grow_by(run.end - run.start, run.answer)
  }

  cells
}

// Finds the run at any position in constant time, by counting the runs that start at or before it.
pub type Finder { blocks: List<Block> }

// For 64 positions, a bit wherever a run starts, and how many runs start in earlier blocks.
data Block { starts: u64 = 0, earlier: Int = 0 }

pub fn Finder.new(runs: [Run]) -> Finder {
  require runs.size > 0
  proved require covers(runs, 0, runs[runs.size - 1].end)

  // It finds the right run at every position.
  claim every k, run in runs {
    every position in run.start..run.end { result.run_at(position) == k }
  }

  var blocks = List.filled(runs[runs.size - 1].end.ceil_div(64), Block {})
  for k, run in runs {
    // There's a bit for each of the runs so far, and no other.
    invariant marks(blocks, runs[..k])

    blocks[run.start / 64].starts |= u64(1) << (run.start % 64)
  }

  spec marked = blocks
  for at in 1..blocks.size {
    invariant every b in 0..at { blocks[b].earlier == starts_before(marked, 64 * b) }

    proof ones_are_starts(marked, at - 1, 63)
    blocks[at].earlier = blocks[at - 1].earlier + blocks[at - 1].starts.count_ones()
  }

  prove every k, run in runs {
    every p in run.start..run.end {
      blocks[p / 64].earlier + ones_up_to(blocks[p / 64].starts, p % 64) == k + 1
    }
  } by {
    ones_are_starts(marked, p / 64, p % 64)
    starts_number_the_runs(marked, runs, k, p)
  }

  Finder { blocks }
}

// Returns the number of the run that covers this position.
pub inline fn Finder.run_at(self, position: Size) -> Int {
  block = @blocks[position / 64]
  block.earlier + (block.starts <<% (63 - position % 64)).count_ones() - 1
}

// The rest of this file is only for the proofs.

// Cells that are packed and unpacked come back the same, and are never refused.
pub proof fn cells_read_back(cells: [AnswerId], answer_count: u32) {
  require 0 < answer_count, cells.size < 1 << 32, every cell in cells { cell < answer_count }

  claim unpack(pack(find(cells), answer_count), answer_count, cells.size) is some(found)
    and expand(found) == cells
}

// Whether the runs go from `start` to `end`, with no gap, no overlap and no empty run.
pub spec fn covers(runs: [Run], start: Int, end: Int) -> Bool {
  if runs.size == 0 { return start == end }
  runs[0].start == start
    and runs[runs.size - 1].end == end
    and (every run in runs { start <= run.start < run.end <= end })
    and (every k in 1..runs.size { runs[k - 1].end == runs[k].start })
}

// There's a run for the first cell, and another for each that isn't like the one before it.
pub spec fn runs_in(cells: [AnswerId]) -> Int {
  if cells.size < 2 { return cells.size }
  last = cells.size - 1
  runs_in(cells[..last]) + Int(cells[last - 1] != cells[last])
}

// The answer of the run that covers a position.
pub spec fn answer_at(runs: [Run], position: Int) -> AnswerId {
  runs.first_where(run => run.start <= position < run.end)?.answer else 0
}

spec fn describes(runs: [Run], cells: [AnswerId]) -> Bool {
  every run in runs {
    run.end <= cells.size and every i in run.start..run.end { cells[i] == run.answer }
  }
}

spec fn code_of(run: Run, answer_count: u32) -> Int {
  claim result >= 0

  max(run.end - run.start - 1, 0) * answer_count + run.answer
}

spec fn packed_form(runs: [Run], answer_count: u32) -> [u8] {
  if runs.size == 0 { return [] }
  leb128.encoding(code_of(runs[0], answer_count)) + packed_form(runs[1..], answer_count)
}

spec fn is_packing_of(packed: [u8], runs: [Run], answer_count: u32, start: Int, end: Int) -> Bool {
  packed == packed_form(runs, answer_count)
    and end < 1 << 32
    and covers(runs, start, end)
    and every run in runs { run.answer < answer_count }
}

// Whether the first varint is the first run, and what follows it is the others.
spec fn begins_with_run(
  packed: [u8],
  runs: [Run],
  answer_count: u32,
  start: Int,
  end: Int,
) -> Bool {
  runs.size > 0
    and answer_count > 0
    and leb128.end(packed, 0) > 0
    and leb128.first(packed) % answer_count == runs[0].answer
    and start + leb128.first(packed) / answer_count + 1 == runs[0].end
    and is_packing_of(packed[leb128.end(packed, 0)..], runs[1..], answer_count, runs[0].end, end)
}

proof fn first_run_reads_back(packed: [u8], runs: [Run], answer_count: u32, start: Int, end: Int) {
  require packed.size > 0, is_packing_of(packed, runs, answer_count, start, end)

  claim begins_with_run(packed, runs, answer_count, start, end)
}

proof fn each_run_ends_once(runs: [Run], answer_count: u32) {
  claim packed_form(runs, answer_count).count(byte => byte < 0x80) == runs.size

  if runs.size > 0 {
    a_number_ends_once(code_of(runs[0], answer_count))
    each_run_ends_once(runs[1..], answer_count)
  }
}

proof fn a_number_ends_once(code: Int) {
  require code >= 0

  claim leb128.encoding(code).count(byte => byte < 0x80) == 1

  if code >= 128 { a_number_ends_once(code / 128) }
}

// No two runs overlap, so a position has only one.
pub proof fn runs_are_in_order(runs: [Run], end: Int) {
  require covers(runs, 0, end)

  claim every k in 0..runs.size {
    every j in 0..k { runs[j].end <= runs[k].start }
  }
}

spec fn is_start(blocks: [Block], position: Int) -> Bool {
  0 <= position < 64 * blocks.size and has_bit(blocks[position / 64].starts, position % 64)
}

// Whether there's a bit where each of the runs starts, and nowhere else.
spec fn marks(blocks: [Block], runs: [Run]) -> Bool {
  every position in 0..64 * blocks.size {
    is_start(blocks, position) == any run in runs { run.start == position }
  }
}

spec fn starts_before(blocks: [Block], position: Int) -> Int {
  if position <= 0 { return 0 }
  starts_before(blocks, position - 1) + Int(is_start(blocks, position - 1))
}

spec fn ones_up_to(word: u64, bit: Int) -> Int {
  require 0 <= bit < 64

  (word <<% (63 - bit)).count_ones()
}

proof fn one_more_bit(word: u64, bit: Int) {
  require 0 <= bit < 64

  claim ones_up_to(word, bit)
    == (if bit == 0 { 0 } else { ones_up_to(word, bit - 1) }) + Int(has_bit(word, bit))
}

proof fn ones_are_starts(blocks: [Block], block: Int, bit: Int) {
  require 0 <= block < blocks.size, 0 <= bit < 64

  claim starts_before(blocks, 64 * block) + ones_up_to(blocks[block].starts, bit)
    == starts_before(blocks, 64 * block + bit + 1)

  one_more_bit(blocks[block].starts, bit)
  if bit > 0 { ones_are_starts(blocks, block, bit - 1) }
}

proof fn starts_number_the_runs(blocks: [Block], runs: [Run], k: Int, position: Int) {
  require 0 <= k < runs.size, runs[k].start <= position < runs[k].end
  require covers(runs, 0, runs[runs.size - 1].end), runs[runs.size - 1].end <= 64 * blocks.size
  require marks(blocks, runs)
  decreases position

  claim starts_before(blocks, position + 1) == k + 1

  runs_are_in_order(runs, runs[runs.size - 1].end)
  if position > runs[k].start {
    starts_number_the_runs(blocks, runs, k, position - 1)
  } else if k > 0 {
    starts_number_the_runs(blocks, runs, k - 1, position - 1)
  }
}

// Each position is in exactly one run, whose answer it has.
pub proof fn each_position_has_a_run(runs: [Run], end: Int) {
  require covers(runs, 0, end)

  claim every position in 0..end {
    any run in runs { run.start <= position < run.end }
  }

  claim every run in runs {
    every position in run.start..run.end { answer_at(runs, position) == run.answer }
  }
}
