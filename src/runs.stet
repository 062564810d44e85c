// Packs one question's answers as runs, and reads the runs back.
//
// A question's distinct answers are numbered from 0, and a run is a stretch of villages with the
// same one. Each run is a single LEB128 varint, `(length - 1) * answer_count + answer`, so with
// eight answers a run of up to 16 villages takes one byte.
import leb128

// The position of an answer in its question's list of distinct answers.
pub type AnswerId = u32

// The villages from `start` up to but not including `end` all gave this answer.
pub data Run { start: Size, end: Size, answer: AnswerId }

// Splits the cells into the fewest runs that describe them.
pub fn find(cells: [AnswerId]) -> List<Run> {
  var runs = List<Run>(), start = 0
  for at in 0..cells.size {
    if at + 1 == cells.size or cells[at + 1] != cells[at] {
      runs.push(Run { start, end: at + 1, answer: cells[at] })
      start = at + 1
    }
  }

  runs
}

pub fn pack(runs: [Run], answer_count: u32) -> List<u8> {
  var packed = List<u8>()
  for run in runs {
    leb128.put(edit packed, u64(run.end - run.start - 1) * answer_count + run.answer)
  }

  packed
}

// Returns none unless the bytes are runs that cover exactly `village_count` villages.
pub fn unpack(packed: [u8], answer_count: u32, village_count: Size) -> List<Run>? {
  require answer_count > 0

  var runs = List<Run>(), at = 0, start: Size = 0
  runs.reserve(packed.size)
  while at < packed.size {
    code = try leb128.read(packed, edit at)
    extra_length = code / answer_count
    if extra_length >= u64(village_count - start) { return none }
    end = start + Int(extra_length) + 1
    runs.push(Run { start, end, answer: u32(code % answer_count) })
    start = end
  }

  if start == village_count { runs } else { none }
}

// Returns each village's answer.
pub fn expand(runs: [Run]) -> List<AnswerId> {
  var cells = List<AnswerId>()
  for run in runs { cells.grow_by(run.end - run.start, run.answer) }
  cells
}

// Finds the run at any position in constant time, by counting the runs that start at or before it.
pub type Finder { blocks: List<Block> }

// For 64 positions, a bit wherever a run starts, and how many runs start in earlier blocks.
data Block { starts: u64 = 0, earlier: Int = 0 }

pub fn Finder.new(runs: [Run]) -> Finder {
  require runs.size > 0

  var blocks = List.filled(runs[runs.size - 1].end.ceil_div(64), Block {})
  for run in runs { blocks[run.start / 64].starts |= u64(1) << (run.start % 64) }
  for at in 1..blocks.size {
    blocks[at].earlier = blocks[at - 1].earlier + blocks[at - 1].starts.count_ones()
  }

  Finder { blocks }
}

// Returns the number of the run that covers this position.
pub inline fn Finder.run_at(self, position: Size) -> Int {
  block = @blocks[position / 64]
  block.earlier + (block.starts <<% (63 - position % 64)).count_ones() - 1
}
