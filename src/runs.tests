type FewAnswers = u32 where it < 3
type ThreeOrMore = u32 where it >= 3

test "the format, worked by hand" {
  runs = find([2, 2, 2, 0, 1, 1])
  expect runs == [
    Run { start: 0, end: 3, answer: 2 },
    Run { start: 3, end: 4, answer: 0 },
    Run { start: 4, end: 6, answer: 1 },
  ]

  expect pack(runs, 3) == [2 * 3 + 2, 0, 1 * 3 + 1]
  expect pack(find(List.filled(101, u32(1))), 3) == [0xad, 0x02]  // 100 * 3 + 1 takes two bytes.
}

test "packed cells read back" (few: List<FewAnswers>, answer_count: ThreeOrMore) {
  cells = few.map(answer => u32(answer))
  runs = unpack(pack(find(cells), answer_count), answer_count, cells.size) else panic("refused")
  expect expand(runs) == cells
  expect count(pack(runs, answer_count)) == runs.size
  for at in 1..runs.size { expect runs[at].answer != runs[at - 1].answer }
}

test "runs that cover too few or too many villages are refused" {
  expect unpack([8], 3, 3) is not none
  expect unpack([8], 3, 4) is none
  expect unpack([8], 3, 2) is none
  expect unpack([0x80], 3, 1) is none
  expect unpack([0xff, 0xff, 0xff, 0xff, 0xff, 0xff, 0xff, 0xff, 0xff, 0x01], 1, 3) is none
}

test "any bytes are refused or cover the villages" (packed: List<u8>, village_count: u8) {
  runs = unpack(packed, 100, village_count) else return
  expect expand(runs).size == village_count
}

test "the finder knows each position's run, across its blocks" (first: u8, others: List<u8>) {
  var cells = List<AnswerId>()
  for at, extra in [first] + others { cells.grow_by(Int(extra) + 1, u32(at)) }
  finder = Finder(find(cells))
  for position, run_number in cells { expect finder.run_at(position) == run_number }
}
