import ./samples { Sample }

fn small_index() -> Index { Index(samples.random_survey(1, 5, 3), [4, 2, 0, 1, 3]) }

test "every answer reads back from the file, whatever the chain" (sample: Sample, seed: u32) {
  given = sample.survey()
  index = decode(Index(given, samples.shuffled_rows(seed, sample.villages)).encode())
  expect index.to_survey() == given
  for row in 0..sample.villages {
    expect index.answers_of(row)
      == List.filled_by(sample.questions, question => samples.cell(given, row, question))
  }
}

test "a file that's cut short or has a flipped bit is refused" {
  file = small_index().encode()
  for at in 0..file.size {
    expected = if at < magic.size { Unreadable.foreign } else { Unreadable.damaged }
    expect refusal(file[..at]) == expected
    for bit in 0..8 {
      var changed = copy file
      changed[at] ^= u8(1) << bit
      expect refusal(changed) == expected
    }
  }
}

fn refusal(file: [u8]) -> Unreadable? {
  _ = decode(file) catch reason { return reason }
  none
}

test "damage behind a correct checksum doesn't cause a panic" (at: u16, byte: u8) {
  file = small_index().encode()
  var body = copy file[magic.size..file.size - checksum_size]
  body[Int(at) % body.size] = byte
  index = decode(concat([magic, body, crc.crc32(0, body).le_bytes()])) catch _ { return }
  read = index.to_survey() catch _ { return }
  expect not read.to_csv().is_empty()
}

test "a chain has to have each row once" {
  expect has_each_row_once([2, 0, 1], 3)
  expect not has_each_row_once([0, 1, 1], 3)
  expect not has_each_row_once([0, 1, 3], 3)
  expect not has_each_row_once([0, 1], 3)
}
