import ./samples { Sample }

fn plain_pair(given: Survey, a: Int, b: Int) -> Pair {
  var pair = Pair { breaks: 0, compared: 0, identical: 0 }
  for question in 0..given.columns.size {
    first = samples.cell(given, a, question)
    second = samples.cell(given, b, question)
    if first != second { pair.breaks += 1 }
    if first.is_blank() or second.is_blank() { continue }
    pair.compared += 1
    if first == second { pair.identical += 1 }
  }

  pair
}

fn expect_plain_pairs(given: Survey) {
  distances = Distances(given)
  for a in 0..given.villages.size {
    for b in 0..given.villages.size { expect distances.between(a, b) == plain_pair(given, a, b) }
  }
}

test "the planes count what a plain loop does" (sample: Sample) {
  expect_plain_pairs(sample.survey())
}

test "at the edges of a word and of a block" {
  expect_plain_pairs(samples.random_survey(7, 6, each(63, 64, 65, 255, 256, 257, 600)))
}

test "at the edges of the villages that are sliced together" {
  expect_plain_pairs(samples.random_survey(7, each(31, 32, 33, 70), 5))
}

test "with more answers than a byte can number" {
  var text = "village,latitude,longitude,q"
  for row in 0..260 { text.add("\nv{row},47,8,form{row % 258}") }
  distances = Distances(survey.parse(text))
  expect distances.between(0, 256) == Pair { breaks: 1, compared: 1, identical: 0 }
  expect distances.between(0, 258) == Pair { breaks: 0, compared: 1, identical: 1 }
}
