import ./samples { Sample }

// Counts the runs in the survey's own cells.
fn plain_runs(given: Survey, rows: [Size]) -> Int {
  var total = 0
  for question in 0..given.columns.size {
    var cells = rows.map(row => samples.cell(given, row, question))
    cells.dedup()
    total += cells.size
  }

  total
}

// Makes a survey from a word for each village, with a letter or a dot for each question.
fn survey_of(villages: [Str]) -> Survey {
  var text = "village,latitude,longitude"
  for question in 0..villages[0].size { text.add(",q{question}") }
  for row, letters in villages {
    text.add("\nv{row},47,8")
    for letter in letters.chars {
      text.add(if letter == '.' { "," } else { ",{letter}" })
    }
  }

  survey.parse(text) catch e { panic("{e.message}") }
}

test "the chain has each village once, and no reversal would improve it" (sample: Sample) {
  given = sample.survey()
  chain = arrange(Distances(given))
  survey_order = List<Size>.filled_by(sample.villages, row => row)
  expect chain.rows.sorted() == survey_order
  expect chain.survey_runs == plain_runs(given, survey_order)
  expect chain.runs == plain_runs(given, chain.rows)
  expect chain.runs <= chain.linked_runs - chain.reversals
    and chain.linked_runs <= chain.survey_runs
  expect chain.rows == survey_order or chain.runs < chain.survey_runs
  for end in 0..=sample.villages {
    for start in 0..end {
      other = chain.rows[..start] + chain.rows[start..end].reversed() + chain.rows[end..]
      expect plain_runs(given, other) >= chain.runs
    }
  }
}

test "a shuffled continuum is put back in line" {
  given = survey_of(["bbaaa", "bbbbb", "aaaaa", "bbbba", "baaaa", "bbbaa"])
  chain = arrange(Distances(given))
  expect chain.runs == 10
  expect chain.rows == [2, 4, 0, 5, 3, 1] or chain.rows == [1, 3, 5, 0, 4, 2]
}

test "an order is left alone unless another has fewer runs" {
  // Linking would put the third village second, which makes more runs.
  given = survey_of(["aaa", "aab", "a.."])
  expect link_similar(Distances(given), [0, 1, 2]) == [0, 2, 1]
  expect plain_runs(given, [0, 2, 1]) > plain_runs(given, [0, 1, 2])
  expect arrange(Distances(given)).rows == [0, 1, 2]

  // Every order of these has three runs.
  expect arrange(Distances(survey_of(["a", ".", "b"]))).rows == [0, 1, 2]
}

test "gaps make villages neither more nor less similar" {
  expect link_similar(Distances(survey_of(["aaaa", "aaab", "aa.."])), [0, 1, 2]) == [0, 2, 1]
  expect link_similar(Distances(survey_of(["aa..", "ab..", "aabb"])), [0, 1, 2]) == [0, 2, 1]
  expect link_similar(Distances(survey_of(["aaaa", "....", "abbb"])), [0, 1, 2]) == [0, 2, 1]
}

// The share of identical cells among the questions that both answered, or -1 if there are none.
fn plain_likeness(given: Survey, a: Size, b: Size) -> F64 {
  var compared = 0.0, identical = 0.0
  for question in 0..given.columns.size {
    (first, second) = (samples.cell(given, a, question), samples.cell(given, b, question))
    if first.is_blank() or second.is_blank() { continue }
    compared += 1.0
    if first == second { identical += 1.0 }
  }

  if compared == 0.0 { -1.0 } else { identical / compared }
}

test "linking starts at the first village, and always goes to the most similar one left" (
  sample: Sample,
) {
  given = sample.survey()
  rows = link_similar(Distances(given), List<Size>.filled_by(sample.villages, row => row))
  expect rows[0] == 0
  for next in 1..rows.size {
    chosen = plain_likeness(given, rows[next - 1], rows[next])
    expect rows[next..].all(row => plain_likeness(given, rows[next - 1], row) <= chosen)
  }
}
