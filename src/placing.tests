import ./samples { Sample }
import ./survey

type MinCompared = Int where 1 <= it <= 3

test "the ranking is what counting in the survey gives" (
  sample: Sample,
  seed: u32,
  least: MinCompared,
) {
  given = sample.survey()
  atlas = Index(given, samples.shuffled_rows(seed, sample.villages))
  visitor = samples.cells_of(samples.random_survey(seed, 1, sample.questions), 0)
  var text = "question,answer\n"
  for question, cell in reverse visitor { text.add("q{question},{cell}\n") }

  var expected = List<Match>()
  for row in 0..sample.villages {
    tally = samples.plain_tally(visitor, samples.cells_of(given, row))
    if tally.agreed + tally.differed >= least { expected.push(Match { row, tally }) }
  }

  expected.sort_by(each => {
    (F64(each.tally.differed) / F64(each.tally.agreed + each.tally.differed), -each.tally.agreed)
  })

  expect rank(measure(atlas, parse_replies(atlas, text)), least) == expected
}

test "a mistake in the visitor's file is reported with its line" {
  atlas = Index(samples.random_survey(1, 1, 2), [0])
  expect parse_replies(atlas, "q0,a\n") fails Mistake { line: 1, .. }
  expect parse_replies(atlas, "question,answer\nq0\n") fails Mistake { line: 2, .. }
  expect parse_replies(atlas, "question,answer\nq0,a,b\n") fails Mistake { line: 2, .. }
  expect parse_replies(atlas, "question;answer\nq0;a\nq2;a\n") fails Mistake { line: 3, .. }
  expect parse_replies(atlas, "question,answer\nq0,a\nq0,b\n") fails Mistake { line: 3, .. }
  expect parse_replies(atlas, "question,answer\nq0,a\nq1,\"b\n") fails Mistake { line: 3, .. }
}

test "a visitor's header may have further cells, and a wrong one is blamed on line 1" {
  atlas = Index(samples.random_survey(1, 1, 1), [0])
  expect parse_replies(atlas, "question,answer,note\nq0,a\n")
    == [Reply { question: 0, forms: ["a"] }]
  expect parse_replies(atlas, "\n\nquestion,form\n") fails Mistake {
    line: 1,
    message: "expected a CSV header that begins question,answer",
  }
}

test "a visitor's answer may have a line break and any number of separators" {
  atlas = Index(samples.random_survey(1, 1, 1), [0])
  expect parse_replies(atlas, "question,answer\nq0,\"a,,\n,,b\"\n")[0].forms == ["a,,\n,,b"]
}

test "a form is unheard only if no cell has it, alone or with others" {
  atlas = Index(survey.parse("village,latitude,longitude,q0,q1\nA,47,8,x,ab|c\n"), [0])
  expect unheard_forms(atlas, Reply { question: 1, forms: ["a", "ab", "c", "x"] }) == ["a", "x"]
}
