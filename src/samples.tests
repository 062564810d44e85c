// Generated surveys, and other helpers for the tests of several modules.
import random
import ./answers { Tally }
import ./survey { Survey }

// There are few kinds of cell, so that runs and agreements are common.
const cell_texts: List<Text> = ["", "a", "b", "c", "a|b", "b|a", "c | d", "a|c|d", " "]

type VillageCount = Int where 1 <= it <= 12
type QuestionCount = Int where 1 <= it <= 6
type CellKinds = Int where 1 <= it <= 9

pub data Sample { seed: u32, villages: VillageCount, questions: QuestionCount, kinds: CellKinds }

pub fn Sample.survey(self) -> Survey { random_survey(@seed, @villages, @questions, @kinds) }

// The villages are on a coarse grid, so some are in line, on one circle or on the same spot.
pub fn random_survey(seed: u32, villages: Int, questions: Int, kinds: Int = 9) -> Survey {
  var rng = random.new(seed), text = "village,latitude,longitude"
  for question in 0..questions { text.add(",q{question}") }
  for row in 0..villages {
    text.add("\nv{row},46.{rng.below(6)},8.{rng.below(6)}")
    for _ in 0..questions { text.add(",{cell_texts[rng.below(kinds)]}") }
  }

  survey.parse(text) catch e { panic("{e.message}") }
}

// Each village has a site of its own, and answered anything from none of the questions to all.
pub fn Sample.patchy_csv(self) -> Text {
  var rng = random.new(@seed), text = "village,latitude,longitude"
  for question in 0..2 * @questions { text.add(",q{question}") }
  for row, site in shuffled_rows(@seed, 36)[..@villages] {
    text.add("\nv{row},46.{site / 6},8.{site % 6}")
    fifths = rng.below(6)
    for _ in 0..2 * @questions {
      text.add(if rng.below(5) < fifths { ",{cell_texts[rng.below(9)]}" } else { "," })
    }
  }

  text
}

pub fn shuffled_rows(seed: u32, count: Size) -> List<Size> {
  var rng = random.new(seed), rows = List<Size>.filled_by(count, row => row)
  rng.shuffle(edit rows)
  rows
}

pub fn cell(survey: Survey, row: Int, question: Int) -> Text {
  column = survey.columns[question]
  column.answers[column.cells[row]]
}

// Compares two speakers' cells by the spec's words. It relies on each form being one letter.
pub fn plain_tally(first: [Text], second: [Text]) -> Tally {
  var tally = Tally {}
  for at in 0..first.size {
    if first[at].is_blank() or second[at].is_blank() { continue }
    if ["a", "b", "c", "d"].any(form => first[at].contains(form) and second[at].contains(form)) {
      tally.agreed += 1
    } else {
      tally.differed += 1
    }
  }

  tally
}

pub fn cells_of(survey: Survey, row: Int) -> List<Text> {
  List.filled_by(survey.columns.size, question => cell(survey, row, question))
}

pub fn to_number(text: Str) -> F64 { text.to_float() else panic("{text} isn't a number") }
