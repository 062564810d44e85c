// What each command prints.
import csv
import unicode
import ./chain { Chain }
import ./index { Index }
import ./survey { Survey }

// The user named something that the index doesn't have.
pub data Unknown { message: Text }

pub fn built(given: Survey, arranged: Chain, file_size: Size) -> Text {
  villages = given.villages.size.with_noun("village", "villages")
  questions = given.columns.size.with_noun("question", "questions")
  reversals = arranged.reversals.with_noun("reversal", "reversals")
  stages: List<List<Text>> = [
    ["Runs in the survey's order", arranged.survey_runs.with_commas()],
    ["After chaining", arranged.linked_runs.with_commas()],
    ["After {reversals}", arranged.runs.with_commas()],
  ]

  unicode.format_table(stages, [:left, :right])
    + "Packed {villages} and {questions} into {file_size.with_commas()} bytes.\n"
}

pub fn village_order(atlas: Index) -> Text {
  var lines = List<List<Text>>()
  for position, row in atlas.chain { lines.push(["{position + 1}", atlas.villages[row].name]) }
  unicode.format_table(lines, [:right])
}

pub fn answers(atlas: Index, village: Str) -> Text {
  row = atlas.villages.find_where(each => each.name == village)
    else fail Unknown { message: "there's no village \"{village}\"" }
  var writer = csv.Writer.for_programs(',', line_ending: :lf)
  writer.write_row(["question", "answer"])
  for at, answer in atlas.answers_of(row) { writer.write_row([atlas.questions[at].name, answer]) }
  writer.take_text()
}
