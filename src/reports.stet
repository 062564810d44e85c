// What each command prints.
import csv
import ./index { Index }
import ./survey { Survey }

// The user named something that the index doesn't have.
pub data Unknown { message: Text }

pub fn built(given: Survey, file_size: Size) -> Text {
  villages = given.villages.size.with_noun("village", "villages")
  questions = given.columns.size.with_noun("question", "questions")
  "Packed {villages} and {questions} into {file_size.with_commas()} bytes.\n"
}

pub fn answers(atlas: Index, village: Str) -> Text {
  row = atlas.villages.find_where(each => each.name == village)
    else fail Unknown { message: "there's no village \"{village}\"" }
  var writer = csv.Writer.for_programs(',', line_ending: :lf)
  writer.write_row(["question", "answer"])
  for at, answer in atlas.answers_of(row) { writer.write_row([atlas.questions[at].name, answer]) }
  writer.take_text()
}
