// Ranks the villages by how much they sound like a visitor.
import csv
import ./answers { Tally }
import ./index { Index }
import ./survey { Mistake }

const headings: List<Text> = ["question", "answer"]

// What the visitor says for the index's question with this number.
pub data Reply { question: Size, forms: List<Text> }

pub data Match { row: Size, tally: Tally }

// Reads a CSV file with a row for each question that the visitor was asked.
pub fn parse_replies(atlas: Index, text: Str) -> List<Reply> fails Mistake {
  var numbers = Map<Text, Size>()
  for number, question in atlas.questions { numbers[question.name] = number }

  var reader = csv.reader(text, survey.separator_for(text, headings))
  _ = reader.next() catch e { fail Mistake.of(e) }
  var replies = List<Reply>(), seen = Set<Size>()
  while reader.next() catch e { fail Mistake.of(e) } {
    line = reader.line
    [name, cell] = reader.row
      else fail Mistake { line, message: "expected a question and an answer" }
    question = numbers.get(name)
      else fail Mistake { line, message: "there's no question \"{name}\"" }
    if seen.has(question) { fail Mistake { line, message: "\"{name}\" is there twice" } }
    seen.add(question)
    replies.push(Reply { question, forms: answers.forms_in(cell) })
  }

  replies
}

// Returns the reply's forms that no village uses, which may be misspelled.
pub fn unheard_forms(atlas: Index, reply: Reply) -> List<Text> {
  cells = atlas.questions[reply.question].answers
  reply.forms.filter(form => not cells.any(cell => answers.forms_in(cell).has(form)))
}

// Lists the villages that could be compared on at least `min_compared` questions, best first.
pub fn rank(atlas: Index, replies: [Reply], min_compared: Int) -> List<Match> {
  require min_compared >= 1

  tallies = tally_by_position(atlas, replies)
  var matches = List<Match>()
  for row, position in atlas.positions() {
    tally = tallies[position]
    if tally.compared() >= min_compared { matches.push(Match { row, tally }) }
  }

  matches.sort_with((a, b) => a.tally.agrees_more(b.tally))
  matches
}

// A run takes two steps however long it is: its verdict is counted where it starts, and taken back
// where it ends. A running total then gives each position's tally.
fn tally_by_position(atlas: Index, replies: [Reply]) -> List<Tally> {
  var changes = List.filled(atlas.chain.size + 1, Tally {})
  for reply in replies {
    question = atlas.questions[reply.question]
    verdicts = question.answers.map(cell => answers.compare(reply.forms, answers.forms_in(cell)))
    for run in atlas.runs_of(question) {
      changes[run.start].count(verdicts[run.answer])
      changes[run.end].count(verdicts[run.answer], times: -1)
    }
  }

  var total = Tally {}, tallies = List<Tally>()
  for change in changes[..atlas.chain.size] {
    total.add(change)
    tallies.push(total)
  }

  tallies
}
