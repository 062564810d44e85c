// Measures how much neighboring villages differ.
import parallel
import ./answers { Tally }
import ./index { Index, Question }
import ./land { Border }
import ./runs { Finder }

// The questions are split into this many parts, for the cores to share.
const parts = 16

pub data Boundary { border: Border, tally: Tally }

// Compares the two sides of each border on these questions.
pub fn measure(atlas: Index, borders: [Border], questions: [Question]) -> List<Boundary> {
  positions = atlas.positions()
  pairs = borders.map(border => (positions[border.a], positions[border.b]))
  tallies = parallel.fold(
    questions.size,
    parts,
    List.filled(pairs.size, Tally {}),
    (edit totals, at) => count_question(atlas, questions[at], pairs, edit totals),
    (edit totals, take part) => {
      for at, tally in part { totals[at].add(tally) }
    },
  )

  List.filled_by(borders.size, at => Boundary { border: borders[at], tally: tallies[at] })
}

// Adds a verdict to the tally of each pair of positions.
fn count_question(atlas: Index, question: Question, pairs: [(Size, Size)], edit tallies: [Tally]) {
  forms = question.answers.map(answers.forms_in)
  found = atlas.runs_of(question)
  finder = Finder(found)
  for at, (a, b) in pairs {
    first = found[finder.run_at(a)].answer
    second = found[finder.run_at(b)].answer
    tallies[at].count(answers.compare(forms[first], forms[second]))
  }
}

// Lists the boundaries that could be judged on at least `min_compared` questions, sharpest first.
pub fn rank(boundaries: [Boundary], min_compared: Int) -> List<Boundary> {
  require min_compared >= 1

  var ranked = boundaries.filter(boundary => boundary.tally.compared() >= min_compared)
  ranked.sort_with((a, b) => a.tally.differs_more(b.tally))
  ranked
}
