// Measures how much neighboring villages differ.
import parallel
import ./answers { Tally }
import ./index { Index, Question }
import ./land { Border }
import ./ranking
import ./runs { Finder }

// The questions are split into this many parts, for the cores to share.
const parts = 16

pub data Boundary { border: Border, tally: Tally }

// Compares the two sides of each border on these questions.
pub fn measure(atlas: Index, borders: [Border], questions: [Question]) -> List<Boundary> {
  claim if every question in questions { atlas.can_read(question) } { succeeds }

  // A border's tally counts the questions on which its villages agree, and those where they differ.
  claim if succeeds {
    result.size == borders.size and every at, border in borders {
      identical(result[at].border, border)
        and is_tally(
          atlas,
          questions,
          atlas.position_of(border.a),
          atlas.position_of(border.b),
          result[at].tally,
        )
    }
  }

  positions = atlas.positions()
  pairs = borders.map(border => (positions[border.a], positions[border.b]))
  starts = List<Size>.filled_by(parts + 1, part => part * questions.size / parts)
  by_part = parallel.filled_by(
    parts,
    part => count_questions(atlas, questions[starts[part]..starts[part + 1]], pairs),
  )
  var totals = List.filled(pairs.size, Tally {})
  for part, tallies in by_part {
    // The totals cover the questions before this part.
    invariant are_tallies(atlas, questions[..starts[part]], pairs, totals)

    // These cover the part itself.
    prove are_tallies(atlas, questions[starts[part]..starts[part + 1]], pairs, tallies)
    spec before = totals
    add_tallies(edit totals, tallies)
    proof tallies_add_up(
      atlas,
      questions[..starts[part]],
      questions[starts[part]..starts[part + 1]],
      pairs,
      before,
      tallies,
      totals,
    )
  }

  List.filled_by(borders.size, at => Boundary { border: borders[at], tally: totals[at] })
}

// Measures just the borders that this row's village is on. It reads the runs even if there are
// none, so that a damaged index is still refused.
pub fn of_village(atlas: Index, borders: [Border], row: Size) -> List<Boundary> {
  claim if every question in atlas.questions { atlas.can_read(question) } { succeeds }

  // It has just the village's borders, unchanged and in the same order.
  claim if succeeds {
    identical(
      result.map(each => each.border),
      borders.filter(border => border.a == row or border.b == row),
    )
  }

  // A pair's counts are the ones that it gets when all the borders are measured.
  claim if succeeds {
    every each in result {
      is_tally(
        atlas,
        atlas.questions,
        atlas.position_of(each.border.a),
        atlas.position_of(each.border.b),
        each.tally,
      )
    }
  }

  measure(atlas, borders.filter(border => border.a == row or border.b == row), atlas.questions)
}

fn add_tallies(edit totals: [Tally], more: [Tally]) {
  proved require totals.size == more.size
  claim is_sum(old totals, more, totals)

  for at, tally in more { totals[at].add(tally) }
}

// Returns a tally for each pair of positions.
fn count_questions(atlas: Index, questions: [Question], pairs: [(Size, Size)]) -> List<Tally> {
  proved require every pair in pairs { pair.0 < atlas.chain.size and pair.1 < atlas.chain.size }

  claim if every question in questions { atlas.can_read(question) } { succeeds }
  claim if succeeds { are_tallies(atlas, questions, pairs, result) }

  var tallies = List.filled(pairs.size, Tally {})
  for at, question in questions {
    // The tallies cover the questions so far.
    invariant are_tallies(atlas, questions[..at], pairs, tallies)

    spec before = tallies
    count_question(atlas, question, pairs, edit tallies)
    proof one_more_question(atlas, questions, at, pairs, before, tallies)
  }

  tallies
}

// Adds a verdict to the tally of each pair of positions.
fn count_question(atlas: Index, question: Question, pairs: [(Size, Size)], edit tallies: [Tally]) {
  proved require tallies.size == pairs.size
  proved require every pair in pairs { pair.0 < atlas.chain.size and pair.1 < atlas.chain.size }

  claim succeeds == atlas.can_read(question)
  claim if succeeds {
    every at, pair in pairs {
      is_counted(atlas, question, pair, (old tallies)[at], tallies[at])
    }
  }

  forms = question.answers.map(answers.forms_in)
  found = atlas.runs_of(question)
  finder = Finder(found)
  proof runs.each_position_has_a_run(found, atlas.chain.size)
  prove every position in 0..atlas.chain.size {
    0 <= finder.run_at(position) < found.size
      and question.answers[found[finder.run_at(position)].answer]
        == atlas.cell_at(question, position)
  } by {
    if found.find_where(run => run.start <= position < run.end) is some(k) {
      prove finder.run_at(position) == k
    }
  }

  for at, (a, b) in pairs {
    first = found[finder.run_at(a)].answer
    second = found[finder.run_at(b)].answer
    tallies[at].count(answers.compare(forms[first], forms[second]))
  }
}

// Lists the boundaries that could be judged on at least `min_compared` questions, sharpest first.
pub fn rank(boundaries: [Boundary], min_compared: Int) -> List<Boundary> {
  require min_compared >= 1

  claim is_permutation(
    result,
    boundaries.filter(each => each.tally.agreed + each.tally.differed >= min_compared),
  )

  claim result.sorted((a, b) => answers.is_sharper(a.tally, b.tally))

  ranking.rank(boundaries, each => each.tally, :sharpest_first, min_compared)
}

// The rest of this file is only for the proofs.

// If any pair has something to compare, the default doesn't leave the ranking empty.
pub proof fn default_lists_a_pair(measured: List<Boundary>) {
  require any each in measured { each.tally.agreed + each.tally.differed > 0 }

  claim rank(measured, answers.default_min_compared(measured.map(each => each.tally))).size > 0
}

// Whether this is the tally of the villages at two positions.
spec fn is_tally(atlas: Index, questions: [Question], a: Int, b: Int, tally: Tally) -> Bool {
  tally.agreed == questions.count(each => agree_on(atlas, each, a, b))
    and tally.differed == questions.count(each => differ_on(atlas, each, a, b))
}

spec fn agree_on(atlas: Index, question: Question, a: Int, b: Int) -> Bool {
  opaque
  answers.agree(atlas.forms_at(question, a), atlas.forms_at(question, b))
}

spec fn differ_on(atlas: Index, question: Question, a: Int, b: Int) -> Bool {
  opaque
  answers.differ(atlas.forms_at(question, a), atlas.forms_at(question, b))
}

spec fn are_tallies(
  atlas: Index,
  questions: [Question],
  pairs: [(Size, Size)],
  tallies: [Tally],
) -> Bool {
  tallies.size == pairs.size
    and every at, pair in pairs { is_tally(atlas, questions, pair.0, pair.1, tallies[at]) }
}

// Whether a pair's tally has grown by the verdict on one question.
spec fn is_counted(
  atlas: Index,
  question: Question,
  pair: (Size, Size),
  before: Tally,
  after: Tally,
) -> Bool {
  after.agreed == before.agreed + Int(agree_on(atlas, question, pair.0, pair.1))
    and after.differed == before.differed + Int(differ_on(atlas, question, pair.0, pair.1))
}

spec fn is_sum(first: [Tally], second: [Tally], totals: [Tally]) -> Bool {
  first.size == second.size == totals.size and every at, total in totals {
    total.agreed == first[at].agreed + second[at].agreed
      and total.differed == first[at].differed + second[at].differed
  }
}

proof fn tallies_add_up(
  atlas: Index,
  some_questions: [Question],
  others: [Question],
  pairs: [(Size, Size)],
  first: [Tally],
  second: [Tally],
  totals: [Tally],
) {
  require are_tallies(atlas, some_questions, pairs, first),
    are_tallies(atlas, others, pairs, second),
    is_sum(first, second, totals)

  claim are_tallies(atlas, some_questions + others, pairs, totals)
}

proof fn one_more_question(
  atlas: Index,
  questions: [Question],
  at: Int,
  pairs: [(Size, Size)],
  before: [Tally],
  after: [Tally],
) {
  require 0 <= at < questions.size,
    are_tallies(atlas, questions[..at], pairs, before),
    after.size == pairs.size
  require every k, pair in pairs { is_counted(atlas, questions[at], pair, before[k], after[k]) }

  claim are_tallies(atlas, questions[..at + 1], pairs, after)
}
