// Ranks the villages by how much they sound like a visitor.
import ./answers { Tally, Verdict }
import ./csv_file { Mistake }
import ./index { Index, Question }
import ./names { Names }
import ./ranking
import ./runs { Run }
import ./types { Types }

pub const headings: List<Text> = ["question", "answer"]

// What the visitor says for the index's question with this number.
pub data Reply { question: Size, forms: List<Text> }

pub data Match { row: Size, tally: Tally }

// Reads a CSV file with a row for each question that the visitor was asked. The header's further
// cells are ignored, but a row can't have any.
pub fn parse_replies(atlas: Index, text: Str) -> List<Reply> fails Mistake {
  questions = Names(:question, atlas.question_names())
  var reader = csv_file.open(text, headings, :may_have_more)
  var replies = List<Reply>(), seen = Set<Size>()
  while csv_file.next_row(edit reader) {
    line = reader.line
    [name, cell] = reader.row
      else fail Mistake { line, message: "expected a question and an answer" }
    question = questions.find_on_line(name, line)
    if seen.has(question) { fail Mistake { line, message: "\"{name}\" is there twice" } }
    seen.add(question)
    replies.push(Reply { question, forms: answers.forms_in(cell) })
  }

  replies
}

// Replaces each form with its types, as `Index.regrouped` does for the villages.
pub fn Reply.regrouped(self, atlas: Index, types: Types) -> Reply {
  Reply { ..self, forms: types.of(atlas.questions[@question].name, @forms) }
}

// Returns the reply's forms that no village uses, which may be misspelled.
pub fn unheard_forms(atlas: Index, reply: Reply) -> List<Text> {
  heard = Set.of(atlas.questions[reply.question].answers.flat_map(answers.forms_in))
  reply.forms.filter(form => not heard.has(form))
}

// Compares the visitor with each village, in the survey's order.
pub fn measure(atlas: Index, replies: [Reply]) -> List<Match> {
  claim if every question in atlas.questions { atlas.can_read(question) } { succeeds }

  // A village's tally counts the replies that it agrees with and those that it differs from.
  claim if succeeds {
    result.size == atlas.villages.size and every row, each in result {
      each.row == row and is_tally_at(atlas, replies, atlas.position_of(row), each.tally)
    }
  }

  tallies = tally_by_position(atlas, replies)
  positions = atlas.positions()
  List.filled_by(positions.size, row => Match { row, tally: tallies[positions[row]] })
}

// Lists the villages that could be compared on at least `min_compared` questions, best first.
pub fn rank(matches: [Match], min_compared: Int) -> List<Match> {
  require min_compared >= 1

  claim is_permutation(
    result,
    matches.filter(each => each.tally.agreed + each.tally.differed >= min_compared),
  )

  claim result.sorted((a, b) => answers.is_closer(a.tally, b.tally))

  ranking.rank(matches, each => each.tally, :closest_first, min_compared)
}

// A run takes two steps however long it is: its verdict is counted where it starts, and taken back
// where it ends. A running total then gives each position's tally.
fn tally_by_position(atlas: Index, replies: [Reply]) -> List<Tally> {
  claim if every question in atlas.questions { atlas.can_read(question) } { succeeds }
  claim if succeeds {
    result.size == atlas.chain.size
      and every position, tally in result { is_tally_at(atlas, replies, position, tally) }
  }

  var changes = List.filled(atlas.chain.size + 1, Tally {})
  for at, reply in replies {
    invariant every position in 0..atlas.chain.size {
      agreed_up_to(changes, position) == agreements(atlas, replies[..at], position)
        and differed_up_to(changes, position) == disagreements(atlas, replies[..at], position)
    }

    count_reply(atlas, atlas.questions[reply.question], reply.forms, edit changes)
  }

  var total = Tally {}, tallies = List<Tally>()
  for at, change in changes[..atlas.chain.size] {
    invariant total.agreed == agreed_up_to(changes, at - 1)
      and total.differed == differed_up_to(changes, at - 1)
    invariant tallies.size == at
      and every position, tally in tallies { is_tally_at(atlas, replies, position, tally) }

    total.add(change)
    tallies.push(total)
  }

  tallies
}

// Adds one reply's verdict to the running total at each position.
fn count_reply(atlas: Index, question: Question, forms: [Text], edit changes: List<Tally>) {
  proved require changes.size == atlas.chain.size + 1

  claim succeeds == atlas.can_read(question) and changes.size == old changes.size
  claim if succeeds {
    every position in 0..atlas.chain.size {
      is_counted(old changes, changes, position, forms, atlas.forms_at(question, position))
    }
  }

  verdicts = question.answers.map(cell => answers.compare(forms, answers.forms_in(cell)))
  found = atlas.runs_of(question)
  for at, run in found {
    spec done = if at == 0 { 0 } else { found[at - 1].end }

    invariant every position in 0..atlas.chain.size {
      is_counted(
        old changes,
        changes,
        position,
        forms,
        if position < done { atlas.forms_at(question, position) } else { [] },
      )
    }

    count_run(run, verdicts[run.answer], edit changes)
  }
}

fn count_run(run: Run, verdict: Verdict, edit changes: List<Tally>) {
  proved require run.start < run.end < changes.size

  claim changes.size == old changes.size
  claim every position in 0..changes.size {
    agreed_up_to(changes, position)
      == agreed_up_to(old changes, position)
        + Int(verdict is :agree and run.start <= position < run.end)
  }

  claim every position in 0..changes.size {
    differed_up_to(changes, position)
      == differed_up_to(old changes, position)
        + Int(verdict is :differ and run.start <= position < run.end)
  }

  changes[run.start].count(verdict)
  changes[run.end].count(verdict, times: -1)
}

// The rest of this file is only for the proofs.

// If any village has something to compare, the default doesn't leave the ranking empty.
pub proof fn default_lists_a_village(matches: List<Match>) {
  require any each in matches { each.tally.agreed + each.tally.differed > 0 }

  claim rank(matches, answers.default_min_compared(matches.map(each => each.tally))).size > 0
}

spec fn is_tally_at(atlas: Index, replies: [Reply], position: Int, tally: Tally) -> Bool {
  tally.agreed == agreements(atlas, replies, position)
    and tally.differed == disagreements(atlas, replies, position)
}

spec fn agreements(atlas: Index, replies: [Reply], position: Int) -> Int {
  replies.count(
    reply => atlas.questions.get(reply.question) is some(question)
      and answers.agree(reply.forms, atlas.forms_at(question, position))
  )
}

spec fn disagreements(atlas: Index, replies: [Reply], position: Int) -> Int {
  replies.count(
    reply => atlas.questions.get(reply.question) is some(question)
      and answers.differ(reply.forms, atlas.forms_at(question, position))
  )
}

spec fn agreed_up_to(changes: [Tally], position: Int) -> Int {
  if not 0 <= position < changes.size { return 0 }
  agreed_up_to(changes, position - 1) + changes[position].agreed
}

spec fn differed_up_to(changes: [Tally], position: Int) -> Int {
  if not 0 <= position < changes.size { return 0 }
  differed_up_to(changes, position - 1) + changes[position].differed
}

// Whether the running total at a position has grown by the verdict on two answers.
spec fn is_counted(before: [Tally], after: [Tally], position: Int, a: [Text], b: [Text]) -> Bool {
  agreed_up_to(after, position) == agreed_up_to(before, position) + Int(answers.agree(a, b))
    and differed_up_to(after, position)
      == differed_up_to(before, position) + Int(answers.differ(a, b))
}
