// Finds where each of a question's forms is used.
import ./answers
import ./index { Index, Question }

// The chain's positions from `start` up to but not including `end`.
pub data Stretch { start: Size, end: Size }

// The stretches are in order, and don't touch.
pub data Usage { form: Text, stretches: List<Stretch> }

pub fn Usage.village_count(self) -> Int { @stretches.sum(stretch => stretch.end - stretch.start) }

// Lists the question's forms, with the most widely used first. A village with two is under both.
pub fn of_question(atlas: Index, question: Question) -> List<Usage> {
  forms = question.answers.map(answers.forms_in)
  var found = Map<Text, List<Stretch>>()
  for run in atlas.runs_of(question) {
    for form in forms[run.answer] {
      edit stretches = found.get_or_insert(form, [])
      if edit stretches.last() is some(last) and last.end == run.start {
        last.end = run.end
      } else {
        stretches.push(Stretch { start: run.start, end: run.end })
      }
    }
  }

  var usages = found.map((form, stretches) => Usage { form, stretches })
  usages.sort_by(usage => (-usage.village_count(), usage.form[..]))
  usages
}
