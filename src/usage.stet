// Finds where each of a question's forms is used.
import ./answers
import ./index { Index, Question }
import ./runs { Run }

// The chain's positions from `start` up to but not including `end`.
pub data Stretch { start: Size, end: Size }

// The stretches are in order, and don't touch.
pub data Usage { form: Text, stretches: List<Stretch> }

pub fn Usage.village_count(self) -> Int { @stretches.sum(stretch => stretch.end - stretch.start) }

// Lists the question's forms, with the most widely used first. A village with two is under both.
pub fn of_question(atlas: Index, question: Question) -> List<Usage> {
  claim succeeds == atlas.can_read(question)

  // A form's stretches have just the villages that use it, each once.
  claim if succeeds {
    every usage in result {
      usage.stretches.size > 0
        and lists(usage.stretches, atlas, question, usage.form, atlas.chain.size)
    }
  }

  // Each form that a village uses is listed once.
  claim if succeeds {
    result.all_distinct(usage => usage.form) and every position in 0..atlas.chain.size {
      every form in atlas.forms_at(question, position) {
        any usage in result { usage.form == form }
      }
    }
  }

  found = stretches_by_form(atlas, question)
  var usages = found.map((form, stretches) => Usage { form, stretches })
  prove every form, _ in found {
    any usage in usages { usage.form == form }
  }

  prove every position in 0..atlas.chain.size {
    every form in atlas.forms_at(question, position) { found.has(form) }
  }

  usages.sort_by(usage => (-usage.village_count(), usage.form[..]))
  usages
}

fn stretches_by_form(atlas: Index, question: Question) -> Map<Text, List<Stretch>> {
  claim succeeds == atlas.can_read(question)
  claim if succeeds { lists_all(result, atlas, question, atlas.chain.size) }

  forms = question.answers.map(answers.forms_in)
  var found = Map<Text, List<Stretch>>()
  all_runs = atlas.runs_of(question)
  for at, run in all_runs {
    invariant lists_all(found, atlas, question, if at == 0 { 0 } else { all_runs[at - 1].end })

    add_run(edit found, forms[run.answer], run)
  }

  found
}

// Adds a run's positions to the stretches of each of its forms.
fn add_run(edit found: Map<Text, List<Stretch>>, forms: [Text], run: Run) {
  proved require forms.all_distinct(form => form)

  claim every form: Text {
    if forms.has(form) {
      found.get(form) is some(stretches)
        and is_extended(stretches_of(old found, form), run, stretches)
    } else {
      found.get(form) == (old found).get(form)
    }
  }

  for at, form in forms {
    invariant every other: Text {
      if forms[..at].has(other) {
        found.get(other) is some(stretches)
          and is_extended(stretches_of(old found, other), run, stretches)
      } else {
        found.get(other) == (old found).get(other)
      }
    }

    extend(edit found.get_or_insert(form, []), run)
  }
}

fn extend(edit stretches: List<Stretch>, run: Run) {
  claim is_extended(old stretches, run, stretches)

  if edit stretches.last() is some(last) and last.end == run.start {
    last.end = run.end
  } else {
    stretches.push(Stretch { start: run.start, end: run.end })
  }
}

// The rest of this file is only for the proofs.

// Whether the stretches have just the positions before `end` at which the form is used.
spec fn lists(
  stretches: [Stretch],
  atlas: Index,
  question: Question,
  form: Text,
  end: Int,
) -> Bool {
  are_apart(stretches, end) and every position in 0..end {
    is_in(stretches, position) == atlas.forms_at(question, position).has(form)
  }
}

spec fn lists_all(
  found: Map<Text, List<Stretch>>,
  atlas: Index,
  question: Question,
  end: Int,
) -> Bool {
  (every _, stretches in found { stretches.size > 0 })
    and every form: Text { lists(stretches_of(found, form), atlas, question, form, end) }
}

// Whether the stretches are in order before `end`, and none is empty or touches the next.
spec fn are_apart(stretches: [Stretch], end: Int) -> Bool {
  (every stretch in stretches { stretch.start < stretch.end <= end })
    and every k in 1..stretches.size { stretches[k - 1].end < stretches[k].start }
}

spec fn is_in(stretches: [Stretch], position: Int) -> Bool {
  any stretch in stretches { stretch.start <= position < stretch.end }
}

spec fn stretches_of(found: Map<Text, List<Stretch>>, form: Text) -> [Stretch] {
  found.get(form) else []
}

// Whether `after` has the run's positions too, if the run came after all of `before`.
spec fn is_extended(before: [Stretch], run: Run, after: [Stretch]) -> Bool {
  after.size > 0
    and if run.start < run.end and are_apart(before, run.start) {
      are_apart(after, run.end) and every position in 0..run.end {
        is_in(after, position) == (is_in(before, position) or position >= run.start)
      }
    } else {
      true
    }
}
