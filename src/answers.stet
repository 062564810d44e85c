// What a cell means: which forms it has, and whether it agrees with another.
import ./spelling

// Up to this many forms are quicker to search than to put in a Set.
const few_forms = 16

// Returns the forms in a cell such as "Bätzi | Bütschgi". There are none if it's unanswered.
pub fn forms_in(cell: Str) -> List<Text> {
  claim result.all_distinct(form => form)

  var forms = List<Text>()
  for piece in cell.split('|') {
    form = spelling.normalize(piece)
    if not form.is_empty() { forms.push(form) }
  }

  if forms.size > 1 { Set.of(forms).keys() } else { forms }
}

pub fn is_answered(cell: Str) -> Bool { not forms_in(cell).is_empty() }

pub type Verdict = agree | differ | neither

// Compares the forms of two answers to one question.
pub fn compare(a: [Text], b: [Text]) -> Verdict {
  claim (result is :neither) == (a.size == 0 or b.size == 0)
  claim (result is :agree) == agree(a, b) and (result is :differ) == differ(a, b)

  if a.is_empty() or b.is_empty() { return :neither }
  if have_common_form(a, b) { :agree } else { :differ }
}

fn have_common_form(a: [Text], b: [Text]) -> Bool {
  claim result == agree(a, b)

  if min(a.size, b.size) <= few_forms { return a.any(form => b.has(form)) }
  others = Set.of(b)
  a.any(form => others.has(form))
}

// The verdicts on two speakers, over many questions.
pub data Tally { agreed: Int = 0, differed: Int = 0 }

pub fn Tally.compared(self) -> Int { @agreed + @differed }

pub fn Tally.count(edit self, verdict: Verdict, times: Int = 1) {
  claim @agreed == old @agreed + (if verdict is :agree { times } else { 0 })
  claim @differed == old @differed + (if verdict is :differ { times } else { 0 })

  match verdict {
    :agree => @agreed += times
    :differ => @differed += times
    :neither => {}
  }
}

pub fn Tally.add(edit self, other: Tally) {
  @agreed += other.agreed
  @differed += other.differed
}

// Whether the share of agreements is higher, or is the same and comes from more of them.
pub fn Tally.agrees_more(self, other: Tally) -> Bool {
  claim result == is_closer(self, other)

  (i128(@agreed) * other.differed, @agreed) > (i128(other.agreed) * @differed, other.agreed)
}

// The same, for disagreements.
pub fn Tally.differs_more(self, other: Tally) -> Bool {
  claim result == is_sharper(self, other)

  (i128(@differed) * other.agreed, @differed) > (i128(other.differed) * @agreed, other.differed)
}

// Half of the most questions that any of these rests on, rounded up, and at least 1.
pub fn default_min_compared(tallies: [Tally]) -> Int {
  claim result >= 1

  // A result is kept if it has something to compare, and no other rests on over twice as much.
  claim every tally in tallies {
    (tally.agreed + tally.differed >= result)
      == (tally.agreed + tally.differed > 0 and every other in tallies {
        other.agreed + other.differed <= 2 * (tally.agreed + tally.differed)
      })
  }

  most = tallies.map(tally => tally.compared()).max() else 0
  max(most.ceil_div(2), 1)
}

// The rest of this file is only for the proofs.

pub spec fn agree(a: [Text], b: [Text]) -> Bool {
  any form in a { b.has(form) }
}

pub spec fn differ(a: [Text], b: [Text]) -> Bool { a.size > 0 and b.size > 0 and not agree(a, b) }

pub spec fn is_closer(a: Tally, b: Tally) -> Bool {
  outranks(a.agreed, a.agreed + a.differed, b.agreed, b.agreed + b.differed)
}

pub spec fn is_sharper(a: Tally, b: Tally) -> Bool {
  outranks(a.differed, a.agreed + a.differed, b.differed, b.agreed + b.differed)
}

// Whether `count` out of `total` is a higher share than the other, or the same share of more.
spec fn outranks(count: Int, total: Int, other_count: Int, other_total: Int) -> Bool {
  count * other_total > other_count * total
    or (count * other_total == other_count * total and count > other_count)
}

// Tallies can be sorted, as long as each has compared something.
pub proof fn tallies_are_ordered(a: Tally, b: Tally, c: Tally) {
  require every tally in [a, b, c] { tally.agreed + tally.differed > 0 }

  claim if is_closer(a, c) { is_closer(a, b) or is_closer(b, c) }
  claim if is_sharper(a, c) { is_sharper(a, b) or is_sharper(b, c) }
}
