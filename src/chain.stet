// Orders the villages so that their answers form long runs.
//
// Each question has one run, and one more wherever two adjacent villages' cells differ. So the
// total is the length of a path through the villages, and reversing a stretch changes only the two
// links at its ends.
import ./distances { Distances, Pair }
import ./survey { Survey }

// The rows in their new order, and the total number of runs after each stage.
pub data Chain { rows: List<Size>, survey_runs: Int, linked_runs: Int, runs: Int, reversals: Int }

pub fn arrange(distances: Distances) -> Chain {
  // No village is lost or listed twice.
  claim is_permutation(result.rows, range_list(0, distances.village_count()))

  // The survey's own order is kept unless the new one has fewer runs.
  claim result.rows == range_list(0, distances.village_count())
    or total_runs(distances, result.rows)
      < total_runs(distances, range_list(0, distances.village_count()))

  // No reversal is left that would save a run.
  claim is_settled(distances, result.rows)
  claim result.runs == total_runs(distances, result.rows)
  claim result.survey_runs == total_runs(distances, range_list(0, distances.village_count()))

  var rows = List<Size>.filled_by(distances.village_count(), row => row)
  survey_runs = count_runs(distances, rows)

  // Linking is a change to the order like any other, so it has to earn its place.
  linked = link_similar(distances, rows)
  if count_runs(distances, linked) < survey_runs { rows = linked }
  linked_runs = count_runs(distances, rows)

  reversals = improve(distances, edit rows)
  Chain { survey_runs, linked_runs, runs: count_runs(distances, rows), reversals, rows }
}

fn count_runs(distances: Distances, rows: [Size]) -> Int {
  claim result == total_runs(distances, rows)

  var total: Int = distances.question_count
  for at in 1..rows.size { total += distances.between(rows[at - 1], rows[at]).breaks }

  total
}

// Starts at the first village, and keeps going to the most similar one that's left.
fn link_similar(distances: Distances, take rows: List<Size>) -> List<Size> {
  claim is_permutation(result, old rows)

  for next in 1..rows.size {
    last = rows[next - 1]
    var best = next
    for at in next + 1..rows.size {
      if is_more_similar(distances.between(last, rows[at]), distances.between(last, rows[best])) {
        best = at
      }
    }

    rows.swap(next, best)
  }

  rows
}

// Goes by the share of identical answers among the questions that both villages answered. A pair
// with no such questions comes last.
fn is_more_similar(a: Pair, b: Pair) -> Bool {
  if a.compared == 0 or b.compared == 0 { return a.compared > b.compared }
  u64(a.identical) * b.compared > u64(b.identical) * a.compared
}

// Reverses stretches until no reversal would save a run, and returns how many it reversed.
fn improve(distances: Distances, edit rows: List<Size>) -> Int {
  claim is_permutation(rows, old rows)

  // Each reversal saved at least one run.
  claim total_runs(distances, rows) <= total_runs(distances, old rows) - result
  claim result > 0 or (result == 0 and rows == old rows)

  claim is_settled(distances, rows)

  var reversals = 0
  loop {
    decreases total_runs(distances, rows)

    more = sweep(distances, edit rows)
    if more == 0 { return reversals }
    reversals += more
  }
}

// Tries each stretch once, and returns how many it reversed.
fn sweep(distances: Distances, edit rows: List<Size>) -> Int {
  claim is_permutation(rows, old rows)
  claim total_runs(distances, rows) <= total_runs(distances, old rows) - result
  claim result > 0 or (result == 0 and rows == old rows and is_settled(distances, rows))

  var reversals = 0
  for start in 0..rows.size {
    invariant reversals > 0 or every a in 0..start {
      every b in a + 1..=rows.size { not saves_runs(distances, rows, a, b) }
    }

    for end in start + 1..rows.size + 1 {
      if reverse_if_better(distances, edit rows, start, end) { reversals += 1 }
    }
  }

  reversals
}

fn reverse_if_better(distances: Distances, edit rows: List<Size>, start: Size, end: Size) -> Bool {
  require start < end <= rows.size

  claim result == saves_runs(distances, old rows, start, end)
  claim rows == if result { with_reversed(old rows, start, end) } else { old rows }
  claim is_permutation(rows, old rows)

  if runs_saved(distances, rows, start, end) <= 0 { return false }
  rows[start..end].reverse()
  true
}

// How many fewer runs there would be with `rows[start..end]` reversed.
fn runs_saved(distances: Distances, rows: [Size], start: Size, end: Size) -> Int {
  require start < end <= rows.size

  claim result
      == total_runs(distances, rows) - total_runs(distances, with_reversed(rows, start, end)) by {
    breaks_of_three(distances, rows[..start], rows[start..end], rows[end..])
    breaks_of_three(distances, rows[..start], rows[start..end].reversed(), rows[end..])
    breaks_of_reversed(distances, rows[start..end])
    prove rows == rows[..start] + rows[start..end] + rows[end..]
  }

  first = rows[start]
  last = rows[end - 1]
  var saved = 0
  if start > 0 {
    left = rows[start - 1]
    saved += Int(distances.between(left, first).breaks) - distances.between(left, last).breaks
  }

  if end < rows.size {
    right = rows[end]
    saved += Int(distances.between(last, right).breaks) - distances.between(first, right).breaks
  }

  saved
}

// The rest of this file is only for the proofs.

// In any order of villages, the total that the claims above use is the number of runs in the
// survey.
pub proof fn total_is_the_surveys(distances: Distances, survey: Survey, rows: [Int]) {
  require distances.measures(survey),
    rows.size > 0,
    every row in rows { 0 <= row < survey.villages.size }

  claim total_runs(distances, rows) == survey.runs_in_order(rows)

  survey.last_row_adds_runs(rows)
  if rows.size > 1 {
    total_is_the_surveys(distances, survey, rows[..rows.size - 1])
  }
}

// Whether no reversal would reduce the number of runs, counted in the survey's own cells.
pub spec fn is_settled_in(survey: Survey, rows: [Int]) -> Bool {
  every start in 0..rows.size {
    every end in start + 1..=rows.size {
      survey.runs_in_order(with_reversed(rows, start, end)) >= survey.runs_in_order(rows)
    }
  }
}

pub proof fn is_settled_in_the_survey(distances: Distances, survey: Survey, rows: [Int]) {
  require distances.measures(survey), is_settled(distances, rows)
  require every row in rows { 0 <= row < survey.villages.size }

  claim is_settled_in(survey, rows)

  prove every start in 0..rows.size {
    every end in start + 1..=rows.size {
      survey.runs_in_order(with_reversed(rows, start, end)) >= survey.runs_in_order(rows)
    }
  } by {
    total_is_the_surveys(distances, survey, rows)
    total_is_the_surveys(distances, survey, with_reversed(rows, start, end))
  }
}

spec fn total_runs(distances: Distances, rows: [Int]) -> Int {
  distances.question_count + breaks_along(distances, rows)
}

spec fn breaks_along(distances: Distances, rows: [Int]) -> Int {
  claim result >= 0

  if rows.size < 2 { return 0 }
  breaks_along(distances, rows[..rows.size - 1])
    + distances.breaks(rows[rows.size - 2], rows[rows.size - 1])
}

spec fn with_reversed(rows: [Int], start: Int, end: Int) -> [Int] {
  require 0 <= start <= end <= rows.size

  rows[..start] + rows[start..end].reversed() + rows[end..]
}

spec fn saves_runs(distances: Distances, rows: [Int], start: Int, end: Int) -> Bool {
  0 <= start <= end <= rows.size
    and total_runs(distances, with_reversed(rows, start, end)) < total_runs(distances, rows)
}

spec fn is_settled(distances: Distances, rows: [Int]) -> Bool {
  every start in 0..rows.size {
    every end in start + 1..=rows.size { not saves_runs(distances, rows, start, end) }
  }
}

// The breaks where one stretch meets the next.
spec fn breaks_at_joint(distances: Distances, left: [Int], right: [Int]) -> Int {
  if left.size == 0 or right.size == 0 {
    0
  } else {
    distances.breaks(left[left.size - 1], right[0])
  }
}

proof fn breaks_of_two(distances: Distances, left: [Int], right: [Int]) {
  claim breaks_along(distances, left + right)
    == breaks_along(distances, left)
      + breaks_at_joint(distances, left, right)
      + breaks_along(distances, right)

  if right.size > 0 { breaks_of_two(distances, left, right[..right.size - 1]) }
}

proof fn breaks_of_three(distances: Distances, left: [Int], middle: [Int], right: [Int]) {
  require middle.size > 0

  claim breaks_along(distances, left + middle + right)
    == breaks_along(distances, left)
      + breaks_at_joint(distances, left, middle)
      + breaks_along(distances, middle)
      + breaks_at_joint(distances, middle, right)
      + breaks_along(distances, right)

  // It's the same split, made twice: first before the middle,
  breaks_of_two(distances, left, middle)

  // and then after it.
  breaks_of_two(distances, left + middle, right)
}

proof fn breaks_of_reversed(distances: Distances, rows: [Int]) {
  claim breaks_along(distances, rows.reversed()) == breaks_along(distances, rows)

  if rows.size > 1 {
    front = rows[..rows.size - 1]
    breaks_of_reversed(distances, front)
    breaks_of_two(distances, [rows[rows.size - 1]], front.reversed())
  }
}
