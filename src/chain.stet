// Orders the villages so that their answers form long runs.
//
// Each question has one run, and one more wherever two adjacent villages' cells differ. So the
// total is the length of a path through the villages, and reversing a stretch changes only the two
// links at its ends.
import ./distances { Distances, Pair }

// The rows in their new order, and the total number of runs after each stage.
pub data Chain { rows: List<Size>, survey_runs: Int, linked_runs: Int, runs: Int, reversals: Int }

pub fn arrange(distances: Distances) -> Chain {
  var rows = List<Size>.filled_by(distances.village_count(), row => row)
  survey_runs = count_runs(distances, rows)

  // Linking is a change to the order like any other, so it has to earn its place.
  linked = link_similar(distances, rows)
  if count_runs(distances, linked) < survey_runs { rows = linked }
  linked_runs = count_runs(distances, rows)

  reversals = improve(distances, edit rows)
  Chain { survey_runs, linked_runs, runs: count_runs(distances, rows), reversals, rows }
}

fn count_runs(distances: Distances, rows: [Size]) -> Int {
  var total: Int = distances.question_count
  for at in 1..rows.size { total += distances.between(rows[at - 1], rows[at]).breaks }
  total
}

// Starts at the first village, and keeps going to the most similar one that's left.
fn link_similar(distances: Distances, take rows: List<Size>) -> List<Size> {
  for next in 1..rows.size {
    last = rows[next - 1]
    var best = next
    for at in next + 1..rows.size {
      if is_more_similar(distances.between(last, rows[at]), distances.between(last, rows[best])) {
        best = at
      }
    }

    rows.swap(next, best)
  }

  rows
}

// Goes by the share of identical answers among the questions that both villages answered. A pair
// with no such questions comes last.
fn is_more_similar(a: Pair, b: Pair) -> Bool {
  if a.compared == 0 or b.compared == 0 { return a.compared > b.compared }
  u64(a.identical) * b.compared > u64(b.identical) * a.compared
}

// Reverses stretches until no reversal would save a run, and returns how many it reversed.
fn improve(distances: Distances, edit rows: List<Size>) -> Int {
  var reversals = 0
  loop {
    before = reversals
    for start in 0..rows.size {
      for end in start + 2..rows.size + 1 {
        if reverse_if_better(distances, edit rows, start, end) { reversals += 1 }
      }
    }

    if reversals == before { return reversals }
  }
}

fn reverse_if_better(distances: Distances, edit rows: List<Size>, start: Size, end: Size) -> Bool {
  require start < end <= rows.size

  if runs_saved(distances, rows, start, end) <= 0 { return false }
  rows[start..end].reverse()
  true
}

// How many fewer runs there would be with `rows[start..end]` reversed.
fn runs_saved(distances: Distances, rows: [Size], start: Size, end: Size) -> Int {
  require start < end <= rows.size

  first = rows[start]
  last = rows[end - 1]
  var saved = 0
  if start > 0 {
    left = rows[start - 1]
    saved += Int(distances.between(left, first).breaks) - distances.between(left, last).breaks
  }

  if end < rows.size {
    right = rows[end]
    saved += Int(distances.between(last, right).breaks) - distances.between(first, right).breaks
  }

  saved
}
