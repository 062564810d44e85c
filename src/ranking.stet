// Ranks villages or pairs of neighbors by their tallies, and leaves out those that rest on too few
// questions.
import ./answers { Tally }

pub type Order = closest_first | sharpest_first

// How many questions a result has to rest on. `left_out` is the number of results that the user
// should be told are missing.
pub data Cutoff { min_compared: Int, left_out: Int }

// Takes the user's --min-compared, or else the default for these results. The user is told only of
// what the default leaves out, and not of results that have nothing to compare.
pub fn Cutoff.new(given: Int?, tallies: [Tally]) -> Cutoff {
  claim result.min_compared == (given else answers.default_min_compared(tallies))

  if given is some(min_compared) { return Cutoff { min_compared, left_out: 0 } }
  default = answers.default_min_compared(tallies)
  Cutoff { min_compared: default, left_out: tallies.count(tally => 0 < tally.compared() < default) }
}

// Lists the results that rest on at least `min_compared` questions. Full ties keep their order.
pub fn rank<T: Copy>(
  results: [T],
  tally_of: fn(T) -> Tally,
  order: Order,
  min_compared: Int,
) -> List<T> {
  require min_compared >= 1

  claim is_permutation(
    result,
    results.filter(each => tally_of(each).agreed + tally_of(each).differed >= min_compared),
  )

  claim result.sorted((a, b) => belongs_before(order, tally_of(a), tally_of(b)))

  var ranked = results.filter(each => tally_of(each).compared() >= min_compared)
  prove every a in ranked {
    every b in ranked {
      every c in ranked {
        not belongs_before(order, tally_of(a), tally_of(c))
          or belongs_before(order, tally_of(a), tally_of(b))
          or belongs_before(order, tally_of(b), tally_of(c))
      }
    }
  } by {
    answers.tallies_are_ordered(tally_of(a), tally_of(b), tally_of(c))
  }

  ranked.sort_with((a, b) => order.puts_before(tally_of(a), tally_of(b)))
  ranked
}

fn Order.puts_before(self, a: Tally, b: Tally) -> Bool {
  claim result == belongs_before(self, a, b)

  match self {
    :closest_first => a.agrees_more(b)
    :sharpest_first => a.differs_more(b)
  }
}

// The rest of this file is only for the proofs.

pub spec fn belongs_before(order: Order, a: Tally, b: Tally) -> Bool {
  match order {
    :closest_first => answers.is_closer(a, b)
    :sharpest_first => answers.is_sharper(a, b)
  }
}
