// Works out how many votes one employer may hold.
//
// A *bloc* is the members of a roll who share an employer. A member with no employer is a bloc of
// one. Each bloc holds one vote for each member, up to a limit that's the same for all of them.
import ./shares { Share }

// Says whether a bloc of `votes` is within the cap, when no bloc holds more than `limit`.
pub spec fn is_within(cap: Share, votes: Int, headcounts: [Size], limit: Int) -> Bool {
  votes * cap.whole <= cap.part * headcounts.sum(headcount => min(headcount, limit))
}

// Returns the highest limit that keeps every bloc within the cap. If there are too few blocs for
// any limit to do that, it returns 1, which makes them all equal.
pub fn vote_limit(headcounts: [Size], cap: Share) -> Size {
  claim result >= 1

  // With enough blocs to go round, such as three for a cap of a third, none is over the cap.
  claim if headcounts.count(headcount => headcount > 0) * cap.part >= cap.whole {
    every headcount in headcounts { is_within(cap, min(headcount, result), headcounts, result) }
  }

  // With fewer, they're all equal.
  claim if headcounts.count(headcount => headcount > 0) * cap.part < cap.whole { result == 1 }

  // Nobody loses a vote needlessly: a higher limit would put some bloc over the cap.
  claim every higher: Size {
    if higher > result and headcounts.any(headcount => headcount >= higher) {
      not is_within(cap, higher, headcounts, higher)
    }
  }

  // Lowering the limit shrinks the total that the cap is a share of, so it may have to fall again.
  var limit: Size = max(headcounts.max() else 1, 1)
  while limit > 1 {
    allowed = strength(headcounts, limit) * cap.part / cap.whole
    proof at_most_limit_each(headcounts, limit)
    if allowed >= limit { break }
    limit = max(allowed, 1)
  }

  limit
}

// Returns the votes that all the blocs hold together.
pub fn strength(headcounts: [Size], limit: Size) -> Int {
  headcounts.sum(headcount => min(headcount, limit))
}

proof fn at_most_limit_each(headcounts: [Size], limit: Size) {
  claim headcounts.sum(headcount => min(headcount, limit))
    <= limit * headcounts.count(headcount => headcount > 0)
}
