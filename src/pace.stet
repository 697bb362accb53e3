// A reader's threshold, which steers toward the number of deliveries that they want.
//
// Each delivery raises the threshold by one step, and each article published lowers it by the
// share of a step that the reader wants. So it holds still exactly when they get what they want.
import server/store
import ./profile { Score }

const period = 1_000  // A reader wants some number of deliveries from this many articles.
const step = 5_000
const first_threshold = 100_000

// Below this, an article shares little but common words. A reader gets fewer than they want rather
// than those. A look back has a floor of its own, finds.min_score.
const min_threshold = 20_000

pub type Wanted = Int where 1 <= it <= period

pub type Pace { pub wanted: Wanted, pub readonly threshold: Score = first_threshold }
  where threshold >= min_threshold

pub Pace is store.Row

pub fn Pace.new(wanted: Wanted) -> Pace {
  claim result.wanted == wanted and result.threshold == 100_000

  Pace { wanted }
}

// README.md's rule for the threshold after an article with this score, in millionths.
pub spec fn Pace.next_threshold(self, score: Int) -> Int {
  rise = if score >= @threshold { 5_000 } else { 0 }
  max(@threshold + rise - 5 * @wanted, 20_000)
}

// Returns whether an article with this score is delivered, and then adjusts the threshold.
pub fn Pace.admit(edit self, score: Score) -> Bool {
  claim result == (score >= old @threshold)
  claim @wanted == old @wanted and @threshold == (old self).next_threshold(score)

  // A delivery raises the threshold, unless the reader wants everything, and a miss lowers it.
  claim if result { @threshold > old @threshold or @wanted == period }
  claim if not result { @threshold < old @threshold or @threshold == min_threshold }

  is_delivered = score >= @threshold
  rise = if is_delivered { step } else { 0 }
  @threshold = max(@threshold + rise - step / period * @wanted, min_threshold)
  is_delivered
}

// ## A run of articles

// Whatever the scores, a reader gets the number that they want, give or take one for each step that
// their threshold has moved. Nothing calls this, and `stet prove` proves it.
pub fn gets_wanted_number(start: Pace, scores: [Score]) -> ProofOnly<Bool> {
  claim result

  var pace = start, delivered = 0, has_reached_floor = false
  for score in scores {
    if pace.admit(score) { delivered += 1 }
    if pace.threshold == min_threshold { has_reached_floor = true }
  }

  proof_only(
    pace.accounts_for(start, scores.size, delivered, has_reached_floor)
      and pace.is_in_reach(start, scores)
  )
}

// Whether the threshold has risen a step for each delivery too many, or fallen one for each too
// few. The floor can only make for fewer.
spec fn Pace.accounts_for(
  self,
  start: Pace,
  articles: Int,
  delivered: Int,
  has_reached_floor: Bool,
) -> Bool {
  excess = (delivered * period - articles * start.wanted) * step
  risen = (@threshold - start.threshold) * period
  excess == risen or (has_reached_floor and excess < risen)
}

// A threshold never climbs a whole step past the best score, so an excess can't keep growing.
spec fn Pace.is_in_reach(self, start: Pace, scores: [Score]) -> Bool {
  @threshold <= start.threshold or any score in scores { @threshold < score + step }
}
