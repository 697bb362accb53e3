// A reader's threshold, which steers toward the number of deliveries that they want.
//
// Each delivery raises the threshold by one step, and each article published lowers it by the
// share of a step that the reader wants. So it holds still exactly when they get what they want.
import server/store
import ./profile { Score }

const period = 1_000  // A reader wants some number of deliveries from this many articles.
const step = 5_000
const first_threshold = 100_000

// Below this, an article shares little but common words. A reader gets fewer than they want rather
// than those.
const min_threshold = 20_000

pub type Wanted = Int where 1 <= it <= period

pub type Pace { pub wanted: Wanted, pub readonly threshold: Score = first_threshold }
  where threshold >= min_threshold

pub Pace is store.Row

pub fn Pace.new(wanted: Wanted) -> Pace { Pace { wanted } }

// Returns whether an article with this score is delivered, and then adjusts the threshold.
pub fn Pace.admit(edit self, score: Score) -> Bool {
  claim result == (score >= old @threshold)
  claim @wanted == old @wanted

  // A delivery raises the threshold, unless the reader wants everything, and a miss lowers it.
  claim if result { @threshold > old @threshold or @wanted == period }
  claim if not result { @threshold < old @threshold or @threshold == min_threshold }

  is_delivered = score >= @threshold
  rise = if is_delivered { step } else { 0 }
  @threshold = max(@threshold + rise - step / period * @wanted, min_threshold)
  is_delivered
}
