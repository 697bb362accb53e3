// Breaks each rule on purpose, which the commands never do.
import ../looking_back { max_held }
import ../profile { Score }

// Returns whether the rules allow this edit, once Ann has found "older" and been matched with
// "old".
fn is_allowed(make_edit: fn(edit State)) -> Bool {
  var before = State {}
  before.print("older", "Fire")
  before.subscribe_to("ann", "Fire")
  _ = before.add_finds("ann", before.search("ann", Search { count: 1 }, max_held))
  before.print("old", "Fire")

  var after = copy before, tx = saved_state.fake_tx("", Moment.epoch())
  make_edit(edit after)
  saved_state.run_rules(before, after, edit tx)
  tx.broken_rule is none
}

const threshold = 104_950  // Ann's, after one delivery

fn State.forge(edit self, number: Number, article: Reference, score: Score) {
  @articles.put("new", Article("Fire"))
  @deliveries.put(("ann", number), Delivery { article, score, threshold, words: [] })
}

test "a delivery has to meet the threshold" {
  expect is_allowed(state => state.forge(2, "new", threshold))
  expect not is_allowed(state => state.forge(2, "new", threshold - 1))
}

test "an article can't be matched twice" {
  expect not is_allowed(state => state.forge(2, "old", threshold))
  expect not is_allowed(state => {
    state.forge(2, "new", threshold)
    state.forge(3, "new", threshold)
  })
}

test "a mailbox's counts can't go back" {
  expect not is_allowed(state => state.mailboxes.put("ann", Mailbox()))
  expect not is_allowed(state => state.mailboxes.remove("ann"))
}

test "articles and deliveries are permanent" {
  expect not is_allowed(state => state.articles.remove("old"))
  expect not is_allowed(state => state.deliveries.remove(("ann", 1)))
}

test "a correction can't come with a delivery, or move a threshold" {
  expect is_allowed(state => state.fix("old", "Flood"))
  expect not is_allowed(state => {
    state.fix("old", "Flood")
    state.forge(2, "new", threshold)
  })

  expect not is_allowed(state => {
    state.fix("old", "Flood")
    state.paces.put("ann", Pace(10))
  })
}

test "finds are permanent" {
  expect not is_allowed(state => state.finds.remove(("ann", 1)))
  expect not is_allowed(state => {
    _ = state.finds.update(("ann", 1), find => { find.score = 0 })
  })
}
