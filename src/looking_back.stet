// Carries out a look back. It takes the reader's turn, searches a snapshot within the memory that
// there is, and saves the finds.
import tasks
import server/saved_state
import server/store
import ./finds { Find, Search }
import ./rejection { Rejection }
import ./replies
import ./saving { save }
import ./state { database, Reader, State }
import ./turns { Turns }

// The most words' counts that a search holds in memory. It's the most words that 20,000 articles of
// 200 words can repeat.
pub const max_held = 2_000_000

// Returns the reply once the finds are on disk.
pub fn look_back(reader: Reader, search: Search) -> Text {
  claim before State.search(_, who, asked, _) { who == reader and asked == search }
  claim before State.add_finds(_, who, saved) {
    who == reader and search_snapshot(reader, search) returned saved
  }

  // An OK means that the finds were saved, in one change.
  claim if succeeds {
    State.add_finds returned _ and saved_state.Database.change returned _
  }

  claim saved_state.Database.change.calls.size <= 1

  _turn = Turns.begin(reader) else fail Rejection.busy
  found = search_snapshot(reader, search)
  numbers = save(state => state.add_finds(reader, found))
  replies.new_finds(numbers)
}

// Others go on publishing while this runs. None of the snapshot's articles can be delivered
// meanwhile, since that only happens as an article is published.
fn search_snapshot(reader: Reader, search: Search) -> List<Find> {
  snapshot = database.state()

  // How many counts fit in memory depends on the words' sizes and on what else is running. So a
  // search that runs out starts again with half as many, and in the end with none.
  var held: Size = max_held
  loop {
    return tasks.isolated(() => {
      store.read_state(copy snapshot, saved => saved.search(reader, search, held))
    }) catch tasks.StopReport(stop) {
      if stop.reason is not :memory or held == 0 { panic("the search was stopped") }
      held /= 2
      continue
    }
  }
}
