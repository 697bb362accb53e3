// The one way that a session changes the state.
import server/rules
import ./state { database, State }

// Makes one change, and returns its result once it's on disk. If `change` fails, nothing is saved.
pub fn save<T: Copy + Owned, E: Copy + Owned>(change: fn(edit State) -> T fails E) -> T {
  database.change(rules.no_caller(), (state, _) => change(edit state))
}
