import ../looking_back { max_held }

test "a search's results can be saved after a later delivery, but not after they've been found" {
  var state = State {}
  state.print("a", "Fire")
  state.subscribe_to("ann", "Fire")
  found = state.search("ann", Search { count: 1 }, max_held)
  state.print("b", "Fire")
  expect state.add_finds("ann", found) == [1]
  expect state.add_finds("ann", found) fails Rejection.busy
}
