// Keeping readers apart.
import server/scenarios
import ../main { numbers_in, receive, send, sign_in_publisher, subscribe, with_server }

with scenarios

const stories = ["Fire at the mill", "Mill fire, smoke", "Smoke and flood", "Flood at the bridge"]

// Each of Ann's commands, with arguments that are refused too.
const requests = [
  "READ 1", "READ 4", "MARK 2 useful", "MARK 9 useful", "PROFILE", "MARKS", "STATUS", "UNMARK 2",
  "WANT 50", "FOLLOW", "LOOKBACK 1", "READ f1", "MARK f1 useful", "LOOKBACK 9", "READ f2", "FINDS",
]

// Returns all that Ann hears in a day. Bo sends his requests after each of hers.
fn heard_by_ann(from_bo: Str) -> List<Text> {
  var heard = List<Text>()
  with_server(() => {
    sign_in_publisher("press")
    for i, story in stories { expect send("press", "PUBLISH old-{i} {story}") == "OK new" }
    subscribe("ann", "Fire at the mill")
    subscribe("bo", "Smoke over the mill")
    heard.push(send("ann", "FOLLOW"))
    expect send("bo", "FOLLOW") == "OK 0"
    for i, request in requests {
      expect send("press", "PUBLISH story-{i} {stories[i % stories.size]}") == "OK new"
      heard.push(receive("ann"))
      heard.push(send("ann", request))
      _ = receive("bo")
      expect send("bo", from_bo).lines().count(line => line.starts_with("OK"))
        == from_bo.lines().size
    }
  })

  heard
}

test "nothing that Bo does changes a byte of what Ann hears" {
  from_bo = each(
    "FOLLOW",
    "WANT 1000\nMARK 1 useful",
    "MARK 1 useless",
    "LOOKBACK 2\nMARK f1 useless",
    "MARK 1 useful\nUNMARK 1",
    "UNSUBSCRIBE\nSAMPLE Fire and flood\nSUBSCRIBE 500",
  )

  beside_idle_bo = heard_by_ann("STATUS")
  expect beside_idle_bo.flat_map(lines => numbers_in(lines)).size >= 6
  expect beside_idle_bo.has("OK f1")
  expect heard_by_ann(from_bo) == beside_idle_bo
}
