// Publishing an article, and sending it again after a failure.
import tasks
import server/scenarios { kill, power_loss, set_disk_fault, start }
import ../main {
  exchange, numbers_in, send, sign_in_publisher, sign_in_reader, subscribe, with_server,
}

with scenarios

test "a reference is published once, even across a power failure" {
  with_server(() => {
    sign_in_publisher("before")
    expect send("before", "PUBLISH a Fire at the mill") == "OK new"

    power_loss()
    start([])
    sign_in_publisher("after")
    expect send("after", "PUBLISH a Fire at the mill") == "OK repeat"
    expect send("after", "PUBLISH a Flood at the mill") == "ERR conflict"
  })
}

test "a malformed article is rejected, and the session goes on" {
  with_server(() => {
    sign_in_publisher("press")
    for request in ["PUBLISH", "PUBLISH a", "PUBLISH  Fire", "PUBLISH é Fire"] {
      expect send("press", request) == "ERR bad"
    }

    expect send("press", "PUBLISH a Fire\rMATCH 1") == "ERR bad"
    expect send("press", "PUBLISH a Fire\u{1b}[2J") == "ERR bad"
    expect exchange("press", concat(["PUBLISH a ", [0xff], "\n"])) == "ERR bad"
    expect send("press", "PRINT a Fire") == "ERR unknown"
    expect send("press", "PUBLISH a Fire\tat the café\r") == "OK new"
  })
}

test "the longest reference and text are accepted, and no more" {
  with_server(() => {
    sign_in_publisher("press")
    reference = "r".repeat(200)
    text = "fire ".repeat(20_000)
    expect send("press", "PUBLISH {reference}r Fire") == "ERR bad"
    expect send("press", "PUBLISH a {text}!") == "ERR bad"
    expect send("press", "PUBLISH {reference} {text}") == "OK new"
    expect send("press", "PUBLISH {reference} {text}!") == "BYE long"
  })
}

test "an article that can't be saved can be sent again" {
  with_server(() => {
    sign_in_publisher("press")
    set_disk_fault(:full)
    expect send("press", "PUBLISH a Fire") == "ERR down"
    set_disk_fault(:ok)
    expect send("press", "PUBLISH a Fire") == "OK new"
  })
}

test "a save that may have gone through is answered as unsure, and is safe to retry" {
  with_server(() => {
    subscribe("ann", "Fire")
    sign_in_publisher("press")
    set_disk_fault(:error)  // The write succeeds, and the sync fails.
    expect send("press", "PUBLISH a Fire") == "ERR unsure"

    set_disk_fault(:ok)
    kill()
    start([])

    // Whether or not the store kept it, it's delivered once.
    sign_in_publisher("retry")
    expect send("retry", "PUBLISH a Fire") is "OK new" | "OK repeat"
    sign_in_reader("later", "ann")
    expect numbers_in(send("later", "FOLLOW")) == [1]
  })
}

test "when two publishers send one article at once, it's new to only one" {
  with_server(() => {
    for i in 0..2 { sign_in_publisher("press-{i}") }
    replies = simulate(only: [], () => tasks.map_index(2, i => send("press-{i}", "PUBLISH a Fire")))
    expect replies.sorted() == ["OK new", "OK repeat"]
  })
}
