// These tests run the real main on a simulated network, disk and clock.
import tasks
import server/scenarios { power_loss, send_sigterm, set_disk_fault, start, write_bytes }

with scenarios

fn token_of(name: Str) -> Text { "{name}-0123456789abcdef" }

fn with_server(scenario: fn()) {
  settings: List<Text> = ["--listen", "127.0.0.1:8090", "PUBLISHERS=press:{token_of("press")}"]
  scenarios.run(main, settings: settings.map(setting => setting[..]), scenario)
}

// Sends bytes on the named connection, which stays open, and returns the lines that come back.
fn exchange(connection: Str, bytes: [u8]) -> Text {
  write_bytes(connection, bytes, 10s).bytes().utf8_lossy().trim_end()
}

fn send(connection: Str, request: Str) -> Text { exchange(connection, "{request}\n") }

fn sign_in_publisher(connection: Str) {
  expect send(connection, "PUBLISHER {token_of("press")}") == "OK press"
}

// ## Signing in

test "a first line that doesn't sign in closes the connection, and nothing after it is run" {
  with_server(() => {
    first_line = each("PUBLISHER wrong", "PUBLISHER", "PUBLISH a Fire", "")
    reply = write_bytes("stranger", "{first_line}\nPUBLISH a Fire\n", 1s)
    expect reply.bytes() == "ERR denied\n"
    expect reply.is_closed()

    sign_in_publisher("press")
    expect send("press", "PUBLISH a Fire") == "OK new"
  })
}

test "a shutdown says goodbye to an idle client" {
  with_server(() => {
    sign_in_publisher("press")
    send_sigterm()
    expect exchange("press", "") == "BYE shutdown"
  })
}

// ## Publishing

test "a reference is published once, even across a power failure" {
  with_server(() => {
    sign_in_publisher("before")
    expect send("before", "PUBLISH a Fire at the mill") == "OK new"

    power_loss()
    start([])
    sign_in_publisher("after")
    expect send("after", "PUBLISH a Fire at the mill") == "OK repeat"
    expect send("after", "PUBLISH a Flood at the mill") == "ERR conflict"
  })
}

test "a malformed article is rejected, and the session goes on" {
  with_server(() => {
    sign_in_publisher("press")
    for request in ["PUBLISH", "PUBLISH a", "PUBLISH  Fire", "PUBLISH é Fire"] {
      expect send("press", request) == "ERR bad"
    }

    expect send("press", "PUBLISH a Fire\rMATCH 1") == "ERR bad"
    expect send("press", "PUBLISH a Fire\u{1b}[2J") == "ERR bad"
    expect exchange("press", concat(["PUBLISH a ", [0xff], "\n"])) == "ERR bad"
    expect send("press", "PRINT a Fire") == "ERR unknown"
    expect send("press", "PUBLISH a Fire\tat the café\r") == "OK new"
  })
}

test "the longest reference and text are accepted, and no more" {
  with_server(() => {
    sign_in_publisher("press")
    reference = "r".repeat(200)
    text = "fire ".repeat(20_000)
    expect send("press", "PUBLISH {reference}r Fire") == "ERR bad"
    expect send("press", "PUBLISH a {text}!") == "ERR bad"
    expect send("press", "PUBLISH {reference} {text}") == "OK new"
    expect send("press", "PUBLISH {reference} {text}!") == "BYE long"
  })
}

test "an article that can't be saved can be sent again" {
  with_server(() => {
    sign_in_publisher("press")
    set_disk_fault(:full)
    expect send("press", "PUBLISH a Fire") == "ERR down"
    set_disk_fault(:ok)
    expect send("press", "PUBLISH a Fire") == "OK new"
  })
}

test "when two publishers send one article at once, it's new to only one" {
  with_server(() => {
    for i in 0..2 { sign_in_publisher("press-{i}") }
    replies = simulate(only: [], () => tasks.map_index(2, i => send("press-{i}", "PUBLISH a Fire")))
    expect replies.sorted() == ["OK new", "OK repeat"]
  })
}
