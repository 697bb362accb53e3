// These tests run the real main on a simulated network, disk and clock.
import tasks
import server/scenarios { power_loss, send_sigterm, set_disk_fault, start, write_bytes }

with scenarios

fn token_of(name: Str) -> Text { "{name}-0123456789abcdef" }

fn with_server(scenario: fn()) {
  publishers = "PUBLISHERS=press:{token_of("press")}"
  readers = "READERS=ann:{token_of("ann")},bo:{token_of("bo")}"
  scenarios.run(main, settings: ["--listen", "127.0.0.1:8090", publishers, readers], scenario)
}

// Sends bytes on the named connection, which stays open, and returns the lines that come back.
fn exchange(connection: Str, bytes: [u8]) -> Text {
  write_bytes(connection, bytes, 10s).bytes().utf8_lossy().trim_end()
}

fn send(connection: Str, request: Str) -> Text { exchange(connection, "{request}\n") }

fn sign_in_publisher(connection: Str) {
  expect send(connection, "PUBLISHER {token_of("press")}") == "OK press"
}

fn sign_in_reader(connection: Str, name: Str) {
  expect send(connection, "READER {token_of(name)}") == "OK {name}"
}

// The reader's connection has the reader's name.
fn subscribe(name: Str, sample: Str) {
  sign_in_reader(name, name)
  expect send(name, "SAMPLE {sample}\nSUBSCRIBE 10") == "OK 1\nOK"
}

// ## Signing in

test "a first line that doesn't sign in closes the connection, and nothing after it is run" {
  with_server(() => {
    first_line = each("PUBLISHER wrong", "PUBLISHER", "PUBLISH a Fire", "")
    reply = write_bytes("stranger", "{first_line}\nPUBLISH a Fire\n", 1s)
    expect reply.bytes() == "ERR denied\n"
    expect reply.is_closed()

    sign_in_publisher("press")
    expect send("press", "PUBLISH a Fire") == "OK new"
  })
}

test "a token works only for its own role" {
  with_server(() => {
    expect send("a", "PUBLISHER {token_of("ann")}") == "ERR denied"
    expect send("b", "READER {token_of("press")}") == "ERR denied"
    sign_in_reader("ann", "ann")
    expect send("ann", "PUBLISH a Fire") == "ERR unknown"
    sign_in_publisher("press")
    expect send("press", "STATUS") == "ERR unknown"
  })
}

test "a shutdown says goodbye to an idle client" {
  with_server(() => {
    sign_in_publisher("press")
    send_sigterm()
    expect exchange("press", "") == "BYE shutdown"
  })
}

// ## Publishing

test "a reference is published once, even across a power failure" {
  with_server(() => {
    sign_in_publisher("before")
    expect send("before", "PUBLISH a Fire at the mill") == "OK new"

    power_loss()
    start([])
    sign_in_publisher("after")
    expect send("after", "PUBLISH a Fire at the mill") == "OK repeat"
    expect send("after", "PUBLISH a Flood at the mill") == "ERR conflict"
  })
}

test "a malformed article is rejected, and the session goes on" {
  with_server(() => {
    sign_in_publisher("press")
    for request in ["PUBLISH", "PUBLISH a", "PUBLISH  Fire", "PUBLISH é Fire"] {
      expect send("press", request) == "ERR bad"
    }

    expect send("press", "PUBLISH a Fire\rMATCH 1") == "ERR bad"
    expect send("press", "PUBLISH a Fire\u{1b}[2J") == "ERR bad"
    expect exchange("press", concat(["PUBLISH a ", [0xff], "\n"])) == "ERR bad"
    expect send("press", "PRINT a Fire") == "ERR unknown"
    expect send("press", "PUBLISH a Fire\tat the café\r") == "OK new"
  })
}

test "the longest reference and text are accepted, and no more" {
  with_server(() => {
    sign_in_publisher("press")
    reference = "r".repeat(200)
    text = "fire ".repeat(20_000)
    expect send("press", "PUBLISH {reference}r Fire") == "ERR bad"
    expect send("press", "PUBLISH a {text}!") == "ERR bad"
    expect send("press", "PUBLISH {reference} {text}") == "OK new"
    expect send("press", "PUBLISH {reference} {text}!") == "BYE long"
  })
}

test "an article that can't be saved can be sent again" {
  with_server(() => {
    sign_in_publisher("press")
    set_disk_fault(:full)
    expect send("press", "PUBLISH a Fire") == "ERR down"
    set_disk_fault(:ok)
    expect send("press", "PUBLISH a Fire") == "OK new"
  })
}

test "when two publishers send one article at once, it's new to only one" {
  with_server(() => {
    for i in 0..2 { sign_in_publisher("press-{i}") }
    replies = simulate(only: [], () => tasks.map_index(2, i => send("press-{i}", "PUBLISH a Fire")))
    expect replies.sorted() == ["OK new", "OK repeat"]
  })
}

// ## Subscribing

test "a subscription lasts until its reader ends it" {
  with_server(() => {
    subscribe("ann", "Fire at the mill")
    expect send("ann", "WANT 25") == "OK"

    power_loss()
    start([])
    sign_in_reader("later", "ann")
    expect send("later", "STATUS") == "OK wanted=25 threshold=0.100000 matched=0"
    expect send("later", "SAMPLE Flood\nSUBSCRIBE 5") == "OK 1\nERR subscribed"
    expect send("later", "UNSUBSCRIBE") == "OK"
    for request in ["STATUS", "WANT 5", "UNSUBSCRIBE"] {
      expect send("later", request) == "ERR unsubscribed"
    }

    // The sample is still waiting, since the first SUBSCRIBE was rejected.
    expect send("later", "SUBSCRIBE 5\nSTATUS") == "OK\nOK wanted=5 threshold=0.100000 matched=0"
    expect send("later", "UNSUBSCRIBE\nSUBSCRIBE 5") == "OK\nERR empty"
  })
}

test "a subscription needs 1 to 20 samples with words, and 1 to 1,000 wanted" {
  with_server(() => {
    sign_in_reader("ann", "ann")
    expect send("ann", "SAMPLE ...\nSUBSCRIBE 10") == "ERR empty\nERR empty"
    for count in 1..=20 { expect send("ann", "SAMPLE Fire") == "OK {count}" }

    expect send("ann", "SAMPLE Fire") == "ERR full"
    for wanted in ["", "0", "1001", "-1", "ten", "1 2", "99999999999999999999"] {
      expect send("ann", "SUBSCRIBE {wanted}") == "ERR bad"
    }

    expect send("ann", "SUBSCRIBE 1000") == "OK"
  })
}

test "when a reader subscribes on two connections at once, only one succeeds" {
  with_server(() => {
    for i in 0..2 { sign_in_reader("ann-{i}", "ann") }
    replies = simulate(only: [], () => {
      tasks.map_index(2, i => send("ann-{i}", "SAMPLE Fire\nSUBSCRIBE 10"))
    })

    expect replies.sorted() == ["OK 1\nERR subscribed", "OK 1\nOK"]
  })
}

// ## Matching

test "each new article moves every threshold, and a repeat moves none" {
  with_server(() => {
    subscribe("ann", "Fire")
    subscribe("bo", "Flood")
    sign_in_publisher("press")
    expect send("press", "PUBLISH a Fire\nPUBLISH a Fire") == "OK new\nOK repeat"
    expect send("ann", "STATUS") == "OK wanted=10 threshold=0.104950 matched=1"
    expect send("bo", "STATUS") == "OK wanted=10 threshold=0.099950 matched=0"
  })
}
