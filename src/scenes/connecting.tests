// Signing in, the form of a request, and how long a client may keep the server waiting.
import server/scenarios { kill, send_sigterm, start, wait, write_bytes }
import ../main {
  numbers_in, publish_fires, receive, send, sign_in_publisher, sign_in_reader, subscribe, token_of,
  with_server,
}

with scenarios

// ## Signing in

test "a first line that doesn't sign in closes the connection, and nothing after it is run" {
  with_server(() => {
    first_line = each("PUBLISHER wrong", "PUBLISHER", "PUBLISH a Fire", "")
    reply = write_bytes("stranger", "{first_line}\nPUBLISH a Fire\n", 1s)
    expect reply.bytes() == "ERR denied\n"
    expect reply.is_closed()

    sign_in_publisher("press")
    expect send("press", "PUBLISH a Fire") == "OK new"
  })
}

test "a token works only for its own role" {
  with_server(() => {
    expect send("a", "PUBLISHER {token_of("ann")}") == "ERR denied"
    expect send("b", "READER {token_of("press")}") == "ERR denied"
    sign_in_reader("ann", "ann")
    expect send("ann", "PUBLISH a Fire") == "ERR unknown"
    sign_in_publisher("press")
    expect send("press", "STATUS") == "ERR unknown"
  })
}

test "a reader whose token is taken away is locked out, and a new token finds what they missed" {
  with_server(() => {
    subscribe("ann", "Fire")
    kill()
    start(["READERS=bo:{token_of("bo")}"])
    expect send("locked-out", "READER {token_of("ann")}") == "ERR denied"
    publish_fires(1)

    kill()
    start(["READERS=ann:{token_of("new")}"])
    expect send("old", "READER {token_of("ann")}") == "ERR denied"
    expect send("new", "READER {token_of("new")}") == "OK ann"
    expect numbers_in(send("new", "FOLLOW")) == [1]
  })
}

test "a shutdown says goodbye to an idle client" {
  with_server(() => {
    sign_in_publisher("press")
    send_sigterm()
    expect receive("press") == "BYE shutdown"
  })
}

// ## Requests

test "a number may have leading zeros, but a request's words have to be exact" {
  with_server(() => {
    sign_in_publisher("press")
    expect send("press", "PUBLISH a Fire") == "OK new"
    subscribe("ann", "Fire")
    expect send("ann", "LOOKBACK 01\nREAD f01") == "OK f1\nOK f1 a 1.000000 - fire Fire"
    expect send("ann", "MARK f001 useful\nMARKS") == "OK\nOK f1=useful"
    for request in ["status", "STATUS now", "FINDS 1", "FOLLOW 0", ""] {
      expect send("ann", request) == "ERR unknown"
    }

    expect send("ann", "MARK f1 Useful") == "ERR bad"
  })
}

// ## Timeouts

// Waits until just before the limit and then until just after it. Returns the connection's last
// words, which mustn't have come early.
fn goodbye_after(limit: Duration, connection: Str) -> Text {
  wait(limit - 2s, jumps: 10)
  early = write_bytes(connection, "", 100ms)
  expect early.bytes().is_empty() and not early.is_closed()

  wait(4s)
  last = write_bytes(connection, "", 100ms)
  expect last.is_closed()
  last.bytes().utf8_lossy().trim_end()
}

test "a client has 30 seconds to sign in" {
  with_server(() => {
    _ = write_bytes("stranger", each("", "READER "), 100ms)
    expect goodbye_after(30s, "stranger") == "BYE idle"
  })
}

test "a client that has signed in is closed after an hour's silence" {
  with_server(() => {
    if each(true, false) { sign_in_publisher("client") } else { sign_in_reader("client", "ann") }
    expect goodbye_after(1h, "client") == "BYE idle"
  })
}

test "a client has a minute to finish a line, even a follower" {
  with_server(() => {
    sign_in_reader("ann", "ann")
    if each(true, false) { expect send("ann", "FOLLOW") == "OK 0" }
    _ = write_bytes("ann", "STAT", 100ms)
    expect goodbye_after(1m, "ann") == "BYE idle"
  })
}

test "a delivery doesn't give a follower longer to finish a line" {
  with_server(() => {
    subscribe("ann", "Fire")
    expect send("ann", "FOLLOW") == "OK 0"
    _ = write_bytes("ann", "STAT", 100ms)
    wait(40s)
    publish_fires(1)
    expect numbers_in(receive("ann")) == [1]
    expect goodbye_after(20s, "ann") == "BYE idle"
  })
}

test "a follower who reads nothing for a minute is closed, and can read what they lost" {
  with_server(() => {
    subscribe("ann", "Fire")
    expect send("ann", "FOLLOW") == "OK 0"
    sign_in_publisher("press")
    page = "Fire{" ".repeat(90_000)}."
    expect send("press", "PUBLISH a {page}") == "OK new"

    silence = each(58s, 62s)
    wait(silence)
    heard = write_bytes("ann", "", 1s)
    expect heard.is_closed() == (silence > 1m)
    expect heard.bytes().ends_with("{page}\n") == (silence < 1m)

    sign_in_reader("later", "ann")
    expect send("later", "FOLLOW") == "OK 1"
    expect send("later", "READ 1") == "OK 1 a 1.000000 0.100000 fire {page}"
  })
}

test "a client can't put off signing in by sending a byte now and then" {
  with_server(() => {
    _ = write_bytes("stranger", "R", 100ms)
    wait(20s)
    _ = write_bytes("stranger", "E", 100ms)
    expect goodbye_after(10s, "stranger") == "BYE idle"
  })
}
