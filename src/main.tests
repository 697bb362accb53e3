// The helpers that the tests in scenes/ share. Those run the real main on a simulated network, disk
// and clock.
import server/scenarios { write_bytes }

pub fn token_of(name: Str) -> Text { "{name}-0123456789abcdef" }

pub fn with_server(scenario: fn()) {
  publishers = "PUBLISHERS=press:{token_of("press")}"
  readers = "READERS=ann:{token_of("ann")},bo:{token_of("bo")},cy:{token_of("cy")}"
  scenarios.run(main, settings: ["--listen", "127.0.0.1:8090", publishers, readers], scenario)
}

// Sends bytes on the named connection, which stays open, and returns the lines that come back.
pub fn exchange(connection: Str, bytes: [u8]) -> Text {
  write_bytes(connection, bytes, 10s).bytes().utf8_lossy().trim_end()
}

pub fn send(connection: Str, request: Str) -> Text { exchange(connection, "{request}\n") }

pub fn receive(connection: Str) -> Text { exchange(connection, "") }

pub fn sign_in_publisher(connection: Str) {
  expect send(connection, "PUBLISHER {token_of("press")}") == "OK press"
}

pub fn sign_in_reader(connection: Str, name: Str) {
  expect send(connection, "READER {token_of(name)}") == "OK {name}"
}

// The reader's connection has the reader's name.
pub fn subscribe(name: Str, sample: Str) {
  sign_in_reader(name, name)
  expect send(name, "SAMPLE {sample}\nSUBSCRIBE 10") == "OK 1\nOK"
}

// Signs in on the connection "press", and publishes "fire-1", "fire-2" and so on.
pub fn publish_fires(count: Int) {
  sign_in_publisher("press")
  for i in 1..=count { expect send("press", "PUBLISH fire-{i} Fire") == "OK new" }
}

// The number of each MATCH line.
pub fn numbers_in(lines: Str) -> List<Int> {
  lines.lines().filter_map(line => (try line.strip_prefix("MATCH ")).cut(' ').0.to_int())
}

// The score may be off by 0.002, since the broker rounds each weight down.
pub fn expect_find(connection: Str, name: Str, reference: Str, score: F64) {
  reply = send(connection, "READ {name}")
  fields = reply.words().list()
  expect reply.starts_with("OK {name} {reference} ") and fields[4] == "-"
  expect fields[3].to_float() is some(shown) and (shown - score).abs() <= 0.002
}
