// The helpers that the tests in scenes/ share. Those run the real main on a simulated network, disk
// and clock.
import tasks
import server/scenarios {
  close, kill, power_loss, send_sigterm, set_disk_fault, start, wait, write_bytes,
}

with scenarios

pub fn token_of(name: Str) -> Text { "{name}-0123456789abcdef" }

pub fn with_server(scenario: fn()) {
  publishers = "PUBLISHERS=press:{token_of("press")}"
  readers = "READERS=ann:{token_of("ann")},bo:{token_of("bo")},cy:{token_of("cy")}"
  scenarios.run(main, settings: ["--listen", "127.0.0.1:8090", publishers, readers], scenario)
}

// Sends bytes on the named connection, which stays open, and returns the lines that come back.
pub fn exchange(connection: Str, bytes: [u8]) -> Text {
  write_bytes(connection, bytes, 10s).bytes().utf8_lossy().trim_end()
}

pub fn send(connection: Str, request: Str) -> Text { exchange(connection, "{request}\n") }

pub fn receive(connection: Str) -> Text { exchange(connection, "") }

pub fn sign_in_publisher(connection: Str) {
  expect send(connection, "PUBLISHER {token_of("press")}") == "OK press"
}

pub fn sign_in_reader(connection: Str, name: Str) {
  expect send(connection, "READER {token_of(name)}") == "OK {name}"
}

// The reader's connection has the reader's name.
pub fn subscribe(name: Str, sample: Str) {
  sign_in_reader(name, name)
  expect send(name, "SAMPLE {sample}\nSUBSCRIBE 10") == "OK 1\nOK"
}

// Signs in on the connection "press", and publishes "fire-1", "fire-2" and so on.
pub fn publish_fires(count: Int) {
  sign_in_publisher("press")
  for i in 1..=count { expect send("press", "PUBLISH fire-{i} Fire") == "OK new" }
}

// The number of each MATCH line.
pub fn numbers_in(lines: Str) -> List<Int> {
  lines.lines().filter_map(line => (try line.strip_prefix("MATCH ")).cut(' ').0.to_int())
}

// The score may be off by 0.002, since the broker rounds each weight down.
pub fn expect_find(connection: Str, name: Str, reference: Str, score: F64) {
  reply = send(connection, "READ {name}")
  fields = reply.words().list()
  expect reply.starts_with("OK {name} {reference} ") and fields[4] == "-"
  expect fields[3].to_float() is some(shown) and (shown - score).abs() <= 0.002
}

// ## Looking back

const back_issues = [
  "1848/1 Cholera has broken out near the docks",
  "1849/1 The price of wheat rose again at the market",
  "1849/2 Cholera and miasma: the pestilence spreads from the docks",
  "1849/3 Pestilence and miasma claim ten more",
  "1850/2 Cholera at Leith",
  "1850/1 Cholera at Leith",
]

test "a historian looks back through the archive" {
  with_server(() => {
    sign_in_publisher("press")
    for issue in back_issues { expect send("press", "PUBLISH {issue}") == "OK new" }

    // A prefix and a tie
    sign_in_reader("ann", "ann")
    expect send("ann", "LOOKBACK 1\nFINDS") == "ERR unsubscribed\nOK 0"
    expect send("ann", "SAMPLE Cholera near the docks\nSUBSCRIBE 10") == "OK 1\nOK"
    expect send("ann", "LOOKBACK 1 1850/") == "OK f1"
    expect send("ann", "READ f1") == "OK f1 1850/1 0.196750 - cholera Cholera at Leith"

    // The next best, down to the floor
    expect send("ann", "LOOKBACK 2") == "OK f2 f3"
    second = send("ann", "READ f2")
    expect second.ends_with(" - near,docks,cholera,the Cholera has broken out near the docks")
    expect_find("ann", "f2", "1848/1", 0.532)
    expect_find("ann", "f3", "1849/2", 0.330)
    expect send("ann", "LOOKBACK 10\nLOOKBACK 10") == "OK f4\nOK"
    expect_find("ann", "f4", "1850/2", 0.197)
    expect send("ann", "STATUS") == "OK wanted=10 threshold=0.100000 matched=0 sent=0"

    // A mark teaches the period's words
    unmarked = send("ann", "PROFILE")
    expect send("ann", "MARK f3 useful\nLOOKBACK 10") == "OK\nOK f5"
    expect_find("ann", "f5", "1849/3", 0.113)
    expect_find("ann", "f3", "1849/2", 0.330)
    expect send("ann", "UNMARK f3\nPROFILE") == "OK\n{unmarked}"

    // A waiting delivery isn't found
    expect send("press", "PUBLISH 1851/1 Cholera returns to the docks") == "OK new"
    expect send("ann", "STATUS") == "OK wanted=10 threshold=0.104950 matched=1 sent=0"
    expect send("ann", "LOOKBACK 10") == "OK"
    expect send("ann", "FOLLOW").lines() is ["OK 0", line] and line.starts_with("MATCH 1 1851/1 ")
    expect send("ann", "MARK f1 useless\nMARK 1 useful\nMARKS") == "OK\nOK\nOK 1=useful f1=useless"

    // Another reader has finds of their own
    subscribe("bo", "Cholera near the docks")
    expect send("bo", "READ f1\nLOOKBACK 2") == "ERR missing\nOK f1 f2"
    expect_find("bo", "f1", "1848/1", 0.482)
    expect_find("bo", "f2", "1851/1", 0.329)

    // A restart
    if each(true, false) { kill() } else { power_loss() }
    start([])
    sign_in_reader("later", "ann")
    expect send("later", "FINDS\nREAD f2\nMARKS") == "OK 5\n{second}\nOK 1=useful f1=useless"

    // A new subscription
    expect send("later", "UNSUBSCRIBE\nFINDS\nREAD f2") == "OK\nOK 5\n{second}"
    expect send("later", "MARK f2 useful") == "ERR unsubscribed"
    expect send("later", "SAMPLE Cholera and wheat\nSUBSCRIBE 10\nLOOKBACK 10") == "OK 1\nOK\nOK f6"
    expect_find("later", "f6", "1849/1", 0.258)
    expect send("later", "MARK f2 useful\nMARKS") == "OK\nOK f2=useful"

    // Refusals
    for request in ["READ f7", "MARK f7 useful", "UNMARK f7"] {
      expect send("later", request) == "ERR missing"
    }

    expect send("later", "LOOKBACK 100 1900/\nFINDS") == "OK\nOK 6"
  })
}

test "a useless mark narrows its own reader's look back, and nobody else's" {
  with_server(() => {
    sign_in_publisher("press")
    for issue in [
      "a Cholera tonic",
      "b Cholera tonic sale",
      "c Cholera at Leith docks",
      "d Wheat",
    ] {
      expect send("press", "PUBLISH {issue}") == "OK new"
    }

    for name in ["ann", "bo"] { subscribe(name, "Cholera") }
    expect send("ann", "LOOKBACK 1") == "OK f1"
    expect send("ann", "READ f1").starts_with("OK f1 a ")
    expect send("ann", "MARK f1 useless\nLOOKBACK 10") == "OK\nOK f2"
    expect send("ann", "READ f2") == "OK f2 c 0.132199 - cholera Cholera at Leith docks"
    expect send("bo", "LOOKBACK 10") == "OK f1 f2 f3"
    expect send("bo", "READ f2") == "OK f2 b 0.248600 - cholera Cholera tonic sale"
  })
}

test "a look back needs a count from 1 to 100, and a prefix in the form of a reference" {
  with_server(() => {
    subscribe("ann", "Fire")
    longest = "r".repeat(200)
    for arguments in [
      "",
      " 0",
      " 101",
      " -1",
      " f1",
      " 5 1849 1850",
      " 5 ",
      " 5 é",
      " 5 {longest}r",
    ] {
      expect send("ann", "LOOKBACK{arguments}") == "ERR bad"
    }

    expect send("ann", "LOOKBACK 100 {longest}") == "OK"
    for name in ["f", "F1", "ff1", "f-1", "f+1", "1f", "f 1", "f99999999999999999999"] {
      expect send("ann", "READ {name}") == "ERR bad"
    }

    expect send("ann", "READ f0\nREAD f1") == "ERR missing\nERR missing"
  })
}

test "a reader's second look back is refused until the first ends, even if its client has gone" {
  with_server(() => {
    publish_fires(2)
    for name in ["ann", "bo"] { subscribe(name, "Fire") }
    sign_in_reader("laptop", "ann")

    set_disk_fault(:slow(1s))
    expect write_bytes("ann", "LOOKBACK 1\n", 100ms).bytes().is_empty()
    if each(true, false) { close("ann") }
    expect send("laptop", "LOOKBACK 1 fire-2") == "ERR busy"
    expect send("laptop", "LOOKBACK 1 flood") == "ERR busy"
    expect send("bo", "LOOKBACK 1") == "OK f1"
    expect send("laptop", "FINDS\nLOOKBACK 1") == "OK 1\nOK f2"
  })
}

test "when a reader looks back on several connections at once, no article is found twice" {
  with_server(() => {
    publish_fires(3)
    subscribe("ann", "Fire")
    for i in 0..3 { sign_in_reader("ann-{i}", "ann") }
    replies = simulate(only: [], () => tasks.map_index(3, i => send("ann-{i}", "LOOKBACK 1")))

    accepted = replies.filter(reply => reply != "ERR busy").sorted()
    expect not accepted.is_empty() and send("ann", "FINDS") == "OK {accepted.size}"
    for i, reply in accepted {
      expect reply == "OK f{i + 1}"
      expect_find("ann", "f{i + 1}", "fire-{i + 1}", 1.000)
    }
  })
}

test "a look back that can't be saved finds nothing, and can be sent again" {
  with_server(() => {
    publish_fires(2)
    subscribe("ann", "Fire")
    set_disk_fault(:full)
    expect send("ann", "LOOKBACK 2\nFINDS") == "ERR down\nOK 0"
    set_disk_fault(:ok)
    expect send("ann", "LOOKBACK 2") == "OK f1 f2"
  })
}

test "an article that's published during a look back reaches its reader once" {
  with_server(() => {
    publish_fires(1)
    subscribe("ann", "Fire")
    replies = simulate(only: [], () => {
      tasks.all(() => send("ann", "LOOKBACK 9"), () => send("press", "PUBLISH a Fire"))
    })

    expect replies == ("OK f1", "OK new")
    expect_find("ann", "f1", "fire-1", 1.000)
    expect send("ann", "LOOKBACK 9\nFOLLOW") == "OK\nOK 0\nMATCH 1 a 1.000000 0.100000 fire Fire"
  })
}

test "whatever fails, a look back saves all of its finds or none, and a retry repeats none" {
  with_server(() => {
    publish_fires(3)
    subscribe("ann", "Fire")
    reply = simulate(() => send("ann", "LOOKBACK 2"))

    sign_in_reader("later", "ann")
    retry = send("later", "FINDS\nLOOKBACK 9")
    (saved, unsaved) = ("OK 2\nOK f3", "OK 0\nOK f1 f2 f3")
    match reply {
      "OK f1 f2" => expect retry == saved
      "ERR down" => expect retry == unsaved
      else => expect retry == saved or retry == unsaved
    }

    for i in 1..=3 { expect_find("later", "f{i}", "fire-{i}", 1.000) }
  })
}

// ## Correcting

test "a publisher corrects badly scanned articles" {
  with_server(() => {
    sign_in_publisher("press")
    expect send("press", "PUBLISH 1849/1 Cbolera and rniasma at Leith") == "OK new"
    expect send("press", "PUBLISH 1849/2 Wheat rose again") == "OK new"
    subscribe("ann", "Cholera near the docks")
    expect send("press", "PUBLISH 1849/3 Fever near the dooks") == "OK new"

    // A correction changes rarity, and delivers nothing
    unsent = "OK wanted=10 threshold=0.104950 matched=1 sent=0"
    expect send("ann", "LOOKBACK 10\nSTATUS") == "OK\n{unsent}"
    expect send("ann", "PROFILE") == "OK cholera=1.040 docks=1.040 near=0.490 the=0.049"
    expect send("press", "CORRECT 1849/1 Cholera and miasma at Leith") == "OK corrected"
    expect send("ann", "PROFILE") == "OK docks=1.040 cholera=0.490 near=0.490 the=0.049"
    expect send("ann", "STATUS") == unsent

    // It can be found now
    found = "OK f1 1849/1 0.287700 - cholera Cholera and miasma at Leith"
    expect send("ann", "LOOKBACK 10\nREAD f1") == "OK f1\n{found}"

    // A waiting delivery
    delivered = "1 1849/3 0.316950 0.100000 near,the Fever near the docks"
    expect send("press", "CORRECT 1849/3 Fever near the docks") == "OK corrected"
    expect send("ann", "FOLLOW") == "OK 0\nMATCH {delivered}"
    expect send("ann", "READ 1") == "OK {delivered}"

    // Retries
    expect send("press", "CORRECT 1849/3 Fever near the docks") == "OK repeat"
    expect send("press", "PUBLISH 1849/3 Fever near the docks") == "OK repeat"
    expect send("press", "PUBLISH 1849/3 Fever near the dooks") == "ERR conflict"

    // There and back
    weights = "OK cholera=0.490 docks=0.490 near=0.490 the=0.049"
    expect send("ann", "PROFILE") == weights
    expect send("press", "CORRECT 1849/2 Cholera rose again") == "OK corrected"
    expect send("press", "CORRECT 1849/2 Wheat rose again") == "OK corrected"
    expect receive("ann") == ""
    sent = "OK wanted=10 threshold=0.104950 matched=1 sent=1"
    expect send("ann", "PROFILE\nSTATUS") == "{weights}\n{sent}"

    // A restart
    if each(true, false) { kill() } else { power_loss() }
    start([])
    sign_in_reader("later", "ann")
    expect send("later", "READ f1\nREAD 1\nPROFILE\nSTATUS")
      == "{found}\nOK {delivered}\n{weights}\n{sent}"

    // The corrected words are taught
    expect send("later", "MARK f1 useful") == "OK"
    expect send("later", "PROFILE")
      == "OK cholera=0.465 docks=0.245 near=0.245 leith=0.219 miasma=0.219 the=0.025 and=0.022 at=0.022"

    // Refusals
    sign_in_publisher("proofs")
    expect send("proofs", "CORRECT 1900/1 Cholera") == "ERR missing"
    for request in ["CORRECT", "CORRECT 1849/2", "CORRECT 1849/2 {"a".repeat(100_001)}"] {
      expect send("proofs", request) == "ERR bad"
    }

    expect send("later", "CORRECT 1849/2 Cholera") == "ERR unknown"
  })
}

test "a correction has the form and limits of an article" {
  with_server(() => {
    sign_in_publisher("press")
    reference = "r".repeat(200)
    expect send("press", "PUBLISH {reference} Fire") == "OK new"
    for arguments in [" Fire", "é Fire", "{reference}r Fire", "{reference} Fire\rMATCH 1", "a "] {
      expect send("press", "CORRECT {arguments}") == "ERR bad"
    }

    text = "fire ".repeat(20_000)
    expect send("press", "CORRECT {reference} {text}") == "OK corrected"
    expect send("press", "CORRECT {reference} {text}!") == "BYE long"
  })
}

test "the last correction wins, even if it's a late retry of an earlier one" {
  with_server(() => {
    sign_in_publisher("press")
    expect send("press", "PUBLISH a scan") == "OK new"
    for text in ["first", "second", "first"] {
      expect send("press", "CORRECT a {text}") == "OK corrected"
    }

    expect send("press", "PUBLISH a first") == "OK repeat"
  })
}

test "an article that a reader has had keeps its fields, and isn't found again once corrected" {
  with_server(() => {
    publish_fires(1)
    subscribe("ann", "Fire")
    expect send("press", "PUBLISH a Fire") == "OK new"
    expect send("ann", "LOOKBACK 9") == "OK f1"
    expect send("press", "CORRECT fire-1 Fire!\nCORRECT a Flood") == "OK corrected\nOK corrected"
    expect send("ann", "LOOKBACK 9\nREAD f1") == "OK\nOK f1 fire-1 1.000000 - fire Fire!"
    expect send("ann", "FOLLOW") == "OK 0\nMATCH 1 a 1.000000 0.100000 fire Flood"
  })
}

test "a mark that was made before a correction is like one made after, and comes off exactly" {
  with_server(() => {
    sign_in_publisher("press")
    label = each("1", "f1")
    verdict = each("useful", "useless")
    for name in ["ann", "bo"] {
      if label == "1" { subscribe(name, "Cholera near the docks") }
    }

    expect send("press", "PUBLISH a Cbolera near the docks at Leitb") == "OK new"
    for name in ["ann", "bo"] {
      if label == "1" {
        expect numbers_in(send(name, "FOLLOW")) == [1]
      } else {
        subscribe(name, "Cholera near the docks")
        expect send(name, "LOOKBACK 1") == "OK f1"
      }
    }

    expect send("ann", "MARK {label} {verdict}") == "OK"
    expect send("press", "CORRECT a Cholera near the docks at Leith") == "OK corrected"
    unmarked = send("bo", "PROFILE")
    expect send("bo", "MARK {label} {verdict}") == "OK"
    marked = send("bo", "PROFILE")
    expect marked != unmarked

    power_loss()
    start([])
    sign_in_reader("later", "ann")
    expect send("later", "MARKS\nPROFILE") == "OK {label}={verdict}\n{marked}"
    expect send("later", "UNMARK {label}\nPROFILE") == "OK\n{unmarked}"
  })
}

test "a correction doesn't bring back a mark of a subscription that has ended" {
  with_server(() => {
    sign_in_publisher("press")
    expect send("press", "PUBLISH a Fire, srnoke\nPUBLISH b Wheat") == "OK new\nOK new"
    subscribe("ann", "Fire")
    expect send("ann", "LOOKBACK 1\nMARK f1 useful") == "OK f1\nOK"
    expect send("ann", "UNSUBSCRIBE\nSAMPLE Flood\nSUBSCRIBE 10") == "OK\nOK 1\nOK"
    expect send("ann", "PROFILE") == "OK flood=1.792"

    expect send("press", "CORRECT a Fire, smoke") == "OK corrected"
    expect send("ann", "PROFILE\nMARKS") == "OK flood=1.792\nOK"
    expect send("ann", "MARK f1 useful\nPROFILE") == "OK\nOK flood=0.896 fire=0.245 smoke=0.245"
  })
}

// Ann has found one article, and nothing else has been published.
fn find_bad_scan() {
  sign_in_publisher("press")
  expect send("press", "PUBLISH a Fire, srnoke") == "OK new"
  subscribe("ann", "Fire")
  expect send("ann", "LOOKBACK 1") == "OK f1"
}

test "when two corrections and a mark race, the mark ends up teaching the last text" {
  with_server(() => {
    find_bad_scan()
    sign_in_publisher("proofs")
    second = each("smoke", "soot")
    (first_reply, second_reply, marked) = simulate(
      only: [],
      () => tasks.all(
        () => send("press", "CORRECT a Fire, smoke"),
        () => send("proofs", "CORRECT a Fire, {second}"),
        () => send("ann", "MARK f1 useful"),
      ),
    )

    expect marked == "OK"
    expect [first_reply, second_reply].sorted()
      == ["OK corrected", if second == "smoke" { "OK repeat" } else { "OK corrected" }]
    shown = send("ann", "READ f1")
    last = shown.trim_prefix("OK f1 a 0.707100 - fire Fire, ")
    expect last == "smoke" or last == second
    expect send("ann", "PROFILE") == "OK fire=0.246 {last}=0.102"
    expect send("ann", "UNMARK f1\nPROFILE") == "OK\nOK fire=0.288"
  })
}

test "whatever fails, a correction's text, counts and marks are saved together or not at all" {
  with_server(() => {
    find_bad_scan()
    expect send("ann", "MARK f1 useful") == "OK"
    reply = simulate(() => send("press", "CORRECT a Fire, smoke"))

    sign_in_reader("later", "ann")
    sign_in_publisher("retry")
    saved = send("later", "READ f1\nPROFILE")
    retry = send("retry", "CORRECT a Fire, smoke")
    expect retry == "OK repeat" or (retry == "OK corrected" and reply != "OK corrected")
    expect reply != "ERR down" or retry == "OK corrected"

    word = if retry == "OK repeat" { "smoke" } else { "srnoke" }
    expect saved == "OK f1 a 0.707100 - fire Fire, {word}\nOK fire=0.246 {word}=0.102"
    expect send("later", "UNMARK f1\nPROFILE") == "OK\nOK fire=0.288"
  })
}

// ## Keeping readers apart

const stories = ["Fire at the mill", "Mill fire, smoke", "Smoke and flood", "Flood at the bridge"]

// Each of Ann's commands, with arguments that are refused too.
const requests = [
  "READ 1", "READ 4", "MARK 2 useful", "MARK 9 useful", "PROFILE", "MARKS", "STATUS", "UNMARK 2",
  "WANT 50", "FOLLOW", "LOOKBACK 1", "READ f1", "MARK f1 useful", "LOOKBACK 9", "READ f2", "FINDS",
]

// Returns all that Ann hears in a day. Bo sends his requests after each of hers.
fn heard_by_ann(from_bo: Str) -> List<Text> {
  var heard = List<Text>()
  with_server(() => {
    sign_in_publisher("press")
    for i, story in stories { expect send("press", "PUBLISH old-{i} {story}") == "OK new" }
    subscribe("ann", "Fire at the mill")
    subscribe("bo", "Smoke over the mill")
    heard.push(send("ann", "FOLLOW"))
    expect send("bo", "FOLLOW") == "OK 0"
    for i, request in requests {
      expect send("press", "PUBLISH story-{i} {stories[i % stories.size]}") == "OK new"
      heard.push(receive("ann"))
      heard.push(send("ann", request))
      _ = receive("bo")
      expect send("bo", from_bo).lines().count(line => line.starts_with("OK"))
        == from_bo.lines().size
    }
  })

  heard
}

test "nothing that Bo does changes a byte of what Ann hears" {
  from_bo = each(
    "FOLLOW",
    "WANT 1000\nMARK 1 useful",
    "MARK 1 useless",
    "LOOKBACK 2\nMARK f1 useless",
    "MARK 1 useful\nUNMARK 1",
    "UNSUBSCRIBE\nSAMPLE Fire and flood\nSUBSCRIBE 500",
  )

  beside_idle_bo = heard_by_ann("STATUS")
  expect beside_idle_bo.flat_map(lines => numbers_in(lines)).size >= 6
  expect beside_idle_bo.has("OK f1")
  expect heard_by_ann(from_bo) == beside_idle_bo
}
