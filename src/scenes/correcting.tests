// Correcting an article, and what that does to rarity, deliveries, finds and marks.
import tasks
import server/scenarios { kill, power_loss, start }
import ../main {
  numbers_in, publish_fires, receive, send, sign_in_publisher, sign_in_reader, subscribe,
  with_server,
}

with scenarios

test "a publisher corrects badly scanned articles" {
  with_server(() => {
    sign_in_publisher("press")
    expect send("press", "PUBLISH 1849/1 Cbolera and rniasma at Leith") == "OK new"
    expect send("press", "PUBLISH 1849/2 Wheat rose again") == "OK new"
    subscribe("ann", "Cholera near the docks")
    expect send("press", "PUBLISH 1849/3 Fever near the dooks") == "OK new"

    // A correction changes rarity, and delivers nothing
    unsent = "OK wanted=10 threshold=0.104950 matched=1 sent=0"
    expect send("ann", "LOOKBACK 10\nSTATUS") == "OK\n{unsent}"
    expect send("ann", "PROFILE") == "OK cholera=1.040 docks=1.040 near=0.490 the=0.049"
    expect send("press", "CORRECT 1849/1 Cholera and miasma at Leith") == "OK corrected"
    expect send("ann", "PROFILE") == "OK docks=1.040 cholera=0.490 near=0.490 the=0.049"
    expect send("ann", "STATUS") == unsent

    // It can be found now
    found = "OK f1 1849/1 0.287700 - cholera Cholera and miasma at Leith"
    expect send("ann", "LOOKBACK 10\nREAD f1") == "OK f1\n{found}"

    // A waiting delivery
    delivered = "1 1849/3 0.316950 0.100000 near,the Fever near the docks"
    expect send("press", "CORRECT 1849/3 Fever near the docks") == "OK corrected"
    expect send("ann", "FOLLOW") == "OK 0\nMATCH {delivered}"
    expect send("ann", "READ 1") == "OK {delivered}"

    // Retries
    expect send("press", "CORRECT 1849/3 Fever near the docks") == "OK repeat"
    expect send("press", "PUBLISH 1849/3 Fever near the docks") == "OK repeat"
    expect send("press", "PUBLISH 1849/3 Fever near the dooks") == "ERR conflict"

    // There and back
    weights = "OK cholera=0.490 docks=0.490 near=0.490 the=0.049"
    expect send("ann", "PROFILE") == weights
    expect send("press", "CORRECT 1849/2 Cholera rose again") == "OK corrected"
    expect send("press", "CORRECT 1849/2 Wheat rose again") == "OK corrected"
    expect receive("ann") == ""
    sent = "OK wanted=10 threshold=0.104950 matched=1 sent=1"
    expect send("ann", "PROFILE\nSTATUS") == "{weights}\n{sent}"

    // A restart
    if each(true, false) { kill() } else { power_loss() }
    start([])
    sign_in_reader("later", "ann")
    expect send("later", "READ f1\nREAD 1\nPROFILE\nSTATUS")
      == "{found}\nOK {delivered}\n{weights}\n{sent}"

    // The corrected words are taught
    expect send("later", "MARK f1 useful") == "OK"
    expect send("later", "PROFILE")
      == "OK cholera=0.465 docks=0.245 near=0.245 leith=0.219 miasma=0.219 the=0.025 and=0.022 at=0.022"

    // Refusals
    sign_in_publisher("proofs")
    expect send("proofs", "CORRECT 1900/1 Cholera") == "ERR missing"
    for request in ["CORRECT", "CORRECT 1849/2", "CORRECT 1849/2 {"a".repeat(100_001)}"] {
      expect send("proofs", request) == "ERR bad"
    }

    expect send("later", "CORRECT 1849/2 Cholera") == "ERR unknown"
  })
}

test "a correction has the form and limits of an article" {
  with_server(() => {
    sign_in_publisher("press")
    reference = "r".repeat(200)
    expect send("press", "PUBLISH {reference} Fire") == "OK new"
    for arguments in [" Fire", "é Fire", "{reference}r Fire", "{reference} Fire\rMATCH 1", "a "] {
      expect send("press", "CORRECT {arguments}") == "ERR bad"
    }

    text = "fire ".repeat(20_000)
    expect send("press", "CORRECT {reference} {text}") == "OK corrected"
    expect send("press", "CORRECT {reference} {text}!") == "BYE long"
  })
}

test "the last correction wins, even if it's a late retry of an earlier one" {
  with_server(() => {
    sign_in_publisher("press")
    expect send("press", "PUBLISH a scan") == "OK new"
    for text in ["first", "second", "first"] {
      expect send("press", "CORRECT a {text}") == "OK corrected"
    }

    expect send("press", "PUBLISH a first") == "OK repeat"
  })
}

test "an article that a reader has had keeps its fields, and isn't found again once corrected" {
  with_server(() => {
    publish_fires(1)
    subscribe("ann", "Fire")
    expect send("press", "PUBLISH a Fire") == "OK new"
    expect send("ann", "LOOKBACK 9") == "OK f1"
    expect send("press", "CORRECT fire-1 Fire!\nCORRECT a Flood") == "OK corrected\nOK corrected"
    expect send("ann", "LOOKBACK 9\nREAD f1") == "OK\nOK f1 fire-1 1.000000 - fire Fire!"
    expect send("ann", "FOLLOW") == "OK 0\nMATCH 1 a 1.000000 0.100000 fire Flood"
  })
}

test "a mark that was made before a correction is like one made after, and comes off exactly" {
  with_server(() => {
    sign_in_publisher("press")
    label = each("1", "f1")
    verdict = each("useful", "useless")
    for name in ["ann", "bo"] {
      if label == "1" { subscribe(name, "Cholera near the docks") }
    }

    expect send("press", "PUBLISH a Cbolera near the docks at Leitb") == "OK new"
    for name in ["ann", "bo"] {
      if label == "1" {
        expect numbers_in(send(name, "FOLLOW")) == [1]
      } else {
        subscribe(name, "Cholera near the docks")
        expect send(name, "LOOKBACK 1") == "OK f1"
      }
    }

    expect send("ann", "MARK {label} {verdict}") == "OK"
    expect send("press", "CORRECT a Cholera near the docks at Leith") == "OK corrected"
    unmarked = send("bo", "PROFILE")
    expect send("bo", "MARK {label} {verdict}") == "OK"
    marked = send("bo", "PROFILE")
    expect marked != unmarked

    power_loss()
    start([])
    sign_in_reader("later", "ann")
    expect send("later", "MARKS\nPROFILE") == "OK {label}={verdict}\n{marked}"
    expect send("later", "UNMARK {label}\nPROFILE") == "OK\n{unmarked}"
  })
}

test "a correction doesn't bring back a mark of a subscription that has ended" {
  with_server(() => {
    sign_in_publisher("press")
    expect send("press", "PUBLISH a Fire, srnoke\nPUBLISH b Wheat") == "OK new\nOK new"
    subscribe("ann", "Fire")
    expect send("ann", "LOOKBACK 1\nMARK f1 useful") == "OK f1\nOK"
    expect send("ann", "UNSUBSCRIBE\nSAMPLE Flood\nSUBSCRIBE 10") == "OK\nOK 1\nOK"
    expect send("ann", "PROFILE") == "OK flood=1.792"

    expect send("press", "CORRECT a Fire, smoke") == "OK corrected"
    expect send("ann", "PROFILE\nMARKS") == "OK flood=1.792\nOK"
    expect send("ann", "MARK f1 useful\nPROFILE") == "OK\nOK flood=0.896 fire=0.245 smoke=0.245"
  })
}

// Ann has found one article, and nothing else has been published.
fn find_bad_scan() {
  sign_in_publisher("press")
  expect send("press", "PUBLISH a Fire, srnoke") == "OK new"
  subscribe("ann", "Fire")
  expect send("ann", "LOOKBACK 1") == "OK f1"
}

test "when two corrections and a mark race, the mark ends up teaching the last text" {
  with_server(() => {
    find_bad_scan()
    sign_in_publisher("proofs")
    second = each("smoke", "soot")
    (first_reply, second_reply, marked) = simulate(
      only: [],
      () => tasks.all(
        () => send("press", "CORRECT a Fire, smoke"),
        () => send("proofs", "CORRECT a Fire, {second}"),
        () => send("ann", "MARK f1 useful"),
      ),
    )

    expect marked == "OK"
    expect [first_reply, second_reply].sorted()
      == ["OK corrected", if second == "smoke" { "OK repeat" } else { "OK corrected" }]
    shown = send("ann", "READ f1")
    last = shown.trim_prefix("OK f1 a 0.707100 - fire Fire, ")
    expect last == "smoke" or last == second
    expect send("ann", "PROFILE") == "OK fire=0.246 {last}=0.102"
    expect send("ann", "UNMARK f1\nPROFILE") == "OK\nOK fire=0.288"
  })
}

test "whatever fails, a correction's text, counts and marks are saved together or not at all" {
  with_server(() => {
    find_bad_scan()
    expect send("ann", "MARK f1 useful") == "OK"
    reply = simulate(() => send("press", "CORRECT a Fire, smoke"))

    sign_in_reader("later", "ann")
    sign_in_publisher("retry")
    saved = send("later", "READ f1\nPROFILE")
    retry = send("retry", "CORRECT a Fire, smoke")
    expect retry == "OK repeat" or (retry == "OK corrected" and reply != "OK corrected")
    expect reply != "ERR down" or retry == "OK corrected"

    word = if retry == "OK repeat" { "smoke" } else { "srnoke" }
    expect saved == "OK f1 a 0.707100 - fire Fire, {word}\nOK fire=0.246 {word}=0.102"
    expect send("later", "UNMARK f1\nPROFILE") == "OK\nOK fire=0.288"
  })
}
