// Looking back through the archive, and keeping what's found.
import tasks
import server/scenarios { close, kill, power_loss, set_disk_fault, start, write_bytes }
import ../main {
  expect_find, publish_fires, send, sign_in_publisher, sign_in_reader, subscribe, with_server,
}

with scenarios

const back_issues = [
  "1848/1 Cholera has broken out near the docks",
  "1849/1 The price of wheat rose again at the market",
  "1849/2 Cholera and miasma: the pestilence spreads from the docks",
  "1849/3 Pestilence and miasma claim ten more",
  "1850/2 Cholera at Leith",
  "1850/1 Cholera at Leith",
]

test "a historian looks back through the archive" {
  with_server(() => {
    sign_in_publisher("press")
    for issue in back_issues { expect send("press", "PUBLISH {issue}") == "OK new" }

    // A prefix and a tie
    sign_in_reader("ann", "ann")
    expect send("ann", "LOOKBACK 1\nFINDS") == "ERR unsubscribed\nOK 0"
    expect send("ann", "SAMPLE Cholera near the docks\nSUBSCRIBE 10") == "OK 1\nOK"
    expect send("ann", "LOOKBACK 1 1850/") == "OK f1"
    expect send("ann", "READ f1") == "OK f1 1850/1 0.196750 - cholera Cholera at Leith"

    // The next best, down to the floor
    expect send("ann", "LOOKBACK 2") == "OK f2 f3"
    second = send("ann", "READ f2")
    expect second.ends_with(" - near,docks,cholera,the Cholera has broken out near the docks")
    expect_find("ann", "f2", "1848/1", 0.532)
    expect_find("ann", "f3", "1849/2", 0.330)
    expect send("ann", "LOOKBACK 10\nLOOKBACK 10") == "OK f4\nOK"
    expect_find("ann", "f4", "1850/2", 0.197)
    expect send("ann", "STATUS") == "OK wanted=10 threshold=0.100000 matched=0 sent=0"

    // A mark teaches the period's words
    unmarked = send("ann", "PROFILE")
    expect send("ann", "MARK f3 useful\nLOOKBACK 10") == "OK\nOK f5"
    expect_find("ann", "f5", "1849/3", 0.113)
    expect_find("ann", "f3", "1849/2", 0.330)
    expect send("ann", "UNMARK f3\nPROFILE") == "OK\n{unmarked}"

    // A waiting delivery isn't found
    expect send("press", "PUBLISH 1851/1 Cholera returns to the docks") == "OK new"
    expect send("ann", "STATUS") == "OK wanted=10 threshold=0.104950 matched=1 sent=0"
    expect send("ann", "LOOKBACK 10") == "OK"
    expect send("ann", "FOLLOW").lines() is ["OK 0", line] and line.starts_with("MATCH 1 1851/1 ")
    expect send("ann", "MARK f1 useless\nMARK 1 useful\nMARKS") == "OK\nOK\nOK 1=useful f1=useless"

    // Another reader has finds of their own
    subscribe("bo", "Cholera near the docks")
    expect send("bo", "READ f1\nLOOKBACK 2") == "ERR missing\nOK f1 f2"
    expect_find("bo", "f1", "1848/1", 0.482)
    expect_find("bo", "f2", "1851/1", 0.329)

    // A restart
    if each(true, false) { kill() } else { power_loss() }
    start([])
    sign_in_reader("later", "ann")
    expect send("later", "FINDS\nREAD f2\nMARKS") == "OK 5\n{second}\nOK 1=useful f1=useless"

    // A new subscription
    expect send("later", "UNSUBSCRIBE\nFINDS\nREAD f2") == "OK\nOK 5\n{second}"
    expect send("later", "MARK f2 useful") == "ERR unsubscribed"
    expect send("later", "SAMPLE Cholera and wheat\nSUBSCRIBE 10\nLOOKBACK 10") == "OK 1\nOK\nOK f6"
    expect_find("later", "f6", "1849/1", 0.258)
    expect send("later", "MARK f2 useful\nMARKS") == "OK\nOK f2=useful"

    // Refusals
    for request in ["READ f7", "MARK f7 useful", "UNMARK f7"] {
      expect send("later", request) == "ERR missing"
    }

    expect send("later", "LOOKBACK 100 1900/\nFINDS") == "OK\nOK 6"
  })
}

test "a useless mark narrows its own reader's look back, and nobody else's" {
  with_server(() => {
    sign_in_publisher("press")
    for issue in [
      "a Cholera tonic",
      "b Cholera tonic sale",
      "c Cholera at Leith docks",
      "d Wheat",
    ] {
      expect send("press", "PUBLISH {issue}") == "OK new"
    }

    for name in ["ann", "bo"] { subscribe(name, "Cholera") }
    expect send("ann", "LOOKBACK 1") == "OK f1"
    expect send("ann", "READ f1").starts_with("OK f1 a ")
    expect send("ann", "MARK f1 useless\nLOOKBACK 10") == "OK\nOK f2"
    expect send("ann", "READ f2") == "OK f2 c 0.132199 - cholera Cholera at Leith docks"
    expect send("bo", "LOOKBACK 10") == "OK f1 f2 f3"
    expect send("bo", "READ f2") == "OK f2 b 0.248600 - cholera Cholera tonic sale"
  })
}

test "a look back needs a count from 1 to 100, and a prefix in the form of a reference" {
  with_server(() => {
    subscribe("ann", "Fire")
    longest = "r".repeat(200)
    for arguments in [
      "",
      " 0",
      " 101",
      " -1",
      " f1",
      " 5 1849 1850",
      " 5 ",
      " 5 é",
      " 5 {longest}r",
    ] {
      expect send("ann", "LOOKBACK{arguments}") == "ERR bad"
    }

    expect send("ann", "LOOKBACK 100 {longest}") == "OK"
    for name in ["f", "F1", "ff1", "f-1", "f+1", "1f", "f 1", "f99999999999999999999"] {
      expect send("ann", "READ {name}") == "ERR bad"
    }

    expect send("ann", "READ f0\nREAD f1") == "ERR missing\nERR missing"
  })
}

test "a reader's second look back is refused until the first ends, even if its client has gone" {
  with_server(() => {
    publish_fires(2)
    for name in ["ann", "bo"] { subscribe(name, "Fire") }
    sign_in_reader("laptop", "ann")

    set_disk_fault(:slow(1s))
    expect write_bytes("ann", "LOOKBACK 1\n", 100ms).bytes().is_empty()
    if each(true, false) { close("ann") }
    expect send("laptop", "LOOKBACK 1 fire-2") == "ERR busy"
    expect send("laptop", "LOOKBACK 1 flood") == "ERR busy"
    expect send("bo", "LOOKBACK 1") == "OK f1"
    expect send("laptop", "FINDS\nLOOKBACK 1") == "OK 1\nOK f2"
  })
}

test "when a reader looks back on several connections at once, no article is found twice" {
  with_server(() => {
    publish_fires(3)
    subscribe("ann", "Fire")
    for i in 0..3 { sign_in_reader("ann-{i}", "ann") }
    replies = simulate(only: [], () => tasks.map_index(3, i => send("ann-{i}", "LOOKBACK 1")))

    accepted = replies.filter(reply => reply != "ERR busy").sorted()
    expect not accepted.is_empty() and send("ann", "FINDS") == "OK {accepted.size}"
    for i, reply in accepted {
      expect reply == "OK f{i + 1}"
      expect_find("ann", "f{i + 1}", "fire-{i + 1}", 1.000)
    }
  })
}

test "a look back that can't be saved finds nothing, and can be sent again" {
  with_server(() => {
    publish_fires(2)
    subscribe("ann", "Fire")
    set_disk_fault(:full)
    expect send("ann", "LOOKBACK 2\nFINDS") == "ERR down\nOK 0"
    set_disk_fault(:ok)
    expect send("ann", "LOOKBACK 2") == "OK f1 f2"
  })
}

test "an article that's published during a look back reaches its reader once" {
  with_server(() => {
    publish_fires(1)
    subscribe("ann", "Fire")
    replies = simulate(only: [], () => {
      tasks.all(() => send("ann", "LOOKBACK 9"), () => send("press", "PUBLISH a Fire"))
    })

    expect replies == ("OK f1", "OK new")
    expect_find("ann", "f1", "fire-1", 1.000)
    expect send("ann", "LOOKBACK 9\nFOLLOW") == "OK\nOK 0\nMATCH 1 a 1.000000 0.100000 fire Fire"
  })
}

test "whatever fails, a look back saves all of its finds or none, and a retry repeats none" {
  with_server(() => {
    publish_fires(3)
    subscribe("ann", "Fire")
    reply = simulate(() => send("ann", "LOOKBACK 2"))

    sign_in_reader("later", "ann")
    retry = send("later", "FINDS\nLOOKBACK 9")
    (saved, unsaved) = ("OK 2\nOK f3", "OK 0\nOK f1 f2 f3")
    match reply {
      "OK f1 f2" => expect retry == saved
      "ERR down" => expect retry == unsaved
      else => expect retry == saved or retry == unsaved
    }

    for i in 1..=3 { expect_find("later", "f{i}", "fire-{i}", 1.000) }
  })
}
