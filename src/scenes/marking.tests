// Making marks and taking them back, and what they do to a profile.
import tasks
import server/scenarios { power_loss, set_disk_fault, start }
import ../main {
  numbers_in, publish_fires, receive, send, sign_in_publisher, sign_in_reader, subscribe,
  with_server,
}

with scenarios

test "marks change what their reader is sent, and nobody else" {
  with_server(() => {
    for name in ["ann", "bo"] {
      subscribe(name, "Cholera")
      expect send(name, "FOLLOW") == "OK 0"
    }

    sign_in_publisher("press")
    expect send("press", "PUBLISH a Cholera, foul miasma") == "OK new"
    for name in ["ann", "bo"] { expect numbers_in(receive(name)) == [1] }

    expect send("ann", "MARK 1 useful") == "OK"
    expect send("press", "PUBLISH b Miasma") == "OK new"
    expect receive("ann") == "MATCH 2 b 0.288650 0.104950 miasma Miasma"
    expect receive("bo") == ""

    expect send("ann", "UNMARK 1") == "OK"
    expect send("press", "PUBLISH c Miasma") == "OK new"
    expect receive("ann") == ""
  })
}

test "PROFILE shows a mark's effect, and that taking it back undoes it" {
  with_server(() => {
    subscribe("ann", "Town cholera")
    sign_in_publisher("press")
    expect send("press", "PUBLISH a Town fair\nPUBLISH b Town cholera miasma") == "OK new\nOK new"
    expect numbers_in(send("ann", "FOLLOW")) == [1, 2]

    unmarked = "OK cholera=0.490 town=0.129"
    expect send("ann", "PROFILE") == unmarked
    expect send("ann", "MARK 2 useful\nPROFILE") == "OK\nOK cholera=0.445 miasma=0.200 town=0.117"
    expect send("ann", "MARK 2 useless\nPROFILE") == "OK\nOK cholera=0.290 town=0.076"
    expect send("ann", "UNMARK 2\nPROFILE") == "OK\n{unmarked}"
  })
}

test "PROFILE shows the 20 words that weigh most, and ties go alphabetically" {
  with_server(() => {
    words = List.filled_by(25, i => "w{i.zero_pad(2)}")
    subscribe("ann", "{words.reversed().join(" ")} w24")
    ties = words[..19].map(word => " {word}=0.134").join("")
    expect send("ann", "PROFILE") == "OK w24=0.226{ties}"
  })
}

test "a mark can be repeated, changed or taken back, but only on a delivery that was sent" {
  with_server(() => {
    subscribe("ann", "Fire")
    publish_fires(3)
    expect send("ann", "MARK 1 useful\nUNMARK 1\nMARKS") == "ERR missing\nERR missing\nOK"
    expect numbers_in(send("ann", "FOLLOW")) == [1, 2, 3]
    expect send("ann", "MARK 1\nMARK 1 good\nMARK 4 useful") == "ERR bad\nERR bad\nERR missing"
    for request in [
      "MARK 3 useful", "MARK 3 useful", "MARK 1 useful", "MARK 1 useless", "UNMARK 2",
    ] {
      expect send("ann", request) == "OK"
    }

    power_loss()
    start([])
    sign_in_reader("later", "ann")
    expect send("later", "MARKS") == "OK 1=useless 3=useful"
    expect send("later", "UNSUBSCRIBE\nMARK 2 useful") == "OK\nERR unsubscribed"
    expect send("later", "SAMPLE Fire\nSUBSCRIBE 10\nMARKS") == "OK 1\nOK\nOK"
  })
}

test "repeating a mark saves nothing, so it gets OK even when the disk is full" {
  with_server(() => {
    subscribe("ann", "Fire")
    publish_fires(2)
    expect numbers_in(send("ann", "FOLLOW")) == [1, 2]
    expect send("ann", "MARK 1 useful\nMARK 2 useful") == "OK\nOK"
    set_disk_fault(:full)
    expect send("ann", "MARK 1 useful\nMARK 1 useless") == "OK\nERR down"
  })
}

test "marks that are made at once are all kept" {
  with_server(() => {
    subscribe("ann", "Fire")
    publish_fires(3)
    expect numbers_in(send("ann", "FOLLOW")) == [1, 2, 3]
    for i in 0..3 { sign_in_reader("ann-{i}", "ann") }
    replies =
      simulate(only: [], () => tasks.map_index(3, i => send("ann-{i}", "MARK {i + 1} useful")))
    expect replies == ["OK", "OK", "OK"]
    expect send("ann", "MARKS") == "OK 1=useful 2=useful 3=useful"
  })
}

test "whatever fails, a mark that got OK is kept, and one that got ERR down isn't" {
  with_server(() => {
    subscribe("ann", "Fire")
    sign_in_publisher("press")
    expect send("press", "PUBLISH a Fire, smoke") == "OK new"
    expect numbers_in(send("ann", "FOLLOW")) == [1]
    reply = simulate(() => send("ann", "MARK 1 useful"))

    // The mark and its words are saved together.
    unmarked = "OK\nOK fire=0.288"
    marked = "OK 1=useful\nOK fire=0.246 smoke=0.102"
    sign_in_reader("later", "ann")
    saved = send("later", "MARKS\nPROFILE")
    match reply {
      "OK" => expect saved == marked
      "ERR down" => expect saved == unmarked
      else => expect saved == marked or saved == unmarked
    }

    expect send("later", "UNMARK 1\nMARKS\nPROFILE") == "OK\n{unmarked}"
  })
}

test "MARKS lists deliveries and then finds, each by number" {
  with_server(() => {
    publish_fires(10)
    subscribe("ann", "Fire")
    for i in 1..=3 { expect send("press", "PUBLISH later-{i} Fire") == "OK new" }
    expect numbers_in(send("ann", "FOLLOW")) == [1, 2, 3]
    expect send("ann", "LOOKBACK 100") == "OK f1 f2 f3 f4 f5 f6 f7 f8 f9 f10"
    for label in ["f10", "3", "f2", "2"] { expect send("ann", "MARK {label} useful") == "OK" }

    expect send("ann", "MARKS") == "OK 2=useful 3=useful f2=useful f10=useful"
    expect send("ann", "UNMARK f2\nMARKS") == "OK\nOK 2=useful 3=useful f10=useful"
  })
}
