// Starting, changing and ending a subscription.
import tasks
import server/scenarios { close, power_loss, start }
import ../main { send, sign_in_reader, subscribe, with_server }

with scenarios

test "a subscription lasts until its reader ends it" {
  with_server(() => {
    subscribe("ann", "Fire at the mill")
    expect send("ann", "WANT 25") == "OK"

    power_loss()
    start([])
    sign_in_reader("later", "ann")
    expect send("later", "STATUS") == "OK wanted=25 threshold=0.100000 matched=0 sent=0"
    expect send("later", "SAMPLE Flood\nSUBSCRIBE 5") == "OK 1\nERR subscribed"
    expect send("later", "UNSUBSCRIBE") == "OK"
    for request in ["STATUS", "WANT 5", "UNSUBSCRIBE"] {
      expect send("later", request) == "ERR unsubscribed"
    }

    // The sample is still waiting, since the first SUBSCRIBE was rejected.
    expect send("later", "SUBSCRIBE 5\nSTATUS")
      == "OK\nOK wanted=5 threshold=0.100000 matched=0 sent=0"
    expect send("later", "UNSUBSCRIBE\nSUBSCRIBE 5") == "OK\nERR empty"
  })
}

test "a subscription needs 1 to 20 samples with words, and 1 to 1,000 wanted" {
  with_server(() => {
    sign_in_reader("ann", "ann")
    expect send("ann", "SAMPLE ...\nSUBSCRIBE 10") == "ERR empty\nERR empty"
    for count in 1..=20 { expect send("ann", "SAMPLE Fire") == "OK {count}" }

    expect send("ann", "SAMPLE Fire") == "ERR full"
    for wanted in ["", "0", "1001", "-1", "ten", "1 2", "99999999999999999999"] {
      expect send("ann", "SUBSCRIBE {wanted}") == "ERR bad"
    }

    expect send("ann", "SUBSCRIBE 1000") == "OK"
  })
}

test "samples belong to their connection, and go when it closes" {
  with_server(() => {
    for name in ["desk", "laptop"] { sign_in_reader(name, "ann") }
    expect send("desk", "SAMPLE Fire") == "OK 1"
    expect send("laptop", "SUBSCRIBE 10") == "ERR empty"
    close("desk")
    sign_in_reader("desk", "ann")
    expect send("desk", "SUBSCRIBE 10") == "ERR empty"
  })
}

test "when a reader subscribes on two connections at once, only one succeeds" {
  with_server(() => {
    for i in 0..2 { sign_in_reader("ann-{i}", "ann") }
    replies = simulate(only: [], () => {
      tasks.map_index(2, i => send("ann-{i}", "SAMPLE Fire\nSUBSCRIBE 10"))
    })

    expect replies.sorted() == ["OK 1\nERR subscribed", "OK 1\nOK"]
  })
}
