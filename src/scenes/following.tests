// Sending deliveries to a follower, once each and in order.
import tasks
import server/scenarios { close, power_loss, send_sigterm, set_disk_fault, start, wait }
import ../main {
  numbers_in, publish_fires, receive, send, sign_in_publisher, sign_in_reader, subscribe,
  with_server,
}

with scenarios

test "a follower is sent each match as it's published, with the words that counted most" {
  with_server(() => {
    subscribe("ann", "Fire at the cotton mill")
    expect send("ann", "FOLLOW") == "OK 0"
    sign_in_publisher("press")
    expect send("press", "PUBLISH p1 Wheat prices\nPUBLISH p2 Mill fire! Fire!") == "OK new\nOK new"
    expect receive("ann") == "MATCH 1 p2 0.612440 0.099950 fire,mill Mill fire! Fire!"
    expect send("ann", "READ 1") == "OK 1 p2 0.612440 0.099950 fire,mill Mill fire! Fire!"

    // Only a follower may stay silent for over an hour.
    wait(3h, jumps: 10)
    expect receive("press") == "BYE idle"
    sign_in_publisher("later")
    expect send("later", "PUBLISH p3 Cotton") == "OK new"
    expect receive("ann") == "MATCH 2 p3 0.447200 0.104900 cotton Cotton"
  })
}

test "matches wait for a reader who's away, and don't come again after a restart" {
  with_server(() => {
    subscribe("ann", "Fire")
    close("ann")
    publish_fires(20)
    sign_in_reader("ann", "ann")
    expect numbers_in(send("ann", "FOLLOW")) == List.filled_by(20, i => i + 1)

    power_loss()
    start([])
    sign_in_reader("later", "ann")
    expect send("later", "FOLLOW") == "OK 20"
  })
}

test "deliveries outlast their subscription, and a later one can mark them" {
  with_server(() => {
    subscribe("ann", "Fire")
    publish_fires(2)
    expect send("ann", "UNSUBSCRIBE") == "OK"
    expect numbers_in(send("ann", "FOLLOW")) == [1, 2]

    expect send("ann", "SAMPLE Flood\nSUBSCRIBE 10\nMARK 1 useful") == "OK 1\nOK\nOK"
    expect send("press", "PUBLISH later Fire") == "OK new"
    expect receive("ann") == "MATCH 3 later 0.500000 0.100000 fire Fire"
  })
}

test "a reader can read only their own deliveries, once they've been sent" {
  with_server(() => {
    subscribe("ann", "Fire")
    subscribe("bo", "Flood")
    publish_fires(1)
    expect send("ann", "READ 1") == "ERR missing"
    expect numbers_in(send("ann", "FOLLOW")) == [1]
    expect send("ann", "READ 0\nREAD 2\nREAD x") == "ERR missing\nERR missing\nERR bad"
    expect send("bo", "FOLLOW\nREAD 1") == "OK 0\nERR missing"
  })
}

test "a reader's newest follower takes over" {
  with_server(() => {
    subscribe("ann", "Fire")
    expect send("ann", "FOLLOW") == "OK 0"
    sign_in_reader("laptop", "ann")
    expect send("laptop", "FOLLOW") == "OK 0"
    publish_fires(1)
    expect receive("ann") == "BYE replaced"
    expect numbers_in(receive("laptop")) == [1]
  })
}

test "when two connections follow while articles arrive, each match goes to just one" {
  with_server(() => {
    subscribe("ann", "Fire")
    publish_fires(10)
    for name in ["desk", "laptop"] { sign_in_reader(name, "ann") }
    (desk, laptop, _) = simulate(
      only: [],
      () => tasks.all(
        () => send("desk", "FOLLOW"),
        () => send("laptop", "FOLLOW"),
        () => send("press", "PUBLISH a Fire\nPUBLISH b Fire"),
      ),
    )

    // `send` returns at the first pause, so more may still come.
    heard = [desk, receive("desk"), laptop, receive("laptop")]
    expect heard.flat_map(lines => numbers_in(lines)).sorted() == List.filled_by(12, i => i + 1)
  })
}

test "a follower who stops reading holds up nobody, and misses nothing" {
  with_server(() => {
    for name in ["ann", "bo"] {
      subscribe(name, "Fire")
      expect send(name, "FOLLOW") == "OK 0"
    }

    sign_in_publisher("press")
    for i in 1..=12 {
      expect send("press", "PUBLISH fire-{i} Fire{" ".repeat(20_000)}") == "OK new"
      expect numbers_in(receive("bo")) == [i]
    }

    expect numbers_in(receive("ann")) == List.filled_by(12, i => i + 1)
  })
}

test "a shutdown waits for a delivery that's being saved as sent" {
  with_server(() => {
    subscribe("ann", "Fire")
    expect send("ann", "FOLLOW") == "OK 0"
    sign_in_publisher("press")
    set_disk_fault(:slow(1s))
    expect send("press", "PUBLISH a Fire") == "OK new"
    send_sigterm()
    expect receive("ann") == "MATCH 1 a 1.000000 0.100000 fire Fire\nBYE shutdown"
  })
}

test "whatever fails, a match is kept, and isn't sent twice" {
  with_server(() => {
    subscribe("ann", "Fire")
    expect send("ann", "FOLLOW") == "OK 0"
    sign_in_publisher("press")
    (reply, early) = simulate(() => (send("press", "PUBLISH a Fire"), receive("ann")))

    sign_in_publisher("retry")
    retry = send("retry", "PUBLISH a Fire")
    expect retry == "OK repeat" or (retry == "OK new" and reply != "OK new")
    expect reply != "ERR down" or retry == "OK new"

    sign_in_reader("later", "ann")
    late = send("later", "FOLLOW")
    arrivals = [early, receive("ann"), late].flat_map(lines => numbers_in(lines))
    expect arrivals == [1] or (arrivals.is_empty() and late == "OK 1")
    expect send("later", "READ 1") == "OK 1 a 1.000000 0.100000 fire Fire"
    expect send("later", "STATUS") == "OK wanted=10 threshold=0.104950 matched=1 sent=1"
  })
}
