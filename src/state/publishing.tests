test "an article matches by its rare words, and not by its common ones" {
  var state = State {}
  for day in 0..20 {
    state.print("filler-{day}", "The report of the day {day} in the town")
  }

  state.subscribe_to("ann", "The report of the cholera in the town")
  state.print("fair", "The report of the fair in the town")
  state.print("cholera", "Cholera spreads by the docks")

  expect state.deliveries.all().keys() == [("ann", 1)]
  delivery = state.deliveries.get(("ann", 1)) else panic("it's listed")
  expect delivery.article == "cholera" and delivery.words == ["cholera", "the"]
  expect delivery.threshold == 99_950
}

test "even an archive's first article doesn't match on filler words alone" {
  var state = State {}
  state.subscribe_to("ann", "Cholera has broken out near the docks")
  state.print("wheat", "The price of wheat rose again at the market")
  expect state.mailbox("ann").matched == 0
}

test "a sample in plain letters finds an article that was printed with ligatures" {
  var state = State {}
  state.subscribe_to("ann", "diarrhoea")
  state.subscribe_to("bo", "Caesar")
  state.print("a", "Diarrhœa")
  state.print("b", "CÆSAR")
  expect state.mailbox("ann").matched == 1
  expect state.mailbox("bo").matched == 1
}

test "a word is found next to a footnote's number, a symbol or an invisible space" {
  var state = State {}
  state.subscribe_to("ann", "Cholera")
  state.print("a", each("Cholera¹", "Cholera™", "l´cholera", "Asiatic\u{200b}cholera"))
  expect state.mailbox("ann").matched == 1
}

test "a price of 1½ isn't taken for 11" {
  var state = State {}
  state.subscribe_to("ann", "11")
  state.print("a", "1½")
  expect state.mailbox("ann").matched == 0
}

test "an article with no words matches nobody" {
  var state = State {}
  state.subscribe_to("ann", "Fire")
  state.print("rule", "* * *")
  expect state.mailbox("ann").matched == 0
}

test "only those who are subscribed when an article is published can get it" {
  var state = State {}
  state.subscribe_to("ann", "Fire")
  state.print("a", "Fire")
  state.unsubscribe("ann")
  state.subscribe_to("bo", "Fire")
  state.print("b", "Fire")
  state.subscribe_to("ann", "Fire")
  state.print("c", "Fire")
  expect state.deliveries.all()
      .to_list()
      .map(((key, delivery)) => "{key.0} {key.1} {delivery.article}")
    == ["ann 1 a", "ann 2 c", "bo 1 b", "bo 2 c"]
}
