// Which articles match a reader, and how that moves their threshold.
import server/scenarios
import ../main {
  expect_find, publish_fires, receive, send, sign_in_publisher, subscribe, with_server,
}

with scenarios

// ## Thresholds

test "each new article moves every threshold, and a repeat moves none" {
  with_server(() => {
    subscribe("ann", "Fire")
    subscribe("bo", "Flood")
    sign_in_publisher("press")
    expect send("press", "PUBLISH a Fire\nPUBLISH a Fire") == "OK new\nOK repeat"
    expect send("ann", "STATUS") == "OK wanted=10 threshold=0.104950 matched=1 sent=0"
    expect send("bo", "STATUS") == "OK wanted=10 threshold=0.099950 matched=0 sent=0"
  })
}

test "wanting every article brings a threshold down a step for each miss, as far as its floor" {
  with_server(() => {
    subscribe("ann", "Fire")
    publish_fires(2)
    expect send("ann", "WANT 1000\nSTATUS")
      == "OK\nOK wanted=1000 threshold=0.109900 matched=2 sent=0"

    expect send("press", "PUBLISH wheat-1 Wheat") == "OK new"
    expect send("ann", "STATUS") == "OK wanted=1000 threshold=0.104900 matched=2 sent=0"
    expect send("press", "PUBLISH fire-3 Fire") == "OK new"
    expect send("ann", "STATUS") == "OK wanted=1000 threshold=0.104900 matched=3 sent=0"

    for i in 2..=17 { expect send("press", "PUBLISH wheat-{i} Wheat") == "OK new" }
    expect send("ann", "STATUS") == "OK wanted=1000 threshold=0.024900 matched=3 sent=0"
    expect send("press", "PUBLISH wheat-18 Wheat") == "OK new"
    expect send("ann", "STATUS") == "OK wanted=1000 threshold=0.020000 matched=3 sent=0"
  })
}

// ## Words

test "a delivery names five words at most" {
  with_server(() => {
    text = "Ash blaze coal dust ember flame flame"
    subscribe("ann", text)
    sign_in_publisher("press")
    expect send("press", "PUBLISH a {text}") == "OK new"
    expect send("ann", "FOLLOW").ends_with(" 0.100000 flame,ash,blaze,coal,dust {text}")
  })
}

test "a dotted I, a letter that's an apostrophe and an old umlaut match what a reader types" {
  with_server(() => {
    sign_in_publisher("press")
    for issue in ["1 wheat", "2 İstanbul", "3 o\u{2bc}clock", "4 Mu\u{364}ller", "5 choléra"] {
      expect send("press", "PUBLISH {issue}") == "OK new"
    }

    subscribe("ann", "istanbul o'clock Müller cholera")
    expect send("ann", "LOOKBACK 10") == "OK f1 f2 f3"
    expect send("ann", "READ f1") == "OK f1 3 0.632430 - clock,o o\u{2bc}clock"
    expect send("ann", "READ f2") == "OK f2 2 0.447200 - istanbul İstanbul"
    expect send("ann", "READ f3") == "OK f3 4 0.447200 - müller Mu\u{364}ller"
  })
}

test "a longer Chinese phrase, a dotless i, a comma in a number and a hyphen keep words apart" {
  with_server(() => {
    sign_in_publisher("press")
    for issue in ["1 霍乱", "2 霍乱流行", "3 ILIK", "4 1,000", "5 pesti-lence"] {
      expect send("press", "PUBLISH {issue}") == "OK new"
    }

    subscribe("ann", "霍乱 \u{131}l\u{131}k 1000 pestilence")
    expect send("ann", "LOOKBACK 10") == "OK f1"
    expect send("ann", "READ f1") == "OK f1 1 0.500000 - 霍乱 霍乱"
  })
}

// ## Scraps

test "an article of filler words alone is neither delivered nor found, until it's corrected" {
  with_server(() => {
    sample = "Cholera has broken out near the docks"
    story = "Cholera and miasma: the pestilence spreads from the docks"
    sign_in_publisher("press")
    expect send("press", "PUBLISH 1849/1 The price of wheat rose again at the market") == "OK new"

    // Scraps aren't delivered, but they count toward rarity and lower the threshold
    subscribe("ann", sample)
    expect send("ann", "FOLLOW") == "OK 0"
    for issue in ["1849/2 The", "1849/3 of the", "1849/4 {story}"] {
      expect send("press", "PUBLISH {issue}") == "OK new"
    }

    expect receive("ann") == "MATCH 1 1849/4 0.339807 0.099900 cholera,docks,the {story}"
    expect send("ann", "STATUS") == "OK wanted=10 threshold=0.104850 matched=1 sent=1"

    // Nor found
    subscribe("bo", sample)
    expect send("bo", "LOOKBACK 10") == "OK f1"
    expect_find("bo", "f1", "1849/4", 0.339807)

    // The present text decides
    expect send("press", "CORRECT 1849/2 The cholera") == "OK corrected"
    expect send("bo", "LOOKBACK 10") == "OK f2"
    expect send("bo", "READ f2") == "OK f2 1849/2 0.383530 - cholera,the The cholera"
    expect send("bo", "MARK f2 useful") == "OK"
    expect send("press", "CORRECT 1849/2 The") == "OK corrected"
    expect send("bo", "MARKS\nREAD f2") == "OK f2=useful\nOK f2 1849/2 0.383530 - cholera,the The"
    expect send("bo", "UNMARK f2") == "OK"
    expect send("bo", "PROFILE") == send("ann", "PROFILE")

    subscribe("cy", sample)
    expect send("cy", "LOOKBACK 10") == "OK f1"
    expect_find("cy", "f1", "1849/4", 0.339807)
  })
}

test "a waiting delivery that's corrected to a scrap is still sent, and can be marked" {
  with_server(() => {
    subscribe("ann", "Fire")
    sign_in_publisher("press")
    expect send("press", "PUBLISH a Fire\nCORRECT a of the") == "OK new\nOK corrected"
    expect send("ann", "FOLLOW") == "OK 0\nMATCH 1 a 1.000000 0.100000 fire of the"
    expect send("ann", "MARK 1 useful\nPROFILE") == "OK\nOK fire=0.693 of=0.010 the=0.010"
    expect send("ann", "UNMARK 1\nPROFILE") == "OK\nOK fire=1.386"
  })
}
