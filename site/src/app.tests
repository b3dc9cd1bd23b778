import test_tabs { css, open_blank_tab, open_tab, wait }
import ./helpers { Ear, begin_turn, notation, place, play_eleven_turns, prompt, score, swells_with }

with test_tabs, Speaker = Ear {}

test "the chart has every boat, and a hoop for each bell that it listens for" {
  tab = open_tab("/?evening=1")
  expect swells_with(tab, ".passage.waiting")
    == [1, 5, 7, 10, 13, 16, 19, 21, 22, 23, 25, 26, 28, 29, 33, 34]
  expect swells_with(tab, "#lane-gull .hoop") == [10, 16, 22, 26]
  expect swells_with(tab, "#lane-whale .hoop") == [1, 5, 16, 22, 28, 34]
  expect tab.name_of(css(".passage[data-swell='10']"))
    == "The trawler on swell 10 listens for Gull, Puffin and Seal. It isn't served yet."
}

test "a placed die shows its rings, and the boats that it serves" {
  tab = open_tab("/?evening=1")
  expect score(tab) == ["0", "0/16", "106"]
  tab.click("Pick up the 4")
  expect prompt(tab) == "Put the 4 on a free buoy. It will ring on swells 1, 5 and 9."
  place(tab, 4, "whale")
  expect swells_with(tab, "#lane-whale .dot") == [1, 5, 9]
  expect swells_with(tab, ".passage.served") == [1, 5]
  expect swells_with(tab, ".passage.passed") == [1]
  expect score(tab) == ["4", "1/16", "106"]

  place(tab, 3, "puffin")
  place(tab, 6, "seal")
  expect swells_with(tab, "#lane-puffin .dot") == [4, 7, 10, 13]
  expect swells_with(tab, "#lane-seal .dot") == [7, 13]
  expect tab.texts(css(".served .fare")) == ["4", "4", "9"]
  expect swells_with(tab, ".passage.lost") == [10, 16]
  expect score(tab) == ["17", "3/16", "106"]
  expect tab.texts(css(".lane small")) == ["free", "free", "2 turns", "3 turns", "1 turn"]
}

test "each die in the tray has as many pips as it says" {
  tab = open_tab("/?evening=1")
  for face in [1, 4, 5] {
    expect tab.count(css("[aria-label='Pick up the {face}'] .pip")) == face
  }
}

test "a buoy that's pressed with no die in hand asks for one" {
  tab = open_tab("/?evening=1")
  tab.click(css("#lane-gull"))
  expect prompt(tab) == "Pick a die first. Then put it on Gull."
  expect tab.is_visible("Turn 1 of 12")
}

test "a buoy that has a die refuses another, and says when it will be free" {
  tab = open_tab("/?evening=1")
  place(tab, 4, "whale")
  place(tab, 3, "whale")
  expect prompt(tab) == "Whale is still ringing its 4. It will be free again in turn 5."
  expect tab.is_visible("Turn 2 of 12")
}

test "trying a die shows what it would do, and marks no boat as served" {
  tab = open_tab("/?evening=1")
  tab.click("Pick up the 4")
  tab.hover(css("#lane-whale"))
  expect prompt(tab)
    == "This serves 2 boats for 8 coins. Whale would ring on swells 1, 5 and 9. Click to place the 4."
  expect swells_with(tab, "#lane-whale .ghost-dot") == [1, 5, 9]
  expect tab.texts(css(".would-pay")) == ["+4", "+4"]
  expect swells_with(tab, ".passage.served").is_empty()

  tab.hover(css("#lane-seal"))
  expect prompt(tab).starts_with("This loses 3 boats.")
  expect swells_with(tab, ".passage:has(.would-lose)") == [1, 7, 10]

  tab.hover(css("h1"))
  expect prompt(tab).starts_with("Put the 4 on a free buoy.")
  expect tab.count(css(".would-lose")) == 0
}

test "a trial counts only the boats that the new die changes" {
  tab = open_tab("/?evening=1")
  place(tab, 4, "whale")
  place(tab, 3, "puffin")
  tab.click("Pick up the 6")
  tab.hover(css("#lane-seal"))
  expect prompt(tab).starts_with("This serves 1 boat for 9 coins, helps 1 boat and loses 2 boats.")
  expect swells_with(tab, "#lane-puffin .ghost-dot").is_empty()
}

test "a finger tries a die with one tap, and places it with a second" {
  tab = open_blank_tab()
  tab.add_touch_screen()
  tab.visit("/?evening=1")
  tab.tap("Pick up the 4")
  tab.tap(css("#lane-seal"))
  tab.tap(css("#lane-whale"))
  expect prompt(tab).ends_with("Tap again or press Enter to place the 4.")
  expect swells_with(tab, ".dot").is_empty()
  tab.tap(css("#lane-whale"))
  expect swells_with(tab, "#lane-whale .dot") == [1, 5, 9]
}

test "a turn's swells pass one at a time, and a boat pays only as it goes by" {
  tab = open_tab("/?evening=1")
  place(tab, 4, "whale")
  begin_turn(tab, 3, "puffin")
  expect swells_with(tab, ".playhead") == [4] and score(tab)[0] == "4"
  wait(700ms)
  expect swells_with(tab, ".playhead") == [5] and score(tab)[0] == "8"
  expect prompt(tab) == "The skiff pays 4 coins."
  expect not tab.is_visible("Pick up the 6")
  wait(1200ms)
  expect tab.is_visible("Pick up the 6")
}

test "a boat that doesn't hear its bell sails on" {
  tab = open_tab("/?evening=1")
  begin_turn(tab, 4, "gull")
  expect prompt(tab) == "The skiff sails on without paying." and score(tab)[0] == "0"
}

test "a double click places one die, and leaves the next turn untouched" {
  tab = open_tab("/?evening=1")
  tab.click("Pick up the 1")
  tab.double_click(css("#lane-whale"))
  tab.click(css("#lane-gull"))
  wait(5s)
  expect tab.is_visible("Turn 2 of 12") and prompt(tab).starts_with("Pick a die. It sets")
}

test "each bell is heard on just the swells that its die gives" {
  tab = open_tab("/?evening=1")
  place(tab, 4, "whale")
  place(tab, 3, "puffin")
  place(tab, 6, "seal")
  place(tab, 2, "gull")
  place(tab, 5, "tern")

  // Whale's 4 has expired by swell 13, and the boat on swell 10 doesn't hear Seal.
  expect Speaker.play.calls.map(call => notation(call.args.chime)).join(" ")
    == "1W! 2 3 4P 5W! 6 7PS! 8 9W 10GP 11 12G 13TPS! 14G 15"
}

test "muting stops the sound at once, and is remembered" {
  tab = open_tab("/?evening=1")
  begin_turn(tab, 1, "whale")
  tab.click("Mute")
  wait(2s)
  expect Speaker.play.calls.size == 1 and Speaker.hush.calls.size == 1
  tab.reload()
  expect tab.attribute("Mute", "aria-pressed") == "true"
  tab.click("Mute")
  place(tab, 1, "gull")
  expect Speaker.play.calls.size == 4
}

test "a house lights up as each boat is served" {
  tab = open_tab("/?evening=1")
  expect tab.count(css(".house")) == 16 and tab.count(css(".house.lit")) == 0
  place(tab, 4, "whale")
  expect tab.count(css(".house.lit")) == 1
  place(tab, 3, "tern")
  place(tab, 3, "gull")
  expect tab.count(css(".house.lit")) == 2
}

test "a die can be put on a buoy in the picture, which holds it until it expires" {
  tab = open_tab("/?evening=1")
  tab.click("Pick up the 4")
  tab.click(css("#buoy-whale .reach"))
  expect tab.texts(css(".payment")) == ["+4"]
  expect swells_with(tab, ".vessel:has(.lantern.lit)") == [1, 5]
  wait(2s)
  place(tab, 3, "puffin")
  place(tab, 3, "seal")
  expect swells_with(tab, "#buoy-whale .ripple") == [5, 9]
  expect swells_with(tab, ".vessel.paid") == [1, 5, 7]
  expect tab.count(css("#buoy-whale .pip")) == 4
  place(tab, 6, "gull")
  expect tab.count(css("#buoy-whale .pip")) == 0
}

test "the finished evening plays back by itself, exactly as it was heard" {
  tab = open_tab("/?evening=1")
  play_eleven_turns(tab)
  place(tab, 5, "tern")
  expect prompt(tab) == "Harbormaster You took 106 coins, just as many as the harbormaster."
  expect tab.is_visible("Stop the chimes")
  wait(20s)
  heard = Speaker.play.calls.map(call => notation(call.args.chime))
  expect heard.size == 72 and heard[..36] == heard[36..]
  expect heard[66..].join(" ") == "31P 32 33S! 34TW! 35 36"
  expect tab.is_visible("Play the chimes") and score(tab) == ["106", "16/16", "106"]
}

test "the chimes can be stopped, and start again from the first swell" {
  tab = open_tab("/?evening=1")
  play_eleven_turns(tab)
  place(tab, 1, "tern")
  wait(5s)
  tab.click("Stop the chimes")
  played = Speaker.play.calls.size
  wait(5s)
  expect Speaker.play.calls.size == played and score(tab) == ["102", "16/16", "106"]
  tab.click("Play the chimes")
  wait(100ms)
  expect swells_with(tab, ".playhead") == [1]
}

test "the harbormaster's dice can be compared with the player's" {
  tab = open_tab("/?evening=1")
  play_eleven_turns(tab)
  place(tab, 5, "gull")
  tab.click("Harbormaster's dice")
  expect swells_with(tab, "#lane-tern .dot").last() == 34 and score(tab)[0] == "106"
  expect prompt(tab) == "Lightkeeper You took 95 coins, 11 fewer than the harbormaster."
  tab.click("Harbormaster's dice")
  expect swells_with(tab, "#lane-tern .dot").last() == 23 and score(tab)[0] == "95"
}

test "trying again in the middle of the chimes gives a silent harbor and the same dice" {
  tab = open_tab("/?evening=1")
  play_eleven_turns(tab)
  place(tab, 5, "gull")
  tab.click("Harbormaster's dice")
  wait(5s)
  tab.click("Try again")
  played = Speaker.play.calls.size
  wait(20s)
  expect Speaker.play.calls.size == played and swells_with(tab, ".dot").is_empty()
  play_eleven_turns(tab)
  place(tab, 3, "tern")
  expect score(tab) == ["104", "16/16", "106"]
}

test "a reload in the middle of a turn keeps the die that was placed" {
  tab = open_tab("/?evening=1")
  place(tab, 4, "whale")
  begin_turn(tab, 3, "puffin")
  tab.reload()
  expect tab.is_visible("Turn 3 of 12") and score(tab) == ["8", "2/16", "106"]
  expect swells_with(tab, "#lane-puffin .dot") == [4, 7, 10, 13]
}

test "each day has the next evening, which also stands in for a broken link" {
  tab = open_tab("/")
  number = tab.texts(css("#evening"))[0].words().list()[1].to_int() else panic("no number")
  expect tab.texts(css("#evening")) == ["Evening {number} · tonight's harbor"]
  wait(24h)
  tab.visit("/?evening={each("0", "1000000", "gull")}")
  expect tab.texts(css("#evening"))
    == ["Evening {number + 1} · tonight's harbor, since the link's evening doesn't exist"]
}

test "another evening starts silent, and Back returns to the finished one" {
  tab = open_tab("/?evening=1")
  play_eleven_turns(tab)
  place(tab, 5, "tern")
  wait(5s)
  tab.click("Another evening")
  played = Speaker.play.calls.size
  wait(5s)
  expect Speaker.play.calls.size == played and tab.is_visible("Turn 1 of 12")
  tab.back()
  expect score(tab) == ["106", "16/16", "106"]
}

test "two tabs play one game, and a die held in one is dropped when the other moves" {
  (first, second) = (open_tab("/?evening=1"), open_tab("/?evening=1"))
  second.click("Pick up the 1")
  begin_turn(first, 4, "whale")
  wait(100ms)
  second.click(css("#lane-gull"))
  expect prompt(second) == "Pick a die first. Then put it on Gull."
  place(second, 3, "puffin")
  expect first.is_visible("Turn 3 of 12") and score(first) == ["8", "2/16", "106"]
}

test "the game goes on when it can't be saved" {
  tab = open_tab("/?evening=1")
  tab.set_storage_full(true)
  place(tab, 4, "whale")
  place(tab, 3, "puffin")
  expect score(tab) == ["8", "2/16", "106"]
}

test "a damaged save, or one with a die that wasn't rolled, gives a fresh game" {
  tab = open_tab("/?evening=1")
  place(tab, 4, "whale")
  saved = tab.stored(:local, "logbook") else panic("nothing was saved")
  tab.store(:local, "logbook", saved.replace(`"face":4`, each(`"face":6`, `"face":0`, "]")))
  tab.reload()
  expect tab.is_visible("Turn 1 of 12")
}

test "the copied result is the player's own, even while the harbormaster's dice are showing" {
  tab = open_tab("/?evening=1")
  play_eleven_turns(tab)
  place(tab, 5, "gull")
  tab.click("Harbormaster's dice")
  tab.click("Copy result")
  wait(100ms)
  copied = tab.copied() else ""
  lines = copied.lines()
  expect lines[..3] == [
    "Dice for Bell Buoys, evening 1",
    "🔔".repeat(15) + "🌊",
    "Lightkeeper: 95 coins to the harbormaster's 106",
  ]
  expect lines[3].starts_with("http") and lines[3].ends_with("/?evening=1")
}

test "the rules can be read with a die in hand, and keys don't play behind them" {
  tab = open_tab("/?evening=1")
  tab.click("Pick up the 5")
  tab.click("How to play")
  expect tab.is_visible("Ring the boats home")
  tab.press("4")
  tab.click("To the harbor")
  expect prompt(tab).starts_with("Put the 5 on a free buoy.")
}

test "on a phone, the page fits and the chart shows all of the next die's stay" {
  tab = open_tab("/?evening=1")
  tab.set_reduced_motion(true)
  tab.resize(390, 800)
  place(tab, 4, "whale")
  place(tab, 3, "puffin")
  tab.click("Pick up the 3")
  (head, stay) = (
    tab.bounding_box(css("#lane-seal .chart-head")),
    tab.bounding_box(css("#lane-seal .ghost-stay")),
  )
  expect head.x + head.width <= stay.x and stay.x + stay.width <= 380.0
  expect not tab.overflows_horizontally(css("html"))
}

test "the chart stays still as the words above it change" {
  tab = open_tab("/?evening=1")
  tab.resize(each(360, 720, 920, 1200), 900)
  top = tab.bounding_box(css("#chart")).y
  place(tab, 4, "whale")
  begin_turn(tab, 3, "puffin")
  expect tab.bounding_box(css("#chart")).y == top
  wait(2s)
  for key in ["6", "up"] { tab.press(key) }
  expect prompt(tab).contains("helps 1 boat and loses 2 boats")
  expect tab.bounding_box(css("#chart")).y == top
}
