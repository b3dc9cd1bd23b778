import test_tabs { open_tab, wait }
import ../audio/speaker { Speaker }
import ../support/helpers {
  SilentSpeaker, begin_turn, notation, open_at_last_turn, place, play, prompt, score, swells_with,
}
import ../support/tries { eleven_moves }

with test_tabs, Speaker = SilentSpeaker {}

test "a turn's swells pass one at a time, and a boat pays only as it goes by" {
  tab = open_tab("/?evening=1")
  place(tab, 4, "whale")
  begin_turn(tab, 3, "puffin")
  expect swells_with(tab, ".playhead") == [4] and score(tab)[0] == "4"
  wait(700ms)
  expect swells_with(tab, ".playhead") == [5] and score(tab)[0] == "8"
  expect prompt(tab) == "The skiff pays 4 coins."
  expect not tab.is_visible("Pick up the 6")
  wait(1200ms)
  expect tab.is_visible("Pick up the 6")
}

test "a boat that doesn't hear its bell sails on" {
  tab = open_tab("/?evening=1")
  begin_turn(tab, 4, "gull")
  expect prompt(tab) == "The skiff sails on without paying." and score(tab)[0] == "0"
}

test "each bell is heard on just the swells that its die gives" {
  tab = open_tab("/?evening=1")
  place(tab, 4, "whale")
  place(tab, 3, "puffin")
  place(tab, 6, "seal")
  place(tab, 2, "gull")
  place(tab, 5, "tern")

  // Whale's 4 has expired by swell 13, and the boat on swell 10 doesn't hear Seal.
  expect Speaker.play.calls.map(call => notation(call.args.chime)).join(" ")
    == "1W! 2 3 4P 5W! 6 7PS! 8 9W 10GP 11 12G 13TPS! 14G 15"
}

test "muting stops the sound at once, and is remembered" {
  tab = open_tab("/?evening=1")
  begin_turn(tab, 1, "whale")
  tab.click("Mute")
  wait(2s)
  expect Speaker.play.calls.size == 1 and Speaker.hush.calls.size == 1
  tab.reload()
  expect tab.attribute("Mute", "aria-pressed") == "true"
  tab.click("Mute")
  place(tab, 1, "gull")
  expect Speaker.play.calls.size == 4
}

test "the finished evening plays back by itself, exactly as it was heard" {
  tab = open_tab("/?evening=1")
  play(tab, eleven_moves)
  place(tab, 5, "tern")
  expect prompt(tab) == "Harbormaster You took 106 coins, just as many as the harbormaster."
  expect tab.is_visible("Stop the chimes")
  wait(20s)
  chimes = Speaker.play.calls.map(call => notation(call.args.chime))
  expect chimes.size == 72 and chimes[..36] == chimes[36..]
  expect chimes[66..].join(" ") == "31P 32 33S! 34TW! 35 36"
  expect tab.is_visible("Play the chimes") and score(tab) == ["106", "16/16", "106"]
}

test "the chimes can be stopped, and start again from the first swell" {
  tab = open_at_last_turn()
  place(tab, 1, "tern")
  wait(5s)
  tab.click("Stop the chimes")
  played = Speaker.play.calls.size
  wait(5s)
  expect Speaker.play.calls.size == played and score(tab) == ["102", "16/16", "106"]
  tab.click("Play the chimes")
  wait(100ms)
  expect swells_with(tab, ".playhead") == [1]
}

test "the chimes are those of whichever dice are showing" {
  tab = open_at_last_turn()
  place(tab, 5, "gull")
  wait(20s)
  tab.click("Harbormaster's dice")
  tab.click("Play the chimes")
  wait(20s)
  chimes = Speaker.play.calls.map(call => notation(call.args.chime))
  expect chimes.filter(text => text.starts_with("34")) == ["34GW", "34GW", "34TW!"]
}

// Expects one more chime just after this much time, and none just before it.
fn expect_chime_in(time: Duration) {
  played = Speaker.play.calls.size
  wait(time - 10ms)
  expect Speaker.play.calls.size == played
  wait(10ms)
  expect Speaker.play.calls.size == played + 1
}

test "the swells keep an even beat, which is quicker in the playback" {
  tab = open_at_last_turn()
  begin_turn(tab, 5, "tern")
  wait(5ms)
  for _ in 35..=36 { expect_chime_in(600ms) }
  expect_chime_in(600ms + 2s)
  for _ in 2..=36 { expect_chime_in(400ms) }
}

test "muting in one tab cuts off the bells that are ringing in another" {
  (ringing, other) = (open_tab("/?evening=1"), open_tab("/?evening=2"))
  begin_turn(ringing, 1, "whale")
  other.click("Mute")
  wait(2s)
  expect Speaker.play.calls.size == 1 and Speaker.hush.calls.size == 2
}
