import test_tabs { BrowserTab, css, open_tab, wait }
import ../audio/speaker { Speaker }
import ../support/helpers {
  SilentSpeaker, begin_turn, notation, open_at_last_turn, place, prompt, score, swells_with,
}
import ../support/planting { logbook_with, plant, saved_in }
import ../support/tries { eleven_moves, moves_of, target_moves }

with test_tabs, Speaker = SilentSpeaker {}

test "another evening starts silent, and Back returns to the finished one" {
  tab = open_at_last_turn()
  place(tab, 5, "tern")
  wait(5s)
  tab.click("Another evening")
  played = Speaker.play.calls.size
  wait(5s)
  expect Speaker.play.calls.size == played and tab.is_visible("Turn 1 of 12")
  tab.back()
  expect score(tab) == ["106", "16/16", "106"]
}

test "neither the swells nor a die in hand follow the player to the other kind of game" {
  tab = open_tab("/?evening=1")
  if each(true, false) { begin_turn(tab, 4, "whale") } else { tab.click("Pick up the 4") }
  tab.click("Go to regatta 1")
  played = Speaker.play.calls.size
  wait(100ms)
  expect tab.screen() == open_tab("/?regatta=1").screen()
  wait(3s)
  expect Speaker.play.calls.size == played
}

test "two tabs play one game, and a die held in one is dropped when the other moves" {
  (first, second) = (open_tab("/?evening=1"), open_tab("/?evening=1"))
  second.click("Pick up the 1")
  begin_turn(first, 4, "whale")
  wait(100ms)
  second.click(css("#lane-gull"))
  expect prompt(second) == "Pick a die first. Then put it on Gull."
  place(second, 3, "puffin")
  expect first.is_visible("Turn 3 of 12") and score(first) == ["8", "2/16", "106"]
}

test "two tabs play one regatta, and a die held in one is dropped when the other moves" {
  (first, second) = (open_tab("/?regatta=1"), open_tab("/?regatta=1"))
  second.click("Pick up the 1")
  place(first, 4, "whale")
  expect second.is_visible("Turn 2 of 12") and prompt(second).starts_with("Pick a die. It sets")
  place(second, 2, "gull")
  expect swells_with(first, "#lane-gull .dot") == [4, 6, 8, 10, 12, 14]
}

test "a tab that slept through another's moves catches up, and doesn't save over them" {
  tab = open_tab("/?evening=1")
  place(tab, 4, "whale")
  missed = logbook_with(eleven_moves)
  plant(tab, missed, is_heard: false)
  if each(true, false) {
    place(tab, 1, "gull")
  } else {
    tab.click("Start over")
    tab.click("Clear the harbor")
  }

  expect tab.is_visible("Turn 12 of 12") and prompt(tab).starts_with("Pick a die. It sets")
  expect saved_in(tab) == missed
  place(tab, 5, "tern")
  expect score(tab) == ["106", "16/16", "106"]
}

test "a tab that slept through another's moves in a regatta catches up" {
  tab = open_tab("/?regatta=1")
  missed = logbook_with(moves_of("1 tern, 2 whale"))
  plant(tab, missed, slot: :regattas, is_heard: false)
  place(tab, 4, "gull")
  expect tab.is_visible("Turn 3 of 12") and saved_in(tab, slot: :regattas) == missed
}

test "the chimes play on while another evening is played in another tab" {
  (tab, other) = (open_at_last_turn(), open_tab("/?evening=999999"))
  place(tab, 5, "tern")
  wait(3s)
  place(other, 2, "gull")
  expect tab.is_visible("Stop the chimes")
}

type Stage = trying_a_die | passing_swells | about_to_play_back | playing_back | showing_her_dice

fn play_last_turn_to(tab: BrowserTab, stage: Stage) {
  for key in ["5", "down", "down"] { tab.press(key) }
  if stage is not :trying_a_die { tab.press("enter") }
  match stage {
    :trying_a_die | :passing_swells => {}
    :about_to_play_back => wait(2s)
    :playing_back => wait(4s)
    :showing_her_dice => {
      wait(4s)
      tab.click("Harbormaster's dice")
    }
  }
}

// All that's shown and heard in the three seconds after `meanwhile`.
fn what_follows(stage: Stage, meanwhile: fn(BrowserTab)) -> List<Text> {
  tab = open_at_last_turn()
  play_last_turn_to(tab, stage)
  played = Speaker.play.calls.size
  meanwhile(tab)
  var noticed = List<Text>()
  for pause in [100ms, 2800ms] {
    wait(pause)
    noticed.push(tab.screen())
  }

  tab.close()
  noticed + Speaker.play.calls[played..].map(call => notation(call.args.chime))
}

test "what's saved for another evening changes nothing that's shown or heard in this one" {
  stage = each(Stage.all)
  with_news = what_follows(stage, tab => {
    plant(tab, logbook_with(moves_of("2 gull"), number: 999_999, over: saved_in(tab)))
  })

  expect with_news == what_follows(stage, _ => {})
}

test "a move is heard in full, even if saving it brings news of another evening" {
  tab = open_tab("/?evening=1")
  missed = logbook_with(moves_of("2 gull"), number: 999_999)
  plant(tab, missed, is_heard: false)
  place(tab, 4, "whale")
  expect Speaker.play.calls.size == 3
  tab.click("Logbook")
  expect tab.texts(css("tbody a")) == ["No. 1", "No. 999999"]
}

test "a finished evening opens with the player's own dice, even after hers were showing" {
  tab = open_at_last_turn()
  plant(tab, logbook_with(target_moves(2), number: 2, over: saved_in(tab)))
  play_last_turn_to(tab, :showing_her_dice)
  expect tab.is_visible("Hers")
  tab.click("Logbook")
  tab.click("No. 2")
  expect not tab.is_visible("Hers")
}

type Arrival = by_logbook | by_going_back | from_another_tab

test "however another game arrives, and at whatever stage, nothing of the last one is left" {
  set_time_limit(120s)
  (stage, arrival) = (each(Stage.all), each(Arrival.all))

  // A die in hand would show only in an unfinished game, and her dice only in a finished one.
  turns = if stage is :trying_a_die { 1 } else { 12 }
  tab = open_at_last_turn()
  plant(tab, logbook_with(target_moves(2)[..turns], number: 2, over: saved_in(tab)))
  if arrival is :by_going_back {
    tab.visit("/?evening=2")
    for label in ["Logbook", "No. 1"] { tab.click(label) }
  }

  play_last_turn_to(tab, stage)
  match arrival {
    :by_logbook => for label in ["Logbook", "No. 2"] { tab.click(label) }
    :by_going_back => tab.back()
    :from_another_tab => plant(tab, logbook_with(target_moves(1)[..turns], over: saved_in(tab)))
  }

  played = Speaker.play.calls.size
  wait(100ms)
  expect tab.screen() == open_tab(tab.address()).screen()
  wait(3s)
  expect Speaker.play.calls.size == played
}
