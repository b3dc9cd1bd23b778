import json
import test_tabs { BrowserTab, css, open_blank_tab, open_tab, wait }
import ../audio/speaker { Speaker }
import ../rules/evening { Evening }
import ../support/helpers {
  SilentSpeaker, begin_turn, dice_in_tray, heading, notation, open_at_last_turn, place, prompt,
  score, swells_with,
}
import ../support/planting { logbook_with, open_with, plant, saved_in }
import ../support/tries { eleven_moves, moves_of, target_moves }

with test_tabs, Speaker = SilentSpeaker {}

test "a reload in the middle of a turn keeps the die that was placed" {
  tab = open_tab("/?evening=1")
  place(tab, 4, "whale")
  begin_turn(tab, 3, "puffin")
  tab.reload()
  expect tab.is_visible("Turn 3 of 12") and score(tab) == ["8", "2/16", "106"]
  expect swells_with(tab, "#lane-puffin .dot") == [4, 7, 10, 13]
}

test "each day has the next evening, which also stands in for a broken link" {
  tab = open_tab("/")
  today = heading(tab).words().list()[1].to_int() else panic("no number")
  expect heading(tab) == "Evening {today} · tonight's harbor"
  wait(24h)
  tab.visit("/?evening={each("0", "1000000", "gull")}")
  expect heading(tab)
    == "Evening {today + 1} · tonight's harbor, since the link's evening doesn't exist"
}

fn open_in(zone: Str) -> BrowserTab {
  tab = open_blank_tab()
  tab.set_time_zone(zone)
  tab.visit("/")
  tab
}

// A test starts just after 09:00 UTC on March 1, 2027, which is the 60th day of the year. In these
// two places it's then just after 23:00, on February 28 and on March 1.
const late_evenings: List<(Text, Int)> = [("Pacific/Honolulu", 59), ("Pacific/Kiritimati", 60)]

test "tonight's evening follows the player's own date, and changes at their midnight" {
  (zone, today) = each(late_evenings)
  tab = open_in(zone)
  wait(58m)
  tab.reload()
  expect heading(tab) == "Evening {today} · tonight's harbor"
  wait(3m)
  tab.reload()
  expect heading(tab) == "Evening {today + 1} · tonight's harbor"
}

test "midnight doesn't interrupt a game, and the logbook then leads to the new evening" {
  (zone, today) = each(late_evenings)
  tab = open_in(zone)
  rolls = Evening(today).rolls
  place(tab, rolls[0][0], "gull")
  wait(61m)
  place(tab, rolls[1][0], "seal")
  expect tab.is_visible("Turn 3 of 12") and tab.has_text(css("#evening"), "Evening {today}")
  tab.click("Logbook")
  tab.click("Play tonight's")
  expect heading(tab) == "Evening {today + 1} · tonight's harbor"
  expect tab.is_visible("Turn 1 of 12")
}

test "another evening starts silent, and Back returns to the finished one" {
  tab = open_at_last_turn()
  place(tab, 5, "tern")
  wait(5s)
  tab.click("Another evening")
  played = Speaker.play.calls.size
  wait(5s)
  expect Speaker.play.calls.size == played and tab.is_visible("Turn 1 of 12")
  tab.back()
  expect score(tab) == ["106", "16/16", "106"]
}

test "two tabs play one game, and a die held in one is dropped when the other moves" {
  (first, second) = (open_tab("/?evening=1"), open_tab("/?evening=1"))
  second.click("Pick up the 1")
  begin_turn(first, 4, "whale")
  wait(100ms)
  second.click(css("#lane-gull"))
  expect prompt(second) == "Pick a die first. Then put it on Gull."
  place(second, 3, "puffin")
  expect first.is_visible("Turn 3 of 12") and score(first) == ["8", "2/16", "106"]
}

test "the game goes on when it can't be saved" {
  tab = open_tab("/?evening=1")
  tab.set_storage_full(true)
  place(tab, 4, "whale")
  place(tab, 3, "puffin")
  expect score(tab) == ["8", "2/16", "106"]
}

test "a damaged save, or one with a die that wasn't rolled, gives a fresh game" {
  tab = open_tab("/?evening=1")
  place(tab, 4, "whale")
  text = saved_in(tab) else panic("nothing was saved")
  plant(tab, text.replace(`"face":4`, each(`"face":6`, `"face":0`, "]")))
  tab.reload()
  expect tab.is_visible("Turn 1 of 12")
}

// The rules' tests run as native code, so this also shows that the page deals as they do.
test "a save from the first version, and a link to the last evening, still mean the same" {
  moves = `[{"face":2,"buoy":"gull"},{"face":5,"buoy":"tern"},{"face":5,"buoy":"puffin"}]`
  best = `{"taken":{"boats":9,"coins":60},"target":{"boats":18,"coins":100}}`
  text = `{"entries":[[999999,{"moves":` + moves + `,"best":` + best + "}]]}"
  tab = open_with(text, slot: :old_version, number: 999_999)
  expect swells_with(tab, ".passage")
    == [3, 5, 7, 9, 12, 15, 17, 19, 20, 24, 25, 26, 28, 30, 31, 33, 34, 35]
  expect tab.is_visible("Turn 4 of 12") and score(tab)[..2] == ["18", "4/18"]
  expect dice_in_tray(tab) == [1, 3, 5]
  tab.click("Logbook")
  expect tab.texts(css("tbody td")) == ["No. 999999", "Pilot", "9/18", "60", "100", ""]
}

test "a tab that slept through another's moves catches up, and doesn't save over them" {
  tab = open_tab("/?evening=1")
  place(tab, 4, "whale")
  missed = logbook_with(eleven_moves)
  plant(tab, missed, is_heard: false)
  if each(true, false) {
    place(tab, 1, "gull")
  } else {
    tab.click("Start over")
    tab.click("Clear the harbor")
  }

  expect tab.is_visible("Turn 12 of 12") and prompt(tab).starts_with("Pick a die. It sets")
  expect saved_in(tab) == missed
  place(tab, 5, "tern")
  expect score(tab) == ["106", "16/16", "106"]
}

test "the chimes play on while another evening is played in another tab" {
  (tab, other) = (open_at_last_turn(), open_tab("/?evening=999999"))
  place(tab, 5, "tern")
  wait(3s)
  place(other, 2, "gull")
  expect tab.is_visible("Stop the chimes")
}

type Stage = trying_a_die | passing_swells | about_to_play_back | playing_back | showing_her_dice

fn play_last_turn_to(tab: BrowserTab, stage: Stage) {
  for key in ["5", "down", "down"] { tab.press(key) }
  if stage is not :trying_a_die { tab.press("enter") }
  match stage {
    :trying_a_die | :passing_swells => {}
    :about_to_play_back => wait(2s)
    :playing_back => wait(4s)
    :showing_her_dice => {
      wait(4s)
      tab.click("Harbormaster's dice")
    }
  }
}

// All that's shown and heard in the three seconds after `meanwhile`.
fn what_follows(stage: Stage, meanwhile: fn(BrowserTab)) -> List<Text> {
  tab = open_at_last_turn()
  play_last_turn_to(tab, stage)
  played = Speaker.play.calls.size
  meanwhile(tab)
  var noticed = List<Text>()
  for pause in [100ms, 2800ms] {
    wait(pause)
    noticed.push(tab.screen())
  }

  tab.close()
  noticed + Speaker.play.calls[played..].map(call => notation(call.args.chime))
}

test "what's saved for another evening changes nothing that's shown or heard in this one" {
  stage = each(Stage.all)
  with_news = what_follows(stage, tab => {
    plant(tab, logbook_with(moves_of("2 gull"), number: 999_999, over: saved_in(tab)))
  })

  expect with_news == what_follows(stage, _ => {})
}

test "a move is heard in full, even if saving it brings news of another evening" {
  tab = open_tab("/?evening=1")
  missed = logbook_with(moves_of("2 gull"), number: 999_999)
  plant(tab, missed, is_heard: false)
  place(tab, 4, "whale")
  expect Speaker.play.calls.size == 3
  tab.click("Logbook")
  expect tab.texts(css("tbody a")) == ["No. 1", "No. 999999"]
}

test "a finished evening opens with the player's own dice, even after hers were showing" {
  tab = open_at_last_turn()
  plant(tab, logbook_with(target_moves(2), number: 2, over: saved_in(tab)))
  play_last_turn_to(tab, :showing_her_dice)
  expect tab.is_visible("Hers")
  tab.click("Logbook")
  tab.click("No. 2")
  expect not tab.is_visible("Hers")
}

type Arrival = by_logbook | by_going_back | from_another_tab

test "however another game arrives, and at whatever stage, nothing of the last one is left" {
  set_time_limit(120s)
  (stage, arrival) = (each(Stage.all), each(Arrival.all))

  // A die in hand would show only in an unfinished game, and her dice only in a finished one.
  turns = if stage is :trying_a_die { 1 } else { 12 }
  tab = open_at_last_turn()
  plant(tab, logbook_with(target_moves(2)[..turns], number: 2, over: saved_in(tab)))
  if arrival is :by_going_back {
    tab.visit("/?evening=2")
    for label in ["Logbook", "No. 1"] { tab.click(label) }
  }

  play_last_turn_to(tab, stage)
  match arrival {
    :by_logbook => for label in ["Logbook", "No. 2"] { tab.click(label) }
    :by_going_back => tab.back()
    :from_another_tab => plant(tab, logbook_with(target_moves(1)[..turns], over: saved_in(tab)))
  }

  played = Speaker.play.calls.size
  wait(100ms)
  expect tab.screen() == open_tab(tab.address()).screen()
  wait(3s)
  expect Speaker.play.calls.size == played
}

const old_save = `{"entries":[[1,{"moves":[{"face":4,"buoy":"whale"}]}]]}`

test "an old logbook is carried over whole, and is left as it was" (book: Logbook) {
  set_time_limit(3m)
  text = json.encode(book)
  tab = open_with(text, slot: :old_version)
  expect saved_in(tab) == text and saved_in(tab, slot: :old_version) == text
}

test "an old logbook doesn't replace newer play, even if an older build saves again" {
  tab = open_with(old_save, slot: :old_version)
  place(tab, 3, "puffin")
  plant(tab, each(old_save, old_save.replace("whale", "gull"), "]"), slot: :old_version)
  tab.reload()
  expect tab.is_visible("Turn 3 of 12") and score(tab) == ["8", "2/16", "106"]
  expect not tab.is_visible("Some of your saved evenings couldn't be read.")
}

test "damage to the new logbook is reported, and doesn't bring the old one back" {
  tab = open_with(old_save, slot: :old_version)
  plant(tab, each(old_save.replace("whale", "eel"), "]"))
  tab.reload()
  expect tab.is_visible("Some of your saved evenings couldn't be read.")
  expect tab.is_visible("Turn 1 of 12")
}

test "an old logbook that there's no room to carry over is played on, and saved later" {
  tab = open_blank_tab()
  plant(tab, old_save, slot: :old_version)
  tab.set_storage_full(true)
  tab.visit("/?evening=1")
  place(tab, 3, "puffin")
  tab.set_storage_full(false)
  place(tab, 3, "seal")
  tab.reload()
  expect tab.is_visible("Turn 4 of 12")
}
