// Playing an evening's best try from the logbook.
import test_tabs { BrowserTab, css, open_tab, wait }
import ./audio/speaker { Speaker }
import ./rules/evening { Evening }
import ./support/helpers {
  SilentSpeaker, begin_turn, heading, notation, open_at_last_turn, place, play, play_best, prompt,
  score, swells_with, tab_to,
}
import ./support/planting { logbook_after, logbook_with, old_logbook, open_with, saved_in }
import ./support/tries { eleven_moves, regatta_try_of_24, regatta_try_of_52, try_of_106, try_of_95 }

with test_tabs, Speaker = SilentSpeaker {}

const best_try_button = "Play your best try at evening 1"
const way_back = "Back to your latest try"

fn hear_best(tab: BrowserTab) -> List<Text> {
  played = Speaker.play.calls.size
  play_best(tab)
  wait(20s)
  Speaker.play.calls[played..].map(call => notation(call.args.chime))
}

// The best try should be the eleven moves and a 5 on Tern.
fn expect_perfect_best(tab: BrowserTab) {
  chimes = hear_best(tab)
  expect chimes.size == 36 and chimes.count(chime => chime.ends_with("!")) == 16
  expect chimes[0] == "1W!" and chimes[30..].join(" ") == "31P 32 33S! 34TW! 35 36"
  expect prompt(tab) == "Your best try It took 106 coins from 16/16 boats."
  expect score(tab) == ["106", "16/16", "106"] and tab.count(css(".vessel.paid")) == 16
  expect swells_with(tab, "#lane-whale .dot") == [1, 5, 9, 16, 22, 28, 34]
}

// Evening 1 with a best of 106, and a new try that has a 1 on Gull.
fn open_on_second_try() -> BrowserTab {
  tab = open_at_last_turn()
  place(tab, 5, "tern")
  tab.click("Try again")
  place(tab, 1, "gull")
  tab
}

type Exit = by_button | by_going_back | by_reloading | by_logbook

test "the best try is shown and played, and every way out leads to the latest try, unchanged" {
  set_time_limit(120s)
  tab = open_on_second_try()
  saved = saved_in(tab)
  expect_perfect_best(tab)
  tab.click("Play the chimes")
  wait(1s)
  match each(Exit.all) {
    :by_button => tab.click(way_back)
    :by_going_back => tab.back()
    :by_reloading => tab.reload()
    :by_logbook => for label in ["Logbook", "No. 1"] { tab.click(label) }
  }

  played = Speaker.play.calls.size
  wait(2s)
  expect Speaker.play.calls.size == played and tab.address() == "/?evening=1"
  expect tab.is_visible("Turn 2 of 12") and score(tab) == ["0", "0/16", "106"]
  expect swells_with(tab, "#lane-gull .dot") == List.filled_by(12, i => i + 1)
  expect tab.count(css(".dot")) == 12 and saved_in(tab) == saved
}

test "nothing can be placed or cleared while the best try is showing" {
  set_time_limit(120s)
  tab = open_on_second_try()
  saved = saved_in(tab)
  expect tab.is_visible("Start over")
  tab.click("Pick up the 3")
  play_best(tab)
  tab.click("Stop the chimes")
  for key in ["3", "down"] { tab.press(key) }
  for target in ["#lane-seal", "#buoy-seal"] { tab.double_click(css(target)) }
  for label in ["Pick up the 3", "Start over", "Try again"] { expect not tab.is_visible(label) }
  expect tab.count(css(".ghost-dot")) == 0 and saved_in(tab) == saved
}

test "the best try plays from swell 1, whatever was sounding or showing" {
  set_time_limit(120s)
  tab = open_on_second_try()
  begin_turn(tab, 3, "puffin")
  expect_perfect_best(tab)
  tab.click("Play the chimes")
  wait(3s)
  expect_perfect_best(tab)
}

test "another evening's best try leads back to that evening's latest" {
  tab = open_on_second_try()
  tab.visit(if each(true, false) { "/" } else { "/?evening=2" })
  expect_perfect_best(tab)
  tab.click(way_back)
  expect heading(tab) == "Evening 1" and tab.is_visible("Turn 2 of 12")
}

test "a regatta's best try outlasts going back, and plays from the logbook of either kind" {
  set_time_limit(120s)
  tab = open_with(logbook_with(regatta_try_of_52[..11]), slot: :regattas)
  place(tab, 1, "tern")
  tab.click("Go back to turn 1")
  if each(true, false) { tab.click("Go to evening 1") }
  tab.click("Logbook")
  expect tab.texts(css("tbody td")) == ["Regatta 1", "Pilot", "12/23", "52", "75", ""]
  played = Speaker.play.calls.size
  tab.click("Play your best try at regatta 1")
  wait(20s)
  expect Speaker.play.calls[played..].count(call => call.args.chime.has_horn) == 12
  expect prompt(tab) == "Your best try It took 52 coins from 12/23 boats."
  tab.click("Back to your latest try")
  expect tab.address() == "/?regatta=1" and tab.is_visible("Turn 1 of 12")
}

test "a regatta's best try leads to the regatta, even from an evening's address that names it" {
  set_time_limit(120s)
  tab = open_tab("/?regatta=1")
  play(tab, regatta_try_of_24)
  tab.visit(each("/?evening=1&regatta=1", "/?evening=x&regatta=1"))
  play_best(tab, game: "regatta 1")
  tab.click(each("Go back to turn 7", "Back to your latest try"))
  expect tab.address() == "/?regatta=1"
}

test "a worse try leaves the best one's chimes alone, and an equal one takes their place" {
  set_time_limit(120s)
  tab = open_at_last_turn()
  place(tab, 5, "tern")
  tab.click("Try again")
  play(tab, eleven_moves)
  place(tab, 5, "gull")
  tab.click("Harbormaster's dice")
  expect_perfect_best(tab)
  tab.click(way_back)
  expect score(tab)[0] == "95"

  tab.click("Try again")
  play(tab, eleven_moves[..10])
  place(tab, 4, "puffin")
  place(tab, 5, "tern")
  expect hear_best(tab)[30..].join(" ") == "31P 32 33S! 34TW! 35P 36"
}

test "another tab's moves don't disturb the best try, until they replace it" {
  set_time_limit(120s)
  (tab, other) = (open_at_last_turn(), open_tab("/?evening=1"))
  place(tab, 3, "tern")
  tab.click("Try again")
  play_best(tab)
  place(other, 4, "whale")
  expect tab.is_visible("Stop the chimes")

  play(other, eleven_moves[1..])
  tab.click("Play the chimes")
  place(other, 5, "tern")
  expect tab.is_visible("Play the chimes") and score(tab)[0] == "106"
  expect prompt(tab) == "Your best try It took 106 coins from 16/16 boats."
}

test "an old save's finished game is its best try, even once it's been begun again" {
  tab = open_with(old_logbook(try_of_106, 16, 106), slot: :old_version)
  if each(true, false) {
    tab.click("Try again")
    tab.reload()
    expect tab.is_visible("Turn 1 of 12")
  }

  expect_perfect_best(tab)
}

fn expect_104_without_chimes(tab: BrowserTab) {
  tab.click("Logbook")
  expect tab.texts(css("tbody td")) == ["No. 1", "Lightkeeper", "16/16", "104", "106", ""]
  expect not tab.is_visible(best_try_button)
  tab.click("Close")
}

test "an old best score with no dice has no chimes until a try equals it" {
  set_time_limit(120s)
  tab = open_with(old_logbook(try_of_95, 16, 104), slot: :old_version)
  for last_face in [1, 3] {
    expect_104_without_chimes(tab)
    tab.click("Try again")
    play(tab, eleven_moves)
    place(tab, last_face, "tern")
  }

  expect hear_best(tab).size == 36 and score(tab) == ["104", "16/16", "106"]
}

test "the best try can be played and left by the keys alone" {
  tab = open_on_second_try()
  for label in ["Logbook", best_try_button, way_back] {
    tab_to(tab, label)
    tab.press("enter")
    wait(100ms)
    expect tab.is_visible("Stop the chimes") == (label == best_try_button)
  }

  expect tab.is_visible("Turn 2 of 12")
}

test "on a phone that's 360 wide, the best try's controls fit and take a finger" {
  set_time_limit(120s)
  tab = open_with(logbook_after([try_of_106]))
  tab.resize(360, 740)
  tab.set_reduced_motion(true)
  tab.tap("Logbook")
  expect not tab.overflows_horizontally(css("dialog"))
  for label in [best_try_button, way_back] {
    box = tab.bounding_box(label)
    expect box.x >= 0.0 and box.x + box.width <= 360.0 and min(box.width, box.height) >= 32.0
    expect not tab.overflows_horizontally(css("html"))
    tab.tap(label)
    wait(100ms)
  }

  expect tab.is_visible("Try again")
}
