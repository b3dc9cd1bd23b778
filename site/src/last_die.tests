// A player who places a twelfth die gets that try's ending and chimes, however they came to it.
import clock { FakeClock }
import test_tabs { BrowserTab, css, open_tab, wait }
import ./audio/speaker { Speaker }
import ./rules/evening { Evening, Kind, deal }
import ./rules/game { Move }
import ./support/helpers { SilentSpeaker, heading, place, play, play_best, prompt }
import ./support/planting { logbook_after, logbook_with, plant, saved_in, slot_for }
import ./support/tries { regatta_try_of_24, target_moves, try_of_95 }

// 23:00 UTC on January 8, 2027.
with Clock = FakeClock { ms: 1_799_449_200_000 }, test_tabs, Speaker = SilentSpeaker {}

// Places the twelfth die, and gives what the ending then says.
fn ending_after(tab: BrowserTab, last: Move) -> Text {
  played = Speaker.play.calls.size
  place(tab, last.face, last.buoy.name)
  expect tab.is_visible("Your rank tonight")
  wait(20s)
  expect Speaker.play.calls[played..].map(call => Int(call.args.chime.swell))
    == [34, 35, 36] + List.filled_by(36, i => i + 1)
  expect tab.is_visible("Your rank tonight")
  prompt(tab)
}

test "an evening has its ending, though the address of a best try was pasted before it had one" {
  tab = open_tab("/?evening=1")
  tab.visit("/?evening=1#best")
  play(tab, try_of_95[..11])
  expect ending_after(tab, try_of_95[11])
    == "Lightkeeper You took 95 coins, 11 fewer than the harbormaster."
  play_best(tab)
  expect prompt(tab) == "Your best try It took 95 coins from 15/16 boats."
}

test "so does a regatta" {
  (tab, moves) = (open_tab("/?regatta=1"), regatta_try_of_24)
  tab.visit("/?regatta=1#best")
  play(tab, moves[..11])
  expect ending_after(tab, moves[11]).ends_with("You took 24 coins, 51 short of the target.")
}

test "tonight's evening has its ending, though Back led to it from last night's best try" {
  set_time_limit(120s)
  tab = open_tab("/")
  play(tab, target_moves(8))
  play_best(tab, game: "evening 8")
  wait(1h)
  for label in ["Logbook", "Play tonight's"] { tab.click(label) }
  tab.back()
  moves = target_moves(9)
  play(tab, moves[..11])
  expect ending_after(tab, moves[11]).starts_with("Harbormaster You took")
}

type Step = paste_best | go_back | go_back_and_forward | reload | play_tonight | change_kind

fn follow(tab: BrowserTab, step: Step) {
  match step {
    :paste_best =>
      tab.visit(Href.on_this_site("{tab.address().cut('#').0}#best") else panic("it's a path"))
    :go_back => tab.back()
    :go_back_and_forward => {
      tab.back()
      tab.forward()
    }
    :reload => tab.reload()
    :play_tonight => for label in ["Logbook", "Play tonight's"] { tab.click(label) }
    :change_kind => tab.click(css(".ways a"))
  }

  wait(100ms)
}

// The route starts just after midnight, on last night's best try. No other game has one.
test "whatever route leads to a game, its twelfth die is followed by its ending and its chimes" {
  set_time_limit(120s)
  tab = open_tab("/?regatta=9")
  tab.visit("/")
  plant(tab, logbook_after([target_moves(8)], number: 8))
  play_best(tab, game: "evening 8")
  wait(1h)
  for _ in 0..2 { follow(tab, each(Step.all)) }
  if tab.is_visible("Your best try") {
    for label in ["Logbook", "No. 8"] { tab.click(label) }
  }

  // Another tab plays the first eleven turns of whichever game that is.
  words = heading(tab).words().list()
  kind = if words[0] == "Evening" { Kind.evening } else { :regatta }
  (number, slot) = (words[1].to_int() else panic("it has no number"), slot_for(kind))
  moves = target_moves(number, kind: kind)
  plant(tab, logbook_with(moves[..11], number: number, over: saved_in(tab, slot: slot)), slot: slot)
  expect ending_after(tab, moves[11]).contains("You took {deal(kind, number).target().coins} coins")
}
