// A player who places a twelfth die gets that try's ending and chimes, however they came to it.
import clock { FakeClock }
import test_tabs { BrowserTab, open_tab, wait }
import ./audio/speaker { Speaker }
import ./helpers { Ear, moves_of, place, play, play_best, prompt, regatta_try_of_24, try_of_95 }
import ./rules/evening { Evening }
import ./rules/game { Game, Move }

// 23:00 UTC on January 8, 2027.
with Clock = FakeClock { ms: 1_799_449_200_000 }, test_tabs, Speaker = Ear {}

// Places the twelfth die, and gives what the ending then says.
fn ending_after(tab: BrowserTab, last: Move) -> Text {
  played = Speaker.play.calls.size
  place(tab, last.face, last.buoy.name)
  expect tab.is_visible("Your rank tonight")
  wait(20s)
  expect Speaker.play.calls[played..].map(call => Int(call.args.chime.swell))
    == [34, 35, 36] + List.filled_by(36, i => i + 1)
  expect tab.is_visible("Your rank tonight")
  prompt(tab)
}

test "an evening has its ending, though the address of a best try was pasted before it had one" {
  tab = open_tab("/?evening=1")
  tab.visit("/?evening=1#best")
  play(tab, try_of_95[..11])
  expect ending_after(tab, try_of_95[11])
    == "Lightkeeper You took 95 coins, 11 fewer than the harbormaster."
  play_best(tab)
  expect prompt(tab) == "Your best try It took 95 coins from 15/16 boats."
}

test "so does a regatta" {
  (tab, moves) = (open_tab("/?regatta=1"), moves_of(regatta_try_of_24))
  tab.visit("/?regatta=1#best")
  play(tab, moves[..11])
  expect ending_after(tab, moves[11]).ends_with("You took 24 coins, 51 short of the target.")
}

test "tonight's evening has its ending, though Back led to it from last night's best try" {
  set_time_limit(120s)
  tab = open_tab("/")
  play(tab, Game.of_harbormaster(Evening(8)).moves())
  play_best(tab, game: "evening 8")
  wait(1h)
  for label in ["Logbook", "Play tonight's"] { tab.click(label) }
  tab.back()
  moves = Game.of_harbormaster(Evening(9)).moves()
  play(tab, moves[..11])
  expect ending_after(tab, moves[11]).starts_with("Harbormaster You took")
}
