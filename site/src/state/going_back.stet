// Taking dice off, by going back to a turn of the latest try or the best. Either way the earlier
// dice become the latest try, so this is where the player is asked before losing any.
import widgets/dialog
import ../rules/game { Game }
import ../rules/swells { Turn }
import ./address
import ./hand
import ./saves
import ./session { Showing }
import ./tide

pub fn start_over() { go_back_to(1) }

pub action go_back_to(turn: Turn) {
  skip if running

  (from, seen) = (session.showing, session.current)
  earlier = (session.best_try else seen).back_to(turn)
  if from.is_best_try() {
    // A best try hides the latest, so the question is about what's saved, even if this tab missed
    // it. If what it missed is a new best try, it only shows that.
    saves.read_again()
    if session.showing != from { return }
  }

  // The logbook refuses unless the try that's replaced is still the saved one. So a tab can save
  // over moves that it missed only by asking about them.
  latest = session.current
  if not latest.loses_dice_to(earlier) {
    go_back(from, earlier, seen, is_agreed: false)
  } else if await agrees_to_give_up(latest, from) {
    go_back(from, earlier, latest, is_agreed: true)
  }
}

fn agrees_to_give_up(latest: Game, from: Showing) -> Bool {
  if from.is_best_try() {
    turn = latest.harbor.turn() else panic("the try is under way")
    await dialog.confirm(
      "Give up your latest try?",
      detail: "It's still on turn {turn}. Your best try's earlier dice will take its place.",
      accept: "Go back anyway",
    )
  } else {
    await dialog.confirm(
      "Start this {latest.evening.kind.name} over?",
      detail: "Your dice come off the buoys. The boats and the rolls will be the same.",
      accept: "Clear the harbor",
    )
  }
}

fn go_back(from: Showing, earlier: Game, replaced: Game, is_agreed: Bool) {
  hand.put_down()
  tide.stop()
  save_and_show(from, earlier, replaced, is_agreed)
}

// This is an action of its own, so that the buttons still answer while a save waits for storage.
action save_and_show(from: Showing, earlier: Game, replaced: Game, is_agreed: Bool) {
  skip if running

  is_saved = await session.save(from, earlier, replaced, is_agreed: is_agreed)

  // A tab that was behind has saved nothing. It shows the latest try all the same, unless another
  // try has come up meanwhile, such as a new best.
  if from.is_best_try() and (is_saved or session.showing == from) { address.leave_best_try() }
}
