// What the page's address asks for, and the ways of changing it.
import router
import ../rules/evening { Kind, Number, last_number }

// An address that names both kinds asks for the evening.
pub live kind_asked_for: Kind = if router.query("evening") is none
    and router.query("regatta") is not none {
  :regatta
} else {
  :evening
}

// The number that it gives for that kind, if there's such a game.
pub live number: Number? = Number.of(router.query(@kind_asked_for.name)?.to_int() else 0)
pub live is_broken = router.query(@kind_asked_for.name) is not none and @number is none

// The best try has an address of its own, so that the browser's Back leaves it.
pub live wants_best_try = router.fragment() == "best"

pub fn of(kind: Kind, number: Number) -> Href {
  if kind is :evening { "?evening={number}" } else { "?regatta={number}" }
}

pub fn open(kind: Kind, number: Number) { router.push(of(kind, number)) }

pub fn open_another(kind: Kind) { open(kind, Random.below(last_number) + 1) }

// Opens the best try of the game that's showing.
pub fn open_best_try() {
  if not @wants_best_try { router.push("#best") }
}

// Opens the best try of another game than `showing`.
pub fn open_best_try_of(kind: Kind, number: Number, showing: Href) {
  // `leave_best_try` would take an evening's address for the regatta's, if it named that too.
  if kind is :regatta and router.query("regatta") == "{number}" { router.replace(showing) }
  router.push("{of(kind, number)}#best")
}

// Goes to the latest try, as the browser's Back would if the player came from there.
pub fn leave_best_try() { router.return_to(without_best()) }

// Changes the address where it stands in the history.
pub fn drop_best_try() {
  if @wants_best_try { router.replace(without_best()) }
}

fn without_best() -> Href { router.with_current_query("?") }
