// The page's sentences about boats and dice.
import ./rules/boat { Boat }
import ./rules/preview { Outlook }

pub fn listed(items: [Text]) -> Text {
  last = items.last() else return ""
  if items.size == 1 { last } else { "{items[..items.size - 1].join(", ")} and {last}" }
}

expect listed(["1"]) == "1"
expect listed(["1", "5", "9"]) == "1, 5 and 9"

pub fn about_boat(boat: Boat, outlook: Outlook, has_passed: Bool) -> Text {
  bells = listed(boat.buoys().map(buoy => "{buoy.title}"))
  fate = match outlook {
    :served(coins) => if has_passed { "It paid {coins}." } else { "It will pay {coins}." }
    :waiting => "It isn't served yet."
    :lost => if has_passed { "It was missed." } else { "It's out of reach." }
  }

  "The {boat.rig().name} on swell {boat.swell} listens for {bells}. {fate}"
}
