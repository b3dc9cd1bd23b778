// Which evening is tonight's, and which one the player finds on arriving with none in the address.
import locale
import time
import ../rules/calendar { evening_of }
import ../rules/evening { Evening, Number }
import ./address
import ./saves

// The date's own evening, which changes at midnight.
pub var tonight: Number = tonights_number()

// What that was when the player came. Midnight alone doesn't change their game.
var tonight_on_arrival = @tonight

// The evening that this tab shows when the address names none.
pub var default_evening: Number = choose_default_evening()

// Whether what a kill took is back, and the default evening has been chosen in the light of it. An
// earlier save would be written over what's coming back, so nothing is saved until this is true.
pub var has_recovered = false

const default_evening_key = "evening"

task arrive {
  address.drop_best_try()
  await saves.recover()
  @default_evening = choose_default_evening()
  @has_recovered = true
}

// A browser may keep the page alive while the player is at another site. Coming back counts as a
// reload all the same.
task come_back {
  loop {
    await Window.wait_for(["pagehide"])
    await Window.wait_for(["pageshow"])
    saves.read_again()
    arrive_again()
    address.drop_best_try()
  }
}

task remember_default_evening {
  run while @has_recovered and address.number is none
  restart on @default_evening

  _ = Storage.set(:tab, default_evening_key, "{@default_evening}")
}

// One timer for midnight wouldn't do, since timers stand still while a device sleeps.
task watch_the_date {
  loop {
    await sleep(30s)
    @tonight = tonights_number()
  }
}

pub fn open_tonight() {
  arrive_again()
  address.open(:evening, @tonight)
}

// The page may have been open since before midnight.
fn arrive_again() {
  @tonight = tonights_number()
  @tonight_on_arrival = @tonight
  @default_evening = choose_default_evening()
}

// Tonight's evening, unless this tab was in the middle of another.
fn choose_default_evening() -> Number {
  earlier = Number.of(Storage.get(:tab, default_evening_key)?.to_int() else 0)
    else return @tonight_on_arrival
  latest = saves.logbooks.of(:evening).latest_try(Evening(earlier))
  if latest.is_under_way() { earlier } else { @tonight_on_arrival }
}

fn tonights_number() -> Number {
  now = Clock.now()
  evening_of(locale.local_date(now) else time.date(now))
}
