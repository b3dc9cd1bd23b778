import test_tabs { BrowserTab, css, wait }
import ./audio/speaker { Speaker }
import ./rules/chime { Chime }

pub data Ear {}

pub Ear is Speaker {
  fn play(self, _chime: Chime) {}
  fn hush(self) {}
}

// Writes a chime as its swell, the initials of its bells, and "!" for a horn.
pub fn notation(chime: Chime) -> Text {
  bells = chime.bells.map(buoy => "{buoy.title.first_bytes(1)}").join("")
  "{chime.swell}{bells}{if chime.has_horn { "!" } else { "" }}"
}

// The swells in whose columns the chart draws a mark of this kind.
pub fn swells_with(tab: BrowserTab, mark: Str) -> List<Int> {
  List.filled_by(36, i => i + 1).filter(swell => tab.count(css("{mark}[data-swell='{swell}']")) > 0)
}

pub fn begin_turn(tab: BrowserTab, face: Int, buoy: Str) {
  tab.click("Pick up the {face}")
  tab.click(css("#lane-{buoy}"))
}

// Places a die, and waits for the turn's swells to pass.
pub fn place(tab: BrowserTab, face: Int, buoy: Str) {
  begin_turn(tab, face, buoy)
  wait(2s)
}

pub fn prompt(tab: BrowserTab) -> Text { tab.texts(css(".prompt h2, .prompt p")).join(" ") }

pub fn score(tab: BrowserTab) -> List<Text> { tab.texts(css("#coins, #boats, #target")) }

// Plays evening 1 as the harbormaster does, up to the last turn. That takes 95 coins from 15 boats.
// The last boat pays 6 for Whale, and whatever is put on Tern.
pub fn play_eleven_turns(tab: BrowserTab) {
  faces = [4, 3, 3, 6, 2, 6, 1, 4, 4, 6, 6]
  buoys = "whale puffin seal gull tern whale puffin gull seal whale puffin".words().list()
  for i, face in faces { place(tab, face, buoys[i]) }
}
