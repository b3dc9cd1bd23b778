// Time is counted in swells. Swells and turns are both numbered from 1, as the player sees them.

pub const swells_per_turn = 3
pub const last_turn = 12
pub const last_swell = last_turn * swells_per_turn

pub type Turn = Int where 1 <= it <= last_turn
pub type Swell = Int where 1 <= it <= last_swell

pub fn first_swell_of(turn: Turn) -> Swell { (turn - 1) * swells_per_turn + 1 }

pub fn last_swell_of(turn: Turn) -> Swell { turn * swells_per_turn }

pub fn turn_of(swell: Swell) -> Turn {
  claim first_swell_of(result) <= swell <= last_swell_of(result)

  (swell - 1) / swells_per_turn + 1
}

expect (first_swell_of(1), last_swell_of(1)) == (1, 3)
expect (first_swell_of(12), last_swell_of(12)) == (34, 36)
