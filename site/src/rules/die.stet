import ./buoy { Buoy }
import ./swells { Swell, last_swell, swells_per_turn, turn_of }

pub const turns_per_stay = 4
pub const swells_per_stay = turns_per_stay * swells_per_turn

pub type Face = Int where 1 <= it <= 6

// A die that has been put on a buoy.
pub data Die { buoy: Buoy, face: Face, placed: Swell }

// Whether the die has been placed by this swell, and hasn't yet expired.
pub fn Die.is_afloat(self, swell: Swell) -> Bool { @placed <= swell < @placed + swells_per_stay }

// The first turn in which the die's buoy is free again. That may be after the evening ends.
pub fn Die.gone_by(self) -> Int { turn_of(@placed) + turns_per_stay }

// The brief's rule, said by counting: a die rings as it's placed, and then every `face` swells,
// for the twelve swells that it stays.
pub spec fn counts_to(die: Die, swell: Int) -> Bool {
  any beats in 0..12 {
    swell == die.placed + beats * die.face and beats * die.face < 12
  }
}

pub fn Die.rings_on(self, swell: Swell) -> Bool {
  claim result == counts_to(self, swell)

  @is_afloat(swell) and (swell - @placed) % @face == 0
}

// Every swell on which the die rings before the evening ends, in order.
pub fn Die.rings(self) -> List<Swell> {
  claim every swell: Swell { result.has(swell) == @rings_on(swell) }

  var found = List<Swell>()
  for swell in 1..=last_swell {
    if @rings_on(swell) { found.push(swell) }
  }

  found
}

expect Die { buoy: :gull, face: 5, placed: 4 }.rings() == [4, 9, 14]
expect Die { buoy: :gull, face: 6, placed: 1 }.rings() == [1, 7]
expect Die { buoy: :gull, face: 1, placed: 1 }.rings().size == 12
expect Die { buoy: :gull, face: 2, placed: 34 }.rings() == [34, 36]
