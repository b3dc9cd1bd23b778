// The tries that the tests play, named for the coins that they take.
import ../rules/buoy { Buoy }
import ../rules/evening { Kind, Number, deal }
import ../rules/game { Game, Move }

// Reads moves such as "4 whale, 3 puffin".
pub fn moves_of(text: Str) -> List<Move> {
  text.split_text(", ").list().map(move => Move {
    face: move.first_bytes(1).to_int() else panic("no face"),
    buoy: Buoy.from_name(move[2..]) else panic("no buoy"),
  })
}

// Evening 1 as the harbormaster plays it, up to the last turn. That takes 95 coins from 15 boats.
// The last boat pays 6 for Whale, and whatever is put on Tern.
pub const eleven_moves: List<Move> = moves_of(
  "4 whale, 3 puffin, 3 seal, 6 gull, 2 tern, 6 whale, 1 puffin, 4 gull, 4 seal, 6 whale, 6 puffin"
)

pub const try_of_37: List<Move> = moves_of(
  "4 whale, 3 puffin, 6 seal, 6 tern, 2 gull, 6 whale, 1 puffin, 3 seal, 1 gull, 6 whale, 1 tern, 3 seal"
)

pub const try_of_95: List<Move> = eleven_moves + moves_of("5 gull")
pub const try_of_100: List<Move> = moves_of("1 whale") + try_of_106[1..]
pub const try_of_106: List<Move> = eleven_moves + moves_of("5 tern")

// This is the most that evening 1 allows.
pub const try_of_108: List<Move> = try_of_106[..4] + moves_of("6 tern") + try_of_106[5..]

// These are tries at regatta 1, whose target is 75.
pub const regatta_try_of_24: List<Move> = moves_of(
  "1 puffin, 2 seal, 1 gull, 6 tern, 6 whale, 6 puffin, 4 seal, 1 gull, 2 tern, 4 whale, 1 seal, 3 gull"
)

pub const regatta_try_of_52: List<Move> = moves_of("4 tern") + regatta_try_of_75[1..]
pub const regatta_try_of_73: List<Move> = regatta_try_of_75[..10] + moves_of("1 tern, 1 whale")

pub const regatta_try_of_75: List<Move> = moves_of(
  "1 tern, 2 whale, 5 puffin, 6 gull, 2 seal, 3 tern, 5 whale, 1 gull, 2 puffin, 1 seal, 1 whale, 1 tern"
)

// The moves that take a game's target.
pub fn target_moves(number: Number, kind: Kind = :evening) -> List<Move> {
  Game.of_harbormaster(deal(kind, number)).moves()
}
