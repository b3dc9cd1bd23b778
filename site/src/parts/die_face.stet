import ../rules/die { Face }

// Where the pips are, on a grid of nine places that's numbered in reading order.
table pips(face: Face) -> List<Int> {
  1    => [4]
  2    => [2, 6]
  3    => [2, 4, 6]
  4    => [0, 2, 6, 8]
  5    => [0, 2, 4, 6, 8]
  else => [0, 2, 3, 5, 6, 8]
}

// A die that's 40 units wide, to go inside a drawing. It takes the color of its buoy, if it has
// one.
pub view DieShape(face: Face) {
  <rect class="ivory" width="40" height="40" rx="8"/>
  for pip in pips(face) {
    <circle class="pip" cx={10 + pip % 3 * 10} cy={10 + pip / 3 * 10} r="3.7"/>
  }
}

pub view DieFace(face: Face) {
  <svg viewBox="0 0 40 40" aria-hidden="true"><DieShape face={face}/></svg>
}
