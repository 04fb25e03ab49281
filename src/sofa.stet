// How a sofa moves through a street grid.
//
// Even rows and columns are streets. The riders stop on crossings, with the sofa lying along the
// street between them, so that together they cover three squares.

const widest_map = 13

pub type MapSize = Int where 3 <= it <= widest_map
pub type Coordinate = Int where 0 <= it < widest_map

// Columns count from the left, and rows from the top.
pub data Square { x: Coordinate, y: Coordinate }

// The square's name on the printed map, such as C4.
pub fn Square.name(self) -> Text { "{column_name(@x)}{@y + 1}" }

// A key that sorts squares into reading order.
pub fn Square.reading_order(self) -> (Coordinate, Coordinate) { (@y, @x) }

pub fn column_name(x: Coordinate) -> Text { "{Char(u8(65 + x))}" }

// Every square of a map, in reading order.
pub fn all_squares(size: MapSize) -> List<Square> {
  claim every square in result { square.x < size and square.y < size }

  var squares = List<Square>()
  for y in 0..size {
    for x in 0..size { squares.push(Square { x, y }) }
  }

  squares
}

// The sofa between two swings. The rider on `swinger` goes next, around the one on `anchor`.
pub data Sofa { swinger: Square, anchor: Square }

// Whether the two are in the same position, whichever way round.
pub fn Sofa.lies_like(self, other: Sofa) -> Bool { self == other or self == other.reversed() }

pub fn Sofa.reversed(self) -> Sofa { Sofa { swinger: @anchor, anchor: @swinger } }

pub fn Sofa.middle(self) -> Square {
  Square { x: (@swinger.x + @anchor.x) / 2, y: (@swinger.y + @anchor.y) / 2 }
}

pub fn Sofa.covers(self, square: Square) -> Bool { is_boxed_by(square, @swinger, @anchor) }

// Whether the riders are on the map, on neighboring crossings.
pub fn Sofa.is_on_a_street(self, size: MapSize) -> Bool {
  @swinger.is_crossing(size)
    and @anchor.is_crossing(size)
    and (@swinger.x - @anchor.x).abs() + (@swinger.y - @anchor.y).abs() == 2
}

fn Square.is_crossing(self, size: MapSize) -> Bool {
  @x < size and @y < size and @x % 2 == 0 and @y % 2 == 0
}

pub type Turn = clockwise | counterclockwise

// One rider's quarter circle around the other.
pub data Swing { from: Square, anchor: Square, to: Square }

// Returns none if the rider would leave the map.
pub fn Sofa.swing(self, turn: Turn, size: MapSize) -> Swing? {
  claim if result is some(swing) { swing.before() == self and swing.is_quarter_circle_on(size) }

  across = @swinger.x - @anchor.x
  down = @swinger.y - @anchor.y
  (x, y) = match turn {
    :clockwise => (@anchor.x - down, @anchor.y + across)
    :counterclockwise => (@anchor.x + down, @anchor.y - across)
  }

  if not (0 <= x < size and 0 <= y < size) { return none }
  Swing { from: @swinger, anchor: @anchor, to: Square { x, y } }
}

// The swings that the sofa can make from here on an empty map.
pub fn Sofa.swings(self, size: MapSize) -> List<Swing> {
  claim every swing: Swing {
    result.has(swing) == (swing.before() == self and swing.is_quarter_circle_on(size))
  }

  Turn.all.filter_map(turn => @swing(turn, size))
}

pub fn Swing.before(self) -> Sofa { Sofa { swinger: @from, anchor: @anchor } }

// The riders take turns, so the one who was the anchor goes next.
pub fn Swing.after(self) -> Sofa { Sofa { swinger: @anchor, anchor: @to } }

// The same swing with time running backward.
pub fn Swing.reversed(self) -> Swing { Swing { from: @to, anchor: @anchor, to: @from } }

// Whether the sofa turns through a right angle, and the rider lands on the map.
pub fn Swing.is_quarter_circle_on(self, size: MapSize) -> Bool {
  was = (@from.x - @anchor.x, @from.y - @anchor.y)
  now = (@to.x - @anchor.x, @to.y - @anchor.y)
  @to.x < size and @to.y < size and (now == (-was.1, was.0) or now == (was.1, -was.0))
}

// The crossing diagonally opposite the anchor is just out of the sofa's reach.
pub fn Swing.just_misses(self, square: Square) -> Bool {
  square.x == @from.x + @to.x - @anchor.x and square.y == @from.y + @to.y - @anchor.y
}

// Whether the sofa passes over any part of the square.
pub fn Swing.sweeps(self, square: Square) -> Bool {
  is_boxed_by(square, @from, @to) and not @just_misses(square)
}

fn is_boxed_by(square: Square, a: Square, b: Square) -> Bool {
  min(a.x, b.x) <= square.x <= max(a.x, b.x) and min(a.y, b.y) <= square.y <= max(a.y, b.y)
}

// The rules rest on `sweeps` and `lies_like`, so these two lemmas say in
// other terms what they mean.

// A swing sweeps a square just when the square reaches into the quarter disc that the sofa passes
// over. Lengths are in half squares here, so the disc's radius is 4.
pub proof fn sweep_is_a_quarter_disc(swing: Swing, size: MapSize, square: Square) {
  require swing.before().is_on_a_street(size) and swing.is_quarter_circle_on(size)
  claim swing.sweeps(square) == reaches_into_disc(
    half_squares_toward(swing.from, swing.anchor, square),
    half_squares_toward(swing.to, swing.anchor, square),
  )

  (along, out) = (
    half_squares_toward(swing.from, swing.anchor, square),
    half_squares_toward(swing.to, swing.anchor, square),
  )
  prove along % 2 == 0
    and out % 2 == 0
    and swing.sweeps(square) == (0 <= along <= 4 and 0 <= out <= 4 and along + out < 8)
}

// Whether the square with this middle has its nearest point in the quarter disc.
spec fn reaches_into_disc(along: Int, out: Int) -> Bool {
  (near_along, near_out) = (max(along - 1, 0), max(out - 1, 0))
  along >= 0 and out >= 0 and near_along * near_along + near_out * near_out <= 4 * 4
}

// How far the square's middle is from the anchor, in the direction of a rider two squares away.
spec fn half_squares_toward(rider: Square, anchor: Square, square: Square) -> Int {
  (rider.x - anchor.x) * (square.x - anchor.x) + (rider.y - anchor.y) * (square.y - anchor.y)
}

// Two sofas are in the same position just when they cover the same squares.
pub proof fn position_is_the_squares_covered(a: Sofa, b: Sofa, size: MapSize) {
  require a.is_on_a_street(size) and b.is_on_a_street(size)
  claim a.lies_like(b) == every square: Square { a.covers(square) == b.covers(square) }
}
